# Notes

## Rules that must always hold
1. A lot's date is the first of a month, and is never later than its fitted crossing.
2. A lot whose latest test is below the threshold is flagged, whatever the fit says. One whose
   fitted line is below it on its latest date is always listed for regrowing.
3. Every lot that's due within the horizon is flagged.
4. A lot with too few tests uses its species' default slope, and any lot whose date comes from that
   slope is marked so.
5. Every flagged lot is in exactly one table of one message, which goes to its own curator and is
   sorted by date.
6. No lot or message is lost silently: a bad row, or a mail that isn't accepted, is named and fails
   the run.
7. A dry run sends nothing, and no run sends a curator two messages.
8. A lot whose latest tests pass is never due later than it would be if those were its only tests,
   and tests from before its best date never keep it from being listed.
9. A moisture under 1%, or a `cw` under 1, never reaches a projection.
10. `--retest` never drops a lot from a curator's message or makes its date later. With it, a lot
    whose longest gap runs out within the horizon is always listed, to test or to regrow.
11. No test that's asked for takes more than a tenth of a lot's seeds.
12. Every low lot, which is one with fewer seeds than `--min-seeds`, is listed for regrowing, and is
    never called in for a test. That option changes nothing for any other lot.
13. A longer horizon never changes the date of a lot that can't spare a test.
14. Naming a file of tests twice changes nothing.

## Other rules
### Dates
- Tests on the same date are pooled for the fit, and the harshest of their conditions counts. Of
  those on the latest date, the worst is shown.
- A test exactly at the threshold isn't below it. Nor is a fitted line that's within a ten-millionth
  of a probit of it, since the fit is no more exact than that.
- The fit's crossing and the default slope's are compared before they're rounded, so a lot can be
  marked "slow fit" though its month is the same. Two on the same day and within three minutes are a
  tie, since the fit is no more exact than that.
- A lot with too few tests or no decline keeps its own mark where its latest tests alone bring its
  date forward. That only happens where a small test passes but counts as below the threshold, as
  3/3 does at 85%, so that the default slope is followed back into harsher storage.
- Rule 8 compares a date for regrowing with another, and a test's date with another. A lot that's
  already due for regrowing and can spare a test keeps its row, however early its latest tests alone
  would have called it in for one.
- Where 0% or 100% results leave no best line, as in 100%, 100%, 90%, they all move toward the
  middle by the same share: half a seed of the most that were sown on one date, or of two if that's
  more. One that starts a default slope moves by half a seed of its own.
- Storage colder than -20 °C or drier than 3% counts as just that, since the equation isn't known to
  hold beyond them.
- A line that's already below the threshold at the first test is followed backward, so a date can be
  older than the lot. One before the year 0 is shown as 0000-01-01, and one after 9999 counts as
  9999-12-01.

### Files
- Curators' addresses are compared and used in lower case. Species names ignore case. Lot ids don't.
- These are refused: a lot or species that's listed twice, one that's named but not listed, a lots
  file with no lots, two columns with the same name, a test dated after today, and a test of more
  than a million seeds.
- The run stops at the first file that has a bad row. A row with the wrong number of cells or a
  stray quote ends the reading of that file, so bad rows after it are only named once it's mended.

### Messages
- Lots with the same date are in the order of the lots file. A curator with nothing due gets no
  mail.
- A message explains its marks in the same order as a row gives them.
- A message with nothing to retest has no line on when a test is due, even if one of its lots has
  too few seeds to test.
- The lines that report a message as sent or missed count the lots of both tables.
- If the relay takes a message and never confirms, it's reported as "may not have sent", and counts
  as a failure.
- A run goes on mailing if its output can't be written, as after `| head`. The lines that it
  couldn't print go to standard error, and don't change the exit code.
