# Notes

## Open questions about the spec
None.

## Rules that must always hold
1. A lot's date is the first of a month, and is never later than its fitted crossing.
2. A lot whose latest test is below the threshold is flagged, whatever the fit says.
3. Every lot that's due within the horizon is flagged.
4. A lot with too few tests uses its species' default slope, and is marked as such.
5. Every flagged lot is in exactly one message, which goes to its own curator and is sorted by date.
6. No lot or message is lost silently: a bad row, or a mail that isn't accepted, is named and fails
   the run.
7. A dry run sends nothing, and no run sends a curator two messages.
8. A lot whose latest tests pass is never due later than it would be if those were its only tests.
9. A lot whose date comes from the default slope is marked so.
10. A moisture under 1%, or a `cw` under 1, never reaches a projection.
11. With `--retest`, a lot whose longest gap runs out within the horizon is always listed, to test
    or to regrow.
12. `--retest` never drops a lot from a curator's message or makes its date later, and no lot is in
    both tables.
13. No test that's asked for takes more than a tenth of a lot's seeds.
14. Every low lot, which is one with fewer seeds than `--min-seeds`, is listed for regrowing, and is
    never called in for a test.
15. `--min-seeds` changes nothing for a lot that isn't low.
16. A longer horizon never changes the date of a lot that can't spare a test.
17. Naming a file of tests twice changes nothing.
18. A lot whose fitted line is below the threshold on its latest date is always listed for
    regrowing.
19. If a lot's latest tests pass, tests from before its best date never keep it from being listed.

## Other rules
- Tests that show no decline use the species' default slope, and the lot is marked "no decline",
  unless a poor record makes its month earlier.
- A lot with no tests is due in the current month, and is marked "never tested". With `--retest`
  it's due for a test, if it can spare one and isn't low, and otherwise for regrowing.
- A low lot whose regrow date has passed keeps it, also where that's the month of a failed test.
- A low lot has the same row with `--retest` as without. So it's never marked "too few seeds to
  test", and doesn't get the date of an overdue test, as it would if it weren't low.
- Too few tests means tests on fewer than three different dates. Such a lot has no fitted line, and
  so no poor record.
- Temperature and moisture scale the decline by the Ellis-Roberts viability equation. A test's row
  gives the conditions since the test before it.
- A date makes no allowance for sampling error, so a lot that declines faster than its tests suggest
  can still cross before its date.
- Tests on the same date are pooled for the fit, and the harshest of their conditions counts. If any
  one of them on the latest date is below the threshold, the lot is flagged, and the worst is shown.
- Rule 8 also limits a lot with too few tests or no decline, which keeps its own mark. That only
  matters where a small test passes but counts as below the threshold, as 3/3 does at 85%, so that
  the default slope is followed back into harsher storage.
- Rule 8 compares a date for regrowing with another, and a test's date with another. A lot that's
  already due for regrowing and can spare a test keeps its row, however early its latest tests alone
  would have called it in for one.
- The fit's crossing and the default slope's are compared before they're rounded, so a lot can be
  marked "slow fit" though its month is the same. Two on the same day and within three minutes are a
  tie, since the fit is no more exact than that.
- A row and a message's explanations give marks in the same order: "low stock", "below threshold",
  "never tested", "too few seeds to test", the default slope's, with "slow fit" last of those,
  "poor record" and "since best test".
- A message with nothing to retest has no line on when a test is due, even if one of its lots has
  too few seeds to test.
- The lines that report a message as sent or missed count the lots of both tables.
- A test exactly at the threshold isn't below it. Nor is a fitted line that's within a ten-millionth
  of a probit of it, since the fit is no more exact than that.
- Where 0% or 100% results leave no best line, as in 100%, 100%, 90%, they all move toward the
  middle by the same share: half a seed of the most that were sown on one date, or of two if that's
  more. One that starts a default slope moves by half a seed of its own.
- Storage colder than -20 °C or drier than 3% counts as just that, since the equation isn't known to
  hold beyond them. So a moisture of exactly 1 is accepted, and counts as 3%.
- A line that's already below the threshold at the first test is followed backward, so a date can be
  older than the lot. One before the year 0 is shown as 0000-01-01, and one after 9999 counts as
  9999-12-01, also as a regrow date.
- A lot is within the horizon if its rounded date is on or before the horizon's last day.
- Lots with the same date are in the order of the lots file. A curator with nothing due gets no mail.
- Curators' addresses are compared and used in lower case. Species names ignore case. Lot ids don't.
- These are refused: a lot or species that's listed twice, one that's named but not listed, a lots
  file with no lots, two columns with the same name, a test dated after today, and a test of more
  than a million seeds.
- The run stops at the first file that has a bad row. A row with the wrong number of cells or a
  stray quote ends the reading of that file, so bad rows after it are only named once it's mended.
- A message is tried once. If the relay takes it and never confirms, it's reported as "may not have
  sent", and counts as a failure.
- A run goes on mailing if its output can't be written, as after `| head`. The lines that it
  couldn't print go to standard error, and don't change the exit code.
