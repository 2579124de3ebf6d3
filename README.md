# regrow

Projects when each seed lot's germination will fall below the regeneration threshold, and emails
each curator the lots that are due within the planning horizon. It can also tell them which lots to
retest, and which are running out of seeds.

## Running it
`stet build` writes the program to tmp/main. This prints the messages for the bank in example/,
which are also in [example/messages.txt](example/messages.txt):

    tmp/main --species example/species.csv --lots example/lots.csv example/tests.csv \
      --today 2027-01-07 --dry-run

To send them, name your mail relay and a sender:

    SMTP=mail.bank.example:587 tmp/main --from seeds@bank.example \
      --species example/species.csv --lots example/lots.csv example/tests.csv

| Option or variable | Meaning |
|-|-|
| `--threshold PERCENT` | The germination below which a lot is regrown, 85 by default. |
| `--horizon MONTHS` | How far ahead to plan, 24 by default. |
| `--retest YEARS` | Also list the lots that are due for a germination test. YEARS is the longest gap between tests, from 1 to 40. |
| `--min-seeds COUNT` | Also list for regrowing the lots that have fewer than COUNT seeds left. COUNT is from 1 to 1,000,000. |
| `--today DATE` | Plan as of this date, and not the machine's local one. |
| `--only CURATOR` | Write to just this curator, as after a message has failed. |
| `--no-tls` | Use a relay that has no TLS. It has to be on this machine. |
| `SMTP_LOGIN` | `user:password@HOST`, if the relay needs a login. |

No option may be given twice, even with the same value, so `--only` takes a run for each curator.

It exits with 0 if the relay accepted every message. It exits with 1 if it didn't, after trying them
all and naming the curators who were missed. For a bad option or file it exits with 2, names the bad
rows and sends nothing. It keeps no state, so every run reminds curators of all that's still due.

## The files
They're UTF-8 CSV with a header row. Columns may be in any order, and others are ignored. Dates are
YYYY-MM-DD, temperatures are in °C, and moisture is the seeds' moisture content in percent, from
1 to 100. Write 5 for 5%: a row with a moisture under 1, such as 0.05, is refused.

| File | Columns |
|-|-|
| `--species` | `species`, `default_slope`, `temperature`, `moisture`, and optionally `cw` |
| `--lots` | `lot`, `accession`, `species`, `curator` (an email address), `seeds_remaining` |
| One or more files of tests | `lot`, `date`, `sown`, `germinated`, `temperature`, `moisture` |

`default_slope` is the probits that the species loses in a year, at that row's temperature and
moisture. `cw` is its Ellis-Roberts moisture constant, from 1 to 10, or 5 if it's blank or left out.
The example's values are made up. A test's temperature and moisture are those of the lot's storage
since the test before.

Files of tests may overlap. Rows are alike if their six values are equal, so 5 and 5.0 are the same.
Within one file, alike rows are replicates, and all count. Across files, they count as many times as
in the one file that has the most of them. So keep a date's replicates in one file.

## How a date is found
- A lot with tests on three or more dates gets a maximum-likelihood probit regression. Time in
  warmer or damper storage counts for more, by the Ellis-Roberts viability equation, and the latest
  conditions are taken to go on.
- A lot with fewer, or whose tests show no decline, falls from its latest result at its species'
  default slope, scaled in the same way. It's marked "default slope".
- A fitted lot also gets the crossing of its latest result alone, pooled over that date, at its
  species' default slope in that date's storage. The earlier crossing counts. If that's the default
  slope's, the lot is marked "default slope (slow fit)", and on a tie the fit counts. This brings
  forward some lots that really do decline slowly. It doesn't apply to a lot with a test below the
  threshold on its latest date.
- The date is the first of the month of the crossing. It may be in the past.
- A lot whose latest test is below the threshold is always flagged, and is due no later than that
  test's month. A lot with no tests is due now.
- If a lot's latest tests pass and its tests show no decline, but its fitted line is below the
  threshold on its latest date, it's due no later than that date's month. Where that makes the month
  earlier, "poor record" takes the place of the default slope's mark.
- A lot's best date is the one with the highest share germinated, pooled over that date, and the
  earliest on a tie. If its latest tests pass, and it has three or more dates from its best on, it's
  projected again, by all the rules above, as if those were its only tests. If that gives an earlier
  month, that's its date, with the marks of that projection and then "since best test".

A wrong row of storage can still delay a date as far as the default slope allows, and the latest row
is taken on trust.

## When a lot is low
With `--min-seeds COUNT`, a lot with fewer than COUNT seeds left is low. Without it, no lot is.
- It's listed for regrowing, however well it germinates, and is due on the first of this month. If
  its regrow date has already passed, it keeps that date. A lot's regrow date is the one that a long
  enough horizon would give it, by "How a date is found".
- Its marks are "low stock", and then those of its regrow date, or "never tested".
- With `--retest` it has the same row, and isn't retested.

## When a lot is retested
With `--retest YEARS`, a curator's one message has a second table, of the lots to test. These rules
are for lots that aren't low.
- A tested lot's next test is due a third of the way from its latest test's month to that of its
  regrow date, rounded down to whole months, but at least 12 and at most YEARS × 12 months after the
  latest. It's due on the first of the month, which may be in the past.
- A lot with no tests is due for a test on the first of this month, instead of for regrowing.
- A test sows a tenth of the seeds left, rounded down, and 100 at most. If that's under 20, the lot
  can't spare a test.
- A tested lot that can spare a test, but is already due for regrowing, keeps its row, and isn't
  retested.
- A tested lot that can't spare one is due for regrowing on the earlier of its regrow date and its
  test's date, even if it's already due. It has the marks of its regrow date, and "too few seeds to
  test" if the test's date is strictly the earlier.
- A lot with no tests that can't spare one is due for regrowing on the first of this month, and is
  marked "too few seeds to test".
- A lot is listed if its date, to test or to regrow, is on or before the horizon's last day.

## What's proved
These hold of any run that doesn't crash or hang. One gap applies to all that's said here of a lot
being listed or marked: it's only tested that a message's text includes each table that has lots,
and that a row shows no marks but the lot's own.

**The crossing**
- Every test is counted on its own date, and a date's harshest storage is the one used.
- A tested lot has too few tests exactly when they're on under three dates. Such a lot, and one
  whose fit doesn't fall, goes down from its latest result at its species' default slope. Any other
  uses the fit of all its tests.
- The crossing is where that line meets the threshold's level, across any changes of storage, to
  within a tenth of a second and a billionth of a probit. This leaves out a line that falls by under
  1e-20 probits a year, and numbers far beyond a real lot's, such as a fall of 10,000 probits.
  `is_in_range`, in src/projection.stet, has the limits.
- If the tests of a lot's latest date all pass, and by themselves would cross earlier, that crossing
  counts instead, unless the two are tied on one day. Otherwise the lot's own does.

**Flags and dates,** without `--retest`, for a lot that isn't low
- A lot is flagged exactly when it has no tests, or a test on its latest date is below the threshold,
  or its date is within the horizon.
- Its tests give it the first of the month of its crossing. If its latest test failed, or its fitted
  line is below the threshold on that date, they give it that date's month if that's earlier. A
  crossing outside the years 0 to 9999 counts as the nearer end of them.
- That's its date, unless its latest tests pass, it has three or more dates from its best on, and
  those give an earlier month, which then counts. With no tests, it's the first of this month.
- Its best date has the highest pooled share, and is the earliest that does.
- No lot is due later than its own line's crossing.
- If a lot's latest tests pass, its earlier ones can't hide it or make its date later.

**With any options**
- A lot whose fitted line is below the threshold on its latest date, by more than a ten-millionth
  of a probit, is listed for regrowing. This assumes that no test is dated after the horizon, and
  it's only tested that a test dated after today is refused.
- If a lot's latest tests pass, and it has three or more dates from its best on, its tests from
  before that date can't hide it. With fewer dates, that's only tested.

**With `--retest`**
- Whether a lot is listed, its date, and the seeds to sow are as in "When a lot is retested".
- A lot whose longest gap runs out within the horizon is listed, to test or to regrow.
- A lot that's flagged without `--retest` is still listed, and its date is no later. No lot's date
  is later than its regrow date.
- No test takes more than a tenth of a lot's seeds.
- If a lot's latest tests pass, its earlier ones can't hide it. They can only make its date later
  by making it due for regrowing instead of for a test.
- A lot that can't spare a test stays listed as the horizon gets longer, and keeps its date.

**With `--min-seeds`**
- A lot is marked "low stock" exactly when it has fewer seeds than that. Every such lot is listed
  for regrowing, and never for a test.
- Its date and its other marks are as in "When a lot is low", and `--retest` doesn't change them.
- If its latest tests pass, its earlier ones can't make its date later.
- The option changes nothing for a lot that isn't low.

**Messages**
- Each lot to regrow or to test is listed exactly once, in its own curator's message, which is
  sorted by date.
- Each of those lots has one row, in that order, in either the table to regrow or the table to test.
- A row has the lot's date, id and remaining seeds, and each mark that applies. A test's row also
  has the seeds to sow, and the regrow date if there is one.
- A regrow date with no mark is that of the lot's own fit.

**A run**
- A row that can't be parsed or is refused fails its file, and then nothing is sent. Adding a lot or
  a test loses no other, and a test goes to the lot that it names.
- A row of tests is judged new just when its file has then had more like it than any earlier file.
  Which rows are alike, and that just the new ones are added, is only tested.
- Once the files are read, no lot is passed over, except those of other curators with `--only`.
- Unless it's refused before it starts, a real run tries to send each message once, to its
  curator alone, and sends nothing else. It exits with 0 only if the relay accepted every one.
  A dry run sends nothing.
- Printing "Sent" to a closed pipe, as after `| head`, can't end a real run.

## What's only tested
- That the fit is the likeliest line, the conversion of a percentage to probits, and the equation
  for storage. The proofs take their answers as given. They're compared with a published regression
  and tables, and the mail for 10,000 lots in changing storage, with and without `--retest` and
  `--min-seeds`, with a separate model's. With storage as absurd as 100 °C at 100% moisture, the fit
  can be inexact, and its date wrong.
- That in steady storage, results that only fall are fitted, and those that never fall aren't,
  however many seeds were sown.
- That a tie between the two crossings goes to the fit, and what counts as a tie.
- That "poor record" is only given to a lot whose tests show no decline.
- That ordinary lots are within the limits of the crossing's proof.
- Parsing the files: that only repeats are skipped, that no row is dropped later, which rows are
  refused, that they're named, and that a species gets its own row's values.
- That naming a file of tests twice changes nothing.
- Parsing the options, refusing one that's given twice, and that today's date comes from the clock
  when `--today` isn't given.
- The wording and layout of a message, its counts of lots, a row's accession, species and latest
  test, and the order of marks and of lots with the same date.
- What a dry run prints, and naming a curator who was missed.
- That valid files and options are accepted, and that the mail library delivers what it's given. TLS
  and the login are only tested against a simulated relay.

Each value's range is checked as it's read, and is part of its type, so no projection can be given a
moisture under 1% or a `cw` under 1. NOTES.md has the finer rules.
