# regrow

A seed bank's lots slowly lose their power to germinate, and each has to be grown out again before
it falls too far. `regrow` reads the bank's germination tests, projects when each lot will fall
below the threshold, and emails each curator the lots that are coming due. It can also tell them
which lots to test again, and which are running out of seeds.

## Running it
Build the program, and print the messages for the small bank in example/:

    stet build
    tmp/main --species example/species.csv --lots example/lots.csv example/tests.csv \
      --today 2027-01-07 --dry-run

This is the first of its two messages. [example/messages.txt](example/messages.txt) has both.

    To: ann@bank.example
    Subject: Seed regeneration: 2 lots due by 2029-01-07

    As of 2027-01-07, these lots of yours are due for regrowing by 2029-01-07.

    Due         Lot    Accession  Species          Seeds left  Latest test         Notes
    2026-10-01  B-103  GB 4502    Hordeum vulgare         640  2026-10-12 41/50    below threshold
    2027-12-01  B-101  GB 4410    Hordeum vulgare       2,400  2018-03-21 183/200

    A lot is due from the month in which its germination is projected below 85%.
    * below threshold: the latest test fell short.

To send the messages, leave out `--dry-run`, and name your own mail relay and a sender:

    SMTP=mail.bank.example:587 tmp/main --from seeds@bank.example \
      --species example/species.csv --lots example/lots.csv example/tests.csv

The built program needs the stet-tls file that's written beside it, so if you move one, move both.

| Option or variable | Meaning |
|-|-|
| `--threshold PERCENT` | The germination below which a lot is regrown, 85 by default. |
| `--horizon MONTHS` | How far ahead to plan, 24 by default. |
| `--retest YEARS` | Also list the lots that are due for a germination test. YEARS is the longest gap between tests, from 1 to 40. |
| `--min-seeds COUNT` | Also list for regrowing the lots that have fewer than COUNT seeds left. COUNT is from 1 to 1,000,000. |
| `--today DATE` | Plan as of this date, and not the machine's local one. |
| `--only CURATOR` | Write to just this curator, as after a message has failed. |
| `--no-tls` | Use a relay that has no TLS. It has to be on this machine. |
| `SMTP_LOGIN` | Set this to `user:password@HOST` if the relay needs a login. |
| `SSL_CERT_FILE` | If the relay has an in-house certificate, set this to a file of the certificates to trust. |

No option may be given twice, even with the same value, so `--only` takes a run for each curator.

The program exits with 0 if the relay accepted every message. It exits with 1 if it didn't, after
trying them all and naming the curators who were missed. For a bad option or file it exits with 2,
names the bad rows and sends nothing. It keeps no state, so every run reminds curators of all that's
still due.

## The files
The files are UTF-8 CSV with a header row. Columns may be in any order, and others are ignored.

| File | Columns |
|-|-|
| `--species` | `species`, `default_slope`, `temperature`, `moisture`, and optionally `cw` |
| `--lots` | `lot`, `accession`, `species`, `curator` (an email address), `seeds_remaining` |
| One or more files of tests | `lot`, `date`, `sown`, `germinated`, `temperature`, `moisture` |

Dates are YYYY-MM-DD, and temperatures are in °C. Moisture is the seeds' moisture content in
percent, from 1 to 100. Write 5 for 5%, since a row with a moisture under 1, such as 0.05, is
refused. A test's temperature and moisture are those of the lot's storage since the test before.

Germination falls in a straight line on a scale called *probits*, on which 95% is 1.64 and 85% is
1.04. `default_slope` is the probits that the species loses in a year, at that row's temperature and
moisture. `cw` is its Ellis-Roberts moisture constant, from 1 to 10, or 5 if it's blank or left out.
The example's values are made up.

Files of tests may overlap. Rows are alike if their six values are equal, so 5 and 5.0 are the same.
Within one file, alike rows are replicates, and all count. Across files, they count as many times as
in the one file that has the most of them. So keep a date's replicates in one file.

## What the marks mean
A lot's marks are in the Notes column, in this order. With no mark, its regrow date comes from the
line that was fitted to its own tests.

| Mark | Meaning |
|-|-|
| low stock | The lot has fewer seeds than `--min-seeds`, so it's due this month at the latest, however well it germinates. |
| below threshold | A test on its latest date fell short of the threshold. |
| never tested | It has no tests, so it's due this month. |
| too few seeds to test | It can't spare the seeds for a test, so it's due for regrowing when that test would have been. |
| default slope (too few tests) | It was tested on fewer than three dates, so it's projected at its species' usual decline. |
| default slope (no decline) | Its results are level or rising, so it's projected at its species' usual decline. |
| default slope (slow fit) | Its results fall, but at its species' usual decline its latest result would reach the threshold sooner. It gets that earlier date. |
| poor record | Its latest tests pass, but its results together, which show no decline, still put it below the threshold. It's due in the month of those tests. |
| since best test | Its tests from its best date on give an earlier month than all of them do, as when fresh seed was dormant. Its date, and any mark for a default slope or a poor record, come from those tests alone. |

## How a regrow date is found
A tested lot's *regrow date* is the first of the month in which it's projected to cross the
threshold. It may be in the past, and it doesn't depend on the horizon.

A lot with tests on three or more dates gets a line fitted to them, by a maximum-likelihood probit
regression. A lot with fewer, or whose tests show no decline, falls from its latest result at its
species' default slope. Either way, time in warmer or damper storage counts for more, by the
Ellis-Roberts viability equation, and the latest conditions are taken to go on.

Three rules can then bring the date forward:
1. **The latest tests.** If they all pass, their pooled result is also projected by itself, at the
   default slope in that date's storage. The earlier crossing counts, and on a tie the lot's own
   does. This brings forward some lots that really do decline slowly.
2. **A shortfall.** If a test on the latest date is below the threshold, the lot is due no later
   than that month. So is a lot whose fitted line is below the threshold on that date. Where that
   makes the month earlier for a lot that passes, "poor record" takes the place of the default
   slope's mark.
3. **The tests since the best.** A lot's best date is the one with the highest share germinated,
   pooled over that date, and the earliest on a tie. If its latest tests pass, and it has three or
   more dates from its best on, it's projected again by the rules above, as if those were its only
   tests. The earlier month counts.

## Which lots are listed
A lot is listed for regrowing if its regrow date is on or before the horizon's last day, or if a
test on its latest date is below the threshold. A lot with no tests is due on the first of this
month.

### With `--min-seeds`
A lot with fewer seeds than that is *low*. It's listed for regrowing on the first of this month, or
on its regrow date if that has passed, and keeps its other marks. It has the same row with
`--retest` as without, and isn't retested.

### With `--retest`
A curator's one message gets a second table, of the lots to test. These rules are for lots that
aren't low.
- A tested lot's next test is due a third of the way from its latest test's month to that of its
  regrow date, rounded down to whole months. That's kept to at least 12 and at most YEARS × 12
  months after the latest. It's due on the first of the month, which may be in the past, and is
  listed if that's on or before the horizon's last day.
- A lot with no tests is due for a test this month, instead of for regrowing.
- A test sows a tenth of the seeds left, rounded down, and 100 at most. If that's under 20, the lot
  can't spare a test.
- A tested lot that can spare a test, but is already due for regrowing, keeps its row, and isn't
  retested.
- A lot that can't spare one is due for regrowing when its test would have been, even if it's
  already due later, and is marked "too few seeds to test". If its regrow date is no later than its
  test's, it keeps that date, without the mark.

NOTES.md has the finer rules.

## Limits to know of
- A date makes no allowance for sampling error, so a lot that declines faster than its tests suggest
  can still cross before its date.
- A wrong row of storage can delay a date as far as the default slope allows, and the latest row is
  taken on trust.
- A year that's mistyped into the past, a file of tests with only its header, and a misspelt `cw`
  header are all accepted. Each can leave a lot unlisted.
- A run that's interrupted doesn't name the curators who were missed.
- If you forget `--no-tls`, a relay without TLS fails each message with "the relay answered 250",
  and no word of TLS.

## What's proved
`stet prove` shows that these hold for any input, in a run that doesn't crash or hang. They take as
given the parts in "What's only tested", such as the fit itself and the final text of a message.

**A lot that's due is listed.** No option drops a lot that has no tests, that failed on its latest
date, or whose regrow date is within the horizon. With `--retest`, a lot whose longest gap runs out
within the horizon is listed, to test or to regrow. A lot whose fitted line is below the threshold
on its latest date, by more than a ten-millionth of a probit, is listed for regrowing, given that no
test is dated after the horizon.

**No date is late.** A lot is never due after its regrow date, and that's never after its own line
crosses the threshold. A crossing outside the years 0 to 9999 counts as the nearer end of them. The
crossing is right to a tenth of a second and a billionth of a probit, across any changes of storage,
for the lines and numbers that `is_in_range` allows in src/projection.stet. That leaves out a fall
of under 1e-20 probits a year, and numbers far beyond a real lot's, such as a fall of 10,000
probits.

**Old tests can't hide a lot that passes.** It's listed whenever its latest tests alone would list
it, and no later, unless it's then due for regrowing instead of for a test. The same goes for its
tests from its best date on, if they're on three or more dates.

**The rules above are followed.** Every test counts on its own date, in that date's harshest
storage. Which line a lot follows, its regrow date, whether it's listed, when it's due, for what,
and which marks it has are as this page says. So no test takes more than a tenth of a lot's seeds,
`--min-seeds` changes nothing for a lot that isn't low, and a lot that can't spare a test keeps its
date as the horizon gets longer.

**Each listed lot reaches its own curator once.** It has one row, in one table of that curator's
message, in order of date. The row has its date, id, remaining seeds and marks. A test's row also
has the seeds to sow, and the regrow date if there is one.

**No lot is passed over.** A row that can't be parsed or is refused fails its file, and then nothing
is sent. Adding a lot or a test loses no other, and a test goes to the lot that it names. A row of
tests is judged new just when its file has then had more like it than any earlier file. Once the
files are read, every lot is considered, except those of other curators with `--only`.

**No mail is lost silently.** Unless it's refused before it starts, a real run tries to send each
message once, to its curator alone, and sends nothing else. It exits with 0 only if the relay
accepted every one, and printing "Sent" to a closed pipe can't end it early. A dry run sends
nothing.

Each value's range is checked as it's read, and is part of its type, so no projection can be given a
moisture under 1% or a `cw` under 1.

## What's only tested
`stet test --scripts` runs the tests. These parts rest on them alone.
- **The arithmetic.** The fit, the conversion to probits and the equation for storage are compared
  with a published regression and with tables. The mail for 10,000 lots in changing storage, with
  and without `--retest` and `--min-seeds`, is compared with a separate model's. With storage as
  absurd as 100 °C at 100% moisture, the fit can be inexact, and its date wrong.
- **The edges of the rules.** Tests check that in steady storage, results that only fall are fitted
  and those that never fall aren't, however many seeds were sown. They check what counts as a tie
  between two crossings and who wins it, that "poor record" only goes to a lot with no decline, and
  that ordinary lots are within the limits of the crossing's proof. They also check that tests
  before the best date can't hide a lot that has only one or two dates from then on.
- **Reading the files.** That covers which rows are alike, that just the repeats are skipped, and so
  that naming a file twice changes nothing. It also covers which rows are refused, such as a test
  dated after today, that they're named, that no row is dropped later, and that a species gets its
  own row's values.
- **The options.** That covers parsing them, refusing one that's given twice, taking today's date
  from the clock, and that valid files and options are accepted.
- **A message's text.** That covers its wording, layout and counts, that it includes each table that
  has lots, and that a row shows no marks but the lot's own. It also covers a row's accession,
  species and latest test, and the order of columns, of marks and of lots with the same date.
- **Printing and sending.** That covers what a dry run prints, naming a curator who was missed, and
  that the mail library delivers what it's given. TLS and the login are only tested against a
  simulated relay.
