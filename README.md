# regrow

Projects when each seed lot's germination will fall below the regeneration threshold, and emails
each curator the lots that are due within the planning horizon.

## Running it
`stet build` writes the program to tmp/main. This prints the messages for the bank in example/,
which are also in [example/messages.txt](example/messages.txt):

    tmp/main --species example/species.csv --lots example/lots.csv example/tests.csv \
      --today 2027-01-07 --dry-run

To send them, name your mail relay and a sender:

    SMTP=mail.bank.example:587 tmp/main --from seeds@bank.example \
      --species example/species.csv --lots example/lots.csv example/tests.csv

| Option or variable | Meaning |
|-|-|
| `--threshold PERCENT` | The germination below which a lot is regrown, 85 by default. |
| `--horizon MONTHS` | How far ahead to plan, 24 by default. |
| `--today DATE` | Plan as of this date, and not the machine's local one. |
| `--only CURATOR` | Write to just this curator, as after a message has failed. |
| `--no-tls` | Use a relay that has no TLS. It has to be on this machine. |
| `SMTP_LOGIN` | `user:password@HOST`, if the relay needs a login. |

It exits with 0 if the relay accepted every message. It exits with 1 if it didn't, after trying them
all and naming the curators who were missed. For a bad option or file it exits with 2, names the bad
rows and sends nothing. It keeps no state, so every run reminds curators of all that's still due.

## The files
They're UTF-8 CSV with a header row. Columns may be in any order, and others are ignored. Dates are
YYYY-MM-DD, temperatures are in °C, and moisture is the seeds' moisture content in percent.

| File | Columns |
|-|-|
| `--species` | `species`, `default_slope`, `temperature`, `moisture`, and optionally `cw` |
| `--lots` | `lot`, `accession`, `species`, `curator` (an email address), `seeds_remaining` |
| One or more files of tests | `lot`, `date`, `sown`, `germinated`, `temperature`, `moisture` |

`default_slope` is the probits that the species loses in a year, at that row's temperature and
moisture. `cw` is its Ellis-Roberts moisture constant, or 5 if left out. The example's values are
made up. A test's temperature and moisture are those of the lot's storage since the test before.

## How a date is found
- A lot with tests on three or more dates gets a maximum-likelihood probit regression. Time in
  warmer or damper storage counts for more, by the Ellis-Roberts viability equation, and the latest
  conditions are taken to go on.
- A lot with fewer, or whose tests show no decline, falls from its latest result at its species'
  default slope, scaled in the same way. It's marked "default slope".
- The date is the first of the month in which that line crosses the threshold. It may be in the past.
- A lot whose latest test is below the threshold is always flagged, and is due no later than that
  test's month. A lot with no tests is due now.

## What's proved
- A lot's date is the first of a month, and is never after its projected crossing, unless that's
  before the year 0.
- A lot is flagged if its projected crossing is within the horizon, if a test on its latest date is
  below the threshold, or if it has no tests. Any other flagged lot has a date within the horizon.
- Each such lot is in exactly one planned message, which is its own curator's and is sorted by date.
- A lot with only one or two tests is recorded as having too few.
- A dry run sends nothing. A real run makes as many attempts as it has messages, and exits with 0
  only if the relay accepted every one.

## What's only tested
- The crossing itself: the fit, the default slope and the scaling for storage. The fit is compared
  with a published regression, and the mail for 10,000 lots with a separate model's.
- Reading the files, `--only`, the wording and marks in a message, and addressing it to its curator.
- TLS and the login are only tested against a simulated relay.

Each value's range is checked as it's read. NOTES.md has the open questions and the finer rules.
