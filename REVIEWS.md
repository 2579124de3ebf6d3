# Reviews

## 2027-01-07, at 2408b81
No bug found.

### What was tried
- **The fit:** 800,000 random lots, with tests of any size and storage from cold to absurd, gave no
  panic or stall. Another 12,000 were compared with a new 50-digit model. Six differed: five in the
  mark on a near tie, and one by a month early, at 100 °C and 100% moisture.
- **Files:** byte-order marks, line endings, other encodings, quotes, repeated columns and headers,
  odd numbers, dates, addresses and text, links, pipes, and files that were empty or cut short.
- **Options:** their limits, time zones, and `--min-seeds` and `--retest` together and with longer
  horizons.
- **Mail:** a relay that refuses, defers, stalls, hangs up or answers nonsense, among good
  addresses, and output that's closed or full. Every curator got one message, or the run failed.
  TLS and a working login weren't tried.
- **Size:** 300,000 lots for one curator took 6 s. 2,000 curators, 100,000 tests of one lot and
  200,000 bad rows gave no trouble.

### For the owner to decide
Each of these could hurt a user, but is either documented or a fair choice. The worst come first.
Unless it says otherwise, the species loses 0.02 probits a year at -18 °C and 5%, the lot is stored
that way, and the run is on 2027-01-07 with the default options. Every run exited with 0.

1. **Sampling error leaves many lots unflagged.** Of 5,000 simulated lots that had truly crossed in
   2022 to 2026, each with tests of 100 seeds in 2000, 2010 and 2020, 1,341 (27%) weren't listed.
   NOTES.md allows this, but SPEC.md opens with "no lot falls below threshold unflagged". Should the
   date come from a confidence bound?
2. **With two test dates, the earlier is ignored, however bad the news.** 99/100 on 2024-06-01 and
   88/100 on 2026-06-01 is due in 2033-05 and isn't listed, though at that pace it crossed in 2026.
   120/200 on 2026-06-01 and 19/20 two weeks later is due in 2056-11.
3. **A row that's given twice can hide a lot.** A lot whose one test is 10/10 on 1997-01-10 is
   listed for 2027-06. Name that file twice, and it's due in 2043-03 and isn't listed. Repeating the
   last row of a fitted lot moved it from 2030-05 to 2032-05. Should a repeat be refused or named?
4. **A wrong row of storage can hide a lot, and so can a file that's cut short.** The row
   `A,2020-01-01,100,88,-18,12` is due in 2020-02. Without its last digit it's accepted, and is due
   in 2109-02. A moisture of 15 for 5 in the middle of three tests moved a lot from 2028-06 to
   2035-12. A message doesn't show the storage that its dates assume.
5. **Two bare ditto marks swallow a row.** If two rows running each end in `,"`, in a column of
   notes, the marks are read as one quoted cell, and the second row is lost without a word. A failed
   test of 60/100 vanished that way, and so did an untested lot. That's valid CSV, and it takes a
   file that was edited by hand. Should a cell with a line break be named?
6. **An option that's given twice keeps only its last value, without a word.** With
   `--lots new.csv --lots lots.csv`, the untested lots of new.csv are never listed. With `--only`
   for each of two missed curators, only the second is mailed. Should that be a bad option?
7. **A default slope that was measured below -20 °C is applied to a freezer as it is.** A species
   row of 0.001 at -196 °C gives a lot at -18 °C the same date, 2149-11, as 0.001 at -20 °C would.
   The limit of -20 °C is cautious for a lot's storage, but is the reverse for a species' row.
8. **An option can make an overdue lot look less urgent.** Take 90/100 on 2020-06-01, with
   `--retest 10`. With 150 seeds it's due for regrowing in 2024-07, but adding `--min-seeds 500`
   moves it to 2027-01. With 2,400 seeds its test is due in 2024-07, but `--horizon 120` drops the
   test, and only lists it for regrowing in 2032-09. Both follow the tickets.
9. **A low lot isn't always due this month, as the ticket has it.** With 150 seeds, 86/100 on
   2018-06-01 and `--min-seeds 500`, it's due in 2020-08. That's question 1 in NOTES.md, and the
   date agrees with SPEC.md.
10. **A tiny test that passes can call for needless regrowing.** 3/3 on 2026-06-01 is due in
    2022-12, and 1/1 in 1974-08.

## 2027-01-07, at 5dd95b2
No bug found. This review looked where the one above didn't.

### What was tried
- **TLS and logins,** against a real relay on this machine: STARTTLS and port 465, TLS 1.2 and 1.3,
  PLAIN and LOGIN, and odd or wrong passwords. With a wrong, expired or untrusted certificate, or
  with STARTTLS withheld or tampered with, no mail or password was sent, and the run failed. No
  error showed a password.
- **The mail as it arrives:** it matched the dry run with non-ASCII text, control characters, very
  long lines and SMTP commands in a cell, and at 13 MB. 1,500 curators took 3 s over TLS.
- **Known answers:** 19,800 lots were built from a known crossing, at every threshold from 1 to 99.
  All but seven got its month, give or take two days. Those seven differ because counts are whole
  seeds, and a separate fit gave the program's months.
- **One change at a time,** on 20,000 lots: the order of rows changed nothing, and a higher
  threshold never gave a later date. Nor did one more dead seed in the latest test hide a lot.
- **The schedule:** 60,000 lots matched a new model of the rules for `--retest` and `--min-seeds`,
  across thresholds, horizons, month ends, leap days and the limits on seeds. All 24 given cases
  pass.
- **Exports:** a file for each of 32,000 lots (1 s), one lot with 10,000 test dates (0.1 s), a
  spreadsheet's numbers, dates and blank columns, and the line numbers of bad rows after cells with
  line breaks.
- **Interruptions:** signals in the middle of the mail, and a relay that limits connections.

### For the owner to decide
These are in addition to the ten above, with the same species, storage and options. The first five
can leave a lot unlisted with exit 0.

11. **One low early result hides a steep decline.** 99, 96 and 89 of 100, on 1 June of 2015, 2020
    and 2025, is due in 2027-02. Add 70/100 in 2005, as dormant fresh seed might give, and it's due
    in 2034-12 and isn't listed. Its mark would be "no decline", though its last three tests fall.
    Should the tests since a lot's best one get a fit of their own?
12. **One small pass outweighs a history of failures, if the line rises.** 70/100, 70/100 and 9/10,
    on 1 June of 2006, 2016 and 2026, is due in 2038-09 and isn't listed. With a better first test,
    75/100, it's listed, and is due on 0000-01-01. Likewise 70, 72, 68 and 88 of 100, on 1 to 4 June
    2026, is due in 2033-05. Should a lot be flagged if its rising line is still below the threshold?
13. **A year that's mistyped into the past hides a failed test.** 99, 96 and 60 of 100, on 1 June of
    2006, 2016 and 2026, is flagged. With 1026 or 0226 for 2026, it's accepted, and is due in
    2052-02. Only a future date is refused. Should one before, say, 1900 be?
14. **A `cw` of 0 is accepted, and makes moisture count for nothing.** With a `cw` of 6.5, 95/100 on
    2024-06-01 at 8% moisture is due in 2025-11. With 0, which an export may write for "unknown",
    it's due in 2054-11. A header of `c_w`, or `cw` and a no-break space, is ignored without a word,
    and gives 2027-04.
15. **A file of tests that has only its header is accepted,** though such a file of lots is refused.
    Among other files, its tests are just missing: without its 60/100 of 2026, the lot in 13 is due
    in 2052-02. If it's the only file, `--retest` asks for a test of every lot that can spare one.
16. **A wrong password is tried again for every curator.** 60 curators meant 60 failed logins in
    0.2 s, which could get the account locked. Should the run stop at the first?
17. **An interrupted run doesn't name the curators who were missed.** After SIGINT, SIGTERM or
    SIGHUP, the relay had three of six messages, two were reported as sent, and there was no error
    message. The run does fail, but running it again writes to those three twice.
18. **A relay without TLS is reported by its success code.** If `--no-tls` is forgotten, each curator
    gets a line like `couldn't send 1 lot to …: the relay answered 250 NAME\x0aHELP`, with no word
    of TLS. It's the same if the relay offers no login, or only CRAM-MD5. The run exits with 1.
19. **README.md leaves out two things that sending can need.** A copy of tmp/main without the
    stet-tls file beside it stops with exit 101, even with `--no-tls`, and says to copy that file.
    A relay with an in-house certificate needs `SSL_CERT_FILE`, which works.
