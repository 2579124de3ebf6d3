# Reviews

## 2027-01-07, at 2408b81
No bug found.

### What was tried
- **The fit:** 800,000 random lots, with tests of any size and storage from cold to absurd, gave no
  panic or stall. Another 12,000 were compared with a new 50-digit model. Six differed: five in the
  mark on a near tie, and one by a month early, at 100 °C and 100% moisture.
- **Files:** byte-order marks, line endings, other encodings, quotes, repeated columns and headers,
  odd numbers, dates, addresses and text, links, pipes, and files that were empty or cut short.
- **Options:** their limits, time zones, and `--min-seeds` and `--retest` together and with longer
  horizons.
- **Mail:** a relay that refuses, defers, stalls, hangs up or answers nonsense, among good
  addresses, and output that's closed or full. Every curator got one message, or the run failed.
  TLS and a working login weren't tried.
- **Size:** 300,000 lots for one curator took 6 s. 2,000 curators, 100,000 tests of one lot and
  200,000 bad rows gave no trouble.

### For the owner to decide
Each of these could hurt a user, but is either documented or a fair choice. The worst come first.
Unless it says otherwise, the species loses 0.02 probits a year at -18 °C and 5%, the lot is stored
that way, and the run is on 2027-01-07 with the default options. Every run exited with 0.

1. **Sampling error leaves many lots unflagged.** Of 5,000 simulated lots that had truly crossed in
   2022 to 2026, each with tests of 100 seeds in 2000, 2010 and 2020, 1,341 (27%) weren't listed.
   NOTES.md allows this, but SPEC.md opens with "no lot falls below threshold unflagged". Should the
   date come from a confidence bound?
2. **With two test dates, the earlier is ignored, however bad the news.** 99/100 on 2024-06-01 and
   88/100 on 2026-06-01 is due in 2033-05 and isn't listed, though at that pace it crossed in 2026.
   120/200 on 2026-06-01 and 19/20 two weeks later is due in 2056-11.
3. **A row that's given twice can hide a lot.** A lot whose one test is 10/10 on 1997-01-10 is
   listed for 2027-06. Name that file twice, and it's due in 2043-03 and isn't listed. Repeating the
   last row of a fitted lot moved it from 2030-05 to 2032-05. Should a repeat be refused or named?
4. **A wrong row of storage can hide a lot, and so can a file that's cut short.** The row
   `A,2020-01-01,100,88,-18,12` is due in 2020-02. Without its last digit it's accepted, and is due
   in 2109-02. A moisture of 15 for 5 in the middle of three tests moved a lot from 2028-06 to
   2035-12. A message doesn't show the storage that its dates assume.
5. **Two bare ditto marks swallow a row.** If two rows running each end in `,"`, in a column of
   notes, the marks are read as one quoted cell, and the second row is lost without a word. A failed
   test of 60/100 vanished that way, and so did an untested lot. That's valid CSV, and it takes a
   file that was edited by hand. Should a cell with a line break be named?
6. **An option that's given twice keeps only its last value, without a word.** With
   `--lots new.csv --lots lots.csv`, the untested lots of new.csv are never listed. With `--only`
   for each of two missed curators, only the second is mailed. Should that be a bad option?
7. **A default slope that was measured below -20 °C is applied to a freezer as it is.** A species
   row of 0.001 at -196 °C gives a lot at -18 °C the same date, 2149-11, as 0.001 at -20 °C would.
   The limit of -20 °C is cautious for a lot's storage, but is the reverse for a species' row.
8. **An option can make an overdue lot look less urgent.** Take 90/100 on 2020-06-01, with
   `--retest 10`. With 150 seeds it's due for regrowing in 2024-07, but adding `--min-seeds 500`
   moves it to 2027-01. With 2,400 seeds its test is due in 2024-07, but `--horizon 120` drops the
   test, and only lists it for regrowing in 2032-09. Both follow the tickets.
9. **A low lot isn't always due this month, as the ticket has it.** With 150 seeds, 86/100 on
   2018-06-01 and `--min-seeds 500`, it's due in 2020-08. That's question 1 in NOTES.md, and the
   date agrees with SPEC.md.
10. **A tiny test that passes can call for needless regrowing.** 3/3 on 2026-06-01 is due in
    2022-12, and 1/1 in 1974-08.
