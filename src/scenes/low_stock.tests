// Scenes of --min-seeds.
import server/scenarios { CommandResult, checkpoint }
import ../main { barley_row, preview, printed, send, with_bank, write_bank }

test "a lot with fewer seeds than --min-seeds is due now, however well it germinates"
    with scenarios {
  with_bank(() => {
    lots = """
      B-200,GB 200,Hordeum vulgare,ann@bank.example,12
      B-201,GB 201,Hordeum vulgare,ann@bank.example,499
      B-202,GB 202,Hordeum vulgare,ann@bank.example,500
      B-203,GB 203,Hordeum vulgare,bo@bank.example,0
      """
    tests = """
      B-200,2004-05-10,100,99,-18,5
      B-200,2014-05-12,100,97,-18,5
      B-200,2024-05-14,100,94,-18,5
      B-201,2004-05-10,100,99,-18,5
      B-201,2014-05-12,100,97,-18,5
      B-201,2024-05-14,100,94,-18,5
      B-202,2004-05-10,100,99,-18,5
      B-202,2014-05-12,100,97,-18,5
      B-202,2024-05-14,100,94,-18,5
      B-203,2004-05-10,100,99,-18,5
      B-203,2014-05-12,100,97,-18,5
      B-203,2024-05-14,100,94,-18,5
      """
    text = """
      To: ann@bank.example
      Subject: Seed regeneration: 2 lots due by 2029-01-07

      As of 2027-01-07, these lots of yours are due for regrowing by 2029-01-07.

      Due         Lot    Accession  Species          Seeds left  Latest test        Notes
      2027-01-01  B-200  GB 200     Hordeum vulgare          12  2024-05-14 94/100  low stock
      2027-01-01  B-201  GB 201     Hordeum vulgare         499  2024-05-14 94/100  low stock

      A lot is due from the month in which its germination is projected below 85%.
      * low stock: its seed count is under 500.

      To: bo@bank.example
      Subject: Seed regeneration: 1 lot due by 2029-01-07

      As of 2027-01-07, these lots of yours are due for regrowing by 2029-01-07.

      Due         Lot    Accession  Species          Seeds left  Latest test        Notes
      2027-01-01  B-203  GB 203     Hordeum vulgare           0  2024-05-14 94/100  low stock

      A lot is due from the month in which its germination is projected below 85%.
      * low stock: its seed count is under 500.
      """
    write_bank(lots, tests)
    expect preview("--min-seeds 500") == printed(text)
    expect preview() == CommandResult { stdout: "No lots are due by 2029-01-07.\n" }

    only_bo = """
      To: bo@bank.example
      Subject: Seed regeneration: 1 lot due by 2027-01-07

      As of 2027-01-07, these lots of yours are due for regrowing by 2027-01-07.

      Due         Lot    Accession  Species          Seeds left  Latest test        Notes
      2027-01-01  B-203  GB 203     Hordeum vulgare           0  2024-05-14 94/100  low stock

      A lot is due from the month in which its germination is projected below 85%.
      * low stock: its seed count is under 1.
      """
    expect preview("--horizon 0 --min-seeds 1 --only bo@bank.example") == printed(only_bo)

    since = checkpoint()
    stdout = "Sent 2 lots to ann@bank.example.\nSent 1 lot to bo@bank.example.\n"
    expect send("--min-seeds 500") == CommandResult { stdout }
    expect since.outgoing_calls("MAIL").size == 2
  })
}

test "a low lot whose regrow date has passed keeps that date" with scenarios {
  with_bank(() => {
    lots = """
      B-240,GB 240,Hordeum vulgare,ann@bank.example,12
      B-241,GB 241,Hordeum vulgare,ann@bank.example,12
      B-242,GB 242,Hordeum vulgare,ann@bank.example,12
      """
    tests = """
      B-241,2012-03-12,200,177,-18,5
      B-242,2026-10-12,50,41,-18,5
      """
    text = """
      To: ann@bank.example
      Subject: Seed regeneration: 3 lots due by 2029-01-07

      As of 2027-01-07, these lots of yours are due for regrowing by 2029-01-07.

      Due         Lot    Accession  Species          Seeds left  Latest test         Notes
      2020-05-01  B-241  GB 241     Hordeum vulgare          12  2012-03-12 177/200  low stock, default slope (too few tests)
      2020-09-01  B-242  GB 242     Hordeum vulgare          12  2026-10-12 41/50    low stock, below threshold, default slope (too few tests)
      2027-01-01  B-240  GB 240     Hordeum vulgare          12  -                   low stock, never tested

      A lot is due from the month in which its germination is projected below 85%.
      * low stock: its seed count is under 1,000,000.
      * below threshold: the latest test fell short.
      * never tested: there's nothing to project from.
      * default slope (too few tests): projected at the species' usual decline.
      """
    write_bank(lots, tests)
    expect preview("--min-seeds 1000000 {each("", "--retest 10")}") == printed(text)
  })
}

test "a low lot's mark comes before those of its regrow date" with scenarios {
  with_bank(() => {
    lots = """
      B-210,GB 210,Hordeum vulgare,ann@bank.example,4000
      B-211,GB 211,Hordeum vulgare,ann@bank.example,1200
      B-212,GB 212,Hordeum vulgare,ann@bank.example,900
      B-213,GB 213,Hordeum vulgare,ann@bank.example,1499
      B-214,GB 214,Hordeum vulgare,ann@bank.example,1500
      B-215,GB 215,Hordeum vulgare,ann@bank.example,3000
      B-216,GB 216,Hordeum vulgare,ann@bank.example,700
      """
    tests = """
      B-210,2002-03-11,200,195,-18,5
      B-210,2012-03-12,200,189,-18,5
      B-210,2022-03-14,200,179,-18,5
      B-211,2002-03-11,200,195,-18,5
      B-211,2012-03-12,200,189,-18,5
      B-211,2022-03-14,200,179,-18,5
      B-212,2025-06-16,100,98,-18,5
      B-215,2026-10-12,50,41,-18,5
      B-216,2004-05-10,100,96,-18,5
      B-216,2014-05-12,100,96,-18,5
      B-216,2024-05-14,100,97,-18,5
      """
    text = """
      To: ann@bank.example
      Subject: Seed regeneration: 7 lots due by 2029-01-07

      As of 2027-01-07, these lots of yours are due for regrowing by 2029-01-07.

      Due         Lot    Accession  Species          Seeds left  Latest test         Notes
      2020-09-01  B-215  GB 215     Hordeum vulgare       3,000  2026-10-12 41/50    below threshold, default slope (too few tests)
      2027-01-01  B-211  GB 211     Hordeum vulgare       1,200  2022-03-14 179/200  low stock
      2027-01-01  B-212  GB 212     Hordeum vulgare         900  2025-06-16 98/100   low stock, default slope (too few tests)
      2027-01-01  B-213  GB 213     Hordeum vulgare       1,499  -                   low stock, never tested
      2027-01-01  B-214  GB 214     Hordeum vulgare       1,500  -                   never tested
      2027-01-01  B-216  GB 216     Hordeum vulgare         700  2024-05-14 97/100   low stock, default slope (no decline)
      2028-04-01  B-210  GB 210     Hordeum vulgare       4,000  2022-03-14 179/200

      A lot is due from the month in which its germination is projected below 85%.
      * low stock: its seed count is under 1,500.
      * below threshold: the latest test fell short.
      * never tested: there's nothing to project from.
      * default slope (too few tests): projected at the species' usual decline.
      * default slope (no decline): its tests are level or rising.
      """
    write_bank(lots, tests)
    expect preview("--min-seeds 1500") == printed(text)
  })
}

test "a low lot has the marks for a poor record and for its best test" with scenarios {
  with_bank(() => {
    lots = """
      L1,HV 1,Hordeum vulgare,ann@bank.example,1200
      L2,HV 2,Hordeum vulgare,ann@bank.example,900
      L3,HV 3,Hordeum vulgare,ann@bank.example,900
      """
    tests = """
      L1,2002-03-11,200,195,-18,5
      L1,2012-03-12,200,189,-18,5
      L1,2022-03-14,200,177,-18,5
      L2,2005-06-01,100,70,-18,5
      L2,2015-06-01,100,99,-18,5
      L2,2020-06-01,100,96,-18,5
      L2,2025-06-01,100,89,-18,5
      L3,2006-06-01,100,70,-18,5
      L3,2016-06-01,100,70,-18,5
      L3,2026-06-01,10,9,-18,5
      """
    text = """
      To: ann@bank.example
      Subject: Seed regeneration: 3 lots due by 2029-01-07

      As of 2027-01-07, these lots of yours are due for regrowing by 2029-01-07.

      Due         Lot  Accession  Species          Seeds left  Latest test         Notes
      2026-06-01  L3   HV 3       Hordeum vulgare         900  2026-06-01 9/10     low stock, poor record
      2026-07-01  L1   HV 1       Hordeum vulgare       1,200  2022-03-14 177/200  low stock
      2027-01-01  L2   HV 2       Hordeum vulgare         900  2025-06-01 89/100   low stock, since best test

      A lot is due from the month in which its germination is projected below 85%.
      * low stock: its seed count is under 1,500.
      * poor record: its tests together still fall short.
      * since best test: its earlier tests are left out.
      """
    write_bank(lots, tests, barley_row)
    expect preview("--min-seeds 1500") == printed(text)
  })
}

test "a low lot isn't retested" with scenarios {
  with_bank(() => {
    lots = """
      B-220,GB 220,Hordeum vulgare,ann@bank.example,499
      B-221,GB 221,Hordeum vulgare,ann@bank.example,500
      B-222,GB 222,Hordeum vulgare,ann@bank.example,300
      B-223,GB 223,Hordeum vulgare,ann@bank.example,640
      B-224,GB 224,Hordeum vulgare,ann@bank.example,150
      B-225,GB 225,Hordeum vulgare,bo@bank.example,450
      """
    tests = """
      B-220,2015-03-10,100,98,-18,5
      B-221,2015-03-10,100,98,-18,5
      B-224,2026-10-12,50,49,-18,5
      B-225,2015-03-10,100,98,-18,5
      """
    text = """
      To: ann@bank.example
      Subject: Seed regeneration: 3 lots due and 2 lots to retest by 2029-01-07

      As of 2027-01-07, these lots of yours are due for regrowing by 2029-01-07.

      Due         Lot    Accession  Species          Seeds left  Latest test        Notes
      2027-01-01  B-220  GB 220     Hordeum vulgare         499  2015-03-10 98/100  low stock, default slope (too few tests)
      2027-01-01  B-222  GB 222     Hordeum vulgare         300  -                  low stock, never tested
      2027-01-01  B-224  GB 224     Hordeum vulgare         150  2026-10-12 49/50   low stock, default slope (too few tests)

      As of 2027-01-07, these lots of yours are due for a germination test by 2029-01-07.

      Test due    Lot    Accession  Species          Seeds left  Sow  Latest test        Regrow      Notes
      2025-03-01  B-221  GB 221     Hordeum vulgare         500   50  2015-03-10 98/100  2066-01-01  default slope (too few tests)
      2027-01-01  B-223  GB 223     Hordeum vulgare         640   64  -                  -           never tested

      A lot is due from the month in which its germination is projected below 85%.
      A test is due a third of the way to that month, but 12 to 120 months after the latest.
      * low stock: its seed count is under 500.
      * never tested: there's nothing to project from.
      * default slope (too few tests): projected at the species' usual decline.

      To: bo@bank.example
      Subject: Seed regeneration: 1 lot due by 2029-01-07

      As of 2027-01-07, these lots of yours are due for regrowing by 2029-01-07.

      Due         Lot    Accession  Species          Seeds left  Latest test        Notes
      2027-01-01  B-225  GB 225     Hordeum vulgare         450  2015-03-10 98/100  low stock, default slope (too few tests)

      A lot is due from the month in which its germination is projected below 85%.
      * low stock: its seed count is under 500.
      * default slope (too few tests): projected at the species' usual decline.
      """
    write_bank(lots, tests)
    expect preview("--retest 10 --min-seeds 500") == printed(text)
  })
}

test "with --retest too, a message gives all nine marks in their order" with scenarios {
  with_bank(() => {
    lots = """
      L1,GB 1,Hordeum vulgare,ana@bank.example,150
      L2,GB 2,Hordeum vulgare,ana@bank.example,150
      L3,GB 3,Hordeum vulgare,ana@bank.example,40
      L4,GB 4,Hordeum vulgare,ana@bank.example,150
      L5,GB 5,Hordeum vulgare,ana@bank.example,2400
      L6,GB 6,Hordeum vulgare,ana@bank.example,500
      L7,GB 7,Hordeum vulgare,ana@bank.example,40
      """
    tests = """
      L1,2005-06-01,100,70,-18,5
      L1,2015-06-01,100,99,-18,5
      L1,2020-06-01,100,96,-18,5
      L1,2025-06-01,100,89,-18,5
      L2,2006-06-01,100,70,-18,5
      L2,2016-06-01,100,70,-18,5
      L2,2026-06-01,10,9,-18,5
      L3,2026-10-12,50,41,-18,5
      L5,2005-03-10,200,177,-18,5
      L5,2015-03-10,200,176,-18,5
      L5,2025-03-10,200,176,-18,5
      L6,2005-03-10,200,176,-18,5
      L6,2015-03-10,200,176,-18,5
      L6,2025-03-10,200,176,-18,5
      L7,1996-06-01,1000,300,-18,5
      L7,2006-06-01,10,10,-18,5
      L7,2010-06-01,100,70,-18,5
      L7,2016-06-01,100,70,-18,5
      L7,2026-06-01,100,86,-18,5
      """
    text = """
      To: ana@bank.example
      Subject: Seed regeneration: 5 lots due and 2 lots to retest by 2029-01-07

      As of 2027-01-07, these lots of yours are due for regrowing by 2029-01-07.

      Due         Lot  Accession  Species          Seeds left  Latest test        Notes
      2020-09-01  L3   GB 3       Hordeum vulgare          40  2026-10-12 41/50   low stock, below threshold, default slope (too few tests)
      2026-06-01  L1   GB 1       Hordeum vulgare         150  2025-06-01 89/100  too few seeds to test, since best test
      2026-06-01  L2   GB 2       Hordeum vulgare         150  2026-06-01 9/10    poor record
      2026-06-01  L7   GB 7       Hordeum vulgare          40  2026-06-01 86/100  low stock, poor record, since best test
      2027-01-01  L4   GB 4       Hordeum vulgare         150  -                  never tested, too few seeds to test

      As of 2027-01-07, these lots of yours are due for a germination test by 2029-01-07.

      Test due    Lot  Accession  Species          Seeds left  Sow  Latest test         Regrow      Notes
      2027-06-01  L5   GB 5       Hordeum vulgare       2,400  100  2025-03-10 176/200  2032-02-01  default slope (slow fit)
      2027-06-01  L6   GB 6       Hordeum vulgare         500   50  2025-03-10 176/200  2032-02-01  default slope (no decline)

      A lot is due from the month in which its germination is projected below 85%.
      A test is due a third of the way to that month, but 12 to 60 months after the latest.
      * low stock: its seed count is under 100.
      * below threshold: the latest test fell short.
      * never tested: there's nothing to project from.
      * too few seeds to test: it's due when its test would have been.
      * default slope (too few tests): projected at the species' usual decline.
      * default slope (no decline): its tests are level or rising.
      * default slope (slow fit): its own tests would give it longer.
      * poor record: its tests together still fall short.
      * since best test: its earlier tests are left out.
      """
    write_bank(lots, tests, barley_row)
    expect preview("--retest 5 --min-seeds 100") == printed(text)
  })
}
