// Scenes of --retest.
import server/scenarios { CommandResult, checkpoint, set_peer }
import ../main { barley_row, both_failed, preview, printed, send, with_bank, write_bank }

test "a curator's lots to regrow and to retest are in one message" with scenarios {
  with_bank(() => {
    lots = """
      B-101,GB 101,Hordeum vulgare,ann@bank.example,2400
      B-102,GB 102,Hordeum vulgare,ann@bank.example,5100
      B-104,GB 104,Hordeum vulgare,ann@bank.example,3000
      L-201,GB 201,Lactuca sativa,bo@bank.example,1800
      L-202,GB 202,Lactuca sativa,bo@bank.example,950
      L-203,GB 203,Lactuca sativa,bo@bank.example,1200
      """
    tests = """
      B-101,1998-03-10,200,196,-18,5
      B-101,2008-04-02,200,190,-18,5
      B-101,2018-03-21,200,183,-18,5
      B-102,2005-02-14,200,198,-18,5
      B-102,2015-02-20,200,197,-18,5
      B-102,2025-03-03,200,195,-18,5
      B-104,1999-05-11,200,198,-18,5
      B-104,2009-05-12,200,194,-18,5
      B-104,2019-05-14,200,188,-18,5
      L-201,2023-05-08,100,91,-18,5
      L-203,2024-09-17,100,96,-18,5
      """
    text = """
      To: ann@bank.example
      Subject: Seed regeneration: 1 lot due and 1 lot to retest by 2029-01-07

      As of 2027-01-07, these lots of yours are due for regrowing by 2029-01-07.

      Due         Lot    Accession  Species          Seeds left  Latest test         Notes
      2027-12-01  B-101  GB 101     Hordeum vulgare       2,400  2018-03-21 183/200

      As of 2027-01-07, these lots of yours are due for a germination test by 2029-01-07.

      Test due    Lot    Accession  Species          Seeds left  Sow  Latest test         Regrow      Notes
      2023-11-01  B-104  GB 104     Hordeum vulgare       3,000  100  2019-05-14 188/200  2032-12-01

      A lot is due from the month in which its germination is projected below 85%.
      A test is due a third of the way to that month, but 12 to 120 months after the latest.

      To: bo@bank.example
      Subject: Seed regeneration: 1 lot due and 2 lots to retest by 2029-01-07

      As of 2027-01-07, these lots of yours are due for regrowing by 2029-01-07.

      Due         Lot    Accession  Species         Seeds left  Latest test        Notes
      2028-06-01  L-201  GB 201     Lactuca sativa       1,800  2023-05-08 91/100  default slope (too few tests)

      As of 2027-01-07, these lots of yours are due for a germination test by 2029-01-07.

      Test due    Lot    Accession  Species         Seeds left  Sow  Latest test        Regrow      Notes
      2027-01-01  L-202  GB 202     Lactuca sativa         950   95  -                  -           never tested
      2028-08-01  L-203  GB 203     Lactuca sativa       1,200  100  2024-09-17 96/100  2036-08-01  default slope (too few tests)

      A lot is due from the month in which its germination is projected below 85%.
      A test is due a third of the way to that month, but 12 to 120 months after the latest.
      * never tested: there's nothing to project from.
      * default slope (too few tests): projected at the species' usual decline.
      """
    write_bank(lots, tests)
    expect preview("--retest 10") == printed(text)

    since = checkpoint()
    stdout = "Sent 2 lots to ann@bank.example.\nSent 3 lots to bo@bank.example.\n"
    expect send("--retest 10") == CommandResult { stdout }
    expect since.outgoing_calls("MAIL").size == 2

    set_peer("smtp", :down)
    expect send("--retest 10")
      == both_failed("couldn't send", "can't reach the relay: connection refused")
  })
}

test "a test is due a third of the way to the regrow date, within limits" with scenarios {
  with_bank(() => {
    lots = """
      B-110,GB 110,Hordeum vulgare,ann@bank.example,4000
      L-210,GB 210,Lactuca sativa,ann@bank.example,4000
      L-211,GB 211,Lactuca sativa,ann@bank.example,4000
      B-111,GB 111,Hordeum vulgare,ann@bank.example,4000
      O-310,GB 310,Allium cepa,ann@bank.example,4000
      """
    tests = """
      B-110,2016-06-20,100,99,-18,5
      L-210,2026-12-15,100,88,-18,5
      L-211,2024-02-29,100,95,-18,5
      B-111,2003-04-07,200,187,-18,5
      B-111,2013-04-08,200,186,-18,5
      B-111,2023-04-10,100,92,-18,5
      B-111,2023-04-10,100,90,-18,5
      O-310,2015-08-03,100,95,-18,5
      O-310,2020-08-03,100,97,-18,5
      O-310,2025-08-04,100,96,-18,5
      """
    text = """
      To: ann@bank.example
      Subject: Seed regeneration: 5 lots to retest by 2029-01-07

      As of 2027-01-07, these lots of yours are due for a germination test by 2029-01-07.

      Test due    Lot    Accession  Species          Seeds left  Sow  Latest test        Regrow      Notes
      2026-06-01  B-110  GB 110     Hordeum vulgare       4,000  100  2016-06-20 99/100  2080-12-01  default slope (too few tests)
      2027-06-01  L-211  GB 211     Lactuca sativa        4,000  100  2024-02-29 95/100  2034-04-01  default slope (too few tests)
      2027-12-01  L-210  GB 210     Lactuca sativa        4,000  100  2026-12-15 88/100  2029-04-01  default slope (too few tests)
      2028-04-01  B-111  GB 111     Hordeum vulgare       4,000  100  2023-04-10 90/100  2038-06-01  default slope (slow fit)
      2028-07-01  O-310  GB 310     Allium cepa           4,000  100  2025-08-04 96/100  2034-07-01  default slope (no decline)

      A lot is due from the month in which its germination is projected below 85%.
      A test is due a third of the way to that month, but 12 to 120 months after the latest.
      * default slope (too few tests): projected at the species' usual decline.
      * default slope (no decline): its tests are level or rising.
      * default slope (slow fit): its own tests would give it longer.
      """
    write_bank(lots, tests)
    expect preview("--retest 10") == printed(text)
  })
}

test "a test is listed if it's due in the horizon's last month" with scenarios {
  with_bank(() => {
    lots = """
      B-120,GB 120,Hordeum vulgare,ann@bank.example,1500
      B-121,GB 121,Hordeum vulgare,ann@bank.example,1500
      B-122,GB 122,Hordeum vulgare,bo@bank.example,150
      """
    tests = """
      B-120,2024-01-31,100,99,-18,5
      B-121,2024-02-01,100,99,-18,5
      B-122,2024-02-01,100,99,-18,5
      """
    text = """
      To: ann@bank.example
      Subject: Seed regeneration: 1 lot to retest by 2029-01-07

      As of 2027-01-07, these lots of yours are due for a germination test by 2029-01-07.

      Test due    Lot    Accession  Species          Seeds left  Sow  Latest test        Regrow      Notes
      2029-01-01  B-120  GB 120     Hordeum vulgare       1,500  100  2024-01-31 99/100  2088-07-01  default slope (too few tests)

      A lot is due from the month in which its germination is projected below 85%.
      A test is due a third of the way to that month, but 12 to 60 months after the latest.
      * default slope (too few tests): projected at the species' usual decline.
      """
    write_bank(lots, tests)
    expect preview("--retest 5") == printed(text)
  })
}

test "a lot's next test follows the date that it has since its best" with scenarios {
  with_bank(() => {
    lots = """
      L1,HV 1,Hordeum vulgare,ann@bank.example,2400
      L2,HV 2,Hordeum vulgare,ann@bank.example,2400
      L3,HV 3,Hordeum vulgare,ann@bank.example,2400
      """
    tests = """
      L1,2000-06-11,100,72,-18,5
      L1,2008-06-11,100,98,-18,5
      L1,2016-06-11,100,98,-18,5
      L1,2024-06-11,100,92,-18,5
      L2,2002-06-11,50,50,-18,5
      L2,2002-06-11,50,30,-18,5
      L2,2012-06-11,100,99,-18,5
      L2,2018-06-11,100,97,-18,5
      L2,2024-06-11,100,93,-18,5
      L3,2005-06-01,100,70,-18,5
      L3,2015-06-01,100,99,-18,5
      L3,2020-06-01,100,96,-18,5
      L3,2025-06-01,100,89,-18,5
      """
    text = """
      To: ann@bank.example
      Subject: Seed regeneration: 1 lot due and 2 lots to retest by 2029-01-07

      As of 2027-01-07, these lots of yours are due for regrowing by 2029-01-07.

      Due         Lot  Accession  Species          Seeds left  Latest test        Notes
      2027-02-01  L3   HV 3       Hordeum vulgare       2,400  2025-06-01 89/100  since best test

      As of 2027-01-07, these lots of yours are due for a germination test by 2029-01-07.

      Test due    Lot  Accession  Species          Seeds left  Sow  Latest test        Regrow      Notes
      2026-06-01  L2   HV 2       Hordeum vulgare       2,400  100  2024-06-11 93/100  2030-08-01  since best test
      2027-06-01  L1   HV 1       Hordeum vulgare       2,400  100  2024-06-11 92/100  2033-07-01  since best test

      A lot is due from the month in which its germination is projected below 85%.
      A test is due a third of the way to that month, but 12 to 120 months after the latest.
      * since best test: its earlier tests are left out.
      """
    write_bank(lots, tests, barley_row)
    expect preview("--retest 10") == printed(text)
  })
}

test "tests follow the other options, and ties are in the order of the lots file" with scenarios {
  with_bank(() => {
    lots = """
      B-140,GB 140,Hordeum vulgare,ann@bank.example,800
      L-242,GB 242,Lactuca sativa,bo@bank.example,800
      L-241,GB 241,Lactuca sativa,bo@bank.example,700
      L-240,GB 240,Lactuca sativa,bo@bank.example,600
      """
    tests = """
      B-140,2026-05-04,100,70,-18,5
      L-242,2020-11-30,100,97,-18,5
      L-241,2020-11-02,100,98,-18,5
      L-240,2019-07-01,100,99,-18,5
      """
    text = """
      To: bo@bank.example
      Subject: Seed regeneration: 3 lots to retest by 2027-01-07

      As of 2027-01-07, these lots of yours are due for a germination test by 2027-01-07.

      Test due    Lot    Accession  Species         Seeds left  Sow  Latest test        Regrow      Notes
      2020-07-01  L-240  GB 240     Lactuca sativa         600   60  2019-07-01 99/100  2047-01-01  default slope (too few tests)
      2021-11-01  L-242  GB 242     Lactuca sativa         800   80  2020-11-30 97/100  2041-01-01  default slope (too few tests)
      2021-11-01  L-241  GB 241     Lactuca sativa         700   70  2020-11-02 98/100  2043-10-01  default slope (too few tests)

      A lot is due from the month in which its germination is projected below 75%.
      A test is due a third of the way to that month, but 12 to 12 months after the latest.
      * default slope (too few tests): projected at the species' usual decline.
      """
    write_bank(lots, tests)
    expect preview("--horizon 0 --threshold 75 --retest 1 --only bo@bank.example") == printed(text)
  })
}

test "a lot that can't spare a test is listed for regrowing" with scenarios {
  with_bank(() => {
    lots = """
      B-130,GB 130,Hordeum vulgare,ann@bank.example,1009
      B-131,GB 131,Hordeum vulgare,ann@bank.example,999
      B-132,GB 132,Hordeum vulgare,ann@bank.example,200
      B-133,GB 133,Hordeum vulgare,ann@bank.example,199
      B-134,GB 134,Hordeum vulgare,ann@bank.example,0
      B-135,GB 135,Hordeum vulgare,ann@bank.example,150
      B-136,GB 136,Hordeum vulgare,ann@bank.example,150
      B-137,GB 137,Hordeum vulgare,ann@bank.example,640
      """
    tests = """
      B-130,2015-03-10,100,98,-18,5
      B-131,2015-03-10,100,98,-18,5
      B-132,2015-03-10,100,98,-18,5
      B-133,2015-03-10,100,98,-18,5
      B-135,2026-10-12,50,41,-18,5
      B-136,2026-10-12,50,49,-18,5
      """
    text = """
      To: ann@bank.example
      Subject: Seed regeneration: 3 lots due and 4 lots to retest by 2029-01-07

      As of 2027-01-07, these lots of yours are due for regrowing by 2029-01-07.

      Due         Lot    Accession  Species          Seeds left  Latest test        Notes
      2020-09-01  B-135  GB 135     Hordeum vulgare         150  2026-10-12 41/50   below threshold, default slope (too few tests)
      2025-03-01  B-133  GB 133     Hordeum vulgare         199  2015-03-10 98/100  too few seeds to test, default slope (too few tests)
      2027-01-01  B-134  GB 134     Hordeum vulgare           0  -                  never tested, too few seeds to test

      As of 2027-01-07, these lots of yours are due for a germination test by 2029-01-07.

      Test due    Lot    Accession  Species          Seeds left  Sow  Latest test        Regrow      Notes
      2025-03-01  B-130  GB 130     Hordeum vulgare       1,009  100  2015-03-10 98/100  2066-01-01  default slope (too few tests)
      2025-03-01  B-131  GB 131     Hordeum vulgare         999   99  2015-03-10 98/100  2066-01-01  default slope (too few tests)
      2025-03-01  B-132  GB 132     Hordeum vulgare         200   20  2015-03-10 98/100  2066-01-01  default slope (too few tests)
      2027-01-01  B-137  GB 137     Hordeum vulgare         640   64  -                  -           never tested

      A lot is due from the month in which its germination is projected below 85%.
      A test is due a third of the way to that month, but 12 to 120 months after the latest.
      * below threshold: the latest test fell short.
      * never tested: there's nothing to project from.
      * too few seeds to test: it's due when its test would have been.
      * default slope (too few tests): projected at the species' usual decline.
      """
    write_bank(lots, tests)
    expect preview("--retest 10") == printed(text)

    without = """
      To: ann@bank.example
      Subject: Seed regeneration: 3 lots due by 2029-01-07

      As of 2027-01-07, these lots of yours are due for regrowing by 2029-01-07.

      Due         Lot    Accession  Species          Seeds left  Latest test       Notes
      2020-09-01  B-135  GB 135     Hordeum vulgare         150  2026-10-12 41/50  below threshold, default slope (too few tests)
      2027-01-01  B-134  GB 134     Hordeum vulgare           0  -                 never tested
      2027-01-01  B-137  GB 137     Hordeum vulgare         640  -                 never tested

      A lot is due from the month in which its germination is projected below 85%.
      * below threshold: the latest test fell short.
      * never tested: there's nothing to project from.
      * default slope (too few tests): projected at the species' usual decline.
      """
    expect preview() == printed(without)
  })
}

test "a lot that can't spare a test has the same date whatever the horizon" with scenarios {
  with_bank(() => {
    lots = """
      B-230,GB 230,Hordeum vulgare,ann@bank.example,150
      B-231,GB 231,Hordeum vulgare,ann@bank.example,150
      B-232,GB 232,Hordeum vulgare,ann@bank.example,200
      B-233,GB 233,Hordeum vulgare,ann@bank.example,150
      B-234,GB 234,Hordeum vulgare,ann@bank.example,150
      """
    tests = """
      B-230,2018-03-12,200,183,-18,5
      B-231,2002-03-11,200,195,-18,5
      B-231,2012-03-12,200,189,-18,5
      B-231,2022-03-14,200,179,-18,5
      B-232,2002-03-11,200,195,-18,5
      B-232,2012-03-12,200,189,-18,5
      B-232,2022-03-14,200,179,-18,5
      B-233,2026-09-01,400,341,-18,5
      B-234,2026-10-12,50,41,-18,5
      """
    text = """
      To: ann@bank.example
      Subject: Seed regeneration: 5 lots due by 2029-01-07

      As of 2027-01-07, these lots of yours are due for regrowing by 2029-01-07.

      Due         Lot    Accession  Species          Seeds left  Latest test         Notes
      2020-09-01  B-234  GB 234     Hordeum vulgare         150  2026-10-12 41/50    below threshold, default slope (too few tests)
      2023-10-01  B-230  GB 230     Hordeum vulgare         150  2018-03-12 183/200  too few seeds to test, default slope (too few tests)
      2024-03-01  B-231  GB 231     Hordeum vulgare         150  2022-03-14 179/200  too few seeds to test
      2027-03-01  B-233  GB 233     Hordeum vulgare         150  2026-09-01 341/400  default slope (too few tests)
      2028-04-01  B-232  GB 232     Hordeum vulgare         200  2022-03-14 179/200

      A lot is due from the month in which its germination is projected below 85%.
      * below threshold: the latest test fell short.
      * too few seeds to test: it's due when its test would have been.
      * default slope (too few tests): projected at the species' usual decline.
      """
    write_bank(lots, tests)
    expect preview("--retest 10") == printed(text)
    expect preview("--horizon 120 --retest 10") == printed(text.replace("2029-01-07", "2037-01-07"))
  })
}

test "a message with nothing to retest is laid out as without --retest" with scenarios {
  with_bank(() => {
    text = """
      To: ann@bank.example
      Subject: Seed regeneration: 1 lot due by 2029-01-07

      As of 2027-01-07, these lots of yours are due for regrowing by 2029-01-07.

      Due         Lot    Accession  Species          Seeds left  Latest test  Notes
      2027-01-01  B-160  GB 160     Hordeum vulgare         199  -            never tested, too few seeds to test

      A lot is due from the month in which its germination is projected below 85%.
      * never tested: there's nothing to project from.
      * too few seeds to test: it's due when its test would have been.
      """
    write_bank("B-160,GB 160,Hordeum vulgare,ann@bank.example,199", "")
    expect preview("--retest 10") == printed(text)
  })
}

test "there may be nothing to regrow or to retest" with scenarios {
  with_bank(() => {
    write_bank(
      "B-150,GB 150,Hordeum vulgare,ann@bank.example,1500",
      "B-150,2026-03-10,100,99,-18,5",
    )
    expect preview("--retest 40") == CommandResult { stdout: "No lots are due by 2029-01-07.\n" }
  })
}

test "a regrow date outside the calendar is shown as the nearer end of it" with scenarios {
  with_bank(() => {
    lots = """
      L1,GB 1,Nelumbo nucifera,ana@bank.example,2400
      L2,GB 2,Nelumbo nucifera,ana@bank.example,2400
      L3,GB 3,Nelumbo nucifera,ana@bank.example,150
      """
    tests = """
      L1,2016-06-15,100,99,-18,5
      L2,2026-06-15,100,70,-18,5
      L3,2016-06-15,100,99,-18,5
      """
    text = """
      To: ana@bank.example
      Subject: Seed regeneration: 2 lots due and 1 lot to retest by 2029-01-07

      As of 2027-01-07, these lots of yours are due for regrowing by 2029-01-07.

      Due         Lot  Accession  Species           Seeds left  Latest test        Notes
      0000-01-01  L2   GB 2       Nelumbo nucifera       2,400  2026-06-15 70/100  below threshold, default slope (too few tests)
      2026-06-01  L3   GB 3       Nelumbo nucifera         150  2016-06-15 99/100  too few seeds to test, default slope (too few tests)

      As of 2027-01-07, these lots of yours are due for a germination test by 2029-01-07.

      Test due    Lot  Accession  Species           Seeds left  Sow  Latest test        Regrow      Notes
      2026-06-01  L1   GB 1       Nelumbo nucifera       2,400  100  2016-06-15 99/100  9999-12-01  default slope (too few tests)

      A lot is due from the month in which its germination is projected below 85%.
      A test is due a third of the way to that month, but 12 to 120 months after the latest.
      * below threshold: the latest test fell short.
      * too few seeds to test: it's due when its test would have been.
      * default slope (too few tests): projected at the species' usual decline.
      """
    write_bank(lots, tests, "Nelumbo nucifera,0.0001,-18,5,")
    expect preview("--retest 10") == printed(text)
  })
}
