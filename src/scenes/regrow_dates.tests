// Scenes of the rules that give a lot its regrow date and its marks.
import server/scenarios { CommandResult, run_command, write_file }
import ../main { bank_arguments, barley_row, preview, printed, tests_header, with_bank, write_bank }

test "four tests on two dates are too few, and a third date is enough" with scenarios {
  with_bank(() => {
    rows = "L-202,2016-01-01,100,95,-18,5\nL-202,2026-01-01,100,80,-18,5\n"
    write_file("more", tests_header + rows + rows)
    expect preview("more").stdout
      .contains("950  2026-01-01 80/100  below threshold, default slope (too few tests)\n")

    write_file("more", tests_header + rows + "L-202,2021-01-01,100,89,-18,5\n")
    expect preview("more").stdout.contains("950  2026-01-01 80/100  below threshold\n")
  })
}

test "harsh storage in the past doesn't hide a lot" with scenarios {
  with_bank(() => {
    lots = """
      B-101,GB 101,Hordeum vulgare,ann@bank.example,1200
      B-102,GB 102,Hordeum vulgare,ann@bank.example,1200
      B-103,GB 103,Hordeum vulgare,ann@bank.example,1200
      """
    tests = """
      B-101,2005-03-10,100,98,-20,5
      B-101,2015-03-10,100,94,-20,5
      B-101,2025-03-10,100,86,-20,5
      B-102,2005-03-10,100,98,-20,5
      B-102,2015-03-10,100,94,-20,15
      B-102,2025-03-10,100,86,-20,5
      B-103,2005-03-10,100,98,-20,5
      B-103,2015-03-10,100,94,20,5
      B-103,2025-03-10,100,86,-20,5
      """
    text = """
      To: ann@bank.example
      Subject: Seed regeneration: 3 lots due by 2029-01-07

      As of 2027-01-07, these lots of yours are due for regrowing by 2029-01-07.

      Due         Lot    Accession  Species          Seeds left  Latest test        Notes
      2026-01-01  B-101  GB 101     Hordeum vulgare       1,200  2025-03-10 86/100
      2027-05-01  B-102  GB 102     Hordeum vulgare       1,200  2025-03-10 86/100  default slope (slow fit)
      2027-05-01  B-103  GB 103     Hordeum vulgare       1,200  2025-03-10 86/100  default slope (slow fit)

      A lot is due from the month in which its germination is projected below 85%.
      * default slope (slow fit): its own tests would give it longer.
      """
    write_bank(lots, tests, "Hordeum vulgare,0.02,-20,5,")
    expect preview() == printed(text)
  })
}

test "a fit that barely falls doesn't hide a lot" with scenarios {
  with_bank(() => {
    lots = """
      L-201,GB 201,Lactuca sativa,ann@bank.example,1200
      L-202,GB 202,Lactuca sativa,ann@bank.example,1200
      L-203,GB 203,Lactuca sativa,ann@bank.example,1200
      """
    tests = """
      L-201,2005-03-10,200,177,-20,5
      L-201,2015-03-10,200,176,-20,5
      L-201,2025-03-10,200,176,-20,5
      L-202,2005-03-10,200,176,-20,5
      L-202,2015-03-10,200,176,-20,5
      L-202,2025-03-10,200,176,-20,5
      L-203,2025-03-10,200,176,-20,5
      """
    text = """
      To: ann@bank.example
      Subject: Seed regeneration: 3 lots due by 2029-01-07

      As of 2027-01-07, these lots of yours are due for regrowing by 2029-01-07.

      Due         Lot    Accession  Species         Seeds left  Latest test         Notes
      2027-12-01  L-201  GB 201     Lactuca sativa       1,200  2025-03-10 176/200  default slope (slow fit)
      2027-12-01  L-202  GB 202     Lactuca sativa       1,200  2025-03-10 176/200  default slope (no decline)
      2027-12-01  L-203  GB 203     Lactuca sativa       1,200  2025-03-10 176/200  default slope (too few tests)

      A lot is due from the month in which its germination is projected below 85%.
      * default slope (too few tests): projected at the species' usual decline.
      * default slope (no decline): its tests are level or rising.
      * default slope (slow fit): its own tests would give it longer.
      """
    write_bank(lots, tests, "Lactuca sativa,0.05,-20,5,")
    expect preview() == printed(text)
  })
}

test "the default slope only limits a lot whose latest tests all pass, and pools them"
    with scenarios {
  with_bank(() => {
    lots = """
      B-111,GB 111,Hordeum vulgare,ann@bank.example,1200
      B-112,GB 112,Hordeum vulgare,ann@bank.example,1200
      B-113,GB 113,Hordeum vulgare,ann@bank.example,1200
      """
    tests = """
      B-111,2005-03-10,100,98,-20,5
      B-111,2015-03-10,100,94,-20,15
      B-111,2025-03-10,100,80,-20,5
      B-112,2005-03-10,100,89,-20,5
      B-112,2015-03-10,100,88,-20,5
      B-112,2025-03-10,50,42,-20,5
      B-112,2025-03-10,50,44,-20,5
      B-113,2005-03-10,100,89,-20,5
      B-113,2015-03-10,100,88,-20,5
      B-113,2025-03-10,50,43,-20,5
      B-113,2025-03-10,100,87,-20,5
      """
    text = """
      To: ann@bank.example
      Subject: Seed regeneration: 3 lots due by 2029-01-07

      As of 2027-01-07, these lots of yours are due for regrowing by 2029-01-07.

      Due         Lot    Accession  Species          Seeds left  Latest test        Notes
      2025-03-01  B-111  GB 111     Hordeum vulgare       1,200  2025-03-10 80/100  below threshold
      2025-03-01  B-112  GB 112     Hordeum vulgare       1,200  2025-03-10 42/50   below threshold
      2028-11-01  B-113  GB 113     Hordeum vulgare       1,200  2025-03-10 43/50   default slope (slow fit)

      A lot is due from the month in which its germination is projected below 85%.
      * below threshold: the latest test fell short.
      * default slope (slow fit): its own tests would give it longer.
      """
    write_bank(lots, tests, "Hordeum vulgare,0.02,-20,5,")
    expect preview() == printed(text)
  })
}

test "a slow fit's limit follows the latest storage and the threshold" with scenarios {
  with_bank(() => {
    lots = """
      L-211,GB 211,Lactuca sativa,ann@bank.example,1200
      L-212,GB 212,Lactuca sativa,ann@bank.example,1200
      """
    tests = """
      L-211,2005-03-10,100,91,4,5
      L-211,2015-03-10,100,90,4,5
      L-211,2025-03-10,100,90,4,5
      L-212,2005-03-10,100,91,-20,5
      L-212,2015-03-10,100,90,-20,5
      L-212,2025-03-10,100,90,-20,5
      """
    text = """
      To: ann@bank.example
      Subject: Seed regeneration: 1 lot due by 2029-01-07

      As of 2027-01-07, these lots of yours are due for regrowing by 2029-01-07.

      Due         Lot    Accession  Species         Seeds left  Latest test        Notes
      2028-03-01  L-211  GB 211     Lactuca sativa       1,200  2025-03-10 90/100  default slope (slow fit)

      A lot is due from the month in which its germination is projected below 75%.
      * default slope (slow fit): its own tests would give it longer.
      """
    write_bank(lots, tests, "Lactuca sativa,0.05,-20,5,")
    expect preview("--threshold 75") == printed(text)
  })
}

test "a slow fit isn't flagged until the horizon reaches its limit" with scenarios {
  with_bank(() => {
    lots = "L-221,GB 221,Lactuca sativa,ann@bank.example,1200"
    tests = """
      L-221,2005-03-10,100,91,-20,5
      L-221,2015-03-10,100,90,-20,5
      L-221,2025-03-10,100,90,-20,5
      """
    write_bank(lots, tests, "Lactuca sativa,0.05,-20,5,")
    expect preview("--horizon 36") == CommandResult { stdout: "No lots are due by 2030-01-07.\n" }
    expect preview("--horizon 37").stdout.contains("2030-02-01  L-221")
  })
}

test "one pass doesn't outweigh a record of failures" with scenarios {
  with_bank(() => {
    lots = """
      L1,HV 1,Hordeum vulgare,ann@bank.example,2400
      L2,HV 2,Hordeum vulgare,ann@bank.example,2400
      L3,HV 3,Hordeum vulgare,ann@bank.example,2400
      L4,HV 4,Hordeum vulgare,ann@bank.example,2400
      """
    tests = """
      L1,2006-06-01,100,70,-18,5
      L1,2016-06-01,100,70,-18,5
      L1,2026-06-01,10,9,-18,5
      L2,2026-06-01,100,70,-18,5
      L2,2026-06-02,100,72,-18,5
      L2,2026-06-03,100,68,-18,5
      L2,2026-06-04,100,88,-18,5
      L3,2006-06-11,100,70,-18,5
      L3,2016-06-11,100,84,-18,5
      L3,2026-06-11,100,89,-18,5
      L4,2024-06-11,100,90,-18,8
      """
    text = """
      To: ann@bank.example
      Subject: Seed regeneration: 4 lots due by 2037-01-07

      As of 2027-01-07, these lots of yours are due for regrowing by 2037-01-07.

      Due         Lot  Accession  Species          Seeds left  Latest test        Notes
      2026-06-01  L1   HV 1       Hordeum vulgare       2,400  2026-06-01 9/10    poor record
      2026-06-01  L2   HV 2       Hordeum vulgare       2,400  2026-06-04 88/100  poor record
      2032-02-01  L4   HV 4       Hordeum vulgare       2,400  2024-06-11 90/100  default slope (too few tests)
      2035-12-01  L3   HV 3       Hordeum vulgare       2,400  2026-06-11 89/100  default slope (no decline)

      A lot is due from the month in which its germination is projected below 85%.
      * default slope (too few tests): projected at the species' usual decline.
      * default slope (no decline): its tests are level or rising.
      * poor record: its tests together still fall short.
      """
    write_bank(lots, tests, "Hordeum vulgare,0.02,-18,5,1")
    expect preview("--horizon 120") == printed(text)
    expect preview("--horizon 120 --retest 10") == preview("--horizon 120")
  })
}

test "a low early result doesn't hide a steep decline" with scenarios {
  with_bank(() => {
    lots = """
      L1,HV 1,Hordeum vulgare,ann@bank.example,2400
      L2,HV 2,Hordeum vulgare,ann@bank.example,2400
      L3,HV 3,Hordeum vulgare,ann@bank.example,2400
      L4,HV 4,Hordeum vulgare,ann@bank.example,2400
      L5,HV 5,Hordeum vulgare,ann@bank.example,2400
      """
    tests = """
      L1,2005-06-01,100,70,-18,5
      L1,2015-06-01,100,99,-18,5
      L1,2020-06-01,100,96,-18,5
      L1,2025-06-01,100,89,-18,5
      L2,2015-06-01,100,99,-18,5
      L2,2020-06-01,100,96,-18,5
      L2,2025-06-01,100,89,-18,5
      L3,2005-06-11,100,70,-18,5
      L3,2015-06-11,100,95,-18,5
      L3,2020-06-11,100,99,-18,5
      L3,2025-06-11,100,89,-18,5
      L4,2005-06-11,100,70,-18,5
      L4,2015-06-11,100,99,-18,5
      L4,2020-06-11,100,96,-18,5
      L4,2025-06-11,100,80,-18,5
      L5,1995-06-11,100,70,-18,5
      L5,2005-06-11,100,90,-18,5
      L5,2015-06-11,100,89,-18,5
      L5,2025-06-11,100,89,-18,5
      """
    text = """
      To: ann@bank.example
      Subject: Seed regeneration: 5 lots due by 2037-01-07

      As of 2027-01-07, these lots of yours are due for regrowing by 2037-01-07.

      Due         Lot  Accession  Species          Seeds left  Latest test        Notes
      2015-09-01  L4   HV 4       Hordeum vulgare       2,400  2025-06-11 80/100  below threshold, default slope (no decline)
      2027-02-01  L1   HV 1       Hordeum vulgare       2,400  2025-06-01 89/100  since best test
      2027-02-01  L2   HV 2       Hordeum vulgare       2,400  2025-06-01 89/100
      2034-12-01  L3   HV 3       Hordeum vulgare       2,400  2025-06-11 89/100  default slope (no decline)
      2034-12-01  L5   HV 5       Hordeum vulgare       2,400  2025-06-11 89/100  default slope (no decline)

      A lot is due from the month in which its germination is projected below 85%.
      * below threshold: the latest test fell short.
      * default slope (no decline): its tests are level or rising.
      * since best test: its earlier tests are left out.
      """
    write_bank(lots, tests, barley_row)
    expect preview("--horizon 120") == printed(text)
  })
}

test "the tests since the best can have a poor record of their own" with scenarios {
  with_bank(() => {
    lots = "L1,HV 1,Hordeum vulgare,ann@bank.example,2400"
    tests = """
      L1,1996-06-01,1000,300,-18,5
      L1,2006-06-01,10,10,-18,5
      L1,2010-06-01,100,70,-18,5
      L1,2016-06-01,100,70,-18,5
      L1,2026-06-01,100,86,-18,5
      """
    text = """
      To: ann@bank.example
      Subject: Seed regeneration: 1 lot due by 2029-01-07

      As of 2027-01-07, these lots of yours are due for regrowing by 2029-01-07.

      Due         Lot  Accession  Species          Seeds left  Latest test        Notes
      2026-06-01  L1   HV 1       Hordeum vulgare       2,400  2026-06-01 86/100  poor record, since best test

      A lot is due from the month in which its germination is projected below 85%.
      * poor record: its tests together still fall short.
      * since best test: its earlier tests are left out.
      """
    write_bank(lots, tests, barley_row)
    expect preview() == printed(text)
  })
}

test "storage counts as no colder than -20 °C, and a date's harshest counts" with scenarios {
  with_bank(() => {
    lots = """
      L1,GB 1,Hordeum vulgare,ana@bank.example,2400
      L2,GB 2,Hordeum vulgare,ana@bank.example,2400
      L3,GB 3,Hordeum vulgare,ana@bank.example,2400
      L4,GB 4,Hordeum vulgare,ana@bank.example,2400
      L5,GB 5,Hordeum vulgare,ana@bank.example,2400
      """
    tests = """
      L1,2020-06-15,100,88,-196,5
      L2,2020-06-15,100,88,-20,5
      L3,2020-06-15,100,88,-18,5
      L4,2020-06-15,50,46,-18,5
      L4,2020-06-15,50,44,4,5
      L5,2000-06-15,100,98,-18,5
      L5,2010-06-15,100,96,-18,5
      L5,2020-06-15,100,90,-18,6
      """
    text = """
      To: ana@bank.example
      Subject: Seed regeneration: 5 lots due by 2037-01-07

      As of 2027-01-07, these lots of yours are due for regrowing by 2037-01-07.

      Due         Lot  Accession  Species          Seeds left  Latest test        Notes
      2023-09-01  L4   GB 4       Hordeum vulgare       2,400  2020-06-15 44/50   default slope (too few tests)
      2025-01-01  L5   GB 5       Hordeum vulgare       2,400  2020-06-15 90/100
      2027-05-01  L3   GB 3       Hordeum vulgare       2,400  2020-06-15 88/100  default slope (too few tests)
      2027-11-01  L1   GB 1       Hordeum vulgare       2,400  2020-06-15 88/100  default slope (too few tests)
      2027-11-01  L2   GB 2       Hordeum vulgare       2,400  2020-06-15 88/100  default slope (too few tests)

      A lot is due from the month in which its germination is projected below 85%.
      * default slope (too few tests): projected at the species' usual decline.
      """
    write_bank(lots, tests, barley_row)
    expect preview("--horizon 120") == printed(text)
  })
}

test "results of 0% and 100% still give a date" with scenarios {
  with_bank(() => {
    lots = """
      L1,GB 1,Hordeum vulgare,ana@bank.example,2400
      L2,GB 2,Hordeum vulgare,ana@bank.example,2400
      L3,GB 3,Hordeum vulgare,ana@bank.example,2400
      L4,GB 4,Hordeum vulgare,ana@bank.example,2400
      """
    tests = """
      L1,2004-06-15,100,100,-18,5
      L1,2014-06-15,100,100,-18,5
      L1,2024-06-15,100,92,-18,5
      L2,2004-06-15,100,100,-18,5
      L2,2014-06-15,50,50,-18,5
      L2,2024-06-15,25,25,-18,5
      L3,2026-06-01,3,3,-18,5
      L4,2004-06-15,100,98,-18,5
      L4,2014-06-15,100,55,-18,5
      L4,2024-06-15,100,0,-18,5
      """
    text = """
      To: ana@bank.example
      Subject: Seed regeneration: 4 lots due by 2077-01-07

      As of 2027-01-07, these lots of yours are due for regrowing by 2077-01-07.

      Due         Lot  Accession  Species          Seeds left  Latest test        Notes
      2010-02-01  L4   GB 4       Hordeum vulgare       2,400  2024-06-15 0/100   below threshold
      2022-12-01  L3   GB 3       Hordeum vulgare       2,400  2026-06-01 3/3     default slope (too few tests)
      2029-10-01  L1   GB 1       Hordeum vulgare       2,400  2024-06-15 92/100
      2075-04-01  L2   GB 2       Hordeum vulgare       2,400  2024-06-15 25/25   default slope (no decline)

      A lot is due from the month in which its germination is projected below 85%.
      * below threshold: the latest test fell short.
      * default slope (too few tests): projected at the species' usual decline.
      * default slope (no decline): its tests are level or rising.
      """
    write_bank(lots, tests, barley_row)
    expect preview("--horizon 600") == printed(text)
  })
}

test "a fit at the threshold isn't a poor record, and a horizon can end on a leap day"
    with scenarios {
  with_bank(() => {
    lots = """
      L1,GB 1,Hordeum vulgare,ana@bank.example,2400
      L2,GB 2,Hordeum vulgare,ana@bank.example,2400
      L3,GB 3,Hordeum vulgare,ana@bank.example,2400
      L4,GB 4,Hordeum vulgare,ana@bank.example,2400
      """
    tests = """
      L1,2018-06-15,100,87,-18,5
      L1,2022-06-15,100,81,-18,5
      L1,2026-06-15,100,87,-18,5
      L2,2018-06-15,100,87,-18,5
      L2,2022-06-15,100,80,-18,5
      L2,2026-06-15,100,87,-18,5
      L3,2025-12-05,100,86,-18,5
      L4,2026-01-05,100,86,-18,5
      """
    text = """
      To: ana@bank.example
      Subject: Seed regeneration: 2 lots due by 2028-02-29

      As of 2027-01-31, these lots of yours are due for regrowing by 2028-02-29.

      Due         Lot  Accession  Species          Seeds left  Latest test        Notes
      2026-06-01  L2   GB 2       Hordeum vulgare       2,400  2026-06-15 87/100  poor record
      2028-02-01  L3   GB 3       Hordeum vulgare       2,400  2025-12-05 86/100  default slope (too few tests)

      A lot is due from the month in which its germination is projected below 85%.
      * default slope (too few tests): projected at the species' usual decline.
      * poor record: its tests together still fall short.
      """
    write_bank(lots, tests, barley_row)
    arguments = bank_arguments.replace("2027-01-07", "2027-01-31")
    expect run_command("{arguments} --dry-run --horizon 13") == printed(text)
  })
}
