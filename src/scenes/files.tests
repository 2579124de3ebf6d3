// Scenes of what the files may hold, and of exports that overlap.
import server/scenarios { checkpoint, write_file }
import ../main { barley_row, preview, printed, refused, send, tests_header, with_bank, write_bank }

test "a moisture that was exported as a fraction is refused, and nothing is sent" with scenarios {
  with_bank(() => {
    since = checkpoint()
    problem = "line 2: moisture must be 1.0 to 100.0 (write 5 for 5%)\n"
    lots = "L-231,GB 231,Lactuca sativa,ann@bank.example,1200"
    write_bank(lots, "L-231,2025-03-10,200,176,-20,0.05", "Lactuca sativa,0.05,-20,5,")
    expect preview() == refused("regrow: tests: {problem}")
    expect send() == refused("regrow: tests: {problem}")

    write_bank(lots, "L-231,2025-03-10,200,176,-20,5", "Lactuca sativa,0.05,-20,0.99,")
    expect preview() == refused("regrow: species: {problem}")
    expect send() == refused("regrow: species: {problem}")
    expect since.outgoing_calls("MAIL").is_empty()
  })
}

test "a moisture of exactly 1 is accepted, and counts as 3" with scenarios {
  with_bank(() => {
    lots = """
      L-251,GB 251,Lactuca sativa,ann@bank.example,1200
      L-252,GB 252,Lactuca sativa,ann@bank.example,1200
      """
    tests = "L-251,2025-03-10,200,176,-20,1\nL-252,2025-03-10,200,176,-20,3"
    text = """
      To: ann@bank.example
      Subject: Seed regeneration: 2 lots due by 2029-01-07

      As of 2027-01-07, these lots of yours are due for regrowing by 2029-01-07.

      Due         Lot    Accession  Species         Seeds left  Latest test         Notes
      2027-12-01  L-251  GB 251     Lactuca sativa       1,200  2025-03-10 176/200  default slope (too few tests)
      2027-12-01  L-252  GB 252     Lactuca sativa       1,200  2025-03-10 176/200  default slope (too few tests)

      A lot is due from the month in which its germination is projected below 85%.
      * default slope (too few tests): projected at the species' usual decline.
      """
    write_bank(lots, tests, "Lactuca sativa,0.05,-20,1,")
    expect preview() == printed(text)
  })
}

test "a cw of 0 is refused, and doesn't make damp storage harmless" with scenarios {
  with_bank(() => {
    lots = "L1,HV 1,Hordeum vulgare,ann@bank.example,2400"
    damp = "L1,2024-06-01,100,95,-18,8"
    write_bank(lots, damp, "Hordeum vulgare,0.02,-18,5,6.5")
    expect preview().stdout.contains("2025-11-01  L1 ")

    since = checkpoint()
    write_bank(lots, damp, "Hordeum vulgare,0.02,-18,5,0")
    expect preview() == refused("regrow: species: line 2: cw must be 1.0 to 10.0\n")
    expect send() == preview()
    expect since.outgoing_calls("MAIL").is_empty()

    write_bank(lots, "L1,2024-06-11,100,90,-18,8", "Hordeum vulgare,0.02,-18,5,1")
    expect preview("--horizon 120").stdout.contains("2032-02-01  L1 ")
  })
}

test "naming a file of tests twice changes nothing" with scenarios {
  with_bank(() => {
    expect preview("tests") == preview()

    lots = "L1,HV 1,Hordeum vulgare,ann@bank.example,2400"
    text = """
      To: ann@bank.example
      Subject: Seed regeneration: 1 lot due by 2029-01-07

      As of 2027-01-07, these lots of yours are due for regrowing by 2029-01-07.

      Due         Lot  Accession  Species          Seeds left  Latest test       Notes
      2027-06-01  L1   HV 1       Hordeum vulgare       2,400  1997-01-10 10/10  default slope (too few tests)

      A lot is due from the month in which its germination is projected below 85%.
      * default slope (too few tests): projected at the species' usual decline.
      """
    write_bank(lots, "L1,1997-01-10,10,10,-18,5", barley_row)
    expect preview(each("", "tests")) == printed(text)
  })
}

test "rows that are alike count as often as in the one file with the most" with scenarios {
  with_bank(() => {
    lots = """
      L1,HV 1,Hordeum vulgare,ann@bank.example,2400
      L2,HV 2,Hordeum vulgare,ann@bank.example,2400
      L3,HV 3,Hordeum vulgare,ann@bank.example,2400
      """
    tests = """
      L1,1997-01-10,10,10,-18,5
      L1,1997-01-10,10,10,-18,5
      L2,2012-06-11,25,23,-18,5
      L3,2006-06-11,100,97,-18,5
      L3,2016-06-11,100,93,-18,5
      L3,2026-06-11,100,88,-18,5
      """
    more = """
      L1,1997-01-10,10,10,-18.0,5.0
      L2,2012-06-11,25,23,-18,5
      L2,2012-06-11,25,23,-18,5
      L2,2012-06-11,25,25,-18,5
      L3,2026-06-11,100,88,-18,5
      """
    text = """
      To: ann@bank.example
      Subject: Seed regeneration: 3 lots due by 2047-01-07

      As of 2027-01-07, these lots of yours are due for regrowing by 2047-01-07.

      Due         Lot  Accession  Species          Seeds left  Latest test        Notes
      2030-02-01  L3   HV 3       Hordeum vulgare       2,400  2026-06-11 88/100
      2041-04-01  L2   HV 2       Hordeum vulgare       2,400  2012-06-11 23/25   default slope (too few tests)
      2043-03-01  L1   HV 1       Hordeum vulgare       2,400  1997-01-10 10/10   default slope (too few tests)

      A lot is due from the month in which its germination is projected below 85%.
      * default slope (too few tests): projected at the species' usual decline.
      """
    write_bank(lots, tests, barley_row)
    write_file("more", tests_header + more)
    expect preview("more --horizon 240") == printed(text)
  })
}

test "a spreadsheet's exports are read, and curators come in the order of the lots file"
    with scenarios {
  with_bank(() => {
    species = "Moisture,Temperature,Default_Slope,Species\r\n5,-18,0.02,Hordeum vulgare\r\n"
    lots = "\u{feff}Shelf, Curator ,Lot,Accession,Species,Seeds_Remaining\r\n"
      + "\"4, top\",Ben@Bank.Example, L1 ,GB 1,hordeum VULGARE,2400\r\n"
      + ",,,,,\r\n"
      + "5,ana@bank.example,L2,GB 2,Hordeum vulgare,900\r\n"
      + "6,ben@bank.example,L3,GB 3,Hordeum vulgare,640\r\n"
    tests = "Date,Lot,Germinated,Sown,Moisture,Temperature,Remarks\r\n"
      + "2026-03-16,L3,81,100,5.0,-18.0,\"mould, on two dishes\"\r\n"
      + "2019-04-15,L1,88,100,5,-18,\r\n"
    text = """
      To: ben@bank.example
      Subject: Seed regeneration: 2 lots due by 2029-01-07

      As of 2027-01-07, these lots of yours are due for regrowing by 2029-01-07.

      Due         Lot  Accession  Species          Seeds left  Latest test        Notes
      2018-04-01  L3   GB 3       Hordeum vulgare         640  2026-03-16 81/100  below threshold, default slope (too few tests)
      2026-03-01  L1   GB 1       Hordeum vulgare       2,400  2019-04-15 88/100  default slope (too few tests)

      A lot is due from the month in which its germination is projected below 85%.
      * below threshold: the latest test fell short.
      * default slope (too few tests): projected at the species' usual decline.

      To: ana@bank.example
      Subject: Seed regeneration: 1 lot due by 2029-01-07

      As of 2027-01-07, these lots of yours are due for regrowing by 2029-01-07.

      Due         Lot  Accession  Species          Seeds left  Latest test  Notes
      2027-01-01  L2   GB 2       Hordeum vulgare         900  -            never tested

      A lot is due from the month in which its germination is projected below 85%.
      * never tested: there's nothing to project from.
      """
    write_file("species", species)
    write_file("lots", lots)
    write_file("tests", tests)
    expect preview() == printed(text)
  })
}

test "a test may be dated today, but not tomorrow" with scenarios {
  with_bank(() => {
    lots = "L1,GB 1,Hordeum vulgare,ana@bank.example,2400"
    tests = """
      L1,2027-01-07,100,80,-18,5
      L1,2027-01-08,100,95,-18,5
      """
    write_bank(lots, tests, barley_row)
    expect preview()
      == refused("regrow: tests: line 3: the test's date, 2027-01-08, is in the future\n")
  })
}
