import ./samples { barley, date, tested }

const species_file = "species,default_slope,temperature,moisture\nHordeum vulgare,0.05,-20,5\n"
const lots_header = "lot,accession,species,curator,seeds_remaining\n"
const lots_file = lots_header + "L1,A1,Hordeum vulgare,ann@bank.test,1200\n"
const tests_header = "lot,date,sown,germinated,temperature,moisture\n"

fn read(species: Str = species_file, lots: Str = lots_file, tests: Str = "") -> List<Lot> {
  var inventory = Inventory.new()
  inventory.read_species(species)
  inventory.read_lots(lots)
  inventory.read_tests(tests_header + tests, date("2027-01-07"))
  inventory.all_lots()
}

fn problems(species: Str = species_file, lots: Str = lots_file, tests: Str = "") -> Text {
  _ = read(species, lots, tests) catch e { return e.problems.join("\n") }
  ""
}

test "the three files are joined into lots" {
  expect read(tests: "L1,2027-01-07,100,90,-20,5\nL1,2001-02-03,100,99,-20.0,5.0\n")
    == [barley([tested("2027-01-07", 90), tested("2001-02-03", 99)])]
}

test "a spreadsheet's export is read, whatever its case, spaces and other columns" {
  lots = "\u{feff}Shelf, Curator ,Lot,Accession,Species,Seeds_Remaining\r\n"
    + "\"4, top\",Ann@Bank.Test, L1 ,A1,hordeum VULGARE,1200\r\n,,,,,\r\n"
  expect read(lots: lots) == [barley([])]
}

test "a species may give its own moisture constant" {
  (cell, cw) = each(("3.5", 3.5), ("", 5.0))
  species = "species,default_slope,temperature,moisture,CW\nHordeum vulgare,0.05,-20,5,{cell}\n"
  expect read(species: species)[0].species.cw == cw
}

test "every bad species is named" {
  rows = "HORDEUM vulgare,0.1,-20,5\nZea mays,-0.1,-20,5\n"
  expect problems(species: species_file + rows) == """
    line 3: species HORDEUM vulgare is listed twice
    line 4: default_slope must be more than 0.0 and at most 1000.0
    """
}

test "every bad lot is named" {
  rows = """
    L1,A2,Hordeum vulgare,bo@bank.test,5
    L2,A2,Zea mays,bo@bank.test,5
    L3,A2,Hordeum vulgare,"bo@bank.test, cy@bank.test",5
    L4,A2,Hordeum vulgare,,5
    L5,A2,Hordeum vulgare,bo@bank.test,-1
    """
  expect problems(lots: lots_file + rows) == """
    line 3: lot L1 is listed twice
    line 4: species Zea mays isn't in the species file
    line 5: curator bo@bank.test, cy@bank.test isn't one email address
    line 6: curator can't be blank
    line 7: seeds_remaining must be at least 0, and not too large
    """
}

test "every bad test is named" {
  rows = """
    L2,2020-01-01,100,90,-20,5
    L1,2020-01-01,50,51,-20,5
    L1,2027-01-08,100,90,-20,5
    L1,2020-02-30,100,90,-20,5
    L1,2020-01-01,0,0,-20,5
    L1,2020-01-01,100,90,NaN,5
    L1,2020-01-01,100,90,-20,101
    L1,2020-01-01,100
    """
  expect problems(tests: rows) == """
    line 2: lot L2 isn't in the lots file
    line 3: 51 seeds germinated, but only 50 were sown
    line 4: the test's date, 2027-01-08, is in the future
    line 5: date must be a date, such as 2026-01-02
    line 6: sown must be 1 to 1000000
    line 7: temperature must be -273.15 to 100.0
    line 8: moisture must be 1.0 to 100.0 (write 5 for 5%)
    line 9: a row has a different number of cells than the header
    """
}

type Hundredths = Int where -100 <= it <= 10_000

test "in either file, a moisture is read as written from 1 up, and is named below that" (
  drawn: Hundredths,
) {
  hundredths = each(drawn, drawn % 100, 0, 99, 100)
  moisture = F64(hundredths) / 100.0
  species = "species,default_slope,temperature,moisture\nHordeum vulgare,0.05,-20,{moisture}\n"
  tests = "L1,2020-01-01,100,90,-20,{moisture}\n"
  if hundredths >= 100 {
    lot = read(species: species, tests: tests)[0]
    expect lot.species.reference.moisture == moisture
    expect lot.tests[0].conditions.moisture == moisture
  } else {
    problem = "line 2: moisture must be 1.0 to 100.0 (write 5 for 5%)"
    expect problems(species: species) == problem
    expect problems(tests: tests) == problem
  }
}

test "a cw is read as written from 1 to 10, and is named otherwise" (drawn: Hundredths) {
  hundredths = each(drawn, drawn % 1000, 0, 99, 100, 1000, 1001)
  cw = F64(hundredths) / 100.0
  species = "species,default_slope,temperature,moisture,cw\nHordeum vulgare,0.05,-20,5,{cw}\n"
  if 100 <= hundredths <= 1000 {
    expect read(species: species)[0].species.cw == cw
  } else {
    expect problems(species: species) == "line 2: cw must be 1.0 to 10.0"
  }
}

test "a missing column is named once" {
  lots = "lot,accession,species,curator\nL1,A,Zea mays,a@b.test\nL2,A,Zea mays,a@b.test\n"
  expect problems(lots: lots) == "there's no column named seeds_remaining"
}

test "a file with no lots is refused" {
  expect problems(lots: lots_header) == "there are no lots"
  expect problems(lots: "").starts_with("there's no column named lot\n")
}

test "every row of lots becomes a lot, in order, even with no seeds left" (
  first: Size,
  rest: List<Size>,
) {
  seeds = [first, 0] + rest
  var lots = copy lots_header, expected = List<Lot>()
  for at, seeds_remaining in seeds {
    lots.add("L{at},A1,Hordeum vulgare,c{at % 3}@bank.test,{seeds_remaining}\n")
    expected.push(Lot { ..barley([], "L{at}", "c{at % 3}@bank.test"), seeds_remaining })
  }

  expect read(lots: lots) == expected
}

table Line   | is_bad: Bool {
  first_lot  | false
  second_lot | false
  blank      | false
  stray_lot  | true
  bad_cell   | true
}

fn written(line: Line, test: Test) -> Text {
  counts = "{test.date},{test.sown},{test.germinated}"
  cells = "{counts},{test.conditions.temperature},{test.conditions.moisture}"
  match line {
    :first_lot => "L1,{cells}\n"
    :second_lot => "L2,{cells}\n"
    :blank => ",,,,,\n"
    :stray_lot => "l1,{cells}\n"
    :bad_cell => "L1,{counts},cold,5\n"
  }
}

test "every row reaches its own lot, or else is named" (drawn: List<(Line, Test)>) {
  today = date("2027-01-07")
  lines = drawn.map(((line, test)) => (line, Test { ..test, date: min(test.date, today) }))
  lots = lots_file + "L2,A2,Hordeum vulgare,bo@bank.test,5\n"

  good = lines.filter(((line, _)) => not line.is_bad)
  bank = read(lots: lots, tests: good.map(((line, test)) => written(line, test)).join(""))
  for at, own in [Line.first_lot, :second_lot] {
    expect bank[at].tests == good.filter(((line, _)) => line == own).map(((_, test)) => test)
  }

  var bad = List<Text>()
  for at, (line, _) in lines {
    if line.is_bad { bad.push("line {at + 2}") }
  }

  named = problems(lots: lots, tests: lines.map(((line, test)) => written(line, test)).join(""))
  expect named.lines().map(problem => "{problem.cut(':').0}") == bad
}

// Each row after the first differs from it in just one value, and has a second way to write it.
table Row     | plain: Str                  | respelled: Str {
  first       | "L1,2020-01-01,100,90,0,2"  | " L1 ,2020-01-01,100,90,-0.0,2.0"
  lot         | "L2,2020-01-01,100,90,0,2"  | "L2,2020-01-01,100,90,0.0,2"
  date        | "L1,2020-01-02,100,90,0,2"  | "L1, 2020-01-02,100,90,0,2"
  sown        | "L1,2020-01-01,99,90,0,2"   | "L1,2020-01-01,099,90,0,2"
  germinated  | "L1,2020-01-01,100,91,0,2"  | "L1,2020-01-01,100,\"91\",0,2"
  temperature | "L1,2020-01-01,100,90,-1,2" | "L1,2020-01-01,100,90,-1.00,2"
  moisture    | "L1,2020-01-01,100,90,0,1"  | "L1,2020-01-01,100,90,0,1e0"
}

type Export = List<(Row, Bool)>

fn read_exports(exports: [Export]) -> List<Lot> {
  var inventory = Inventory.new()
  inventory.read_species(species_file)
  inventory.read_lots(lots_file + "L2,A2,Hordeum vulgare,bo@bank.test,5\n")
  for export in exports {
    rows = export.map(((row, is_plain)) => if is_plain { row.plain } else { row.respelled })
    inventory.read_tests(tests_header + rows.join("\n"), date("2027-01-07"))
  }

  inventory.all_lots()
}

test "however exports overlap, a row counts as often as in the one that has it most" (
  exports: List<Export>,
) {
  bank = read_exports(exports)
  for row in Row.all {
    most = exports.map(export => export.count(((each, _)) => each == row)).max() else 0
    at = if row == :lot { 1 } else { 0 }
    alike = read_exports([[(row, true)]])[at].tests[0]
    expect bank[at].tests.count(test => test == alike) == most
  }

  for again in exports { expect read_exports(exports + [again]) == bank }
}
