// Reads the species, lots and tests from CSV. A file with any bad row is refused, since skipping
// the row could hide a lot's decline.
import csv
import smtp
import time { Date }
import unicode
import ./lots { Germinated, Lot, ProbitsPerYear, Sown, Species, Test }
import ./storage { Celsius, Conditions, MoistureConstant, MoisturePercent }

// Everything that's wrong with a file.
pub data BadFile { problems: List<Text> }

data BadRow { reason: Text }

type Name = Text where not it.is_blank(), "can't be blank"

const typical_cw = 5.0

data SpeciesRow {
  species: Name,
  default_slope: ProbitsPerYear,
  temperature: Celsius,
  moisture: MoisturePercent,
  cw: MoistureConstant?,
}

data LotRow { lot: Name, accession: Name, species: Name, curator: Name, seeds_remaining: Size }

data TestRow {
  lot: Name,
  date: Date,
  sown: Sown,
  germinated: Germinated,
  temperature: Celsius,
  moisture: MoisturePercent,
}

// What rows that are alike have in common. A float can't be in a key, so these are its bits.
data RowKey { lot: Text, date: Date, sown: Int, germinated: Int, temperature: u64, moisture: u64 }

fn TestRow.key(self) -> RowKey {
  RowKey {
    lot: @lot,
    date: @date,
    sown: @sown,
    germinated: @germinated,
    temperature: (@temperature + 0.0).bits(),  // The sum turns -0 into 0.
    moisture: @moisture.bits(),
  }
}

type RowCounts = Map<RowKey, Size>

// Counts a row of a file, and returns whether it's another test. Rows that are alike are replicates
// within a file, but in another file they're the same tests again.
fn count_row(key: RowKey, edit in_file: RowCounts, edit most_in_a_file: RowCounts) -> Bool {
  claim {
    copies = (old in_file.get(key) else 0) + 1
    most = old most_in_a_file.get(key) else 0
    result == (copies > most)
      and in_file.get(key) == copies
      and most_in_a_file.get(key) == max(copies, most)
  }

  claim every other: RowKey {
    other == key
      or in_file.get(other) == old in_file.get(other)
        and most_in_a_file.get(other) == old most_in_a_file.get(other)
  }

  edit copies = in_file.get_or_insert(key, 0)
  edit most = most_in_a_file.get_or_insert(key, 0)
  copies += 1
  if copies <= most { return false }
  most = copies
  true
}

SpeciesRow is csv.Csv
LotRow is csv.Csv
TestRow is csv.Csv

const optional_columns: [Str] = ["cw"]

fn open<Row: csv.Csv>(text: Str) -> csv.Reader {
  var reader = csv.named_reader(text, ',')
  reader.rename_columns(name => name.trim().lower_ascii())
  missing = csv.column_names<Row>()
    .filter(name => not reader.names.has(name) and not optional_columns.has(name))
  if not missing.is_empty() {
    fail BadFile { problems: missing.map(name => "there's no column named {name}") }
  }

  reader
}

fn add_row<Row: csv.Csv + Owned>(reader: csv.Reader, add: fn(Row) fails BadRow) {
  add(reader.decode<Row>(csv.RecordOptions { allow_missing: optional_columns, trim_cells: true }))
}

spec fn no_row_failed() -> Bool {
  csv.Reader.next never failed and csv.Reader.decode never failed and add_row never failed
}

// Passes each row to `add`, carries on past bad ones, and then fails if there were any.
fn each_row<Row: csv.Csv + Owned>(text: Str, add: fn(Row) fails BadRow) {
  claim if succeeds { no_row_failed() } except [add]

  var problems = List<Text>()
  {
    var reader = open<Row>(text)
    while reader.next() {
      invariant if problems.is_empty() { no_row_failed() }

      // The callers' claims need these, about the functions that they pass as `add`.
      invariant if problems.is_empty() { Inventory.add_species never failed }
      invariant if problems.is_empty() { Inventory.add_lot never failed }
      invariant if problems.is_empty() { Inventory.add_test never failed }

      if reader.row.all(cell => cell.is_blank()) { continue }
      add_row<Row>(reader, add) catch e {
        problems.push(match e {
          csv.RecordError(cell) => "line {cell.line}: {cell.column} {cell.message}"
          BadRow(row) => "line {reader.line}: {row.reason}"
        })
      }
    }
  } catch csv.ParseError(e) {
    problems.push("line {e.line}: {e.kind.message()}")
  }

  if not problems.is_empty() { fail BadFile { problems } }
}

// Species are keyed by `unicode.name_key`, and lots by their ids.
pub type Inventory {
  species: Map<Text, Species> = Map(),
  lots: Map<Text, Lot> = Map(),
  most_in_a_file: RowCounts = Map(),
}
  claim every id, lot in @lots { lot.id == id }

pub fn Inventory.new() -> Inventory { Inventory {} }

pub fn Inventory.all_lots(self) -> List<Lot> {
  claim result.size == @lots.size and every _, lot in @lots { result.count_of(lot) > 0 }
  claim result.all_distinct(lot => lot.id)

  @lots.values()
}

pub fn Inventory.read_species(edit self, text: Str) {
  claim if succeeds { each_row returned _ }
  claim if succeeds { Inventory.add_species never failed }

  each_row<SpeciesRow>(text, row => @add_species(row))
}

// Call this after `read_species`.
pub fn Inventory.read_lots(edit self, text: Str) {
  claim if succeeds { each_row returned _ }
  claim if succeeds { Inventory.add_lot never failed }

  each_row<LotRow>(text, row => @add_lot(row))

  // An export that came out empty mustn't pass for a bank with nothing due.
  if @lots.is_empty() { fail BadFile { problems: ["there are no lots"] } }
}

// Call this after `read_lots`, once for each file of tests.
pub fn Inventory.read_tests(edit self, text: Str, today: Date) {
  claim if succeeds { each_row returned _ }
  claim if succeeds { Inventory.add_test never failed }
  claim @lots.size == old @lots.size

  var in_file: RowCounts = Map()
  each_row<TestRow>(text, row => {
    if count_row(row.key(), edit in_file, edit @most_in_a_file) { @add_test(row, today) }
  })
}

fn Inventory.add_species(edit self, row: SpeciesRow) {
  key = unicode.name_key(row.species)
  if @species.has(key) {
    fail BadRow { reason: "species {row.species} is listed twice" }
  }

  @species[key] = Species {
    name: row.species,
    default_slope: row.default_slope,
    reference: Conditions { temperature: row.temperature, moisture: row.moisture },
    cw: row.cw else typical_cw,
  }
}

fn Inventory.add_lot(edit self, row: LotRow) {
  // The row becomes a new lot, and no other lot is lost or changed.
  claim if succeeds {
    not (old @lots).has(row.lot)
      and @lots.get(row.lot) is some(lot)
      and lot.curator == row.curator.lower_ascii()
      and lot.accession == row.accession
      and lot.seeds_remaining == row.seeds_remaining
      and identical(some(lot.species), @species.get(unicode.name_key(row.species)))
      and lot.tests.is_empty()
  }

  claim every id: Text {
    id == row.lot or identical(@lots.get(id), (old @lots).get(id))
  }

  if @lots.has(row.lot) { fail BadRow { reason: "lot {row.lot} is listed twice" } }
  species = @species.get(unicode.name_key(row.species))
    else fail BadRow { reason: "species {row.species} isn't in the species file" }
  curator = row.curator.lower_ascii()
  if smtp.Address.parse(curator) is none {
    fail BadRow { reason: "curator {row.curator} isn't one email address" }
  }

  @lots[row.lot] = Lot {
    id: row.lot,
    accession: row.accession,
    species,
    curator,
    seeds_remaining: row.seeds_remaining,
    tests: [],
  }
}

spec fn TestRow.describes(self, test: Test) -> Bool {
  test.date == @date
    and test.sown == @sown
    and test.germinated == @germinated
    and identical(test.conditions, Conditions { temperature: @temperature, moisture: @moisture })
}

fn Inventory.add_test(edit self, row: TestRow, today: Date) {
  // The row becomes one more test of its own lot, and nothing else is lost or changed.
  claim if succeeds {
    (old @lots).get(row.lot) is some(was)
      and @lots.get(row.lot) is some(lot)
      and identical(was, Lot { ..lot, tests: was.tests })
      and lot.tests.last() is some(test)
      and identical(lot.tests, was.tests + [test])
      and row.describes(test)
  }

  claim every id: Text {
    id == row.lot or identical(@lots.get(id), (old @lots).get(id))
  }

  edit lot = @lots.get(row.lot) else fail BadRow { reason: "lot {row.lot} isn't in the lots file" }
  if row.germinated > row.sown {
    fail BadRow { reason: "{row.germinated} seeds germinated, but only {row.sown} were sown" }
  }

  // A mistyped year would otherwise hide the test that's really the latest.
  if row.date > today {
    fail BadRow { reason: "the test's date, {row.date}, is in the future" }
  }

  conditions = Conditions { temperature: row.temperature, moisture: row.moisture }
  lot.tests.push(Test { date: row.date, sown: row.sown, germinated: row.germinated, conditions })
}
