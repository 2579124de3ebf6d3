// Builds the bank from its files of species, lots and tests.
import csv
import smtp
import time { Date }
import unicode
import ./csv_file { BadFile, BadRow, each_row }
import ./lots { Germinated, Lot, ProbitsPerYear, Sown, Species, Test }
import ./overlap { RowCounts, RowKey, count_row }
import ./storage { Celsius, Conditions, MoistureConstant, MoisturePercent }

type Name = Text where not it.is_blank(), "can't be blank"

const typical_cw = 5.0

data SpeciesRow {
  species: Name,
  default_slope: ProbitsPerYear,
  temperature: Celsius,
  moisture: MoisturePercent,
  cw: MoistureConstant?,
}

data LotRow { lot: Name, accession: Name, species: Name, curator: Name, seeds_remaining: Size }

data TestRow {
  lot: Name,
  date: Date,
  sown: Sown,
  germinated: Germinated,
  temperature: Celsius,
  moisture: MoisturePercent,
}

SpeciesRow is csv.Csv
LotRow is csv.Csv
TestRow is csv.Csv

fn TestRow.key(self) -> RowKey {
  RowKey {
    lot: @lot,
    date: @date,
    sown: @sown,
    germinated: @germinated,
    temperature: (@temperature + 0.0).bits(),  // The sum turns -0 into 0.
    moisture: @moisture.bits(),
  }
}

// Species are keyed by `unicode.name_key`, and lots by their ids.
pub type Inventory {
  species: Map<Text, Species> = Map(),
  lots: Map<Text, Lot> = Map(),
  most_in_a_file: RowCounts = Map(),
}
  claim every id, lot in @lots { lot.id == id }

pub fn Inventory.new() -> Inventory { Inventory {} }

pub fn Inventory.all_lots(self) -> List<Lot> {
  claim result.size == @lots.size and every _, lot in @lots { result.count_of(lot) > 0 }
  claim result.all_distinct(lot => lot.id)

  @lots.values()
}

pub fn Inventory.read_species(edit self, text: Str) {
  // The first claim takes the proof of the others through the loop in `each_row`.
  claim Inventory.add_species never failed or csv_file.add_row failed _
  claim if succeeds { each_row returned _ }
  claim if succeeds { Inventory.add_species never failed }

  each_row<SpeciesRow>(text, row => @add_species(row), optional_columns: ["cw"])
}

// Call this after `read_species`.
pub fn Inventory.read_lots(edit self, text: Str) {
  // The first claim takes the proof of the others through the loop in `each_row`.
  claim Inventory.add_lot never failed or csv_file.add_row failed _
  claim if succeeds { each_row returned _ }
  claim if succeeds { Inventory.add_lot never failed }

  each_row<LotRow>(text, row => @add_lot(row))

  // An export that came out empty mustn't pass for a bank with nothing due.
  if @lots.is_empty() { fail BadFile { problems: ["there are no lots"] } }
}

// Call this after `read_lots`, once for each file of tests.
pub fn Inventory.read_tests(edit self, text: Str, today: Date) {
  // The first claim takes the proof of the others through the loop in `each_row`.
  claim Inventory.add_test never failed or csv_file.add_row failed _
  claim if succeeds { each_row returned _ }
  claim if succeeds { Inventory.add_test never failed }
  claim @lots.size == old @lots.size

  var in_file: RowCounts = Map()
  each_row<TestRow>(text, row => {
    if count_row(row.key(), edit in_file, edit @most_in_a_file) { @add_test(row, today) }
  })
}

fn Inventory.add_species(edit self, row: SpeciesRow) {
  key = unicode.name_key(row.species)
  if @species.has(key) {
    fail BadRow { reason: "species {row.species} is listed twice" }
  }

  @species[key] = Species {
    name: row.species,
    default_slope: row.default_slope,
    reference: Conditions { temperature: row.temperature, moisture: row.moisture },
    cw: row.cw else typical_cw,
  }
}

fn Inventory.add_lot(edit self, row: LotRow) {
  // The row becomes a new lot, and no other lot is lost or changed.
  claim if succeeds {
    not (old @lots).has(row.lot)
      and @lots.get(row.lot) is some(lot)
      and lot.curator == row.curator.lower_ascii()
      and lot.accession == row.accession
      and lot.seeds_remaining == row.seeds_remaining
      and identical(some(lot.species), @species.get(unicode.name_key(row.species)))
      and lot.tests.is_empty()
  }

  claim every id: Text {
    id == row.lot or identical(@lots.get(id), (old @lots).get(id))
  }

  if @lots.has(row.lot) { fail BadRow { reason: "lot {row.lot} is listed twice" } }
  species = @species.get(unicode.name_key(row.species))
    else fail BadRow { reason: "species {row.species} isn't in the species file" }
  curator = row.curator.lower_ascii()
  if smtp.Address.parse(curator) is none {
    fail BadRow { reason: "curator {row.curator} isn't one email address" }
  }

  @lots[row.lot] = Lot {
    id: row.lot,
    accession: row.accession,
    species,
    curator,
    seeds_remaining: row.seeds_remaining,
    tests: [],
  }
}

spec fn TestRow.describes(self, test: Test) -> Bool {
  test.date == @date
    and test.sown == @sown
    and test.germinated == @germinated
    and identical(test.conditions, Conditions { temperature: @temperature, moisture: @moisture })
}

fn Inventory.add_test(edit self, row: TestRow, today: Date) {
  // The row becomes one more test of its own lot, and nothing else is lost or changed.
  claim if succeeds {
    (old @lots).get(row.lot) is some(was)
      and @lots.get(row.lot) is some(lot)
      and identical(was, Lot { ..lot, tests: was.tests })
      and lot.tests.last() is some(test)
      and identical(lot.tests, was.tests + [test])
      and row.describes(test)
  }

  claim every id: Text {
    id == row.lot or identical(@lots.get(id), (old @lots).get(id))
  }

  edit lot = @lots.get(row.lot) else fail BadRow { reason: "lot {row.lot} isn't in the lots file" }
  if row.germinated > row.sown {
    fail BadRow { reason: "{row.germinated} seeds germinated, but only {row.sown} were sown" }
  }

  // A mistyped year would otherwise hide the test that's really the latest.
  if row.date > today {
    fail BadRow { reason: "the test's date, {row.date}, is in the future" }
  }

  conditions = Conditions { temperature: row.temperature, moisture: row.moisture }
  lot.tests.push(Test { date: row.date, sown: row.sown, germinated: row.germinated, conditions })
}
