// Lots, tests and a policy for the other modules' tests to use.
import time { Date }
import ./lots { Germinated, Lot, Species, Test }
import ./policy { Policy }
import ./storage { Conditions }

pub const cold = Conditions { temperature: -20.0, moisture: 5.0 }

// The default options, as of 2027-01-07.
pub const usual_policy = Policy {
  today: date("2027-01-07"),
  horizon_end: date("2029-01-07"),
  threshold: 85,
}

pub fn date(text: Str) -> Date { Date.parse(text) else panic("that's a date") }

// Returns the date as a crossing is given, in days since 1970.
pub fn day(text: Str) -> F64 { F64(date(text).day_number()) }

// Returns a test of 100 seeds.
pub fn tested(on: Str, germinated: Germinated, conditions: Conditions = cold) -> Test {
  Test { date: date(on), sown: 100, germinated, conditions }
}

pub fn barley(take tests: List<Test>, id: Str = "L1", curator: Str = "ann@bank.test") -> Lot {
  species = Species { name: "Hordeum vulgare", default_slope: 0.05, reference: cold, cw: 5.0 }
  Lot { id, accession: "A1", species, curator, seeds_remaining: 1200, tests }
}
