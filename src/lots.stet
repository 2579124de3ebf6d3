// What the seed bank knows about a lot.
import time { Date }
import ./storage { Conditions, MoistureConstant }

pub type Sown = Int where 1 <= it <= 1_000_000
pub type Germinated = Int where 0 <= it <= 1_000_000
pub type Threshold = Int where 1 <= it <= 99  // A percentage of the seeds sown.
pub type ProbitsPerYear = F64 where 0.0 < it <= 1000.0

// `conditions` are those in which the lot was stored since the test before this one.
pub data Test { date: Date, sown: Sown, germinated: Germinated, conditions: Conditions }
  where germinated <= sown

// `default_slope` is how fast the species loses germination in the `reference` conditions.
pub data Species {
  name: Text,
  default_slope: ProbitsPerYear,
  reference: Conditions,
  cw: MoistureConstant,
}

// `curator` is an email address in lower case. `tests` are in any order.
pub data Lot {
  id: Text,
  accession: Text,
  species: Species,
  curator: Text,
  seeds_remaining: Size,
  tests: List<Test>,
}
