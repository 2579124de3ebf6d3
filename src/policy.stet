// What a run was asked to look for, which is the same for every lot.
import time { Date }
import ./lots { Threshold }

pub type GapYears = Int where 1 <= it <= 40
pub type MinSeeds = Int where 1 <= it <= 1_000_000

// `horizon_end` is the last day of the planning horizon. `retest` is the longest gap between tests,
// or none if no tests are asked for. A lot with fewer seeds than `min_seeds` is low.
pub data Policy {
  today: Date,
  horizon_end: Date,
  threshold: Threshold,
  retest: GapYears? = none,
  min_seeds: MinSeeds? = none,
}

pub fn Policy.this_month(self) -> Date { @today.with_day(1) }
