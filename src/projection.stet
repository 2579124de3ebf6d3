// Projects the day on which a lot's germination will cross the threshold.
//
// A lot's storage can change, so its decline is a straight line in *age* and not in time. Age is in
// years of storage in the species' reference conditions. It's 0 at the latest test and negative
// before it, so that however much a lot has aged, the months still to come aren't rounded away.
part proofs/projection

import ./lots { Lot, Species, Test, Threshold }
import ./probit { Line, Sample }

const min_test_dates = 3
const days_per_year = 365.25

// A line that falls by fewer probits than this over all of its tests is level but for rounding.
const min_decline = 1e-6

// Where the slope came from. Both `too_few_tests` and `no_decline` mean the species' default.
pub type Basis = fitted | too_few_tests | no_decline

// `crossing` is in days since 1970, and may lie outside the calendar.
pub data Projection { crossing: F64, basis: Basis }

// The tests of one date, pooled. `speed` is the age gained on each day since the date before.
data Observation { day: F64, speed: F64, sample: Sample }

// Returns the lot's age on a day of the storage that led up to this observation.
fn Observation.age_on(self, day: F64) -> F64 { @sample.age + (day - @day) * @speed }

// Pools the tests of one date, at age 0. Where they disagree about the conditions, the harshest
// count.
fn pool(replicates: [Test], species: Species) -> Observation {
  speeds = replicates.map(test => test.conditions.speed(species.reference, species.cw))
  Observation {
    day: F64(replicates[0].date.day_number()),
    speed: (speeds.max() else panic("a date has a test")) / days_per_year,
    sample: Sample {
      age: 0.0,
      germinated: replicates.sum(test => F64(test.germinated)),
      dead: replicates.sum(test => F64(test.sown - test.germinated)),
    },
  }
}

// Whether there are enough tests for a fit. Replicates on one date don't add to that.
pub spec fn has_three_dates(tests: [Test]) -> Bool {
  any a in tests {
    any b in tests {
      any c in tests { a.date < b.date < c.date }
    }
  }
}

// Returns one observation for each date, in order.
fn observe(tests: [Test], species: Species) -> List<Observation> {
  claim result.size <= tests.size
  claim (result.size >= 3) == has_three_dates(tests)

  in_order = tests.sorted_by(test => test.date)
  proof three_runs(tests, in_order)
  var history = in_order.chunks_by(test => test.date).map(replicates => pool(replicates, species))
  for at in reverse 1..history.size {
    history[at - 1].sample.age = history[at].age_on(history[at - 1].day)
  }

  history
}

// Returns the day on which the lot has this age. The first conditions reach back before the first
// test, and the last ones go on after the last.
fn day_at_age(history: [Observation], age: F64) -> F64 {
  anchor = history.first_where(each => each.sample.age >= age) else history[history.size - 1]
  anchor.day + (age - anchor.sample.age) / anchor.speed
}

// Returns the line that falls from the latest tests at the species' default slope.
fn default_line(latest: Sample, species: Species) -> Line {
  Line { age: latest.age, level: latest.level(), slope: -species.default_slope }
}

fn decline(samples: [Sample], species: Species) -> (Line, Basis) {
  claim (result.1 == :too_few_tests) == (samples.size < 3)

  latest = samples[samples.size - 1]
  if samples.size < min_test_dates { return (default_line(latest, species), :too_few_tests) }

  line = probit.fit(samples)
  if line.slope * samples[0].age >= min_decline { return (line, :fitted) }
  (default_line(latest, species), :no_decline)
}

pub fn project(lot: Lot, threshold: Threshold) -> Projection {
  require not lot.tests.is_empty()

  claim (result.basis == :too_few_tests) == not has_three_dates(lot.tests)

  history = observe(lot.tests, lot.species)
  (line, basis) = decline(history.map(each => each.sample), lot.species)
  age = line.age_at(probit.of_share(F64(threshold) / 100.0))
  Projection { crossing: day_at_age(history, age), basis }
}
