// Projects the day on which a lot's germination will cross the threshold.
//
// A lot's storage can change, so its decline is a straight line in *age* and not in time. Age is in
// years of storage in the species' reference conditions. Harsh storage can make it so large that an
// F64 rounds whole months away, so it's counted from the test where the line starts to fall: for a
// fit, the first with a dead seed, and for a default slope, the latest.
part proofs/projection

import time { Date }
import ./lots { Lot, Species, Test, Threshold }
import ./probit { Line, Sample }

const min_test_dates = 3
const days_per_year = 365.25

// A line that falls by fewer probits than this over all of its tests is level but for rounding.
const min_decline = 1e-6

// A fit is found by a search, which can miss a level by a few hundred-millionths of a probit. So a
// line that's no further below the threshold than this is taken to be exactly at it.
const tie_probits = 1e-7

// Where a date came from.
pub type Basis =
  | fitted         // The fit of the lot's tests.
  | too_few_tests  // The species' default slope, since there's no fit.
  | no_decline     // The default slope, since the fit is level or rising.
  | slow_fit       // The default slope, since the fit would cross later.
  | poor_record    // The latest date, since the fit is below the threshold by then.

// `crossing` is in days since 1970, and may lie outside the calendar. `is_fit_below` says that the
// lot has a fit, falling or not, and that it's below the threshold on the latest date.
pub data Projection { crossing: F64, basis: Basis, is_fit_below: Bool }

// The tests of one date, pooled. `speed` is the age gained on each day since the date before.
data Observation { day: F64, speed: F64, sample: Sample }

// Returns the lot's age on a day of the storage that led up to this observation.
spec fn Observation.age_on(self, day: F64) -> F64 { @sample.age + (day - @day) * @speed }

// Returns the day on which that storage gives the lot this age.
fn Observation.day_at(self, age: F64) -> F64 { @day + (age - @sample.age) / @speed }

// Whether this observation has the date, all the seeds and the harshest storage of these tests.
spec fn Observation.stands_for(self, replicates: [Test], species: Species) -> Bool {
  sown = replicates.sum(test => Int(test.sown))
  germinated = replicates.sum(test => Int(test.germinated))
  speeds = replicates.map(test => test.conditions.speed(species.reference, species.cw))
  speeds.max() is some(harshest)
    and identical(@speed, harshest / days_per_year)
    and @day == F64(replicates[0].date.day_number())
    and identical(@sample.germinated, F64(germinated))
    and identical(@sample.dead, F64(sown) - F64(germinated))
}

spec fn have_rising_days(history: [Observation]) -> Bool {
  every i in 1..history.size { history[i - 1].day < history[i].day }
}

// Whether the age is 0 at `origin`, and changes between each two dates as their storage says.
spec fn is_aged_from(history: [Observation], origin: Int) -> Bool {
  0 <= origin < history.size
    and history[origin].sample.age == 0.0
    and (every i in 1..origin + 1 { history[i].sets_earlier_age(history[i - 1]) })
    and every i in origin + 1..history.size { history[i].has_aged_since(history[i - 1]) }
}

spec fn Observation.sets_earlier_age(self, earlier: Observation) -> Bool {
  identical(earlier.sample.age, @age_on(earlier.day))
}

spec fn Observation.has_aged_since(self, earlier: Observation) -> Bool {
  identical(@sample.age, earlier.sample.age + (@day - earlier.day) * @speed)
}

// Pools the tests of one date, at age 0. Where they disagree about the conditions, the harshest
// count.
fn pool(replicates: [Test], species: Species) -> Observation {
  claim result.stands_for(replicates, species)

  sown = replicates.sum(test => Int(test.sown))
  germinated = replicates.sum(test => Int(test.germinated))
  speeds = replicates.map(test => test.conditions.speed(species.reference, species.cw))
  Observation {
    day: F64(replicates[0].date.day_number()),
    speed: (speeds.max() else panic("a date has a test")) / days_per_year,
    sample: Sample { age: 0.0, germinated: F64(germinated), dead: F64(sown) - F64(germinated) },
  }
}

// Whether there are enough tests for a fit. Replicates on one date don't add to that.
pub spec fn has_three_dates(tests: [Test]) -> Bool {
  any a in tests {
    any b in tests {
      any c in tests { a.date < b.date < c.date }
    }
  }
}

// Says the same without a search, for code that has to know before it fits.
pub fn is_enough_for_a_fit(tests: [Test]) -> Bool {
  claim result == has_three_dates(tests)

  first = tests.min_by(test => test.date) else return false
  last = tests.max_by(test => test.date) else return false
  tests.any(test => first.date < test.date < last.date)
}

spec fn is_in_order(tests: [Test]) -> Bool {
  every i in 0..tests.size {
    every j in 0..i { tests[j].date <= tests[i].date }
  }
}

fn in_date_order(tests: [Test]) -> List<Test> {
  claim is_permutation(tests, result) and is_in_order(result)

  tests.sorted_by(test => test.date)
}

// Returns one observation for each date, in order, and all at age 0.
fn pool_by_date(tests: [Test], species: Species) -> List<Observation> {
  claim (result.size >= 3) == has_three_dates(tests)
  claim result.is_empty() == tests.is_empty()
  claim have_rising_days(result)

  // Every test counts, in the observation of its own date and in no other.
  claim every test in tests {
    any each in result { each.day == F64(test.date.day_number()) }
  }

  claim every each in result {
    in_order = in_date_order(tests)
    any test in in_order { each.stands_for(on_date(in_order, test.date), species) }
  }

  in_order = in_date_order(tests)
  by_date = in_order.chunks_by(test => test.date)
  history = by_date.map(replicates => pool(replicates, species))

  proof three_runs(tests, in_order)
  proof runs_of_dates(in_order)
  prove every at, each in history { each.day == F64(by_date[at][0].date.day_number()) }
  prove every at in 1..history.size { history[at - 1].day < history[at].day } by {
    later_date_has_later_day(by_date[at - 1][0].date, by_date[at][0].date)
  }

  prove every test in tests {
    any at in 0..by_date.size { by_date[at][0].date == test.date }
  }

  prove every at, each in history {
    any test in in_order { each.stands_for(on_date(in_order, test.date), species) }
  } by {
    run_has_its_date(in_order, at)
    prove any test in in_order { identical(test, by_date[at][0]) }
    prove each.stands_for(by_date[at], species)
    prove each.stands_for(on_date(in_order, by_date[at][0].date), species)
  }

  history
}

spec fn on_date(tests: [Test], date: Date) -> [Test] { tests.filter(test => test.date == date) }

// Returns the observations with their ages, counted from the one at `origin`.
fn aged_from(pooled: [Observation], origin: Size) -> List<Observation> {
  require origin < pooled.size

  claim is_aged_from(result, origin) and differ_only_in_age(result, pooled)

  var history = copy pooled
  history[origin].sample.age = 0.0
  for at in reverse 0..origin {
    days = history[at].day - history[at + 1].day
    history[at].sample.age = history[at + 1].sample.age + days * history[at + 1].speed
  }

  for at in origin + 1..history.size {
    days = history[at].day - history[at - 1].day
    history[at].sample.age = history[at - 1].sample.age + days * history[at].speed
  }

  history
}

spec fn differ_only_in_age(aged: [Observation], pooled: [Observation]) -> Bool {
  aged.size == pooled.size and every i, each in aged {
    identical(pooled[i], Observation {
      ..each,
      sample: Sample { ..each.sample, age: pooled[i].sample.age },
    })
  }
}

// Returns the day on which the lot has this age. The first conditions reach back before the first
// test, and the last ones go on after the last.
fn day_at_age(history: [Observation], age: F64) -> F64 {
  anchor = history.first_where(each => each.sample.age >= age) else history[history.size - 1]
  anchor.day_at(age)
}

// What rounding may cost a crossing: under a tenth of a second, and a billionth of a probit.
const day_slack = 1e-6
const level_slack = 1e-9

// Whether `line` falls through `level` on `day`. The storage that counts is that between the test
// before it does so and the test after, or else the first or the last, where there's only one.
spec fn crosses_on(day: F64, history: [Observation], line: Line, level: F64) -> Bool {
  opaque
  any at, each in history {
    (at == 0 or is_not_below(line, history[at - 1].sample.age, level))
      and (at == history.size - 1 or is_not_above(line, each.sample.age, level) and day <= each.day)
      and is_not_below(line, each.age_on(day - day_slack), level)
      and is_not_above(line, each.age_on(day + day_slack), level)
  }
}

spec fn is_not_below(line: Line, age: F64, level: F64) -> Bool {
  line.level_at(age) >= level - level_slack
}

spec fn is_not_above(line: Line, age: F64, level: F64) -> Bool {
  line.level_at(age) <= level + level_slack
}

// Whether the numbers are in the ranges for which rounding is proved not to matter. They're far
// wider than a real lot needs: the whole fall from 99.9999% to 0.0001% is under 10 probits.
fn is_in_range(history: [Observation], line: Line, level: F64) -> Bool {
  is_line_in_range(line, level) and history.all(each => each.is_in_range())
}

fn is_line_in_range(line: Line, level: F64) -> Bool {
  level.abs() <= 10.0
    and line.level.abs() <= 1e4
    and -1e20 <= line.slope <= -1e-20
    and line.age.abs() <= 1e29
    and -1e4 <= line.slope * line.age <= 1e4
}

fn Observation.is_in_range(self) -> Bool {
  @day.abs() <= 3e6 and 1e-27 <= @speed <= 1e22 and @sample.age.abs() <= 1e29
}

fn crossing_day(history: [Observation], line: Line, level: F64) -> F64 {
  claim every origin in 0..history.size {
    if is_aged_from(history, origin)
        and have_rising_days(history)
        and is_in_range(history, line, level) {
      crosses_on(result, history, line, level)
    }
  } by {
    at = history.find_where(each => each.sample.age >= line.age_at(level)) else history.size - 1
    anchor_gives_crossing(history, origin, at, line, level)
  }

  day_at_age(history, line.age_at(level))
}

// A lot's line, and the history by whose ages it's drawn. `fitted_level` is where the fit is on the
// latest date, even if that isn't the line, or none if there are too few tests for one.
data Decline { history: List<Observation>, line: Line, basis: Basis, fitted_level: F64? = none }

// Returns the line that falls from the latest tests at the species' default slope.
fn default_decline(pooled: [Observation], species: Species, basis: Basis) -> Decline {
  latest = pooled.size - 1
  line = Line { age: 0.0, level: pooled[latest].sample.level(), slope: -species.default_slope }
  Decline { history: aged_from(pooled, latest), line, basis }
}

// Returns the position of the first date with a dead seed, or 0 if there's none.
fn first_loss(pooled: [Observation]) -> Size {
  pooled.find_where(each => each.sample.dead > 0.0) else 0
}

fn decline(pooled: [Observation], species: Species) -> Decline {
  claim differ_only_in_age(result.history, pooled)
  claim (result.basis == :too_few_tests) == (pooled.size < 3)

  // With enough tests, the fit is used whenever it falls.
  claim if pooled.size >= 3 {
    samples = aged_from(pooled, first_loss(pooled)).map(each => each.sample)
    fall = -probit.fit(samples).slope * (samples[samples.size - 1].age - samples[0].age)
    (result.basis == :fitted) == (fall >= 1e-6)
  }

  // Where the fit is on the latest date is passed on, whether or not it falls.
  claim if pooled.size >= 3 {
    samples = aged_from(pooled, first_loss(pooled)).map(each => each.sample)
    identical(
      result.fitted_level,
      some(probit.fit(samples).level_at(samples[samples.size - 1].age)),
    )
  } else {
    result.fitted_level is none
  }

  claim if result.basis == :fitted {
    is_aged_from(result.history, first_loss(pooled))
      and identical(result.line, probit.fit(result.history.map(each => each.sample)))
  } else {
    is_aged_from(result.history, pooled.size - 1)
      and result.line.age == 0.0
      and identical(result.line.level, pooled[pooled.size - 1].sample.level())
      and result.line.slope == -species.default_slope
  }

  if pooled.size < min_test_dates { return default_decline(pooled, species, :too_few_tests) }

  history = aged_from(pooled, first_loss(pooled))
  samples = history.map(each => each.sample)
  line = probit.fit(samples)
  latest_age = samples[samples.size - 1].age
  fitted_level = line.level_at(latest_age)
  if -line.slope * (latest_age - samples[0].age) >= min_decline {
    return Decline { history, line, basis: :fitted, fitted_level }
  }

  Decline { ..default_decline(pooled, species, :no_decline), fitted_level }
}

// Follows the lot's own line, however slowly it falls. src/regrow_date.stet puts limits on that.
pub fn follow_own_line(lot: Lot, threshold: Threshold) -> Projection {
  require not lot.tests.is_empty()

  claim result.basis is :fitted | :too_few_tests | :no_decline
  claim (result.basis == :too_few_tests) == not has_three_dates(lot.tests)

  // The crossing is where the lot's line meets the threshold. `decline` says which line that is.
  claim {
    Decline { history, line, basis, .. } =
      decline(pool_by_date(lot.tests, lot.species), lot.species)
    level = probit.of_share(F64(threshold) / 100.0)
    result.basis == basis
      and (not is_in_range(history, line, level)
        or crosses_on(result.crossing, history, line, level))
  }

  // A lot with enough tests has a fit, which is below the threshold unless it's above or tied.
  claim {
    fitted_level = decline(pool_by_date(lot.tests, lot.species), lot.species).fitted_level
    (fitted_level is not none) == has_three_dates(lot.tests)
      and result.is_fit_below
        == (fitted_level is some(fitted)
          and fitted < probit.of_share(F64(threshold) / 100.0) - 1e-7)
  }

  own = decline(pool_by_date(lot.tests, lot.species), lot.species)
  level = probit.of_share(F64(threshold) / 100.0)
  Projection {
    crossing: crossing_day(own.history, own.line, level),
    basis: own.basis,
    is_fit_below: own.fitted_level is some(fitted) and fitted < level - tie_probits,
  }
}
