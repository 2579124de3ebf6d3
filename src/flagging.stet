// Decides whether a lot is due for regrowing, and by which month.
import time { Date, DayNumber }
import ./lots { Lot, Test, Threshold }
import ./projection { Basis, project }

// `horizon_end` is the last day of the planning horizon.
pub data Policy { today: Date, horizon_end: Date, threshold: Threshold }

pub type Evidence = never_tested | tested(latest: Test, basis: Basis)

// A flagged lot.
pub data Reminder { lot: Lot, due: Date, evidence: Evidence }

// The days of 0000-01-01 and 9999-12-31, between which a Date lies.
const first_day = -719_528
const last_day = 2_932_896

// Returns the day on which `crossing` falls, or the nearest end of the calendar.
fn day_of(crossing: F64) -> DayNumber {
  require not crossing.is_nan()

  claim result == first_day or F64(result) <= crossing
  claim if F64(first_day) <= crossing <= F64(last_day) { F64(result) == crossing.floor() }
  claim every day: DayNumber {
    if crossing <= F64(day) { result <= day }
  }

  claim every day: DayNumber {
    if day > first_day { (result < day) == (crossing.floor() < F64(day)) }
  }

  crossing.floor().to_int_clamped(first_day, last_day)
}

// Returns the first of the month that has this day.
fn month_of(day: DayNumber) -> Date {
  claim result.day == 1
  claim 0 <= day - result.day_number() < time.days_in_month(result.year, result.month)
  claim every date: Date { (result <= date) == (day < day_after_month(date)) } by {
    time.epoch_day_is_monotonic(result, date)
    time.epoch_day_is_monotonic(date, result)
  }

  Date.from_day_number(day).with_day(1)
}

pub fn is_below(test: Test, threshold: Threshold) -> Bool {
  test.germinated * 100 < threshold * test.sown
}

// Returns the latest test. Of several on that date, it's the one that germinated worst.
fn latest_test(tests: [Test]) -> Test? {
  claim (result is none) == tests.is_empty()
  claim if result is some(latest) {
    tests.has(latest) and every test in tests { not supersedes(test, latest) }
  }

  var latest = try tests.first()
  for test in tests {
    if supersedes(test, latest) { latest = test }
  }

  latest
}

fn supersedes(test: Test, other: Test) -> Bool {
  if test.date != other.date { return test.date > other.date }
  test.germinated * other.sown < other.germinated * test.sown
}

proof fn better_test_passes(test: Test, worst: Test, threshold: Threshold) {
  claim if test.date == worst.date and not supersedes(test, worst) and is_below(test, threshold) {
    is_below(worst, threshold)
  }
}

spec fn is_latest(test: Test, lot: Lot) -> Bool {
  every other in lot.tests { other.date <= test.date }
}

// Whether one of the tests on the lot's latest date fell short of the threshold.
pub spec fn has_failed_latest_test(lot: Lot, threshold: Threshold) -> Bool {
  any test in lot.tests {
    100 * test.germinated < threshold * test.sown and is_latest(test, lot)
  }
}

// Whether, for all that's known, the lot is below the threshold by the end of the horizon.
pub spec fn needs_regrowing(lot: Lot, policy: Policy) -> Bool {
  lot.tests.is_empty()
    or has_failed_latest_test(lot, policy.threshold)
    or project(lot, policy.threshold).crossing <= F64(policy.horizon_end.day_number())
}

// The day after the month that has this date.
spec fn day_after_month(date: Date) -> Int {
  date.day_number() - date.day + time.days_in_month(date.year, date.month) + 1
}

// Whether `crossing` is in the month of `date` or before it. The calendar's last month stands for
// all later time too.
spec fn is_by_month_of(crossing: F64, date: Date) -> Bool {
  day_after_month(date) > last_day or crossing.floor() < F64(day_after_month(date))
}

// Whether the lot has to be flagged. Since dates are rounded down to the month, that includes a lot
// that crosses just after the horizon, in the same month.
pub spec fn is_due(lot: Lot, policy: Policy) -> Bool {
  lot.tests.is_empty()
    or has_failed_latest_test(lot, policy.threshold)
    or is_by_month_of(project(lot, policy.threshold).crossing, policy.horizon_end)
}

// Returns the lot's reminder, or none if it isn't due within the horizon.
pub fn flag(lot: Lot, policy: Policy) -> Reminder? {
  claim if result is some(reminder) { identical(reminder.lot, lot) and reminder.due.day == 1 }

  claim (result is not none) == is_due(lot, policy)

  // No lot falls below the threshold unflagged.
  claim if needs_regrowing(lot, policy) { result is not none }

  // Nobody is told that a lot will last longer than its fit says, and the fit's basis is passed on.
  claim if result is some(reminder) and not lot.tests.is_empty() {
    projection = project(lot, policy.threshold)
    (projection.crossing < F64(first_day) or F64(reminder.due.day_number()) <= projection.crossing)
      and reminder.evidence is :tested(_, basis)
      and basis == projection.basis
  }

  claim if not lot.tests.is_empty() and project(lot, policy.threshold).crossing < F64(first_day) {
    result is some(reminder) and reminder.due.day_number() == first_day
  }

  // Only a failed test can bring the date forward from the month of the crossing.
  claim if result is some(reminder) and not lot.tests.is_empty() {
    is_by_month_of(project(lot, policy.threshold).crossing, reminder.due)
      or has_failed_latest_test(lot, policy.threshold) and any test in lot.tests {
        reminder.due == test.date.with_day(1) and is_latest(test, lot)
      }
  }

  // A lot that has failed is due no later than the month of that test, whatever the fit says.
  claim if has_failed_latest_test(lot, policy.threshold) {
    result is some(reminder) and every test in lot.tests {
      if is_latest(test, lot) { reminder.due <= test.date.with_day(1) }
    }
  }

  // The test that's shown is a latest one, and is a failed one if there is any.
  claim if result is some(reminder) and reminder.evidence is :tested(shown, _) {
    lot.tests.has(shown)
      and is_latest(shown, lot)
      and is_below(shown, policy.threshold) == has_failed_latest_test(lot, policy.threshold)
  }

  claim if lot.tests.is_empty() {
    result is some(reminder)
      and reminder.evidence is :never_tested
      and reminder.due == policy.today.with_day(1)
  }

  // A lot isn't flagged without a reason.
  claim if result is some(reminder) {
    reminder.due <= policy.horizon_end
      or lot.tests.is_empty()
      or has_failed_latest_test(lot, policy.threshold)
  }

  latest = latest_test(lot.tests)
    else return Reminder { lot, due: policy.today.with_day(1), evidence: :never_tested }
  projection = project(lot, policy.threshold)
  day = day_of(projection.crossing)
  due = month_of(day)
  evidence = Evidence.tested(latest, projection.basis)

  // The lot had crossed by the day of that test, even if the line crosses later.
  if is_below(latest, policy.threshold) {
    return Reminder { lot, due: min(due, latest.date.with_day(1)), evidence }
  }

  // The worst test of the latest date passed, so all of them did.
  prove every test in lot.tests {
    if test.date == latest.date { not is_below(test, policy.threshold) }
  } by {
    better_test_passes(test, latest, policy.threshold)
  }

  if due > policy.horizon_end { return none }
  Reminder { lot, due, evidence }
}

// Whatever a lot's earlier rows say, they can't put off its reminder or hide it. `alone` is the
// same lot with only the tests of its latest date.
pub proof fn earlier_tests_never_delay(lot: Lot, alone: Lot, policy: Policy) {
  require not has_failed_latest_test(lot, policy.threshold)
  require identical(alone, Lot { ..lot, tests: lot.tests.filter(test => is_latest(test, lot)) })

  claim if flag(alone, policy) is some(limit) {
    flag(lot, policy) is some(reminder) and reminder.due <= limit.due
  }
}
