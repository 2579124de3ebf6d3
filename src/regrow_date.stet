// Finds the month by which a lot has to be regrown. That starts from the day on which the lot's own
// line crosses the threshold. Then each of these takes the answer of the one before, and adds a
// rule that can only bring it forward:
//
// 1. `limit_by_latest_tests`: no later than the tests of its latest date would cross by themselves.
// 2. `limit_by_shortfall`: a month, and no later than its latest date's if it fell short then.
// 3. `limit_by_tests_since_best`: no later than it would be without the tests before its best date.
part proofs/regrow_date

import time { Date }
import ./best_date { best_date, best_date_stays_the_best, since_best }
import ./latest_tests {
  has_failed_latest_test, is_below, is_latest, latest_test, latest_tests_stand_alone,
  without_history, worst_test_decides,
}
import ./lots { Lot, Test, Threshold }
import ./months { day_of, first_day, is_by_month_of, month_of }
import ./projection { Basis, Projection, follow_own_line, has_three_dates, is_enough_for_a_fit }

// The month by which a tested lot has to be regrown, whatever the horizon, and what that rests on.
pub data RegrowDate {
  month: Date,
  latest: Test,
  basis: Basis,
  is_since_best: Bool = false,  // Whether the tests before the lot's best date were left out.
}

// A fit is found by a search, which can miss an exact tie by a minute or so.
const tie_days = 0.002

// Whether `crossing` is before `other`, and not tied with it. A tie is always within one day, so it
// can't change a date.
fn is_earlier(crossing: F64, other: F64) -> Bool {
  claim if crossing.floor() < other.floor() { result }

  crossing < other and (crossing.floor() < other.floor() or other - crossing > tie_days)
}

// Whether the lot's latest tests pass, and by themselves would cross before its own line does.
pub spec fn is_cut_short(lot: Lot, threshold: Threshold) -> Bool {
  not has_failed_latest_test(lot, threshold)
    and is_earlier(
      follow_own_line(without_history(lot), threshold).crossing,
      follow_own_line(lot, threshold).crossing,
    )
}

// Returns the crossing that counts. A fit that barely falls, or harsh storage in the past, can put
// a lot's own crossing off by centuries, so it gets no longer than its latest tests alone would.
fn limit_by_latest_tests(lot: Lot, threshold: Threshold) -> Projection {
  require not lot.tests.is_empty()

  claim {
    own = follow_own_line(lot, threshold)
    if is_cut_short(lot, threshold) {
      identical(result.crossing, follow_own_line(without_history(lot), threshold).crossing)
        and result.is_fit_below == own.is_fit_below
        and result.basis == if own.basis == :fitted { :slow_fit } else { own.basis }
    } else {
      identical(result, own)
    }
  }

  own = follow_own_line(lot, threshold)
  alone = without_history(lot)
  proof latest_tests_stand_alone(lot, alone, threshold)
  if alone.tests.any(test => is_below(test, threshold)) { return own }

  limit = follow_own_line(alone, threshold).crossing
  if is_earlier(limit, own.crossing) {
    basis = if own.basis == :fitted { :slow_fit } else { own.basis }
    Projection { ..own, crossing: limit, basis }
  } else {
    own
  }
}

// Whether the lot's fit is below the threshold on its latest date, though the tests of that date
// pass and the crossing that counts is in a later month.
pub spec fn has_poor_record(lot: Lot, threshold: Threshold) -> Bool {
  not has_failed_latest_test(lot, threshold)
    and follow_own_line(lot, threshold).is_fit_below
    and every test in lot.tests {
      not is_by_month_of(limit_by_latest_tests(lot, threshold).crossing, test.date)
    }
}

// Rounds the crossing that counts down to its month. A lot whose latest test or whose fit is below
// the threshold on its latest date has already fallen short, so it gets no later than that month.
fn limit_by_shortfall(lot: Lot, threshold: Threshold) -> RegrowDate {
  require not lot.tests.is_empty()

  claim result.month.day == 1 and identical(some(result.latest), latest_test(lot.tests))

  // The month is no later than that of the crossing that counts.
  claim {
    crossing = limit_by_latest_tests(lot, threshold).crossing
    if crossing < F64(first_day) {
      result.month.day_number() == first_day
    } else {
      F64(result.month.day_number()) <= crossing
    }
  }

  // Nor than that of the latest test, if that failed or the fit is below the threshold by then.
  // Nothing else brings it forward.
  claim {
    is_short =
      has_failed_latest_test(lot, threshold) or follow_own_line(lot, threshold).is_fit_below
    every date: Date {
      (result.month <= date)
        == (is_by_month_of(limit_by_latest_tests(lot, threshold).crossing, date)
          or is_short and every test in lot.tests { test.date.with_day(1) <= date })
    }
  }

  claim {
    own = follow_own_line(lot, threshold).basis
    is_slow = own == :fitted and is_cut_short(lot, threshold)
    result.basis
      == if has_poor_record(lot, threshold) {
        :poor_record
      } else if is_slow {
        :slow_fit
      } else {
        own
      }
  }

  // A month that's put down to the fit, and to no failed test, is the fit's own.
  claim if result.basis == :fitted and not has_failed_latest_test(lot, threshold) {
    is_by_month_of(follow_own_line(lot, threshold).crossing, result.month)
  }

  latest = latest_test(lot.tests) else panic("the lot has a test")
  proof worst_test_decides(lot, latest, threshold)
  projection = limit_by_latest_tests(lot, threshold)
  month = month_of(day_of(projection.crossing))
  tested = latest.date.with_day(1)

  // The lot had crossed by the day of that test, even if the line crosses later.
  if is_below(latest, threshold) {
    return RegrowDate { month: min(month, tested), latest, basis: projection.basis }
  }

  // A line that falls has crossed by then if it's below, so this only moves a lot with no decline.
  if projection.is_fit_below and tested < month {
    return RegrowDate { month: tested, latest, basis: :poor_record }
  }

  RegrowDate { month, latest, basis: projection.basis }
}

// Whether the lot's latest tests pass, and it has three dates from its best on.
pub spec fn is_projected_again(lot: Lot, threshold: Threshold) -> Bool {
  not has_failed_latest_test(lot, threshold) and has_three_dates(since_best(lot).tests)
}

pub spec fn is_earlier_since_best(lot: Lot, threshold: Threshold) -> Bool {
  is_projected_again(lot, threshold)
    and limit_by_shortfall(since_best(lot), threshold).month
      < limit_by_shortfall(lot, threshold).month
}

// Returns the date that all of the lot's tests give it, or that of its tests since the best, if
// that's earlier.
fn limit_by_tests_since_best(lot: Lot, threshold: Threshold) -> RegrowDate {
  require not lot.tests.is_empty()

  claim {
    own = limit_by_shortfall(lot, threshold)
    if is_earlier_since_best(lot, threshold) {
      again = limit_by_shortfall(since_best(lot), threshold)
      identical(result, RegrowDate { ..again, latest: own.latest, is_since_best: true })
    } else {
      identical(result, own) and not result.is_since_best
    }
  }

  claim (result.basis == :too_few_tests) == not has_three_dates(lot.tests)

  own = limit_by_shortfall(lot, threshold)
  if is_below(own.latest, threshold) { return own }

  // Most lots are at their best when they're first tested, and needn't be fitted twice.
  recent = since_best(lot)
  if recent.tests.size == lot.tests.size { return own }

  // The point is to fit a decline that the earlier tests hide, and one or two dates have no fit.
  if not is_enough_for_a_fit(recent.tests) { return own }

  proof later_tests_end_alike(lot, recent, best_date(lot.tests) else own.latest.date, threshold)
  again = limit_by_shortfall(recent, threshold)
  if again.month >= own.month { return own }
  RegrowDate { ..again, latest: own.latest, is_since_best: true }
}

// Returns the lot's regrow date, or none if it has no tests.
pub fn regrow_date(lot: Lot, threshold: Threshold) -> RegrowDate? {
  claim if lot.tests.is_empty() {
    result is none
  } else {
    identical(result, some(limit_by_tests_since_best(lot, threshold)))
  }

  // Nobody is told that a lot will last longer than its fit says.
  claim if result is some(regrow) {
    crossing = follow_own_line(lot, threshold).crossing
    crossing < F64(first_day) or F64(regrow.month.day_number()) <= crossing
  }

  // A lot that has failed is due no later than the month of that test, whatever the fit says.
  claim if has_failed_latest_test(lot, threshold) {
    result is some(regrow) and every test in lot.tests {
      if is_latest(test, lot) { regrow.month <= test.date.with_day(1) }
    }
  }

  // The test that's shown is a latest one, and is a failed one if there is any.
  claim if result is some(regrow) {
    lot.tests.has(regrow.latest)
      and is_latest(regrow.latest, lot)
      and is_below(regrow.latest, threshold) == has_failed_latest_test(lot, threshold)
  }

  if lot.tests.is_empty() { return none }

  regrow = limit_by_tests_since_best(lot, threshold)
  proof worst_test_decides(lot, regrow.latest, threshold)
  regrow
}
