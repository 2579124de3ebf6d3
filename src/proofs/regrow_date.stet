// Lemmas that compare a lot's regrow date with the one that its later tests would give it.
part of regrow_date

// A lot that passes has no later a regrow date than its latest tests alone would give it.
pub proof fn latest_tests_cap_the_month(lot: Lot, threshold: Threshold) {
  require not has_failed_latest_test(lot, threshold)

  claim if regrow_date(lot, threshold) is some(own)
      and regrow_date(without_history(lot), threshold) is some(limit) {
    own.month <= limit.month
  }

  alone = without_history(lot)
  latest_tests_stand_alone(lot, alone, threshold)
  if regrow_date(lot, threshold) is some(own) and regrow_date(alone, threshold) is some(limit) {
    // The latest tests alone get the month of their crossing, and the lot's is no later than that.
    crossing = follow_own_line(alone, threshold).crossing
    prove limit.basis == :too_few_tests and not follow_own_line(alone, threshold).is_fit_below
    prove is_by_month_of(crossing, limit.month)
    prove is_by_month_of(limit_by_latest_tests(lot, threshold).crossing, limit.month)
  }
}

// Nor than its tests since the best would, if they're enough for a fit.
pub proof fn tests_since_best_cap_the_month(lot: Lot, recent: Lot, threshold: Threshold) {
  require identical(recent, since_best(lot)), is_projected_again(lot, threshold)

  claim if regrow_date(lot, threshold) is some(own)
      and regrow_date(recent, threshold) is some(limit) {
    own.month <= limit.month
  }

  if best_date(lot.tests) is some(best) {
    later_tests_end_alike(lot, recent, best, threshold)
    best_date_stays_the_best(lot.tests, recent.tests, best)
    filter_all(recent.tests, test => test.date >= best)
    prove identical(since_best(recent), recent)
  }
}

// Leaving out a lot's tests before one of its dates doesn't change its latest ones.
pub proof fn later_tests_end_alike(lot: Lot, recent: Lot, from: Date, threshold: Threshold) {
  require identical(recent.tests, lot.tests.filter(test => test.date >= from))
  require any test in lot.tests { test.date == from }

  claim not recent.tests.is_empty()
  claim every test in recent.tests {
    lot.tests.has(test) and is_latest(test, recent) == is_latest(test, lot)
  }

  claim has_failed_latest_test(recent, threshold) == has_failed_latest_test(lot, threshold)
  claim if has_three_dates(recent.tests) { has_three_dates(lot.tests) }
}
