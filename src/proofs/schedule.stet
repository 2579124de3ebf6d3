// Guarantees about `remind`, most of which compare two calls, and then a lemma that they use.
part of schedule

// A minimum of seeds changes nothing for a lot that has that many.
pub proof fn minimum_leaves_other_lots_alone(lot: Lot, policy: Policy) {
  claim if policy.min_seeds is some(count) and lot.seeds_remaining >= count {
    identical(remind(lot, policy), remind(lot, Policy { ..policy, min_seeds: none }))
  }
}

// Asking for tests changes nothing for a low lot.
pub proof fn tests_leave_low_lots_alone(lot: Lot, policy: Policy) {
  claim if is_low(lot, policy) {
    identical(remind(lot, policy), remind(lot, Policy { ..policy, retest: none }))
  }
}

// A lot that can't spare a test stays listed as the horizon gets longer, and its date never moves.
pub proof fn longer_horizon_keeps_the_date(lot: Lot, policy: Policy, later_end: Date) {
  require lot.seeds_remaining < 200, later_end >= policy.horizon_end

  claim if remind(lot, policy) is some(reminder)
      and remind(lot, Policy { ..policy, horizon_end: later_end }) returns found {
    found is some(later) and later.due == reminder.due
  }
}

// With tests or a minimum of seeds asked for too, a lot's earlier rows can't hide it, or put off
// its test or its regrowing.
pub proof fn earlier_tests_never_delay(lot: Lot, policy: Policy) {
  require not has_failed_latest_test(lot, policy.threshold)

  claim if remind(lot, policy) returns found
      and remind(without_history(lot), policy) is some(limit) {
    found is some(reminder)
      and (reminder.due <= limit.due or limit.is_for_test() and reminder.task is :regrow)
  }

  alone = without_history(lot)
  latest_tests_stand_alone(lot, alone, policy.threshold)
  latest_tests_cap_the_month(lot, policy.threshold)
  if not lot.tests.is_empty() { earlier_regrowing_is_listed_no_later(lot, alone, policy) }
}

// Nor can those from before its best date, if the rest are enough for a fit.
pub proof fn tests_before_the_best_never_delay(lot: Lot, recent: Lot, policy: Policy) {
  require identical(recent, since_best(lot)), is_projected_again(lot, policy.threshold)

  claim if remind(lot, policy) returns found and remind(recent, policy) is some(limit) {
    found is some(reminder)
      and (reminder.due <= limit.due or limit.is_for_test() and reminder.task is :regrow)
  }

  if best_date(lot.tests) is some(best) {
    later_tests_end_alike(lot, recent, best, policy.threshold)
  }

  tests_since_best_cap_the_month(lot, recent, policy.threshold)
  earlier_regrowing_is_listed_no_later(lot, recent, policy)
}

// A lot whose fit is below the threshold on its latest date is listed for regrowing, whatever the
// options.
pub proof fn fit_below_threshold_is_listed(lot: Lot, policy: Policy) {
  require not lot.tests.is_empty(), every test in lot.tests { test.date <= policy.horizon_end }

  claim if follow_own_line(lot, policy.threshold).is_fit_below
      and remind(lot, policy) returns found {
    found is some(reminder) and not reminder.is_for_test()
  }
}

proof fn earlier_regrowing_is_listed_no_later(lot: Lot, other: Lot, policy: Policy) {
  require lot.seeds_remaining == other.seeds_remaining
  require not lot.tests.is_empty(), not other.tests.is_empty()
  require not has_failed_latest_test(lot, policy.threshold)
  require not has_failed_latest_test(other, policy.threshold)
  require every test in other.tests {
    if is_latest(test, other) { lot.tests.has(test) and is_latest(test, lot) }
  }

  claim if remind(lot, policy) returns found
      and remind(other, policy) is some(limit)
      and regrow_date(lot, policy.threshold) is some(own)
      and regrow_date(other, policy.threshold) is some(later)
      and own.month <= later.month {
    found is some(reminder)
      and (reminder.due <= limit.due or limit.is_for_test() and reminder.task is :regrow)
  }

  if policy.retest is some(years)
      and regrow_date(lot, policy.threshold) is some(own)
      and regrow_date(other, policy.threshold) is some(later)
      and own.month <= later.month {
    // The latest test of each is a latest one of `lot`.
    prove is_latest(own.latest, lot) and lot.tests.has(own.latest)
    prove is_latest(later.latest, other) and other.tests.has(later.latest)
    prove is_latest(later.latest, lot) and lot.tests.has(later.latest)

    // Both tests are counted from the same date, so the earlier regrowing has the earlier test.
    prove own.latest.date == later.latest.date
    prove test_month(own.latest.date, own.month, years)
      <= test_month(later.latest.date, later.month, years)
  }
}
