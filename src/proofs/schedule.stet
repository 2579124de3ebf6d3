// A lemma for the claims that a lot's earlier tests can't hide it.
part of schedule

proof fn earlier_regrowing_is_listed_no_later(lot: Lot, other: Lot, policy: Policy) {
  require lot.seeds_remaining == other.seeds_remaining
  require not lot.tests.is_empty(), not other.tests.is_empty()
  require not has_failed_latest_test(lot, policy.threshold)
  require not has_failed_latest_test(other, policy.threshold)
  require every test in other.tests {
    if is_latest(test, other) { lot.tests.has(test) and is_latest(test, lot) }
  }

  claim if remind(lot, policy) returns found
      and remind(other, policy) is some(limit)
      and regrow_date(lot, policy.threshold) is some(own)
      and regrow_date(other, policy.threshold) is some(later)
      and own.month <= later.month {
    found is some(reminder)
      and (reminder.due <= limit.due or limit.is_for_test() and reminder.task is :regrow)
  }

  if policy.retest is some(years)
      and regrow_date(lot, policy.threshold) is some(own)
      and regrow_date(other, policy.threshold) is some(later)
      and own.month <= later.month {
    // Both tests are counted from the same date, so the earlier regrowing has the earlier test.
    prove own.latest.date == later.latest.date
    prove test_month(own.latest.date, own.month, years)
      <= test_month(later.latest.date, later.month, years)
  }
}
