// A lemma for the claims that a lot's earlier tests can't hide it.
part of schedule

proof fn earlier_regrowing_is_listed_no_later(lot: Lot, other: Lot, policy: Policy) {
  require lot.seeds_remaining == other.seeds_remaining
  require not lot.tests.is_empty(), not other.tests.is_empty()
  require not has_failed_latest_test(lot, policy.threshold)
  require not has_failed_latest_test(other, policy.threshold)
  require every test in other.tests {
    if is_latest(test, other) { lot.tests.has(test) and is_latest(test, lot) }
  }

  claim if remind(lot, policy) returns found
      and remind(other, policy) is some(limit)
      and eventual_regrowing(lot, policy).due <= eventual_regrowing(other, policy).due {
    found is some(reminder)
      and (reminder.due <= limit.due or limit.is_for_test() and reminder.task is :regrow)
  }

  own = eventual_regrowing(lot, policy)
  later = eventual_regrowing(other, policy)
  if policy.retest is some(years)
      and own.due <= later.due
      and own.regrow_date?.latest is some(a)
      and later.regrow_date?.latest is some(b) {
    prove is_latest(a, lot) and lot.tests.has(a)
    prove is_latest(b, other) and other.tests.has(b)
    prove is_latest(b, lot) and lot.tests.has(b)

    // Both tests are counted from the same date, so the earlier regrowing has the earlier test.
    prove a.date == b.date
    prove test_month(a.date, own.due, years) <= test_month(b.date, later.due, years)
    if not is_low(lot, policy)
        and remind(lot, policy) returns found
        and remind(other, policy) is some(limit) {
      month = test_month(a.date, own.due, years)
      later_month = test_month(b.date, later.due, years)
      if lot.seeds_remaining < 200 {
        prove month_number(limit.due) == min(later_month, month_number(later.due))
        prove month_number(limit.due) <= month_number(policy.horizon_end)
      } else if flag(other, policy) is none {
        prove limit.is_for_test() and month_number(limit.due) == later_month
        prove found is some(reminder)
          and (reminder.task is :regrow or month_number(reminder.due) == month)
      } else {
        prove limit.due == later.due
      }
    }
  }
}
