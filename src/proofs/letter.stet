// The guarantee about a lot's marks, and a lemma for the claim that a row shows each of them.
part of letter

// In either table, a lot has each mark just when the rule for that mark applies to it.
pub proof fn marks_follow_the_rules(lot: Lot, policy: Policy) {
  claim if remind(lot, policy) is some(reminder) {
    marks = notes(reminder, policy)
    is_tested = not lot.tests.is_empty()
    marks.has(:low_stock) == is_low(lot, policy)
      and marks.has(:too_few_seeds) == (reminder.task is :regrow_instead_of_test)
      and marks.has(:never_tested) == not is_tested
      and marks.has(:below_threshold) == has_failed_latest_test(lot, policy.threshold)
      and marks.has(:too_few_tests) == (is_tested and not has_three_dates(lot.tests))
      and marks.has(:since_best) == (is_tested and is_earlier_since_best(lot, policy.threshold))
  }

  // The other marks are those of the tests that gave the date.
  claim if remind(lot, policy) is some(reminder) {
    marks = notes(reminder, policy)
    counted = if marks.has(:since_best) { since_best(lot) } else { lot }
    is_poor = not lot.tests.is_empty() and has_poor_record(counted, policy.threshold)
    is_projected = not lot.tests.is_empty() and not is_poor
    marks.has(:poor_record) == is_poor
      and marks.has(:no_decline)
        == (is_projected and follow_own_line(counted, policy.threshold).basis == :no_decline)
      and marks.has(:slow_fit)
        == (is_projected
          and follow_own_line(counted, policy.threshold).basis == :fitted
          and is_cut_short(counted, policy.threshold))
  }

  // A curator can take a regrow date with no mark to come from the lot's own fit.
  claim if remind(lot, policy) is some(reminder) and notes(reminder, policy).is_empty() {
    own = follow_own_line(lot, policy.threshold)
    own.basis == :fitted
      and reminder.regrow_date is some(regrow)
      and is_by_month_of(own.crossing, regrow.month)
  }
}

proof fn join_has_each_part(parts: [[u8]], separator: [u8], part: [u8]) {
  decreases parts.size
  require parts.has(part)

  claim parts.join(separator).contains(part)

  joined = parts.join(separator)
  if parts[parts.size - 1] == part {
    prove appears_at(joined, part, joined.size - part.size)
  } else {
    earlier = parts[..parts.size - 1]
    join_has_each_part(earlier, separator, part)
  }
}
