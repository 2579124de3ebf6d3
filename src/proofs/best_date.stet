// Lemmas about the tests from a lot's best date on.
part of best_date

// A lot's tests since its best have none before their own best.
pub proof fn best_date_stays_the_best(tests: [Test], recent: [Test], best: Date) {
  require best_date(tests) == best, identical(recent, tests.filter(test => test.date >= best))

  claim if best_date(recent) returns found { found == best }

  if best_date(recent) is some(found) {
    later_dates_keep_their_tests(tests, best, best)
    later_dates_keep_their_tests(tests, best, found)
    prove any test in recent { test.date == best }
    prove any test in tests { test.date == found }
    prove found >= best
    prove not has_lower_share(tests, best, found)
    prove found == best or has_lower_share(recent, best, found)
  }
}

proof fn later_dates_keep_their_tests(tests: [Test], from: Date, date: Date) {
  decreases tests.size

  claim if date >= from {
    identical(
      tests.filter(test => test.date >= from).filter(test => test.date == date),
      tests.filter(test => test.date == date),
    )
  }

  if tests.size > 0 {
    later_dates_keep_their_tests(tests[..tests.size - 1], from, date)
  }
}
