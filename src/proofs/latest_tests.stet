// Lemmas about the tests of a lot's latest date.
part of latest_tests

proof fn better_test_passes(test: Test, worst: Test, threshold: Threshold) {
  claim if test.date == worst.date and not supersedes(test, worst) and is_below(test, threshold) {
    is_below(worst, threshold)
  }
}

// The test that `latest_test` returns fails if any of its date does.
pub proof fn worst_test_decides(lot: Lot, worst: Test, threshold: Threshold) {
  require lot.tests.has(worst), every test in lot.tests { not supersedes(test, worst) }

  claim is_latest(worst, lot)
  claim is_below(worst, threshold) == has_failed_latest_test(lot, threshold)

  prove every test in lot.tests {
    if test.date == worst.date and is_below(test, threshold) { is_below(worst, threshold) }
  } by {
    better_test_passes(test, worst, threshold)
  }
}

// Leaving out a lot's history doesn't change which tests are its latest, or whether they pass.
pub proof fn latest_tests_stand_alone(lot: Lot, alone: Lot, threshold: Threshold) {
  require identical(alone, Lot { ..lot, tests: lot.tests.filter(test => is_latest(test, lot)) })

  claim identical(alone.tests.filter(test => is_latest(test, alone)), alone.tests)
  claim has_failed_latest_test(lot, threshold)
    == any test in alone.tests { is_below(test, threshold) }
  claim has_failed_latest_test(alone, threshold) == has_failed_latest_test(lot, threshold)

  prove every test in alone.tests { is_latest(test, alone) }
}
