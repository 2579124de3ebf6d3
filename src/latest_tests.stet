// Finds the tests of a lot's latest date, and whether they pass.
import ./lots { Lot, Test, Threshold }

pub fn is_below(test: Test, threshold: Threshold) -> Bool {
  test.germinated * 100 < threshold * test.sown
}

// Returns the latest test. Of several on that date, it's the one that germinated worst.
pub fn latest_test(tests: [Test]) -> Test? {
  claim (result is none) == tests.is_empty()
  claim if result is some(latest) {
    tests.has(latest) and every test in tests { not supersedes(test, latest) }
  }

  var latest = try tests.first()
  for test in tests {
    if supersedes(test, latest) { latest = test }
  }

  latest
}

fn supersedes(test: Test, other: Test) -> Bool {
  if test.date != other.date { return test.date > other.date }
  test.germinated * other.sown < other.germinated * test.sown
}

proof fn better_test_passes(test: Test, worst: Test, threshold: Threshold) {
  claim if test.date == worst.date and not supersedes(test, worst) and is_below(test, threshold) {
    is_below(worst, threshold)
  }
}

// The test that `latest_test` returns fails if any of its date does.
pub proof fn worst_test_decides(lot: Lot, worst: Test, threshold: Threshold) {
  require lot.tests.has(worst), every test in lot.tests { not supersedes(test, worst) }

  claim is_latest(worst, lot)
  claim is_below(worst, threshold) == has_failed_latest_test(lot, threshold)

  prove every test in lot.tests {
    if test.date == worst.date and is_below(test, threshold) { is_below(worst, threshold) }
  } by {
    better_test_passes(test, worst, threshold)
  }
}

pub spec fn is_latest(test: Test, lot: Lot) -> Bool {
  every other in lot.tests { other.date <= test.date }
}

// Whether one of the tests on the lot's latest date fell short of the threshold.
pub spec fn has_failed_latest_test(lot: Lot, threshold: Threshold) -> Bool {
  any test in lot.tests {
    100 * test.germinated < threshold * test.sown and is_latest(test, lot)
  }
}

// Returns the lot as it would be if the tests of its latest date were its only ones.
pub fn without_history(lot: Lot) -> Lot {
  claim identical(result, Lot { ..lot, tests: lot.tests.filter(test => is_latest(test, lot)) })

  last = lot.tests.map(test => test.date).max()
  Lot { ..lot, tests: lot.tests.filter(test => test.date == last) }
}
