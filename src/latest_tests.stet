// Finds the tests of a lot's latest date, and whether they pass.
part proofs/latest_tests

import ./lots { Lot, Test, Threshold }

pub fn is_below(test: Test, threshold: Threshold) -> Bool {
  test.germinated * 100 < threshold * test.sown
}

// Returns the latest test. Of several on that date, it's the one that germinated worst.
pub fn latest_test(tests: [Test]) -> Test? {
  claim (result is none) == tests.is_empty()
  claim if result is some(latest) {
    tests.has(latest) and every test in tests { not supersedes(test, latest) }
  }

  var latest = try tests.first()
  for test in tests {
    if supersedes(test, latest) { latest = test }
  }

  latest
}

fn supersedes(test: Test, other: Test) -> Bool {
  if test.date != other.date { return test.date > other.date }
  test.germinated * other.sown < other.germinated * test.sown
}

pub spec fn is_latest(test: Test, lot: Lot) -> Bool {
  every other in lot.tests { other.date <= test.date }
}

// Whether one of the tests on the lot's latest date fell short of the threshold.
pub spec fn has_failed_latest_test(lot: Lot, threshold: Threshold) -> Bool {
  any test in lot.tests {
    100 * test.germinated < threshold * test.sown and is_latest(test, lot)
  }
}

// Returns the lot as it would be if the tests of its latest date were its only ones.
pub fn without_history(lot: Lot) -> Lot {
  claim identical(result, Lot { ..lot, tests: lot.tests.filter(test => is_latest(test, lot)) })

  last = lot.tests.map(test => test.date).max()
  Lot { ..lot, tests: lot.tests.filter(test => test.date == last) }
}
