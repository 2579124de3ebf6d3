// Lemmas for the claims that a lot's latest tests limit its date.
part of regrow_date

pub proof fn latest_tests_stand_alone(lot: Lot, alone: Lot, threshold: Threshold) {
  require identical(alone, Lot { ..lot, tests: lot.tests.filter(test => is_latest(test, lot)) })

  claim identical(alone.tests.filter(test => is_latest(test, alone)), alone.tests)
  claim has_failed_latest_test(lot, threshold)
    == any test in alone.tests { is_below(test, threshold) }
  claim has_failed_latest_test(alone, threshold) == has_failed_latest_test(lot, threshold)

  prove every test in alone.tests { is_latest(test, alone) }
}

pub proof fn later_tests_end_alike(lot: Lot, recent: Lot, from: Date, threshold: Threshold) {
  require identical(recent.tests, lot.tests.filter(test => test.date >= from))
  require any test in lot.tests { test.date == from }

  claim not recent.tests.is_empty()
  claim every test in recent.tests {
    lot.tests.has(test) and is_latest(test, recent) == is_latest(test, lot)
  }

  claim has_failed_latest_test(recent, threshold) == has_failed_latest_test(lot, threshold)
  claim if has_three_dates(recent.tests) { has_three_dates(lot.tests) }
}
