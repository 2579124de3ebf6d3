// Finds the date on which a lot germinated best. Fresh seed can be dormant, so the tests before
// that date can make a lot that's declining look level.
part proofs/best_date

import time { Date }
import ./lots { Lot, Test }

// The tests of one date, pooled. The counts are wide enough to multiply.
data Tally { date: Date, sown: i128, germinated: i128 }

fn tally(date: Date, replicates: [Test]) -> Tally {
  claim replicates.is_empty() or result.sown > 0

  Tally {
    date,
    sown: replicates.sum(test => Int(test.sown)),
    germinated: replicates.sum(test => Int(test.germinated)),
  }
}

// Whether this has the higher share, or the same share and the earlier date.
fn Tally.beats(self, other: Tally) -> Bool {
  lead = @germinated * other.sown - other.germinated * @sown
  lead > 0 or lead == 0 and @date < other.date
}

fn best_of(tallies: [Tally]) -> Tally? {
  proved require every each in tallies { each.sown > 0 }

  claim (result is none) == tallies.is_empty()
  claim if result is some(best) {
    tallies.has(best) and every each in tallies { not each.beats(best) }
  }

  var best = try tallies.first()
  for each in tallies {
    if each.beats(best) { best = each }
  }

  best
}

spec fn sown_on(tests: [Test], date: Date) -> Int {
  tests.filter(test => test.date == date).sum(test => Int(test.sown))
}

spec fn germinated_on(tests: [Test], date: Date) -> Int {
  tests.filter(test => test.date == date).sum(test => Int(test.germinated))
}

spec fn has_lower_share(tests: [Test], date: Date, other: Date) -> Bool {
  germinated_on(tests, date) * sown_on(tests, other)
    < germinated_on(tests, other) * sown_on(tests, date)
}

pub fn best_date(tests: [Test]) -> Date? {
  claim (result is none) == tests.is_empty()

  // It's the date of a test. No other has a higher share, and every earlier one has a lower.
  claim if result is some(best) {
    (any test in tests { test.date == best }) and every test in tests {
      not has_lower_share(tests, best, test.date)
        and (test.date >= best or has_lower_share(tests, test.date, best))
    }
  }

  tallies = tests.group_by(test => test.date).map((date, replicates) => tally(date, replicates))
  prove every each in tallies {
    each.sown > 0
      and each.sown == sown_on(tests, each.date)
      and each.germinated == germinated_on(tests, each.date)
      and any test in tests { test.date == each.date }
  }

  prove every test in tests {
    any each in tallies { each.date == test.date }
  }

  best_of(tallies)?.date
}

// Returns the lot as it would be if the tests from its best date on were its only ones.
pub fn since_best(lot: Lot) -> Lot {
  claim match best_date(lot.tests) {
    some(best) =>
      identical(result, Lot { ..lot, tests: lot.tests.filter(test => test.date >= best) })
    none => identical(result, lot)
  }

  claim if result.tests.size == lot.tests.size { identical(result, lot) }

  best = best_date(lot.tests) else return lot
  Lot { ..lot, tests: lot.tests.filter(test => test.date >= best) }
}
