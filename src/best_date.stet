// Finds the date on which a lot germinated best. Fresh seed can be dormant, so the tests before
// that date can make a lot that's declining look level.
import time { Date }
import ./lots { Lot, Test }

// The tests of one date, pooled. The counts are wide enough to multiply.
data Tally { date: Date, sown: i128, germinated: i128 }

fn tally(date: Date, replicates: [Test]) -> Tally {
  Tally {
    date,
    sown: replicates.sum(test => Int(test.sown)),
    germinated: replicates.sum(test => Int(test.germinated)),
  }
}

// Whether this has the higher share, or the same share and the earlier date.
fn Tally.beats(self, other: Tally) -> Bool {
  lead = @germinated * other.sown - other.germinated * @sown
  lead > 0 or lead == 0 and @date < other.date
}

fn best_date(tests: [Test]) -> Date? {
  tallies = tests.group_by(test => test.date).map((date, replicates) => tally(date, replicates))
  var best = try tallies.first()
  for each in tallies {
    if each.beats(best) { best = each }
  }

  best.date
}

// Returns the lot as it would be if the tests from its best date on were its only ones.
pub fn since_best(lot: Lot) -> Lot {
  best = best_date(lot.tests) else return lot
  Lot { ..lot, tests: lot.tests.filter(test => test.date >= best) }
}
