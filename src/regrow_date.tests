import ./lots { Species }
import ./samples { barley, cold, date, day, tested }
import ./storage { Conditions }

fn outcome(take tests: List<Test>, threshold: Threshold = 85) -> (Date, Basis) {
  regrow = regrow_date(barley(tests), threshold) else panic("the lot has tests")
  (regrow.month, regrow.basis)
}

// These results are on a straight line that meets the threshold at the latest of them, which is
// also where the default slope starts.
test "on an exact tie the fit counts" {
  threshold = each(1..50)
  gap = each(4, 40)
  lot = barley([
    tested("{2025 - 2 * gap}-03-10", 100 - threshold),
    tested("{2025 - gap}-03-10", 50),
    tested("2025-03-10", threshold),
  ])
  expect limit_by_latest_tests(lot, threshold).basis == :fitted
}

// 86% is 0.0438859513 probits above 85%, so this slope crosses `shift` days after the fit does.
test "the crossings are compared before they're rounded" {
  var lot = barley([tested("2005-03-10", 98), tested("2015-03-10", 94), tested("2025-03-10", 86)])
  fitted = follow_own_line(lot, 85).crossing
  (shift, basis) = each((-0.01, Basis.slow_fit), (0.01, Basis.fitted))
  lot.species.default_slope = 0.0438859513 * 365.25 / (fitted + shift - day("2025-03-10"))
  expect limit_by_latest_tests(lot, 85).basis == basis
  expect limit_by_latest_tests(lot, 85).crossing.is_near(min(fitted, fitted + shift), 0.001)
}

expect is_earlier(day("2030-03-01") - 1e-9, day("2030-03-01"))

// 3/3 passes, but counts as 2.5/3, which is 1.380 years of the default slope below 85%.
test "harsh storage in the past doesn't delay a default slope that's followed backward" {
  latest = Test { date: date("2025-03-10"), sown: 3, germinated: 3, conditions: cold }
  damp = tested("2025-01-10", 90, Conditions { ..cold, moisture: 10.0 })
  expect outcome([latest]).0 == date("2023-10-01")
  expect outcome([damp, latest]).0 == date("2023-10-01")
  expect outcome([tested("2024-01-10", 80), damp, latest]).0 == date("2023-10-01")
}

test "no history makes a lot that passes due later than its latest tests alone would" (
  first: Test,
  rest: List<Test>,
  species: Species,
  threshold: Threshold,
) {
  var tests = [first] + rest
  last = tests.map(test => test.date).max() else panic("there's a test")
  for edit test in tests {
    passing = max(test.germinated, (threshold * test.sown).ceil_div(100))
    if test.date == last { test = Test { ..test, germinated: passing } }
  }

  lot = Lot { ..barley(tests), species }
  alone = Lot { ..lot, tests: tests.filter(test => test.date == last) }
  own = regrow_date(lot, threshold) else panic("it has tests")
  limit = regrow_date(alone, threshold) else panic("it has tests")
  expect own.month <= limit.month
}

// 85/100 is the crossing itself, and 851/1000 is 31 days of the default slope above it.
test "a poor record is only marked where it makes the month earlier" {
  failures: List<Test> = [tested("2006-06-15", 60), tested("2016-06-15", 60)]
  exact = tested("2026-06-15", 85)
  expect outcome(failures + [exact]) == (date("2026-06-01"), Basis.no_decline)

  larger = failures.map(test => Test { ..test, sown: 1000, germinated: 600 })
  above = Test { ..exact, sown: 1000, germinated: 851 }
  expect outcome(larger + [above]) == (date("2026-06-01"), Basis.poor_record)

  failed = [tested("2026-06-15", 84), tested("2026-06-15", 90)]
  expect outcome(failures + failed) == (date("2026-06-01"), Basis.no_decline)
}

// These results have a level line, at the threshold or a third of a point below it.
test "a fitted line exactly at the threshold isn't below it" {
  threshold = each(5..98)
  ends: List<Test> = [tested("2018-06-15", threshold + 2), tested("2026-06-15", threshold + 2)]
  expect outcome(ends + [tested("2022-06-15", threshold - 4)], threshold).1 == :no_decline
  expect outcome(ends + [tested("2022-06-15", threshold - 5)], threshold).1 == :poor_record
}

test "two dates have no fitted line, and so no poor record" {
  failed = Test { ..tested("2026-01-15", 60), sown: 1000, germinated: 600 }
  expect outcome([failed, tested("2026-06-15", 98)]).1 == :too_few_tests
}

// 3/3 counts as below the threshold, so its default slope is followed back into drier storage.
test "two dates from the best on aren't projected again, even if that would be earlier" {
  dry = Conditions { ..cold, moisture: 4.0 }
  latest = Test { date: date("2025-03-10"), sown: 3, germinated: 3, conditions: cold }
  recent: List<Test> = [tested("2025-01-10", 100, dry), latest]
  expect outcome(recent).0 < date("2023-10-01")
  expect outcome([tested("2025-01-09", 60)] + recent).0 == date("2023-10-01")
}
