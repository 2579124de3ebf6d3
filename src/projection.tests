import ./samples { barley, cold, date, tested }
import ./storage { Conditions }

const damp = Conditions { temperature: -20.0, moisture: 10.0 }  // Ages barley 32 times as fast.

fn years_after(start: Str, projection: Projection) -> F64 {
  (projection.crossing - F64(date(start).day_number())) / 365.25
}

// Returns a test of a million seeds that are exactly at `level` probits.
fn exact(on: Str, level: F64, conditions: Conditions = cold) -> Test {
  germinated = (500_000.0 * (-level / 2.0.sqrt()).erfc()).round().to_int(0, 1_000_000)
    else panic("that's a share of a million")
  Test { date: date(on), sown: 1_000_000, germinated, conditions }
}

test "a straight decline is followed to the threshold" {
  tests = [exact("2008-01-01", 1.0), exact("2000-01-01", 2.0), exact("2004-01-01", 1.5)]
  projection = project(barley(tests), 50)
  expect projection.basis == :fitted
  expect years_after("2000-01-01", projection).is_near(16.0, 0.001)
}

test "a move to damp storage speeds up the decline from then on" {
  tests = [exact("2000-01-01", 2.0), exact("2004-01-01", 1.95), exact("2008-01-01", 0.35, damp)]
  expect years_after("2008-01-01", project(barley(tests), 50)).is_near(0.875, 0.001)

  // 84% is 0.9945 probits, which was passed between the last two tests.
  expect years_after("2004-01-01", project(barley(tests), 84)).is_near(2.3889, 0.001)
}

// 95% is 1.6449 probits and 85% is 1.0364, so at 0.05 a year the fall takes 12.168 years.
test "with too few tests, the default slope runs from the latest" {
  earlier = tested("2010-01-01", 99)
  one: List<Test> = [tested("2020-01-01", 95)]
  replicates: List<Test> = [tested("2020-01-01", 93), earlier, tested("2020-01-01", 97)]
  tests = each(one, one + [earlier], replicates)
  projection = project(barley(tests), 85)
  expect projection.basis == :too_few_tests
  expect years_after("2020-01-01", projection).is_near(12.168, 0.001)
}

test "the default slope is scaled by the harshest of the latest conditions" {
  lot = barley([tested("2020-01-01", 95), tested("2020-01-01", 95, damp)])
  expect years_after("2020-01-01", project(lot, 85)).is_near(12.168 / 32.0, 0.001)
}

test "level or rising tests use the default slope" {
  earlier = each(95, 90, 0)
  tests = [tested("2000-01-01", earlier), tested("2010-01-01", 95), tested("2020-01-01", 95)]
  projection = project(barley(tests), 85)
  expect projection.basis == :no_decline
  expect years_after("2020-01-01", projection).is_near(12.168, 0.001)
}

// 99.5% is 2.5758 probits.
test "a lot that has always germinated in full still gets a date" {
  tests = ["2000-01-01", "2010-01-01", "2020-01-01"].map(on => tested(on, 100))
  expect years_after("2020-01-01", project(barley(tests), 85)).is_near(30.788, 0.001)
}

test "the smallest default slope doesn't round to nothing" {
  var lot = barley([tested("2020-01-01", 85)])
  lot.species.default_slope = 5e-324
  expect years_after("2020-01-01", project(lot, 85)) == 0.0
}

test "any history has a crossing, whatever the order of its rows" (
  first: Test,
  rest: List<Test>,
  species: Species,
  threshold: Threshold,
) {
  lot = Lot { ..barley([first] + rest), species }
  projection = project(lot, threshold)
  expect not projection.crossing.is_nan()
  expect project(Lot { ..lot, tests: lot.tests.reversed() }, threshold) == projection

  dates = Set.of(lot.tests.map(test => test.date))
  expect (projection.basis == :too_few_tests) == (dates.size < 3)
}
