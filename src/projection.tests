import ./lots { Germinated, Sown }
import ./samples { barley, cold, date, tested }
import ./storage { Conditions }

const damp = Conditions { temperature: -20.0, moisture: 10.0 }  // Ages barley 32 times as fast.

fn years_after(start: Str, projection: Projection) -> F64 {
  (projection.crossing - F64(date(start).day_number())) / 365.25
}

// Returns a test of a million seeds that are exactly at `level` probits.
fn exact(on: Str, level: F64, conditions: Conditions = cold) -> Test {
  germinated = (500_000.0 * (-level / 2.0.sqrt()).erfc()).round().to_int(0, 1_000_000)
    else panic("that's a share of a million")
  Test { date: date(on), sown: 1_000_000, germinated, conditions }
}

test "a straight decline is followed to the threshold" {
  tests = [exact("2008-01-01", 1.0), exact("2000-01-01", 2.0), exact("2004-01-01", 1.5)]
  projection = follow_own_line(barley(tests), 50)
  expect projection.basis == :fitted
  expect years_after("2000-01-01", projection).is_near(16.0, 0.001)
}

test "a move to damp storage speeds up the decline from then on" {
  tests = [exact("2000-01-01", 2.0), exact("2004-01-01", 1.95), exact("2008-01-01", 0.35, damp)]
  expect years_after("2008-01-01", follow_own_line(barley(tests), 50)).is_near(0.875, 0.001)

  // 84% is 0.9945 probits, which was passed between the last two tests.
  expect years_after("2004-01-01", follow_own_line(barley(tests), 84)).is_near(2.3889, 0.001)
}

// 95% is 1.6449 probits and 85% is 1.0364, so at 0.05 a year the fall takes 12.168 years.
test "with too few tests, the default slope runs from the latest" {
  earlier = tested("2010-01-01", 99)
  one: List<Test> = [tested("2020-01-01", 95)]
  replicates: List<Test> = [tested("2020-01-01", 93), earlier, tested("2020-01-01", 97)]
  tests = each(one, one + [earlier], replicates)
  projection = follow_own_line(barley(tests), 85)
  expect projection.basis == :too_few_tests
  expect years_after("2020-01-01", projection).is_near(12.168, 0.001)
}

test "the default slope is scaled by the harshest of the latest conditions" {
  lot = barley([tested("2020-01-01", 95), tested("2020-01-01", 95, damp)])
  expect years_after("2020-01-01", follow_own_line(lot, 85)).is_near(12.168 / 32.0, 0.001)
}

test "level or rising tests use the default slope" {
  earlier = each(95, 90, 0)
  tests = [tested("2000-01-01", earlier), tested("2010-01-01", 95), tested("2020-01-01", 95)]
  projection = follow_own_line(barley(tests), 85)
  expect projection.basis == :no_decline
  expect years_after("2020-01-01", projection).is_near(12.168, 0.001)
}

// 99.5% is 2.5758 probits.
test "a lot that has always germinated in full still gets a date" {
  tests = ["2000-01-01", "2010-01-01", "2020-01-01"].map(on => tested(on, 100))
  expect years_after("2020-01-01", follow_own_line(barley(tests), 85)).is_near(30.788, 0.001)
}

// Returns a lot with these counts of germinated and sown seeds, from 2000 on and a decade apart.
fn counted(counts: [(Germinated, Sown)]) -> Lot {
  var tests = List<Test>()
  for at, (germinated, sown) in counts {
    tests.push(Test { date: date("{2000 + 10 * at}-01-01"), sown, germinated, conditions: cold })
  }

  barley(tests)
}

test "sowing fewer seeds doesn't turn full germination into a decline" {
  earlier: (Germinated, Sown) = each((101, 101), (400, 400))
  projection = follow_own_line(counted([earlier, (100, 100), (100, 100)]), 85)
  expect projection.basis == :no_decline
  expect years_after("2020-01-01", projection).is_near(30.788, 0.001)
}

expect follow_own_line(counted([(99, 100), (25, 25), (49, 49)]), 85).basis == :no_decline
expect follow_own_line(counted([(1, 1), (1, 1), (0, 1)]), 85).basis == :fitted

test "a fall from 100% isn't hidden by small early tests" {
  expect follow_own_line(counted([(25, 25), (25, 25), (197, 200)]), 85).basis == :fitted

  // It lost 6 points in a decade, and has 9 left.
  projection = follow_own_line(counted([(10, 10), (10, 10), (376, 400)]), 85)
  expect 0.0 < years_after("2020-01-01", projection) < 15.0
}

// Full germination is the commonest result, and the one that needs care on the probit scale.
type Result = all_germinate | all_dead | share(Percent)
type Percent = Int where 0 <= it <= 100
type TestSize = Int where 1 <= it <= 1000
type Results = List<(Result, TestSize)> where 3 <= it.size <= 12

fn Result.of_seeds(self, sown: TestSize) -> (Germinated, Sown) {
  match self {
    :all_germinate => (sown, sown)
    :all_dead => (0, sown)
    :share(percent) => (sown * percent / 100, sown)
  }
}

fn share_of(count: (Germinated, Sown)) -> F64 { F64(count.0) / F64(count.1) }

test "a lot is fitted if its results only fall, and isn't if they never do, whatever was sown" (
  drawn: Results,
) {
  rising = drawn.map(((result, sown)) => result.of_seeds(sown)).sorted_by(share_of)
  expect follow_own_line(counted(rising), 85).basis == :no_decline

  is_level = share_of(rising[0]) == share_of(rising[rising.size - 1])
  expect (follow_own_line(counted(rising.reversed()), 85).basis == :fitted) == not is_level
}

test "the smallest default slope doesn't round to nothing" {
  var lot = barley([tested("2020-01-01", 85)])
  lot.species.default_slope = 5e-324
  expect years_after("2020-01-01", follow_own_line(lot, 85)) == 0.0
}

test "any history has a crossing, whatever the order of its rows" (
  first: Test,
  rest: List<Test>,
  species: Species,
  threshold: Threshold,
) {
  lot = Lot { ..barley([first] + rest), species }
  projection = follow_own_line(lot, threshold)
  expect not projection.crossing.is_nan()
  expect follow_own_line(Lot { ..lot, tests: lot.tests.reversed() }, threshold) == projection

  dates = Set.of(lot.tests.map(test => test.date))
  expect (projection.basis == :too_few_tests) == (dates.size < 3)
}

// Returns the probits that the lot loses at its default slope from one day to a later one. It walks
// the rows, and shares only the equation for storage with `follow_own_line`.
fn default_loss(lot: Lot, from: F64, to: F64) -> F64 {
  days = Set.of(lot.tests.map(test => test.date.day_number())).keys().sorted()
  var years = 0.0
  for at, day in days {
    start = if at == 0 { from } else { max(from, F64(days[at - 1])) }
    end = if at == days.size - 1 { to } else { min(to, F64(day)) }
    speeds = lot.tests
      .filter(test => test.date.day_number() == day)
      .map(test => test.conditions.speed(lot.species.reference, lot.species.cw))
    if start < end {
      years += (end - start) / 365.25 * (speeds.max() else panic("it has a test"))
    }
  }

  years * lot.species.default_slope
}

// Returns the level on `day` of a lot that falls from its latest tests at its default slope.
fn default_level(lot: Lot, day: F64) -> F64 {
  last = lot.tests.map(test => test.date).max() else panic("the lot has a test")
  pooled = lot.tests.filter(test => test.date == last)
  sown = F64(pooled.sum(test => Int(test.sown)))
  germinated = F64(pooled.sum(test => Int(test.germinated))).clamp(0.5, sown - 0.5)
  from = F64(last.day_number())
  probit.of_share(germinated / sown) - default_loss(lot, from, day) + default_loss(lot, day, from)
}

test "a default slope meets the threshold at the crossing, however the storage changed" (
  first: Test,
  rest: List<Test>,
  species: Species,
  threshold: Threshold,
) {
  lot = Lot { ..barley([first] + rest), species }
  projection = follow_own_line(lot, threshold)
  if projection.basis == :fitted { return }

  // A crossing outside the calendar only has to be on the right side of it.
  level = probit.of_share(F64(threshold) / 100.0)
  if projection.crossing > -1e7 {
    expect default_level(lot, min(projection.crossing, 1e7) - 1e-3) >= level - 1e-9
  }

  if projection.crossing < 1e7 {
    expect default_level(lot, max(projection.crossing, -1e7) + 1e-3) <= level + 1e-9
  }
}

// That decade ages the seeds by 2e15 years, beside which an F64 can't count single months.
test "a spell of extreme storage in the past doesn't blur the crossing" {
  soaked = Conditions { temperature: 20.0, moisture: 100.0 }
  var lot =
    barley([tested("2000-01-01", 95), tested("2010-01-01", 95, soaked), tested("2020-01-01", 95)])
  lot.species.cw = 10.0
  expect years_after("2020-01-01", follow_own_line(lot, 85)).is_near(12.168, 0.001)
}

// The 100% long before and the 0% long after fit the other tests' line, so they shouldn't move it.
test "extreme storage before or after a decline doesn't move its fitted crossing" {
  harsh = Conditions {
    temperature: each(-20.0, 20.0, 60.0, 100.0),
    moisture: each(5.0, 60.0, 100.0),
  }

  falling: List<Test> = [tested("2005-01-01", 90), tested("2010-01-01", 70)]
  plain = [tested("2000-01-01", 99)] + falling
  before = [tested("1800-01-01", 100), tested("2000-01-01", 99, harsh)] + falling
  after = [tested("2200-01-01", 0, harsh)]
  var lot = barley(each(before, plain + after, before + after))
  lot.species.cw = 10.0
  expect follow_own_line(lot, 85).crossing
    .is_near(follow_own_line(barley(plain), 85).crossing, 0.001)
}

test "storage that was briefly far damper leaves the default slope's crossing exact" {
  (dry, wet) = (
    Conditions { temperature: 0.0, moisture: 1.0 },
    Conditions { temperature: 0.0, moisture: 79.0 },
  )
  species = Species { name: "", default_slope: 480.0, reference: dry, cw: 8.0 }
  tests = [("0001-01-01", dry), ("0000-01-01", dry), ("0000-05-01", wet)].map(
    ((on, conditions)) => Test { date: date(on), sown: 1, germinated: 0, conditions }
  )
  lot = Lot { ..barley(tests), species }
  expect default_level(lot, follow_own_line(lot, 6).crossing).is_near(probit.of_share(0.06), 1e-9)
}

// The claim about the crossing would say little if real lots were outside its ranges.
test "the crossing's proof covers any line that's neither all but flat nor absurdly steep" (
  first: Test,
  rest: List<Test>,
  species: Species,
  threshold: Threshold,
) {
  Decline { history, line, basis, .. } = decline(pool_by_date([first] + rest, species), species)
  level = probit.of_share(F64(threshold) / 100.0)
  is_steep = basis == :fitted
    and (-line.slope * (history[history.size - 1].sample.age - history[0].sample.age) > 1000.0
      or line.slope < -1e20)
  if line.slope <= -1e-20 and not is_steep { expect is_in_range(history, line, level) }
}
