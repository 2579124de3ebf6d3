import ./lots { Test }
import ./probit { Sample }
import ./samples { barley, cold, date, day, tested, usual_policy }
import ./storage { Conditions }

fn due(take tests: List<Test>, horizon_end: Str = "2029-01-07") -> Date? {
  remind(barley(tests), Policy { ..usual_policy, horizon_end: date(horizon_end) })?.due
}

// The crossing is 12.168 years later, on 2032-03-17.
test "a lot is flagged once the horizon reaches its month" {
  expect due([tested("2020-01-15", 95)], "2032-02-29") is none
  expect due([tested("2020-01-15", 95)], "2032-03-01") == date("2032-03-01")
}

test "a failed latest test flags a lot that the fit would leave for years" {
  var tests = ["2000-01-01", "2010-01-01", "2020-01-01"].map(on => tested(on, 97))
  for edit test in tests { test = Test { ..test, sown: 10_000, germinated: 9700 } }
  tests.insert(0, tested("2026-06-15", 84))
  expect follow_own_line(barley(tests), 85).crossing > day("2100-01-01")
  expect due(tests) == date("2026-06-01")
}

test "one failed replicate on the latest date is enough" {
  failed = tested("2026-06-15", 84)
  passed = tested("2026-06-15", 100)
  expect due([failed, passed]) == date("2026-06-01")
  expect due([passed, failed]) == date("2026-06-01")
}

test "a failed test that a later one overturned doesn't flag the lot" {
  expect due([tested("2026-06-15", 98), tested("2026-01-15", 60)]) is none
}

test "a test exactly at the threshold isn't below it, but is the crossing" {
  expect not is_below(tested("2026-06-01", 85), 85)
  expect due([tested("2026-06-01", 85)]) == date("2026-06-01")
}

// 80% is 0.8416 probits, which is 3.896 years of the default slope below 85%.
test "a crossing before the failed test is the date" {
  expect due([tested("2026-06-15", 80)]) == date("2022-07-01")
}

test "a lot that was never tested is due now" { expect due([]) == date("2027-01-01") }

fn next_after(latest: Str, regrow_date: Str, longest_gap: GapYears = 10) -> Date? {
  next_test_date(date(latest), date(regrow_date), longest_gap)
}

// Only the months count: these are 59 and 60 apart.
expect next_after("2020-01-01", "2024-12-01") == date("2021-08-01")
expect next_after("2020-01-31", "2025-01-01") == date("2021-09-01")

expect next_after("2020-01-31", "2020-02-01") == date("2021-01-01")
expect next_after("2020-01-31", "2023-04-01") == date("2021-02-01")
expect next_after("2020-01-31", "2049-12-01") == date("2029-12-01")
expect next_after("2020-01-31", "2050-04-01") == date("2030-01-01")
expect next_after("2020-01-31", "9999-12-01", 40) == date("2060-01-01")
expect next_after("9999-01-01", "9999-12-01") is none

fn reminded(take tests: List<Test>, seeds: Size, horizon_end: Str = "2029-01-07") -> (Date, Task)? {
  policy = Policy { ..usual_policy, horizon_end: date(horizon_end), retest: 10 }
  reminder = try remind(Lot { ..barley(tests), seeds_remaining: seeds }, policy)
  (reminder.due, reminder.task)
}

test "a test sows a tenth of the seeds, and from 20 to 100" {
  (seeds, sow) = each((200, 20), (209, 20), (999, 99), (1000, 100), (1010, 100))
  expect reminded([], seeds) == (date("2027-01-01"), Task.retest(sow))
  expect reminded([], each(0, 199)) == (date("2027-01-01"), Task.regrow_instead_of_test)
}

// The crossing is 146 months after this test's, so the next is 48 months after it.
test "a lot is listed once the horizon reaches its test's month" {
  tests = [tested("2025-01-15", 95)]
  expect reminded(tests, each(199, 1200), "2028-12-31") is none
  expect reminded(tests, 1200, "2029-01-01") == (date("2029-01-01"), Task.retest(100))
  expect reminded(tests, 199, "2029-01-01") == (date("2029-01-01"), Task.regrow_instead_of_test)

  policy = Policy { ..usual_policy, retest: 10 }
  expect remind(barley(tests), policy)?.regrow_date?.month == date("2037-03-01")
  expect remind(barley([]), policy) is some(untested) and untested.regrow_date is none
}

test "a lot that's due for regrowing isn't retested" {
  expect reminded([tested("2025-01-15", 95)], each(200, 1200), "2037-03-01")
    == (date("2037-03-01"), Task.regrow)
  expect reminded([tested("2026-06-15", 80)], each(199, 1200)) == (date("2022-07-01"), Task.regrow)
}

test "a lot that can't spare a test keeps its date once the horizon reaches its regrow date" {
  expect reminded([tested("2025-01-15", 95)], 199, each("2037-02-28", "2037-03-01", "9999-12-31"))
    == (date("2029-01-01"), Task.regrow_instead_of_test)
}

// These results cross after 10, 12 and 15 months, and the next test is due after 12.
test "a lot's regrow date counts unless its test's is strictly the earlier" {
  test = tested("2026-06-01", 86)
  expect reminded([test], 199) == (date("2027-04-01"), Task.regrow)
  expect reminded([Test { ..test, sown: 500, germinated: 431 }], 199)
    == (date("2027-06-01"), Task.regrow)
  expect reminded([Test { ..test, sown: 200, germinated: 173 }], 199)
    == (date("2027-06-01"), Task.regrow_instead_of_test)
}

test "a lot that outlasts the calendar is still tested" {
  var lot = barley([tested("2017-01-15", 95)])
  lot.species.default_slope = 1e-9
  policy = Policy { ..usual_policy, horizon_end: usual_policy.today, retest: 10 }
  expect remind(lot, policy)?.task == Task.retest(100)
  expect remind(lot, policy)?.regrow_date?.month == date("9999-12-01")
}

// By its fit this lot is due in 2027-12, and its test in 2021-06. On its latest test alone it would
// last until 2035-01, and be due for a test in 2023-10.
fn declining_tests() -> List<Test> {
  [("1998-03-10", 196), ("2008-04-02", 190), ("2018-03-21", 183)].map(((on, germinated)) => Test {
    date: date(on),
    sown: 200,
    germinated,
    conditions: cold,
  })
}

test "earlier tests don't put off the regrowing of a lot that can't spare a test" {
  policy = Policy { ..usual_policy, retest: 10 }
  var lot = Lot { ..barley(declining_tests()), seeds_remaining: 199 }
  lot.species.default_slope = 0.02
  expect remind(Lot { ..lot, tests: [lot.tests[2]] }, policy)?.due == date("2023-10-01")
  expect remind(lot, policy)?.due == date("2021-06-01")
  expect remind(lot, policy)?.task == Task.regrow_instead_of_test
  expect remind(lot, policy)?.regrow_date
    == RegrowDate { month: date("2027-12-01"), latest: lot.tests[2], basis: :fitted }

  // It keeps its row if it can spare a test, and its date doesn't depend on the default slope.
  expect remind(Lot { ..lot, seeds_remaining: 200 }, policy)?.due == date("2027-12-01")
  lot.species.default_slope = 0.001
  expect remind(lot, policy)?.due == date("2021-06-01")
}

fn due_when_low(take tests: List<Test>) -> Date? {
  policy = Policy { ..usual_policy, min_seeds: 1201 }
  remind(barley(tests), policy)?.due
}

// 86% crosses after 320 days.
test "a low lot is due this month, unless it crossed in an earlier one" {
  expect due_when_low([tested("2026-04-01", 86)]) == date("2027-01-01")
  expect due_when_low([tested("2026-03-01", 86)]) == date("2027-01-01")
  expect due_when_low([tested("2026-02-01", 86)]) == date("2026-12-01")

  // These pool to 92%, which would last for years, but one of them failed.
  expect due_when_low([tested("2026-06-15", 84), tested("2026-06-15", 100)]) == date("2026-06-01")
}

type Period = Int where 0 <= it <= 6
type TestSize = Int where 1 <= it <= 200
type Percent = Int where 60 <= it <= 100

// A test with a result near the threshold, on one of a few dates, so that some are replicates.
data Draw { period: Period, sown: TestSize, percent: Percent }
type Draws = List<Draw> where 3 <= it.size <= 10

fn Draw.as_test(self) -> Test {
  Test {
    date: date("{2002 + 4 * @period}-06-01"),
    sown: @sown,
    germinated: (@sown * @percent).ceil_div(100),
    conditions: cold,
  }
}

// Returns the counts of each date, in order, with the day as the age.
fn pooled(tests: [Test]) -> List<Sample> {
  tests.sorted_by(test => test.date).group_by(test => test.date).map((on, replicates) => Sample {
    age: F64(on.day_number()),
    germinated: F64(replicates.sum(test => Int(test.germinated))),
    dead: F64(replicates.sum(test => test.sown - test.germinated)),
  })
}

test "a lot whose fitted line is below the threshold on its latest date is listed for regrowing" (
  draws: Draws,
  retest: GapYears?,
) {
  lot = Lot { ..barley(draws.map(draw => draw.as_test())), seeds_remaining: each(199, 1200) }
  samples = pooled(lot.tests)
  if samples.size < 3 { return }

  // This horizon ends on the latest date, so it's the shortest that there can be.
  latest = lot.tests.map(test => test.date).max() else panic("there's a test")
  level = probit.fit(samples).level_at(F64(latest.day_number()))
  for threshold in 60..100 {
    if level < probit.of_share(F64(threshold) / 100.0) - 1e-6 {
      policy = Policy { today: latest, horizon_end: latest, threshold, retest }
      expect remind(lot, policy) is some(reminder) and reminder.task is :regrow
    }
  }
}

type Moisture = Int where 4 <= it <= 7

fn share_of(sample: Sample) -> F64 { sample.germinated / (sample.germinated + sample.dead) }

test "tests from before its best date never keep a lot that passes from being listed" (
  draws: List<(Draw, Moisture)>,
  retest: GapYears?,
) {
  var tests = List<Test>()
  for (draw, moisture) in draws {
    tests.push(Test {
      ..draw.as_test(),
      conditions: Conditions { ..cold, moisture: F64(moisture) },
    })
  }

  samples = pooled(tests)
  highest = samples.map(share_of).max() else return
  from_best = samples[(samples.find_where(sample => share_of(sample) == highest) else 0)..]
  lot = Lot { ..barley(tests), seeds_remaining: each(199, 1200) }
  since = Lot {
    ..lot,
    tests: tests.filter(test => F64(test.date.day_number()) >= from_best[0].age),
  }

  today = tests.map(test => test.date).max() else panic("there's a test")
  for threshold in 60..100 by 5 {
    if tests.any(test => test.date == today and 100 * test.germinated < threshold * test.sown) {
      return
    }

    // The horizon ends just as the lot would be listed without its earlier tests.
    policy = Policy { today, horizon_end: today, threshold, retest }
    limit = regrow_date(since, threshold)?.month else panic("it has tests")
    expect remind(lot, Policy { today, horizon_end: max(today, limit), threshold }) is not none
    if remind(since, policy) is not none { expect remind(lot, policy) is not none }
    if from_best.size >= 3 {
      expect regrow_date(lot, threshold) is some(regrow) and regrow.month <= limit
    }
  }
}
