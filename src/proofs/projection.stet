// Lemmas about how a lot's sorted tests split into a run for each date, and about the rounding of
// its crossing.
part of projection

proof fn runs_of_dates(tests: [Test]) {
  decreases tests.size
  require is_in_order(tests)

  spec runs = tests.chunks_by(test => test.date)
  claim every i in 0..runs.size {
    every j in 0..i { runs[j][0].date < runs[i][0].date }
  }

  claim every test in tests {
    any run in runs { run[0].date == test.date }
  }

  claim every run in runs { tests.has(run[0]) }

  if runs.first() is some(run) { runs_of_dates(tests[run.size..]) }
}

proof fn three_runs(tests: [Test], in_order: [Test]) {
  require is_in_order(in_order), is_permutation(tests, in_order)

  spec runs = in_order.chunks_by(test => test.date)
  claim (runs.size >= 3) == has_three_dates(tests)

  runs_of_dates(in_order)
  if runs.size >= 3 {
    prove tests.has(runs[0][0]) and tests.has(runs[1][0]) and tests.has(runs[2][0])
  }
}

proof fn first_run(tests: [Test]) {
  require is_in_order(tests), tests.size > 0

  spec run = tests.chunks_by(test => test.date)[0]
  claim identical(run, tests[..run.size])
  claim every test in run { test.date == tests[0].date }
  claim every test in tests[run.size..] { test.date > tests[0].date }
}

proof fn run_has_its_date(tests: [Test], at: Int) {
  decreases tests.size

  spec runs = tests.chunks_by(test => test.date)

  require is_in_order(tests), 0 <= at < runs.size

  claim identical(runs[at], on_date(tests, runs[at][0].date))

  first_run(tests)
  rest = tests[runs[0].size..]
  date = runs[at][0].date
  prove identical(runs[0] + rest, tests)
  filter_join(runs[0], rest, test => test.date == date)
  if at == 0 {
    filter_all(runs[0], test => test.date == date)
    filter_none(rest, test => test.date == date)
  } else {
    runs_of_dates(tests)
    run_has_its_date(rest, at - 1)
    filter_none(runs[0], test => test.date == date)
  }
}

proof fn later_date_has_later_day(a: Date, b: Date) {
  require a < b

  claim F64(a.day_number()) < F64(b.day_number())
}

// The most that rounding can move an age.
spec fn blur(age: F64) -> F64 { 1e-14 * age.abs() }

proof fn day_has_its_age(each: Observation, age: F64) {
  require each.is_in_range(), age.abs() <= 1e30
  require each.sample.age.abs() <= 2.0 * age.abs() + 1e7 * each.speed

  spec day = each.day_at(age)
  claim each.age_on(day - day_slack) <= age + blur(age) by {
    cases age >= 0.0
    cases each.sample.age >= 0.0
  }

  claim each.age_on(day + day_slack) >= age - blur(age) by {
    cases age >= 0.0
    cases each.sample.age >= 0.0
  }

  claim each.age_on(day - day_slack).abs() <= 1e31 and each.age_on(day + day_slack).abs() <= 1e31
  claim if age <= each.sample.age { day <= each.day }
}

proof fn line_only_falls(line: Line, younger: F64, older: F64) {
  require line.level.abs() <= 1e4, -1e20 <= line.slope <= -1e-20, line.age.abs() <= 1e29
  require -1e31 <= younger <= older <= 1e31

  claim line.level_at(younger) >= line.level_at(older)
}

proof fn age_has_its_level(line: Line, level: F64) {
  require is_line_in_range(line, level)

  spec age = line.age_at(level)
  claim age.abs() <= 1e30
  claim is_not_below(line, age + blur(age), level) by { cases line.age >= 0.0 }

  claim is_not_above(line, age - blur(age), level)
}

proof fn level_on_each_side(line: Line, level: F64, other: F64) {
  require is_line_in_range(line, level), other.abs() <= 1e31

  spec age = line.age_at(level)
  claim if other <= age or other <= age + blur(age) { is_not_below(line, other, level) }
  claim if other >= age or other >= age - blur(age) { is_not_above(line, other, level) }

  age_has_its_level(line, level)
  if other <= age + blur(age) { line_only_falls(line, other, age + blur(age)) }
  if other >= age - blur(age) { line_only_falls(line, age - blur(age), other) }
}

proof fn age_has_the_sign_of_its_side(history: [Observation], origin: Int, at: Int) {
  decreases (at - origin).abs()
  require is_aged_from(history, origin), have_rising_days(history), 0 <= at < history.size
  require every each in history { each.is_in_range() }

  claim if at <= origin { history[at].sample.age <= 0.0 } else { history[at].sample.age >= 0.0 }

  if at < origin { age_has_the_sign_of_its_side(history, origin, at + 1) }
  if at > origin { age_has_the_sign_of_its_side(history, origin, at - 1) }
}

// `at` is the first observation that's as old as the crossing, or else the last.
proof fn anchor_gives_crossing(
  history: [Observation],
  origin: Int,
  at: Int,
  line: Line,
  level: F64,
) {
  spec age = line.age_at(level)

  require is_aged_from(history, origin),
    have_rising_days(history),
    is_in_range(history, line, level)
  require 0 <= at < history.size, at == 0 or not history[at - 1].sample.age >= age
  require at == history.size - 1 or history[at].sample.age >= age

  claim crosses_on(history[at].day_at(age), history, line, level)

  each = history[at]
  prove each.is_in_range()
  age_has_the_sign_of_its_side(history, origin, at)
  if at > 0 {
    age_has_the_sign_of_its_side(history, origin, at - 1)
    level_on_each_side(line, level, history[at - 1].sample.age)
  }

  if at > origin {
    prove each.has_aged_since(history[at - 1])
    prove each.sample.age.abs() <= 2.0 * age.abs() + 1e7 * each.speed
  } else {
    prove each.sample.age.abs() <= age.abs()
  }

  day_has_its_age(each, age)
  level_on_each_side(line, level, each.sample.age)
  level_on_each_side(line, level, each.age_on(each.day_at(age) - day_slack))
  level_on_each_side(line, level, each.age_on(each.day_at(age) + day_slack))
}
