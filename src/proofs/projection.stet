// Lemmas about how a lot's sorted tests split into a run for each date, and about the rounding of
// its crossing.
part of projection

spec fn is_in_order(tests: [Test]) -> Bool {
  every i in 0..tests.size {
    every j in 0..i { tests[j].date <= tests[i].date }
  }
}

proof fn runs_of_dates(tests: [Test]) {
  decreases tests.size
  require is_in_order(tests)

  spec runs = tests.chunks_by(test => test.date)
  claim every i in 0..runs.size {
    every j in 0..i { runs[j][0].date < runs[i][0].date }
  }

  claim every test in tests {
    any run in runs { run[0].date == test.date }
  }

  claim every run in runs { tests.has(run[0]) }

  if runs.first() is some(run) { runs_of_dates(tests[run.size..]) }
}

proof fn three_runs(tests: [Test], in_order: [Test]) {
  require is_in_order(in_order), is_permutation(tests, in_order)

  spec runs = in_order.chunks_by(test => test.date)
  claim (runs.size >= 3) == has_three_dates(tests)

  runs_of_dates(in_order)
  if runs.size >= 3 {
    prove tests.has(runs[0][0]) and tests.has(runs[1][0]) and tests.has(runs[2][0])
    prove runs[0][0].date < runs[1][0].date < runs[2][0].date
  }
}

proof fn first_run(tests: [Test]) {
  require is_in_order(tests), tests.size > 0

  spec run = tests.chunks_by(test => test.date)[0]
  claim identical(run, tests[..run.size])
  claim every test in run { test.date == tests[0].date }
  claim every test in tests[run.size..] { test.date > tests[0].date }
}

proof fn run_has_its_date(tests: [Test], at: Int) {
  decreases tests.size

  spec runs = tests.chunks_by(test => test.date)

  require is_in_order(tests), 0 <= at < runs.size

  claim identical(runs[at], on_date(tests, runs[at][0].date))

  first_run(tests)
  rest = tests[runs[0].size..]
  date = runs[at][0].date
  prove identical(runs[0] + rest, tests)
  filter_join(runs[0], rest, test => test.date == date)
  if at == 0 {
    filter_all(runs[0], test => test.date == date)
    filter_none(rest, test => test.date == date)
  } else {
    runs_of_dates(tests)
    run_has_its_date(rest, at - 1)
    filter_none(runs[0], test => test.date == date)
  }
}

proof fn later_date_has_later_day(a: Date, b: Date) {
  require a < b

  claim F64(a.day_number()) < F64(b.day_number())

  time.epoch_day_is_monotonic(a, b)
  prove a.day_number() < b.day_number()
}

proof fn day_meets_level(each: Observation, line: Line, level: F64) {
  require each.is_in_range(), is_line_in_range(line, level)
  require each.sample.age == 0.0 or each.sample.age >= line.age_at(level)

  spec day = each.day_at(line.age_at(level))
  claim line.age_at(level).abs() <= 1e30
  claim line.level_at(each.age_on(day - day_slack)) >= level - level_slack
  claim line.level_at(each.age_on(day + day_slack)) <= level + level_slack
  claim if line.age_at(level) <= each.sample.age { day <= each.day }

  prove line.slope * line.age_at(level) <= 2.1e4
  prove line.slope * each.sample.age <= 2.2e4
}

proof fn day_is_after_last_move(each: Observation, earlier: F64, age: F64) {
  require each.is_in_range(), -3e6 <= earlier <= each.day
  require age.abs() <= 1e30, each.age_on(earlier) < age

  claim earlier - day_slack <= each.day_at(age) by { cases age <= each.sample.age }
}
