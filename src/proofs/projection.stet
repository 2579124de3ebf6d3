// Lemmas about how `observe` splits a lot's sorted tests into a run for each date.
part of projection

spec fn is_in_order(tests: [Test]) -> Bool {
  every i in 0..tests.size {
    every j in 0..i { tests[j].date <= tests[i].date }
  }
}

proof fn runs_of_dates(tests: [Test]) {
  decreases tests.size
  require is_in_order(tests)

  spec runs = tests.chunks_by(test => test.date)
  claim every i in 0..runs.size {
    every j in 0..i { runs[j][0].date < runs[i][0].date }
  }

  claim every test in tests {
    any run in runs { run[0].date == test.date }
  }

  claim every run in runs { tests.has(run[0]) }

  if runs.first() is some(run) { runs_of_dates(tests[run.size..]) }
}

proof fn three_runs(tests: [Test], in_order: [Test]) {
  require is_in_order(in_order), is_permutation(tests, in_order)

  spec runs = in_order.chunks_by(test => test.date)
  claim (runs.size >= 3) == has_three_dates(tests)

  runs_of_dates(in_order)
  if runs.size >= 3 {
    prove tests.has(runs[0][0]) and tests.has(runs[1][0]) and tests.has(runs[2][0])
    prove runs[0][0].date < runs[1][0].date < runs[2][0].date
  }
}
