// These values are from tables of the normal distribution.
expect of_share(0.5).abs() < 1e-12
expect of_share(0.85).is_near(1.0364333894937898, 1e-12)
expect of_share(0.025).is_near(-1.959963984540054, 1e-12)
expect of_share(0.9999995).is_near(4.891638475698, 1e-9)
expect ln_share(-40.0).is_near(-804.6084420137538, 1e-9)
expect ln_share(-30.0).is_near(ln_share(-30.0 + 1e-12), 1e-9)

fn sample(age: F64, germinated: Int, sown: Int) -> Sample {
  Sample { age, germinated: F64(germinated), dead: F64(sown - germinated) }
}

test "two samples give the line through both" {
  line = fit([sample(0.0, 975, 1000), sample(10.0, 50, 100)])
  expect line.age_at(0.0).is_near(10.0, 1e-6)
  expect line.slope.is_near(-0.1959963984540054, 1e-7)
}

// Bliss's beetles (1935), for which the textbooks give -34.94 + 19.73 x.
test "matches a published probit regression" {
  line = fit([
    sample(1.6907, 6, 59),
    sample(1.7242, 13, 60),
    sample(1.7552, 18, 62),
    sample(1.7842, 28, 56),
    sample(1.8113, 52, 63),
    sample(1.8369, 53, 59),
    sample(1.8610, 61, 62),
    sample(1.8839, 60, 60),
  ])
  expect line.level_at(0.0).is_near(-34.935, 0.001)
  expect line.slope.is_near(19.728, 0.001)
}

test "counts with no best line are moved in by half a seed" {
  line = fit([sample(0.0, 20, 20), sample(10.0, 0, 20)])
  expect line.level_at(0.0).is_near(1.959963984540054, 1e-6)
  expect line.level_at(10.0).is_near(-1.959963984540054, 1e-6)
}

type Gap = Int where 1 <= it <= 100_000
type Count = Int where 0 <= it <= 500_000
data Draw { gap: Gap, germinated: Count, dead: Count } where germinated + dead > 0

test "no nearby line is likelier than the fit" (first: Draw, second: Draw, rest: List<Draw>) {
  var drawn = List<Sample>(), age = 0.0
  for draw in [first, second] + rest {
    age += F64(draw.gap)
    drawn.push(sample(age, draw.germinated, draw.germinated + draw.dead))
  }

  line = fit(drawn)
  counts = if has_best_line(drawn) { drawn } else { all_off_the_ends(drawn) }
  best = log_likelihood(counts, line)
  for (up, tilt) in [(1e-3, 0.0), (-1e-3, 0.0), (0.0, 1e-3), (0.0, -1e-3)] {
    nearby = Line { ..line, level: line.level + up, slope: line.slope + tilt / age }
    expect log_likelihood(counts, nearby) <= best + 1e-12 * best.abs()
  }
}
