// The probit scale, on which a seed lot's germination falls in a straight line, and the fit of that
// line to germination counts.
import math { tau }
import extra/dual { Dual, Elementary }

// Seed counts at one age. They're floats because a count may be moved by half a seed.
pub data Sample { age: F64, germinated: F64, dead: F64 }

// Germination in probits, which is `level` at `age` and changes by `slope` for each unit of age.
pub data Line { age: F64, level: F64, slope: F64 }

pub fn Line.level_at(self, age: F64) -> F64 { @level + @slope * (age - @age) }

pub fn Line.age_at(self, level: F64) -> F64 { @age + (level - @level) / @slope }

// A search ends once its step, in probits, is smaller than this.
const tolerance = 1e-11

// Returns the logarithm of the share of seeds that germinate at `level` probits.
fn ln_share<T: Elementary>(level: T) -> T {
  if level.real() > 0.0 { return (-0.5 * (level / 2.0.sqrt()).erfc()).log1p() }
  if level.real() > -30.0 { return (0.5 * (-level / 2.0.sqrt()).erfc()).ln() }

  // Further out erfc underflows, so this is its asymptotic series.
  series = -level.powi(-2) + 3.0 * level.powi(-4) - 15.0 * level.powi(-6) + 105.0 * level.powi(-8)
  -0.5 * level * level - (-level * tau.sqrt()).ln() + series.log1p()
}

// Returns the level, in probits, at which this share of seeds germinates. A half is 0.
pub fn of_share(share: F64) -> F64 {
  require 0.0 < share < 1.0

  // `ln_share` is concave, so Newton's method converges from anywhere.
  var level = 0.0
  loop {
    step = (share.ln() - ln_share(level)) / dual.derivative(ln_share, level)
    level += step
    if step.abs() < tolerance { return level }
  }
}

fn Sample.sown(self) -> F64 { @germinated + @dead }

// 0% and 100% are infinitely far out on the probit scale, so this moves them in by the share that
// half a seed is of `seeds`.
fn Sample.off_the_ends(self, seeds: F64) -> Sample {
  inward = if @dead == 0.0 { -0.5 } else if @germinated == 0.0 { 0.5 } else { 0.0 }
  shift = inward * (@sown() / seeds)
  Sample { age: @age, germinated: @germinated + shift, dead: @dead - shift }
}

// Moves every 0% and 100% in by the same share, so that equal results stay equal whatever was sown.
// It's too small for one to reach any other result, as half of a single seed would.
fn all_off_the_ends(samples: [Sample]) -> List<Sample> {
  largest = samples.map(sample => sample.sown()).max() else panic("a fit has samples")
  samples.map(sample => sample.off_the_ends(max(largest, 2.0)))
}

pub fn Sample.level(self) -> F64 {
  counts = @off_the_ends(@sown())
  of_share(counts.germinated / counts.sown())
}

fn Sample.log_likelihood<T: Elementary>(self, level: T) -> T {
  @germinated * ln_share(level) + @dead * ln_share(-level)
}

fn log_likelihood(samples: [Sample], line: Line) -> F64 {
  samples.sum(sample => sample.log_likelihood(line.level_at(sample.age)))
}

// The first derivative of a sample's log-likelihood in its level, and the second one negated.
data Pull { age: F64, force: F64, weight: F64 }

fn Sample.pull_on(self, line: Line) -> Pull {
  [level] = Dual.variables(Dual.variables([line.level_at(@age)]))
  likelihood = @log_likelihood(level)
  Pull { age: @age, force: likelihood.v.d[0], weight: -likelihood.d[0].d[0] }
}

// Returns the change that Newton's method makes to `line`. Measuring ages from their weighted mean
// makes the level and the slope independent, so there's no ill-conditioned matrix to invert.
fn newton_step(samples: [Sample], line: Line) -> Line {
  pulls = samples.map(sample => sample.pull_on(line))
  weight = pulls.sum(pull => pull.weight)
  center = pulls.sum(pull => pull.weight * pull.age) / weight
  spread = pulls.sum(pull => pull.weight * (pull.age - center).powi(2))
  Line {
    age: center,
    level: pulls.sum(pull => pull.force) / weight,
    slope: pulls.sum(pull => pull.force * (pull.age - center)) / spread,
  }
}

// Returns a likelier line, by as much of Newton's step as helps, or none if `line` is the best.
fn improve(samples: [Sample], line: Line) -> Line? {
  step = newton_step(samples, line)
  if not step.slope.is_finite() { panic("samples of two ages pull on the line") }

  likelihood = log_likelihood(samples, line)
  var part = 1.0
  while samples.any(sample => (part * step.level_at(sample.age)).abs() > tolerance) {
    moved = Line {
      age: step.age,
      level: line.level_at(step.age) + part * step.level,
      slope: line.slope + part * step.slope,
    }

    if log_likelihood(samples, moved) > likelihood { return moved }
    part /= 2.0
  }

  none
}

fn climb(samples: [Sample], start: Line) -> Line {
  var line = start
  while improve(samples, line) is some(better) { line = better }
  line
}

// If some age has all the germinated seeds on one side and all the dead ones on the other, as in
// 100%, 100%, 90%, a steeper line is always likelier, and so none is the best.
fn has_best_line(samples: [Sample]) -> Bool {
  living = samples.filter(sample => sample.germinated > 0.0).map(sample => sample.age)
  dead = samples.filter(sample => sample.dead > 0.0).map(sample => sample.age)
  starts_before_end(living, dead) and starts_before_end(dead, living)
}

fn starts_before_end(ages: [F64], others: [F64]) -> Bool {
  ages.first() is some(first) and others.last() is some(last) and first < last
}

// Returns the line under which the counts are likeliest: a binomial probit regression. The samples
// are in order of age.
pub fn fit(samples: [Sample]) -> Line {
  require samples.size >= 2, samples[0].age < samples[samples.size - 1].age

  counts = if has_best_line(samples) { copy samples } else { all_off_the_ends(samples) }
  line = climb(counts, Line { age: 0.0, level: 0.0, slope: 0.0 })

  // A 0% or 100% that the line already accounts for can stall the search, if it's so far off in age
  // that each step barely tilts the line among the others. So try again without any such sample.
  others = counts.filter(sample => sample.log_likelihood(line.level_at(sample.age)) < -1e-6)
  if others.size == counts.size or not has_best_line(others) { return line }

  retry = fit(others)
  is_likelier = log_likelihood(counts, retry) > log_likelihood(counts, line)
  if is_likelier { climb(counts, retry) } else { line }
}
