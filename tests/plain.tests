// Checks comparisons against a plain version, which keeps the records and works in floats. It gives
// each participant a weight in each estimate, and takes variances and degrees of freedom from their
// definitions. It's told which strata to pool and whether to correct, which decisions.tests checks.

import random
import uplift { Comparison, Estimate, Record }
import ./helpers { group_names, is_blank, probability_within, sparse_records, totals_of }

const stratum_names: List<Text> = ["north", "south", "west"]

fn mean(records: [Record], value: fn(Record) -> F64) -> F64 {
  records.sum(value) / F64(records.size)
}

fn stratum_of(records: [Record], person: Record) -> List<Record> {
  records.filter(r => r.stratum == person.stratum)
}

fn cell_of(records: [Record], person: Record) -> List<Record> {
  records.filter(r => r.stratum == person.stratum and r.group == person.group)
}

// A participant's weight in their group's means.
fn share_of(records: [Record], person: Record) -> F64 {
  F64(stratum_of(records, person).size) / F64(records.size) / F64(cell_of(records, person).size)
}

fn group_mean(records: [Record], group: Str, value: fn(Record) -> F64) -> F64 {
  records.filter(r => r.group == group).sum(r => share_of(records, r) * value(r))
}

fn ratio_of(records: [Record], group: Str) -> F64 {
  group_mean(records, group, r => r.numerator) / group_mean(records, group, r => r.denominator)
}

fn excess_of(records: [Record], person: Record) -> F64 {
  earlier = person.earlier else return 0.0
  measured = stratum_of(records, person).filter_map(r => r.earlier)
  earlier - measured.sum() / F64(measured.size)
}

// A participant. The outcome and the earlier measurement are measured from the cell's means. `mass`
// is their part of the group's denominator, and `even_mass` is the mean of that over their cell.
data Point {
  group: Text,
  stratum: Text,
  cell_size: Int,
  share: F64,
  outcome: F64,
  earlier: F64,
  mass: F64,
  even_mass: F64,
}

fn Point.is_with(self, other: Point) -> Bool { @group == other.group and @stratum == other.stratum }

fn point_of(records: [Record], person: Record) -> Point {
  cell = cell_of(records, person)
  ratio = ratio_of(records, person.group)
  surplus = person.numerator
    - ratio * person.denominator
    - mean(cell, r => r.numerator - ratio * r.denominator)
  bottom = group_mean(records, person.group, r => r.denominator)
  share = share_of(records, person)
  Point {
    group: person.group,
    stratum: person.stratum,
    cell_size: cell.size,
    share,
    outcome: surplus / bottom,
    earlier: excess_of(records, person) - mean(cell, r => excess_of(records, r)),
    mass: share * person.denominator / bottom,
    even_mass: share * mean(cell, r => r.denominator) / bottom,
  }
}

// A least-squares fit. `pull` is each participant's weight in the slope, and is 0 if there's none.
data PlainFit { points: List<Point>, pull: List<F64>, slope: F64 }

fn fit_of(records: [Record], is_corrected: Bool) -> PlainFit {
  points = records.map(person => point_of(records, person))
  scatter = points.sum(p => p.earlier * p.earlier)
  pull = points.map(p => if is_corrected { p.earlier / scatter } else { 0.0 })
  slope = List.filled_by(points.size, i => pull[i] * points[i].outcome).sum()
  PlainFit { points, pull, slope }
}

// How much of j's noise is left in i's residual, once the cell's mean and the slope are fitted.
fn PlainFit.left(self, i: Int, j: Int) -> F64 {
  own = if i == j { 1.0 } else { 0.0 }
  in_mean = if @points[i].is_with(@points[j]) { 1.0 / F64(@points[i].cell_size) } else { 0.0 }
  own - in_mean - @points[i].earlier * @pull[j]
}

// Adds up a term for each participant in i's cell.
fn PlainFit.over_cell(self, i: Int, term: fn(Int) -> F64) -> F64 {
  var total = 0.0
  for j, point in @points {
    if point.is_with(@points[i]) { total += term(j) }
  }

  total
}

// The variance of one participant in i's cell.
fn PlainFit.noise(self, i: Int) -> F64 {
  @over_cell(i, j => (@points[j].outcome - @slope * @points[j].earlier).powi(2))
    / @over_cell(i, j => @left(j, j))
}

// A group's effective size, and what that would be if each cell's denominators were even.
fn PlainFit.effective_sizes(self, group: Str) -> (F64, F64) {
  members = @points.filter(p => p.group == group)
  (1.0 / members.sum(p => p.mass.powi(2)), 1.0 / members.sum(p => p.even_mass.powi(2)))
}

// An estimate, and each participant's weight in its error.
data Guess { value: F64, weights: List<F64> }

fn Guess.minus(self, other: Guess, times: F64 = 1.0) -> Guess {
  Guess {
    value: @value - times * other.value,
    weights: List.filled_by(@weights.size, i => @weights[i] - times * other.weights[i]),
  }
}

fn PlainFit.ratio(self, records: [Record], group: Str) -> Guess {
  excess = group_mean(records, group, r => excess_of(records, r))
  (size, even_size) = @effective_sizes(group)
  boost = (size / (size - 1.0) * (even_size - 1.0) / even_size).sqrt()
  weights = List.filled_by(@points.size, i => {
    (if @points[i].group == group { boost * @points[i].share } else { 0.0 }) - excess * @pull[i]
  })

  Guess { value: ratio_of(records, group) - @slope * excess, weights }
}

fn PlainFit.variance(self, guess: Guess) -> F64 {
  List.filled_by(@points.size, i => guess.weights[i].powi(2) * @noise(i)).sum()
}

// The variance is a weighted sum of squared residuals. Satterthwaite's degrees of freedom are those
// of the chi-squared distribution that has that sum's mean and spread.
fn PlainFit.degrees_of_freedom(self, guess: Guess) -> F64 {
  parts = List.filled_by(@points.size, i => {
    @noise(i) * @over_cell(i, j => guess.weights[j].powi(2)) / @over_cell(i, j => @left(j, j))
  })

  var spread = 0.0
  for i, first in parts {
    for j, second in parts { spread += first * second * @left(i, j).powi(2) }
  }

  // Each group's own noise rests on its effective size. The slope's weights add up to 0 in a cell,
  // so the mean of a cell's weights is the part that's the group's own.
  for group in group_names {
    (size, even_size) = @effective_sizes(group)
    var own = 0.0
    for i, point in @points {
      if point.group != group { continue }
      own += @noise(i) * (@over_cell(i, j => guess.weights[j]) / F64(point.cell_size)).powi(2)
    }

    spread += own * own * (1.0 / (size - 1.0) - 1.0 / (even_size - 1.0))
  }

  max(@variance(guess).powi(2) / spread, 1.0)
}

// Checks an absolute interval, and returns how many standard errors it reaches.
fn PlainFit.check_interval(self, found: Estimate, gap: Guess, confidence: F64) -> F64 {
  reach = (found.high - gap.value) / @variance(gap).sqrt()
  expect found.value.is_near(gap.value, 1e-11)
  expect (found.value - found.low).is_near(found.high - found.value, 1e-11)
  expect probability_within(reach, @degrees_of_freedom(gap)).is_near(confidence, 1e-9)
  reach
}

// Returns Student's probability of being nearer to 0 than this guess is, on its own degrees of
// freedom.
fn PlainFit.certainty(self, guess: Guess) -> F64 {
  probability_within(guess.value.abs() / @variance(guess).sqrt(), @degrees_of_freedom(guess))
}

// Fieller's interval ends at two fractions of the baseline that can just be told from the gap. The
// baseline has to be told from 0, both by itself and at the gap's reach.
fn PlainFit.check_relative(self, result: Comparison, gap: Guess, base: Guess, reach: F64) {
  expect (result.relative is not none)
    == (base.value.abs() > reach * @variance(base).sqrt() and @certainty(base) > result.confidence)
  found = result.relative else return
  expect found.value.is_near(gap.value / base.value.abs(), 1e-11)
  expect found.low < found.value < found.high
  for end in [found.low, found.high] {
    rest = gap.minus(base, times: if base.value < 0.0 { -end } else { end })
    expect @certainty(rest).is_near(result.confidence, 1e-9)
  }
}

// The variance of a group's ratio, without the slope's own error.
fn PlainFit.own_variance(self, records: [Record], group: Str) -> F64 {
  known_slope = PlainFit { ..self, pull: @pull.map(_ => 0.0) }
  @variance(known_slope.ratio(records, group))
}

// Any noise in these tests is about 1, so a variance that's tiny is the rounding of 0.
fn PlainFit.cautioned(self, records: [Record], baseline: Str, other: Str) -> List<Str> {
  (v, w) = (@own_variance(records, baseline), @own_variance(records, other))
  n = F64(records.count(r => r.group == baseline and not is_blank(r)))
  m = F64(records.count(r => r.group == other and not is_blank(r)))
  var names = List<Str>()
  if v < 1e-24 { names.push(baseline) }
  if w < 1e-24 { names.push(other) }
  if v * n / m + w * m / n > 2.0 * (v + w) {
    names.push(if n < m { baseline } else { other })
  }

  names
}

fn check(given: [Record], result: Comparison) {
  confidence = result.confidence
  (baseline, other) = (result.baseline.name, result.other.name)
  records = given.map(r => Record {
    ..r,
    stratum: if result.pooled_strata.has(r.stratum) { "the pool" } else { r.stratum },
  })

  before = fit_of(records, is_corrected: false)
  plain_gap = before.ratio(records, other).minus(before.ratio(records, baseline))
  _ = before.check_interval(result.uncorrected, plain_gap, confidence)

  after = fit_of(records, is_corrected: result.correction is :applied(_))
  if result.correction is :applied(coefficient) { expect coefficient.is_near(after.slope, 1e-11) }
  for group in [result.baseline, result.other] {
    expect group.ratio.is_near(ratio_of(records, group.name), 1e-11)
    expect group.corrected_ratio.is_near(after.ratio(records, group.name).value, 1e-11)
  }

  base = after.ratio(records, baseline)
  gap = after.ratio(records, other).minus(base)
  reach = after.check_interval(result.absolute, gap, confidence)
  after.check_relative(result, gap, base, reach)
  expect result.standard_error.is_near(after.variance(gap).sqrt(), 1e-11)
  expect result.noise_removed is some(removed)
    and removed.is_near(1.0 - after.variance(gap) / before.variance(plain_gap), 1e-11)

  named = before.cautioned(records, baseline, other) + after.cautioned(records, baseline, other)
  expect result.caution == [baseline, other].filter(name => named.has(name))
}

fn drawn_records(seed: Int) -> List<Record> {
  var rng = random.new(seed), records = List<Record>()
  for effect, group in group_names {
    for level, stratum in stratum_names {
      for i in 0..rng.between(3, 15) {
        habit = rng.normal()
        visits = F64(if i == 0 { 1 } else { rng.below(6) })
        numerator = visits * (F64(effect + 2 * level) + habit) + rng.normal()
        earlier: F64? = if i > 0 and rng.chance(0.2) { none } else { 50.0 + F64(level) + habit }
        records.push(Record { group, stratum, numerator, denominator: visits, earlier })
      }
    }
  }

  records
}

test "a comparison agrees with the plain version" {
  records = drawn_records(each(0..20))
  (baseline, other, confidence) = each(("a", "b", 0.95), ("c", "a", 0.8), ("b", "c", 0.999))
  result = totals_of(records, [1, 1, 1]).compare(baseline, other, confidence)
  expect result.baseline.name == baseline and result.other.name == other
  expect result.confidence == confidence
  expect result.correction is :applied(_) and result.pooled_strata.is_empty()
  check(records, result)
}

test "the plain version agrees on pooled strata, tiny cells, skips and negative baselines" {
  sign = each(1.0, -1.0)
  records = sparse_records(each(0..200)).map(r => Record { ..r, numerator: sign * r.numerator })
  check(records, totals_of(records, [1, 1, 1]).compare("c", "b", 0.9) catch _ { return })
}

test "the plain version agrees when most of a quiet group have 0 over 0" {
  set_time_limit(120s)
  var cautions = 0
  for seed in 0..20 {
    var records = drawn_records(seed)
    for at, edit record in records {
      record.earlier = none
      if record.group != "b" { continue }
      record.numerator /= F64(1 + seed % 4)
      if at % 4 != 0 {
        record = Record { ..record, numerator: 0.0, denominator: 0.0 }
      }
    }

    result = totals_of(records, [1, 1, 1]).compare("a", "b") catch _ { continue }
    check(records, result)
    if not result.caution.is_empty() { cautions += 1 }
  }

  expect 4 <= cautions <= 16
}

test "the plain version agrees on a small group against a large one, with a caution or without" {
  set_time_limit(120s)
  (baseline, other) = each(("a", "b"), ("b", "a"))
  var cautions = 0
  for seed in 0..30 {
    var rng = random.new(seed), records = List<Record>()
    shrink = 1.0 + 2.0 * rng.float()
    for record in drawn_records(seed) {
      if record.group != "b" {
        records.push(record)
      } else if records.count(r => r.group == "b" and r.stratum == record.stratum) < 3 {
        records.push(Record { ..record, numerator: record.numerator / shrink })
      }
    }

    result = totals_of(records, [3, 1, 3]).compare(baseline, other)
    check(records, result)
    if not result.caution.is_empty() { cautions += 1 }
  }

  expect 5 <= cautions <= 25
}
