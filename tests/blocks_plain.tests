// Checks comparisons by blocks against a plain version, which keeps the records, works in floats
// and follows METHODS.md's formulas as they're written.

import random
import uplift { CompareError, Comparison, Correction, Estimate, LeftOutBlock, Record }
import ./helpers {
  blanks, block_names, blocked_records, group_names, is_blank, probability_within, totals_of,
}

fn mean(numbers: [F64]) -> F64 { numbers.sum() / F64(numbers.size) }
fn scatter(numbers: [F64]) -> F64 { numbers.sum(x => (x - mean(numbers)).powi(2)) }

data Trial { records: List<Record>, groups: List<Text> }

fn Trial.blocks(self) -> List<Text> { Set.of(@records.map(r => "{r.stratum}")).keys().sorted() }

fn Trial.members(self, group: Str, block: Str) -> List<Record> {
  @records.filter(r => r.group == group and r.stratum == block)
}

// The participants who count toward the caution.
fn Trial.nonblank(self, group: Str, block: Str) -> List<Record> {
  @members(group, block).filter(r => not is_blank(r))
}

fn Trial.measurements(self, block: Str) -> List<F64> {
  @records.filter(r => r.stratum == block).filter_map(r => r.earlier)
}

fn Trial.blocks_with(self, groups: [Text]) -> List<Text> {
  @blocks()
    .filter(block => groups.all(group => @members(group, block).sum(r => r.denominator) > 0.0))
}

fn Trial.ratio(self, group: Str, block: Str) -> F64 {
  @members(group, block).sum(r => r.numerator) / @members(group, block).sum(r => r.denominator)
}

fn Trial.excess(self, group: Str, block: Str) -> F64 {
  if @measurements(block).is_empty() { return 0.0 }
  average = mean(@measurements(block))
  mean(@members(group, block).map(r => r.earlier else average)) - average
}

// Returns what an effect for each block and each group leaves of some value, in the complete
// blocks.
fn Trial.residuals(self, value: fn(Str, Str) -> F64) -> List<F64> {
  complete = @blocks_with(@groups)
  rows = @groups.map(group => complete.map(block => value(group, block)))
  overall = mean(rows.map(row => mean(row)))
  rows.flat_map(row => {
    List.filled_by(
      row.size,
      at => row[at] - mean(row) - mean(rows.map(each_row => each_row[at])) + overall,
    )
  })
}

fn Trial.e(self) -> F64 {
  2.0 * @residuals((group, block) => @excess(group, block)).sum(x => x * x)
}

// Anything that varies in these tests does so by about 1, so a tiny sum is the rounding of 0.
const tiny = 1e-20

fn Trial.correction(self) -> Correction {
  if @blocks().all(block => @measurements(block).min() == @measurements(block).max()) {
    return :skipped_no_variation
  }

  if @blocks_with(@groups).size < 3 { return :skipped_too_little_data }
  if @e() < tiny { return :skipped_no_variation }
  x = @residuals((group, block) => @excess(group, block))
  y = @residuals((group, block) => @ratio(group, block))
  :applied(List.filled_by(x.size, at => x[at] * y[at]).sum() / x.sum(left => left * left))
}

// Two groups of a trial, with a coefficient or without.
data Pair { trial: Trial, baseline: Text, other: Text, coefficient: F64? }

fn Pair.used(self) -> List<Text> { @trial.blocks_with([@baseline, @other]) }

fn Pair.ratios(self, group: Str) -> List<F64> {
  @used().map(
    block => @trial.ratio(group, block) - (@coefficient else 0.0) * @trial.excess(group, block)
  )
}

// Returns the other group's corrected ratios, less a multiple of the baseline's.
fn Pair.gaps(self, times: F64 = 1.0) -> List<F64> {
  (first, second) = (@ratios(@baseline), @ratios(@other))
  List.filled_by(first.size, at => second[at] - times * first[at])
}

fn Pair.excess_gaps(self, blocks: [Text], times: F64 = 1.0) -> List<F64> {
  blocks.map(block => @trial.excess(@other, block) - times * @trial.excess(@baseline, block))
}

fn Pair.degrees_of_freedom(self) -> F64 {
  if @coefficient is none { return F64(@used().size - 1) }
  F64(@used().size - 1) - scatter(@excess_gaps(@trial.blocks_with(@trial.groups))) / @trial.e()
}

// Returns the variance of the mean of some corrected values, given their excesses.
fn Pair.variance_of(self, values: [F64], excesses: [F64]) -> F64 {
  own = scatter(values) / @degrees_of_freedom() / F64(values.size)
  if @coefficient is none { return own }
  own + mean(excesses).powi(2) * scatter(@gaps()) / @degrees_of_freedom() / @trial.e()
}

fn Pair.variance(self, times: F64 = 1.0) -> F64 {
  @variance_of(@gaps(times), @excess_gaps(@used(), times))
}

// Checks an absolute interval, and returns how many standard errors it reaches.
fn Pair.check_interval(self, found: Estimate, confidence: F64) -> F64 {
  reach = (found.high - found.value) / @variance().sqrt()
  expect found.value.is_near(mean(@gaps()), 1e-11)
  expect (found.value - found.low).is_near(found.high - found.value, 1e-11)
  expect probability_within(reach, @degrees_of_freedom()).is_near(confidence, 1e-6)
  reach
}

// Fieller's interval ends at the two multiples of the baseline that are just out of reach.
fn Pair.check_relative(self, relative: Estimate?, reach: F64) {
  base = mean(@ratios(@baseline))
  excesses = @used().map(block => @trial.excess(@baseline, block))
  expect (relative is not none)
    == (base.abs() > reach * @variance_of(@ratios(@baseline), excesses).sqrt())
  found = relative else return
  expect found.value.is_near(mean(@gaps()) / base.abs(), 1e-11)
  for (end, side) in [(found.low, 1.0), (found.high, -1.0)] {
    times = if base < 0.0 { 1.0 - end } else { 1.0 + end }
    expect (mean(@gaps(times)) / @variance(times).sqrt()).is_near(side * reach, 1e-8)
  }
}

fn Pair.cautions(self, group: Str, rival: Str) -> Bool {
  (v, w) = (scatter(@ratios(group)), scatter(@ratios(rival)))
  n = F64(@used().sum(block => @trial.nonblank(group, block).size))
  m = F64(@used().sum(block => @trial.nonblank(rival, block).size))
  v < tiny or scatter(@gaps()) < tiny or (n < m and v * n / m + w * m / n > 2.0 * (v + w))
}

fn Pair.size_bias(self, block: Str) -> F64 {
  (first, second) = (@trial.nonblank(@baseline, block), @trial.nonblank(@other, block))
  if first.size == second.size { return 0.0 }
  larger = if first.size > second.size { first } else { second }
  ratio = @trial.ratio(larger[0].group, block)
  covariance =
    larger.sum(r => (r.numerator - ratio * r.denominator) * r.denominator) / F64(larger.size - 1)
  covariance / mean(larger.map(r => r.denominator)).powi(2)
    * (1.0 / F64(first.size) - 1.0 / F64(second.size))
}

fn Pair.may_be_biased(self) -> Bool {
  biases = @used().map(block => @size_bias(block))
  (size, degrees) = (mean(biases).abs(), F64(biases.size - 1))
  size > 0.3 * @variance().sqrt()
    and probability_within(size / (scatter(biases) / degrees / F64(biases.size)).sqrt(), degrees)
      > 0.99
}

fn Pair.left_out(self) -> List<LeftOutBlock> {
  var found = List<LeftOutBlock>()
  for name in @trial.blocks() {
    (baseline, other) = (@trial.members(@baseline, name).size, @trial.members(@other, name).size)
    if baseline + other > 0 and not @used().has(name) {
      found.push(LeftOutBlock { name, baseline, other })
    }
  }

  found
}

fn check(before: Pair, result: Comparison) {
  (baseline, other) = (before.baseline, before.other)
  expect result.blocks?.used == before.used().size
  expect result.blocks?.left_out == before.left_out()

  var after = copy before
  if before.trial.correction() is :applied(coefficient) {
    expect result.correction is :applied(found) and found.is_near(coefficient, 1e-11)
    after.coefficient = coefficient
  } else {
    expect result.correction == before.trial.correction()
  }

  for group in [result.baseline, result.other] {
    expect group.participants == before.trial.records.count(r => r.group == group.name)
    expect group.ratio.is_near(mean(before.ratios(group.name)), 1e-11)
    expect group.corrected_ratio.is_near(mean(after.ratios(group.name)), 1e-11)
  }

  _ = before.check_interval(result.uncorrected, result.confidence)
  after.check_relative(result.relative, after.check_interval(result.absolute, result.confidence))
  expect (result.standard_error / after.variance().sqrt()).is_near(1.0, 1e-12)

  // If E is nearly 0, the correction can multiply the variance by millions.
  fraction_left = after.variance() / before.variance()
  expect result.noise_removed is some(removed)
    and removed.is_near(1.0 - fraction_left, 1e-11 * max(fraction_left, 1.0))

  named = [(baseline, other), (other, baseline)].filter(
    ((group, rival)) => before.cautions(group, rival) or after.cautions(group, rival)
  )
  expect result.blocks?.may_be_biased == after.may_be_biased()
  expect result.caution
    == if after.may_be_biased() { [baseline, other] } else { named.map(pair => pair.0) }
}

test "a comparison by blocks agrees with the plain version" {
  set_time_limit(120s)
  (groups, baseline, other, confidence) =
    each((2, "a", "b", 0.95), (3, "c", "a", 0.8), (3, "b", "c", 0.9))
  var results = List<Comparison>()
  for seed in 0..200 {
    trial = Trial { records: blocked_records(groups, seed), groups: group_names[..groups] }
    totals = totals_of(trial.records, List.filled(groups, u32(1)))
    pair = Pair { trial, baseline, other, coefficient: none }
    if pair.used().size < 2 {
      expect totals.compare_by_blocks(baseline, other) fails CompareError {
        reason: :too_few_blocks,
        ..,
      }

      continue
    }

    result = totals.compare_by_blocks(baseline, other, confidence)
    expect result.baseline.name == baseline and result.other.name == other
    expect result.confidence == confidence
    check(pair, result)
    results.push(result)
  }

  // The draws reach each kind of answer.
  expect results.count(result => result.correction is :applied(_) and result.relative is not none)
    >= 30
  expect results.any(result => result.correction is :skipped_no_variation)
  expect results.any(result => result.correction is :skipped_too_little_data)
  expect results.any(result => result.relative is none)
  expect results.any(result => not result.caution.is_empty())
}

test "by blocks, the plain version agrees on ratios that follow their denominators, biased or not" {
  (baseline, other) = each(("a", "b"), ("b", "a"))
  var cautions = 0
  for seed in 0..100 {
    var rng = random.new(seed), records = List<Record>()
    (size, pull) = (rng.between(2, 8), 2.0 * rng.float() - 1.0)
    for stratum in block_names[..rng.between(6, 20)] {
      for at in 0..size + rng.between(1, 3) {
        (denominator, earlier) = (F64(rng.between(1, 9)), rng.normal())
        numerator = denominator * (20.0 + pull * denominator + earlier + rng.normal())
        records.push(Record {
          group: if at < size { "a" } else { "b" },
          stratum,
          numerator,
          denominator,
          earlier,
        })
      }

      records += blanks(group_names[seed % 2], seed % 3, stratum)
    }

    result = totals_of(records).compare_by_blocks(baseline, other)
    check(
      Pair { trial: Trial { records, groups: ["a", "b"] }, baseline, other, coefficient: none },
      result,
    )
    if result.blocks?.may_be_biased == true { cautions += 1 }
  }

  expect 15 <= cautions <= 85
}
