// What has to hold for all data, however odd.

import json
import random
import uplift { CompareError, Comparison, Estimate, Probability, Record, Totals }
import ./helpers { check_soundness, group_names, is_sound, is_within, scattered, totals_of }

type Finite = F64 where it.is_finite()
type Pick = Int where 0 <= it <= 2
type Small = Int where -3 <= it <= 3
type Soil = clay | sand | loam

// Any finite numbers at all.
data Wild { soil: Soil, numerator: Finite, denominator: Finite, earlier: Finite? }

// So few values that ties, constants and zeros are common.
data Tame { soil: Soil, numerator: Small, denominator: Pick, earlier: Small? }

// Deals `first` to each group in turn, and repeats a participant who has all of a group's
// denominator, so that most draws can be compared.
fn records_of(first: [Wild], rest: [(Pick, Wild)]) -> List<Record> {
  people = List.filled_by(first.size, at => (at % 3, first[at]))
    + rest.map(((at, wild)) => (Int(at), wild))
  var records = people.map(((at, wild)) => Record {
    group: group_names[at],
    stratum: wild.soil.name,
    numerator: wild.numerator,
    denominator: wild.denominator.abs(),
    earlier: wild.earlier,
  })

  for group in group_names {
    if records.filter(r => r.group == group and r.denominator > 0.0) is [only] {
      records.push(only)
    }
  }

  records
}

fn tame_records(first: [Tame; 6], rest: [(Pick, Tame)], offset: F64 = 0.0) -> List<Record> {
  widened = rest.map(((at, tame)) => (at, tame.widened(offset)))
  records_of(first.map(tame => tame.widened(offset)), widened)
}

fn Tame.widened(self, offset: F64) -> Wild {
  Wild {
    soil: @soil,
    numerator: F64(@numerator) + offset * F64(@denominator),
    denominator: F64(@denominator),
    earlier: @earlier.map(value => F64(value) + offset),
  }
}

type Outcome = compared(Comparison) | refused(CompareError)

fn outcome(totals: Totals, baseline: Str = "a", other: Str = "b") -> Outcome {
  :compared(totals.compare(baseline, other) catch error { return :refused(error) })
}

fn check(records: [Record], seed: Int) {
  whole = outcome(totals_of(records, [1, 1, 1]))
  expect outcome(scattered(records, seed)) == whole
  :compared(result) = whole else return
  check_soundness(result)
  expect result.baseline.participants == records.count(record => record.group == "a")
}

test "any floats give a sound answer, whatever the merges" (
  first: [Wild; 6],
  rest: List<(Pick, Wild)>,
  seed: Int,
) {
  check(records_of(first, rest), seed)
}

test "ties give a sound answer, whatever the merges" (
  first: [Tame; 6],
  rest: List<(Pick, Tame)>,
  seed: Int,
) {
  check(tame_records(first, rest), seed)
}

test "at any confidence, intervals are sound, and a higher one never narrows them" (
  first: [Tame; 6],
  rest: List<(Pick, Tame)>,
) {
  totals = totals_of(tame_records(first, rest), [1, 1, 1])
  if outcome(totals) is :refused(_) { return }
  levels: List<Probability> = [5e-324, 1e-9, 0.5, 0.95, 0.999999, 1.0 - F64.epsilon() / 2.0]
  results = levels.map(level => totals.compare("a", "b", level))
  for at in 1..results.size {
    (narrow, wide) = (results[at - 1], results[at])
    expect is_within(narrow.absolute, wide.absolute)
    expect is_within(narrow.uncorrected, wide.uncorrected)
    if wide.relative is some(outer) {
      expect narrow.relative is some(inner) and is_within(inner, outer)
    }
  }
}

test "swapping the groups turns the difference around" (
  first: [Tame; 6],
  rest: List<(Pick, Tame)>,
) {
  totals = totals_of(tame_records(first, rest), [1, 1, 1])
  :compared(forward) = outcome(totals) else return
  Estimate { value, low, high } = totals.compare("b", "a").absolute
  expect forward.absolute == Estimate { value: -value, low: -high, high: -low }
}

test "a huge offset in the data changes no difference" (
  first: [Tame; 6],
  rest: List<(Pick, Tame)>,
) {
  records = tame_records(first, rest)
  :compared(near) = outcome(totals_of(records, [1, 1, 1])) else return
  far = totals_of(tame_records(first, rest, offset: 1e12), [1, 1, 1]).compare("a", "b")

  // A missing measurement stands for a mean. Only one of 100 or more can be so near a whole number
  // that the offset puts their gap within the margin, and so leaves a pair with all the variation.
  is_skipped =
    far.correction is :skipped_too_little_data and records.count(r => r.earlier is not none) >= 100
  expected = if is_skipped {
    totals_of(records.map(r => Record { ..r, earlier: none }), [1, 1, 1]).compare("a", "b")
  } else {
    near
  }

  expect far.absolute.value.is_near(expected.absolute.value, 1e-12)
  expect far.standard_error.is_near(expected.standard_error, 1e-12)
}

// Generated floats seldom reach the ends of their range together, so this puts them there.
test "data at the ends of a float's range gives a sound answer" {
  var rng = random.new(each(0..2))
  scales = [5e-324, 1e-160, 1.0, 1e160, 1e307]
  (top, bottom, before) = (each(scales), each(scales), each(scales))
  records = List.filled_by(24, at => Record {
    group: group_names[at % 3],
    stratum: Soil.all[rng.below(2)].name,
    numerator: top * F64(rng.between(5, 9)),
    denominator: bottom * F64(rng.between(1, 3)),
    earlier: (if rng.chance(0.9) { before } else { 1.0 }) * F64(rng.between(-9, 9)),
  })

  check(records, 1)
  if top == bottom and before >= 1.0 {
    expect outcome(totals_of(records, [1, 1, 1])) is :compared(_)
  }
}

test "scaling the data scales the answer, even if its squares overflow or underflow" {
  scale = 1.0.ldexp(each(-1000, 1000))
  records = List.filled_by(12, at => Record {
    group: group_names[at % 2],
    numerator: F64(50 + at * at % 7),
    earlier: F64(at % 5),
  })

  usual = totals_of(records).compare("a", "b")
  scaled = records.map(r => Record {
    ..r,
    numerator: r.numerator * scale,
    earlier: r.earlier.map(x => x * scale),
  })

  result = totals_of(scaled).compare("a", "b")
  expect result.absolute.high == usual.absolute.high * scale
  expect result.relative == usual.relative and result.correction == usual.correction
}

test "damaged totals are refused, or else give a sound answer" (
  first: [Tame; 6],
  rest: List<(Pick, Tame)>,
  seed: Int,
) {
  var rng = random.new(seed)
  saved = json.encode(totals_of(tame_records(first, rest), [1, 1, 1]))
  for _ in 0..50 {
    var damaged = copy saved.bytes
    at = rng.below(damaged.size)
    if not damaged[at].is_digit() { continue }
    damaged[at] = '0' + u8(rng.below(10))
    totals = json.decode<Totals>(damaged) catch _ { continue }
    if outcome(totals) is :compared(result) { expect is_sound(result.absolute) }
  }
}
