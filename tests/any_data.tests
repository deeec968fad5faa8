// What has to hold for all data, however odd. blocks_any_data.tests has what's only so by blocks.
//
// A check that's for both comparisons has a test for each, since one test would share its generated
// inputs between them.

import json
import random
import uplift { Estimate, Probability, Record, Totals }
import ./generated { Pick, Tame, Wild, tame_records, wild_records }
import ./helpers { block_names, check_soundness, group_names, is_within, scattered, totals_of }
import ./methods { Method }

fn check_merges(method: Method, records: [Record], seed: Int) {
  whole = method.outcome(totals_of(records, [1, 1, 1]))
  expect method.outcome(scattered(records, seed)) == whole
  :compared(result) = whole else return
  check_soundness(result)
  expect result.baseline.participants == records.count(record => record.group == "a")
}

test "in compare, any floats give a sound answer, whatever the merges" (
  first: [Wild; 6],
  rest: List<(Pick, Wild)>,
  seed: Int,
) {
  check_merges(:by_strata, wild_records(:by_strata, first, rest), seed)
}

test "by blocks, any floats give a sound answer, whatever the merges" (
  first: [Wild; 12],
  rest: List<(Pick, Wild)>,
  seed: Int,
) {
  check_merges(:by_blocks, wild_records(:by_blocks, first, rest), seed)
}

test "in compare, ties give a sound answer, whatever the merges" (
  first: [Tame; 6],
  rest: List<(Pick, Tame)>,
  seed: Int,
) {
  check_merges(:by_strata, tame_records(:by_strata, first, rest), seed)
}

test "by blocks, ties give a sound answer, whatever the merges" (
  first: [Tame; 12],
  rest: List<(Pick, Tame)>,
  seed: Int,
) {
  check_merges(:by_blocks, tame_records(:by_blocks, first, rest), seed)
}

// Takes the totals of tame records, which only `compare` may refuse.
fn can_compare(method: Method, totals: Totals) -> Bool {
  method is :by_blocks or method.outcome(totals) is :compared(_)
}

fn check_confidences(method: Method, records: [Record]) {
  totals = totals_of(records, [1, 1, 1])
  if not can_compare(method, totals) { return }
  levels: List<Probability> = [5e-324, 1e-9, 0.5, 0.95, 0.999999, 1.0 - F64.epsilon() / 2.0]
  results = levels.map(level => method.compare(totals, confidence: level))
  for at in 1..results.size {
    (narrow, wide) = (results[at - 1], results[at])
    expect is_within(narrow.absolute, wide.absolute)
    expect is_within(narrow.uncorrected, wide.uncorrected)
    if wide.relative is some(outer) {
      expect narrow.relative is some(inner) and is_within(inner, outer)
    }
  }
}

test "in compare, intervals are sound at any confidence, and a higher one never narrows them" (
  first: [Tame; 6],
  rest: List<(Pick, Tame)>,
) {
  check_confidences(:by_strata, tame_records(:by_strata, first, rest))
}

test "by blocks, intervals are sound at any confidence, and a higher one never narrows them" (
  first: [Tame; 12],
  rest: List<(Pick, Tame)>,
) {
  check_confidences(:by_blocks, tame_records(:by_blocks, first, rest))
}

fn check_swapping(method: Method, records: [Record]) {
  totals = totals_of(records, [1, 1, 1])
  if not can_compare(method, totals) { return }
  Estimate { value, low, high } = method.compare(totals, "b", "a").absolute
  expect method.compare(totals, "a", "b").absolute
    == Estimate { value: -value, low: -high, high: -low }
}

test "in compare, swapping the groups turns the difference around" (
  first: [Tame; 6],
  rest: List<(Pick, Tame)>,
) {
  check_swapping(:by_strata, tame_records(:by_strata, first, rest))
}

test "by blocks, swapping the groups turns the difference around" (
  first: [Tame; 12],
  rest: List<(Pick, Tame)>,
) {
  check_swapping(:by_blocks, tame_records(:by_blocks, first, rest))
}

test "in compare, a huge offset in the data changes no difference" (
  first: [Tame; 6],
  rest: List<(Pick, Tame)>,
) {
  records = tame_records(:by_strata, first, rest)
  :compared(near) = Method.by_strata.outcome(totals_of(records, [1, 1, 1])) else return
  raised = records.map(r => Record {
    ..r,
    numerator: r.numerator + 1e12 * r.denominator,
    earlier: r.earlier.map(x => x + 1e12),
  })

  far = totals_of(raised, [1, 1, 1]).compare("a", "b")

  // A missing measurement stands for a mean. Only one of 100 or more can be so near a whole number
  // that the offset puts their gap within the margin, and so leaves a pair with all the variation.
  is_skipped =
    far.correction is :skipped_too_little_data and records.count(r => r.earlier is not none) >= 100
  expected = if is_skipped {
    totals_of(records.map(r => Record { ..r, earlier: none }), [1, 1, 1]).compare("a", "b")
  } else {
    near
  }

  expect far.absolute.value.is_near(expected.absolute.value, 1e-12)
  expect far.standard_error.is_near(expected.standard_error, 1e-12)
}

// Generated floats seldom reach the ends of their range together, so this puts them there.
test "data at the ends of a float's range gives a sound answer" {
  (method, size, seed): (Method, Int, Int) =
    each((:by_strata, 24, 0), (:by_strata, 24, 1), (:by_blocks, 12, 1))
  var rng = random.new(seed)
  scales = [5e-324, 1e-160, 1.0, 1e160, 1e307]
  (top, bottom, before) = (each(scales), each(scales), each(scales))
  records = List.filled_by(size, at => Record {
    group: group_names[at % 3],
    stratum: block_names[if method is :by_blocks { at / 3 } else { rng.below(2) }],
    numerator: top * F64(rng.between(5, 9)),
    denominator: bottom * F64(rng.between(1, 3)),
    earlier: (if rng.chance(0.9) { before } else { 1.0 }) * F64(rng.between(-9, 9)),
  })

  check_merges(method, records, 1)
  if top == bottom and before >= 1.0 {
    expect method.outcome(totals_of(records, [1, 1, 1])) is :compared(_)
  }
}

test "scaling the data scales the answer, even if its squares overflow or underflow" {
  scale = 1.0.ldexp(each(-1000, 1000))
  records = List.filled_by(12, at => Record {
    group: group_names[at % 2],
    numerator: F64(50 + at * at % 7),
    earlier: F64(at % 5),
  })

  usual = totals_of(records).compare("a", "b")
  scaled = records.map(r => Record {
    ..r,
    numerator: r.numerator * scale,
    earlier: r.earlier.map(x => x * scale),
  })

  result = totals_of(scaled).compare("a", "b")
  expect result.absolute.high == usual.absolute.high * scale
  expect result.relative == usual.relative and result.correction == usual.correction
}

fn check_damage(method: Method, records: [Record], seed: Int) {
  var rng = random.new(seed)
  saved = json.encode(totals_of(records, [1, 1, 1]))
  for _ in 0..50 {
    var damaged = copy saved.bytes
    at = rng.below(damaged.size)
    if not damaged[at].is_digit() { continue }
    damaged[at] = '0' + u8(rng.below(10))
    totals = json.decode<Totals>(damaged) catch _ { continue }
    if method.outcome(totals) is :compared(result) { check_soundness(result) }
  }
}

test "in compare, damaged totals are refused, or else give a sound answer" (
  first: [Tame; 6],
  rest: List<(Pick, Tame)>,
  seed: Int,
) {
  check_damage(:by_strata, tame_records(:by_strata, first, rest), seed)
}

test "by blocks, damaged totals are refused, or else give a sound answer" (
  first: [Tame; 12],
  rest: List<(Pick, Tame)>,
  seed: Int,
) {
  check_damage(:by_blocks, tame_records(:by_blocks, first, rest), seed)
}
