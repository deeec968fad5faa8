// The caution on a comparison by blocks.

import uplift { Record }
import ./helpers { block_names, plots, rounded, totals_of, values }

test "both groups are named if their differences show no noise, with the baseline first" {
  totals = totals_of(plots("a", [6.0, 8.0, 10.0]) + plots("b", [7.0, 9.0, 11.0]))
  result = totals.compare_by_blocks("a", "b")
  expect rounded(result.absolute) == "1 1 1"
  expect result.caution == ["a", "b"] and "{result}".starts_with("CAUTION:")
  expect totals.compare_by_blocks("b", "a").caution == ["b", "a"]
}

test "a group whose ratios show no noise is named" {
  totals = totals_of(plots("a", [6.0, 8.0, 10.0]) + plots("b", [0.0, 0.0, 0.0]))
  result = totals.compare_by_blocks("a", "b")
  expect rounded(result.absolute) == "-8 -12.968 -3.0317"
  expect result.caution == ["b"] and totals.compare_by_blocks("b", "a").caution == ["b"]
  expect "{result}".contains("relative difference: -100%, with no interval")
}

test "rounding doesn't pass for noise in differences that are all a third" {
  var records = List<Record>()
  for at, stratum in block_names[..5] {
    (tonnes, hectares) = (F64(at * at), F64(7 + 2 * at))
    records.push(Record { group: "a", stratum, numerator: tonnes, denominator: hectares })
    records.push(Record {
      group: "b",
      stratum,
      numerator: 3.0 * tonnes + hectares,
      denominator: 3.0 * hectares,
    })
  }

  expect totals_of(records).compare_by_blocks("a", "b").caution == ["a", "b"]
}

test "by blocks, noise counts if it's past the margin" {
  (odd, named) = each((1.0 + 2e-14, 0), (1.0 + 5e-15, 2))
  records = plots("a", [1.0, 0.5, 1.0]) + plots("b", [1.0, 0.5, odd])
  expect totals_of(records).compare_by_blocks("a", "b").caution.size == named
}

test "noise is judged by the margin of its own block's numbers, however large another's are" {
  records = plots("a", [0.0, 1e300, 0.0]) + plots("b", [0.0, 1e300, 5e-324])
  expect totals_of(records).compare_by_blocks("a", "b").caution.is_empty()
}

// a has three participants for each of b's. If `spread` is 5, the sums of squares are 50 and 30, so
// 3V + W/3 is exactly 2(V + W).
fn three_to_one(spread: F64) -> List<Record> {
  first = plots("a", [spread, -spread, 0.0, 0.0])
  first + first + first + plots("b", [4.0, 1.0, -2.0, -3.0])
}

test "the smaller group is named once swapping the groups' noise would double the variance" {
  (baseline, other) = each(("a", "b"), ("b", "a"))
  tied = totals_of(three_to_one(5.0), [3, 1])
  over = totals_of(three_to_one(5.001), [3, 1])
  expect tied.compare_by_blocks(baseline, other).caution.is_empty()
  expect over.compare_by_blocks(baseline, other).caution == ["b"]
}

test "participants who were left out don't count toward the caution on the smaller group" {
  tied = totals_of(three_to_one(5.0) + values("a", [1.0, 2.0], "lost"), [3, 1])
  over = totals_of(three_to_one(5.001) + values("b", [1.0, 2.0], "lost"), [3, 1])
  expect tied.compare_by_blocks("a", "b").caution.is_empty()
  expect over.compare_by_blocks("a", "b").caution == ["b"]
}

test "both groups are named if the correction accounts for their differences, with a slope of 3/7" {
  effect = each(0.0, 1.0, 1e15)
  records = plots("a", [6.0, 8.0, 10.0, 3.0], [0.0, 7.0, 0.0, 14.0])
    + plots("b", [9.0, 5.0, 22.0, 3.0].map(value => some(value + effect)), [7.0, 0.0, 28.0, 14.0])
  result = totals_of(records).compare_by_blocks("a", "b")
  expect result.correction == :applied(3.0 / 7.0) and result.absolute.value == effect
  expect result.caution == ["a", "b"]
}

test "both groups are named if the correction lends noise to differences that have none" {
  records = plots("a", [6.0, 8.0, 10.0], [1.0, 0.0, 0.0])
    + plots("b", [7.0, 9.0, 11.0], [0.0, 0.0, 1.0])
    + plots("c", [1.0, 9.0, 5.0], [0.0, 5.0, 0.0])
  result = totals_of(records, [1, 1, 1]).compare_by_blocks("a", "b")
  expect result.standard_error > 0.1 and result.caution == ["a", "b"]
}

test "a group is named if the correction accounts for its ratios, or lends them noise" {
  // a's noise is unrelated to the earlier measurement, so the slope is 3/7 for the first of these.
  yields: List<F64?> = each([8.0, 2.0, 8.0, 2.0], [5.0, 5.0, 5.0, 5.0])
  records = plots("a", [-2.0, 4.0, -4.0, 2.0], [-7.0, 7.0, -7.0, 7.0])
    + plots("b", yields, [7.0, -7.0, 7.0, -7.0])
  result = totals_of(records).compare_by_blocks("a", "b")
  expect result.correction is :applied(_) and result.caution == ["b"]
}

// Returns shoppers who visit once or nine times, and buy on 10% or 50% of their visits whatever
// their group. Each block has one of each in a, and b's one shopper is each kind in turn.
fn keen_and_casual(blocks: Int) -> List<Record> {
  var records = List<Record>()
  for at, stratum in block_names[..blocks] {
    casual = Record { group: "a", stratum, numerator: 0.1 + 0.001 * F64(at / 2), denominator: 1.0 }
    keen = Record { group: "a", stratum, numerator: 4.5, denominator: 9.0 }
    records += [casual, keen, Record { ..if at % 2 == 0 { casual } else { keen }, group: "b" }]
  }

  records
}

test "a difference that only comes from unequal numbers in each block gets a caution" {
  totals = totals_of(keen_and_casual(20), [2, 1])
  result = totals.compare_by_blocks("a", "b")
  expect result.absolute.high < 0.0 and totals.compare("a", "b").absolute.value.is_near(0.0, 1e-15)
  expect result.caution == ["a", "b"] and result.blocks?.may_be_biased == true
  expect totals.compare_by_blocks("b", "a").caution == ["b", "a"]
  expect "{result}".starts_with(
    `CAUTION: "a" and "b" have unequal numbers within blocks, which may`
  )
}
