// Comparisons by blocks whose answers are known.

import uplift { Blocks, CompareError, Estimate, LeftOutBlock, PlannedGroup, Record, Totals }
import ./helpers { plots, rounded, totals_of, values }

test "Student's sleep data give his paired interval, and a wider one if they're pooled" {
  totals = totals_of(
    plots("a", [0.7, -1.6, -0.2, -1.2, -0.1, 3.4, 3.7, 0.8, 0.0, 2.0])
      + plots("b", [1.9, 0.8, 1.1, 0.1, -0.1, 4.4, 5.5, 1.6, 4.6, 3.4])
  )

  result = totals.compare_by_blocks("a", "b")
  expect result.blocks?.used == 10 and result.pooled_strata.is_empty()
  expect rounded(result.absolute) == "1.58 0.70011 2.4599"
  expect result.relative is none and result.caution.is_empty() and result.warning is none

  pooled = totals.compare("a", "b")
  expect rounded(pooled.absolute) == "1.58 -0.20548 3.3655" and pooled.blocks is none
}

// Tonnes over hectares. The second block's soil adds this much to each hectare's yield.
fn harvests(soil: F64 = 0.0) -> List<Record> {
  [
    ("a", "1", 12.0, 2.0),
    ("b", "1", 7.0, 1.0),
    ("a", "2", 8.0 + soil, 1.0),
    ("b", "2", 25.5 + 3.0 * soil, 3.0),
    ("a", "3", 9.0, 1.0),
    ("a", "3", 31.0, 3.0),
    ("b", "3", 21.5, 2.0),
    ("a", "4", 7.0, 1.0),
    ("b", "4", 8.25, 1.0),
  ].map(((group, stratum, numerator, denominator)) => Record {
    group,
    stratum,
    numerator,
    denominator,
  })
}

test "each block counts equally, whatever its plots' number and size" {
  result = totals_of(harvests()).compare_by_blocks("a", "b")
  expect result.baseline.ratio == 7.75 and result.other.ratio == 8.625
  expect result.baseline.participants == 5 and result.other.participants == 4
  expect rounded(result.absolute) == "0.875 0.36143 1.3886" and result.caution.is_empty()
  relative = result.relative else panic("the baseline is far from 0")
  expect relative.value.is_near(0.1129, 5e-5)
  expect relative.low.is_near(0.03859, 5e-6) and relative.high.is_near(0.2469, 5e-5)
  expect totals_of(harvests(soil: 100.0)).compare_by_blocks("a", "b").absolute == result.absolute
}

fn with_lost_plots() -> List<Record> {
  plots("a", [6.0, 8.0, 10.0, 7.0, 9.0])
    + plots("b", [7.0, 8.5, 11.0, 7.5, none])
    + plots("c", [5.0, none, 9.5, 6.0, 8.0])
}

test "each pair uses the blocks that it has in common, and lists the rest" {
  var totals = Totals(["a", "b", "c", "d"][..each(3, 4)].map(name => PlannedGroup { name }))
  for record in with_lost_plots() { totals.add(record) }

  first = totals.compare_by_blocks("a", "b")
  expect rounded(first.absolute) == "0.75 0.29065 1.2093"
  expect first.blocks?.used == 4
  expect first.blocks?.left_out == [LeftOutBlock { name: "5", baseline: 1, other: 0 }]

  second = totals.compare_by_blocks("b", "c")
  expect rounded(second.absolute) == "-1.6667 -2.3838 -0.94956"
  expect second.blocks?.used == 3
  expect second.blocks?.left_out == [
    LeftOutBlock { name: "2", baseline: 1, other: 0 },
    LeftOutBlock { name: "5", baseline: 0, other: 1 },
  ]
}

test "a plot that's recorded as 0 over 0 is lost, and is counted as left out" {
  lost = Record { group: "b", stratum: "5", numerator: 0.0, denominator: 0.0 }
  result = totals_of(with_lost_plots() + [lost], [1, 1, 1]).compare_by_blocks("a", "b")
  expect rounded(result.absolute) == "0.75 0.29065 1.2093"
  expect result.blocks?.left_out == [LeftOutBlock { name: "5", baseline: 1, other: 1 }]
}

test "a block that has neither group isn't listed" {
  records = with_lost_plots() + values("c", [1.0], "6")
  result = totals_of(records, [1, 1, 1]).compare_by_blocks("a", "b")
  expect result.blocks?.left_out == [LeftOutBlock { name: "5", baseline: 1, other: 0 }]
}

test "a block that all went to one group is left out, and gets a warning" {
  lopsided = values("a", List.filled(30, 9.0), "5")
  usual = totals_of(harvests()).compare_by_blocks("a", "b")
  result = totals_of(harvests() + lopsided).compare_by_blocks("a", "b")
  expect result.absolute == usual.absolute and result.relative == usual.relative
  expect result.baseline.participants == 35
  expect result.blocks?.left_out == [LeftOutBlock { name: "5", baseline: 30, other: 0 }]
  expect result.warning is some(warning)
    and warning.p_value.is_near(1.8626e-8, 5e-13)
    and warning.strata.map(stratum => stratum.name) == ["5"]
}

test "with one usable block a comparison fails, saying so, and the failure has the warning" {
  totals = totals_of(harvests()[..2] + values("a", List.filled(30, 9.0), "5"))
  _ = totals.compare_by_blocks("a", "b") catch error {
    expect error.reason is :too_few_blocks
    expect error.warning is some(warning) and warning.p_value.is_near(7.4506e-9, 5e-14)
    expect "{error}".starts_with("fewer than two blocks have both groups, and the groups didn't")
    return
  }

  panic("one block shows no noise")
}

test "by blocks, an unknown group, the same group and no participants are refused" {
  totals = totals_of([])
  expect totals.compare_by_blocks("x", "b") fails CompareError { reason: :unknown_group("x"), .. }
  expect totals.compare_by_blocks("a", "x") fails CompareError { reason: :unknown_group("x"), .. }
  expect totals.compare_by_blocks("a", "a") fails CompareError { reason: :same_group, .. }
  expect totals.compare_by_blocks("a", "b") fails CompareError { reason: :too_few_blocks, .. }
}
