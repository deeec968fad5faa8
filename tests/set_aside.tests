// Comparisons with strata set aside, whose answers are known.

import uplift { CompareError, LeftOutBlock, Record, SetAsideStratum }
import ./helpers { around, block_names, measured, plots, rounded, totals_of, values }

fn north_and_south() -> List<Record> {
  values("a", [10.0, 12.0, 11.0], "north")
    + values("b", [12.0, 13.0, 14.0], "north")
    + values("a", [20.0, 22.0, 24.0], "south")
    + values("b", [23.0, 25.0, 24.0], "south")
}

fn east_and_west() -> List<Record> {
  measured("a", [(1.0, 1.0), (2.0, 2.0), (3.0, 4.0)], "east")
    + measured("b", [(1.0, 5.0), (3.0, 5.0), (2.0, 5.0)], "east")
    + measured("a", [(2.0, 3.0), (5.0, 6.0), (4.0, 4.0)], "west")
    + measured("b", [(1.0, 4.0), (6.0, 9.0), (3.0, 6.0)], "west")
}

test "a stratum that's set aside isn't pooled, and its participants are still counted" {
  totals = totals_of(north_and_south() + values("a", [0.0]))
  whole = totals.compare("a", "b")
  expect whole.pooled_strata == ["", "north"] and whole.set_aside.is_empty()
  expect rounded(whole.absolute) == "3.4808 -0.98633 7.9479"

  result = totals.compare("a", "b", set_aside: [""])
  expect result.pooled_strata.is_empty()
  expect result.baseline.ratio == 16.5 and result.other.ratio == 18.5
  expect rounded(result.absolute) == "2 0.054626 3.9454"
  expect "{result}".contains("relative difference: 12.12% (0.2985% to 27.02%)")
  expect result.baseline.participants == 7 and result.other.participants == 6
  expect result.set_aside == [SetAsideStratum { name: "", baseline: 1, other: 0 }]
}

test "a comparison fails if the strata that aren't set aside have too few of a group" {
  totals = totals_of(north_and_south() + values("a", [0.0]))
  names: List<Text> = each(["north", "south"], ["north", "south", ""])
  expect totals.compare("a", "b", set_aside: names) fails CompareError {
    reason: :too_few_participants("a"),
    ..,
  }
}

test "a stratum with only a third group can be set aside, and is listed" {
  third = values("c", [9.0, 11.0], "north")
    + values("c", [19.0, 21.0], "south")
    + values("c", [40.0], "west")
  result = totals_of(north_and_south() + third, [1, 1, 1]).compare("a", "b", set_aside: ["west"])
  expect rounded(result.absolute) == "2 0.054626 3.9454" and result.pooled_strata.is_empty()
  expect result.set_aside == [SetAsideStratum { name: "west", baseline: 0, other: 0 }]
}

test "the correction and the caution go by the strata that aren't set aside" {
  totals = totals_of(east_and_west())
  whole = totals.compare("a", "b")
  expect whole.correction is :applied(before) and before.is_near(0.9375, 1e-12)
  expect whole.caution.is_empty()

  result = totals.compare("a", "b", set_aside: ["west"])
  expect result.correction is :applied(after) and after.is_near(0.75, 1e-12)
  expect rounded(result.absolute) == "2.6667 0.33029 5.003" and result.caution == ["b"]
}

test "the earliest stratum to set aside that has nobody is refused, after any fault in the groups" {
  totals = totals_of(east_and_west())
  names: List<Text> = ["west", "north", "East"]
  expect totals.compare("a", "b", set_aside: names) fails CompareError {
    reason: :unknown_stratum("East"),
    ..,
  }

  expect totals.compare("a", "x", set_aside: names) fails CompareError {
    reason: :unknown_group("x"),
    ..,
  }

  expect totals.compare("b", "b", set_aside: names) fails CompareError { reason: :same_group, .. }
}

test "a mistyped name is reported before there being too few to compare" {
  _ = totals_of(east_and_west()).compare("a", "b", set_aside: ["east", "west", ""]) catch error {
    expect "{error}" == `the stratum "" can't be set aside, since nobody is in it`
    return
  }

  panic("every record has a stratum")
}

test "a broken split gets its warning, even in a stratum that's set aside" {
  web = around("a", 10.0, 1000, "web") + around("b", 10.0, 1000, "web")
  totals = totals_of(web + around("a", 30.0, 100, "app"))
  result = totals.compare("a", "b", set_aside: ["app"])
  expect result.absolute.value == 0.0 and result.warning == totals.split_warning()
  expect result.warning?.strata.map(stratum => stratum.name) == ["app"]
  expect totals.compare("a", "b", set_aside: [each("web", "App")]) fails CompareError {
    warning: some(_),
    ..,
  }
}

test "setting a stratum aside starts no warning, though the others would get one alone" {
  tilted =
    block_names[..10].flat_map(name => around("a", 10.0, 115, name) + around("b", 10.0, 85, name))
  large = around("a", 10.0, 20_000, "large") + around("b", 10.0, 20_000, "large")
  expect totals_of(tilted).split_warning() is not none
  expect totals_of(tilted + large).compare("a", "b", set_aside: ["large"]).warning is none
}

test "a flooded block is set aside for one comparison, and is there for the next" {
  totals =
    totals_of(plots("a", [6.0, 8.0, 10.0, 7.0, 3.0]) + plots("b", [7.0, 8.5, 11.0, 7.5, 0.5]))
  result = totals.compare_by_blocks("a", "b", set_aside: ["5"])
  expect result.blocks?.used == 4 and result.blocks?.left_out == []
  expect result.baseline.ratio == 7.75 and result.other.ratio == 8.5
  expect rounded(result.absolute) == "0.75 0.29065 1.2093"
  expect result.baseline.participants == 5 and result.other.participants == 5
  expect result.set_aside == [SetAsideStratum { name: "5", baseline: 1, other: 1 }]

  expect rounded(totals.compare_by_blocks("a", "b").absolute) == "0.1 -1.7312 1.9312"
  expect totals.compare_by_blocks("a", "b", set_aside: ["1", "2", "3", "4"]) fails CompareError {
    reason: :too_few_blocks,
    ..,
  }
}

test "a block that's set aside is listed once, and not among those left out" {
  totals =
    totals_of(plots("a", [6.0, 8.0, 10.0, 7.0, 9.0, 4.0]) + plots("b", [7.0, 8.5, 11.0, 7.5]))
  result = totals.compare_by_blocks("a", "b", set_aside: ["6", "1", "6"])
  expect result.blocks?.used == 3 and rounded(result.absolute) == "0.66667 -0.050442 1.3838"
  expect result.baseline.participants == 6 and result.other.participants == 4
  expect result.blocks?.left_out == [LeftOutBlock { name: "5", baseline: 1, other: 0 }]
  expect result.set_aside == [
    SetAsideStratum { name: "1", baseline: 1, other: 1 },
    SetAsideStratum { name: "6", baseline: 1, other: 0 },
  ]
}

test "the correction goes by the blocks that aren't set aside, and is skipped if they're too few" {
  totals = totals_of(
    plots("a", [6.0, 8.0, 10.0, 7.0, 9.0, 2.0], [5.0, 8.0, 9.0, 7.0, 8.0, 9.0])
      + plots("b", [8.0, 7.5, 12.5, 7.5, 10.5, 3.0], [6.0, 7.0, 11.0, 7.0, 9.0, 6.0])
  )

  expect totals.compare_by_blocks("a", "b").correction is :applied(before)
    and before.is_near(0.375, 1e-12)

  five = totals.compare_by_blocks("a", "b", set_aside: ["6"])
  expect five.correction is :applied(after) and after.is_near(1.0385, 5e-5)
  expect rounded(five.absolute) == "0.57692 0.15884 0.995"

  two = totals.compare_by_blocks("a", "b", set_aside: ["3", "4", "5", "6"])
  expect two.correction is :skipped_too_little_data
  expect rounded(two.absolute) == "0.75 -15.133 16.633"
  expect "{two}".lines().last()
    == `  set aside: "3" (a has 1; b has 1), "4" (a has 1; b has 1), "5" (a has 1; b has 1), and 1 more`
}

test "the earliest block to set aside that has nobody is refused, after any fault in the groups" {
  totals = totals_of(east_and_west())
  names: List<Text> = ["west", "north", "East"]
  expect totals.compare_by_blocks("a", "b", set_aside: names) fails CompareError {
    reason: :unknown_stratum("East"),
    ..,
  }

  expect totals.compare_by_blocks("a", "x", set_aside: names) fails CompareError {
    reason: :unknown_group("x"),
    ..,
  }

  expect totals.compare_by_blocks("b", "b", set_aside: names) fails CompareError {
    reason: :same_group,
    ..,
  }
}

test "a block that all went to one group still gets its warning when it's set aside" {
  totals = totals_of(east_and_west() + values("a", List.filled(30, 9.0), "north"))
  result = totals.compare_by_blocks("a", "b", set_aside: ["north"])
  expect result.warning?.strata.map(stratum => stratum.name) == ["north"]
}
