import uplift { Record }
import ./helpers { blanks, bought, filled, measured, plots, rounded, totals_of, values }

test "a warning comes first in the text" {
  result = filled([1, 1], [300, 150]).compare("a", "b", confidence: 0.9)
  expect "{result}".lines()[..2] == [
    "WARNING: the groups didn't fill as planned (a has 300, expected 225.0; b has 150, expected 225.0)",
    "b against a, with 90% intervals",
  ]
}

test "a caution comes after any warning in the text, and names its groups" {
  expect "{totals_of(bought("a", 0, 300) + bought("b", 0, 150)).compare("a", "b")}".lines()[..3]
    == [
      "WARNING: the groups didn't fill as planned (a has 300, expected 225.0; b has 150, expected 225.0)",
      `CAUTION: "a" and "b" may show too little noise, so the intervals may be too narrow`,
      "b against a, with 95% intervals",
    ]
}

test "a failure's text has the warning too" {
  _ = filled([1, 1], [20, 0]).compare("a", "b") catch error {
    expect "{error}".starts_with(
      `the group "b" has fewer than two participants, and the groups didn't`
    )
    return
  }

  panic("an empty group can't be compared")
}

test "the text says what was left out or pooled" {
  records = values("a", [-1.0, 1.0], "x") + values("b", [3.0, 3.0], "y")
  expect "{totals_of(records).compare("a", "b")}" == """
    CAUTION: "b" may show too little noise, so the intervals may be too narrow
    b against a, with 95% intervals
      a: 2 participants, ratio 0, corrected 0
      b: 2 participants, ratio 3, corrected 3
      absolute difference: 3 (-9.7062 to 15.706)
      relative difference: unknown, since the baseline may be 0
      correction: skipped, since the earlier measurement doesn't vary
      pooled as one: 2 strata
    """
}

test "the text owns up to a correction that did harm" {
  first = measured("a", [(0.0, 1.0), (1.0, 0.0), (2.0, 5.0)])
  second = measured("b", [(2.0, 8.0), (3.0, 7.0), (4.0, 12.0)])
  text = "{totals_of(first + second).compare("a", "b")}"
  expect text.ends_with("correction: coefficient 2, which added 42.86% to the variance")
}

test "a fraction whose percentage is too large for a float isn't shown as infinite" {
  sign = each(1.0, -1.0)
  result = totals_of(values("a", [1.0, 1.0]) + values("b", [sign * 1.5e308, sign * 1.5e308]))
    .compare("a", "b")
  shown = if sign < 0.0 { "-1.5e+310%" } else { "1.5e+310%" }
  expect "{result}".contains("relative difference: {shown} ({shown} to {shown})")
}

test "a group with no buyers isn't said to be certainly 100% worse" {
  usual = values("a", List.filled(38, 1.0) + List.filled(1862, 0.0))
  text = "{totals_of(usual + values("b", List.filled(100, 0.0)), [19, 1]).compare("a", "b")}"
  expect text.contains("relative difference: -100%, with no interval, since b shows no noise\n")

  // Refunds that cancel the purchases do show noise.
  refunded = values("b", [1.0, -1.0] + List.filled(98, 0.0))
  expect "{totals_of(usual + refunded, [19, 1]).compare("a", "b")}".contains("difference: -100% (")
}

test "the text of README.md's example has each number in its place" {
  plots = [
    ("a", 8.2, 2.0, 4.0),
    ("a", 5.1, 1.0, 5.2),
    ("a", 13.8, 3.0, 4.5),
    ("a", 7.0, 2.0, 3.6),
    ("b", 9.6, 2.0, 4.3),
    ("b", 5.5, 1.0, 5.0),
    ("b", 12.6, 3.0, 3.7),
    ("b", 10.4, 2.0, 4.6),
  ]

  records = plots.map(((group, numerator, denominator, earlier)) => Record {
    group,
    numerator,
    denominator,
    earlier,
  })

  expect "{totals_of(records).compare("a", "b")}" == """
    b against a, with 95% intervals
      a: 4 participants, ratio 4.2625, corrected 4.294
      b: 4 participants, ratio 4.7625, corrected 4.731
      absolute difference: 0.43696 (-0.15613 to 1.0301)
      relative difference: 10.18% (-3.282% to 27.31%)
      correction: coefficient 0.84049, which removed 74.43% of the variance
    """
}

test "the text says that it's by blocks, and how many it used" {
  records = plots("a", [6.0, 8.0, 10.0, 7.0]) + plots("b", [7.0, 8.5, 11.0, 7.5])
  lines = "{totals_of(records).compare_by_blocks("a", "b")}".lines()
  expect lines.first() == "b against a by blocks, with 95% intervals"
  expect lines.last() == "  blocks used: 4"
}

test "the text shows the first three blocks that were left out, and how many more there are" {
  (more, ending) = each((0, ""), (1, ", and 1 more"), (4, ", and 4 more"))
  records = plots("a", [6.0, 8.0, 1.0, none, 1.0])
    + plots("b", [7.0, 8.5, none, 1.0])
    + values("b", [1.0], "4")
  others =
    ["w", "x", "y", "z"][..more].map(stratum => Record { group: "b", stratum, numerator: 1.0 })
  expect "{totals_of(others + records).compare_by_blocks("a", "b")}".lines().last_items(2) == [
    "  blocks used: 2",
    `  left out: "3" (a has 1; b has 0), "4" (a has 0; b has 2), "5" (a has 1; b has 0)` + ending,
  ]
}

test "the text of METHODS.md's blocked trial has each number in its place" {
  records = plots("a", [6.0, 8.0, 10.0, 7.0, 9.0]) + plots("b", [7.0, 8.5, 11.0, 7.5])
  expect "{totals_of(records).compare_by_blocks("a", "b")}" == """
    b against a by blocks, with 95% intervals
      a: 5 participants, ratio 7.75, corrected 7.75
      b: 4 participants, ratio 8.5, corrected 8.5
      absolute difference: 0.75 (0.29065 to 1.2093)
      relative difference: 9.677% (3.826% to 17.44%)
      correction: skipped, since the earlier measurement doesn't vary within any block
      blocks used: 4
      left out: "5" (a has 1; b has 0)
    """
  expect "{totals_of(records).compare("a", "b")}".contains("difference: 0.5 (-2.2649 to 3.2649)")
}

test "the text shows the first three strata that were set aside, and how many more there are" {
  (more, ending) = each((0, ""), (1, ", and 1 more"), (2, ", and 2 more"))
  records = values("a", [1.0, 2.0], "kept")
    + values("b", [3.0, 5.0], "kept")
    + values("a", [1.0])
    + values("b", [1.0, 1.0], "Z")
    + ["x", "y", "z"].map(stratum => Record { group: "b", stratum, numerator: 1.0 })
  names: List<Text> = ["x", "Z", "", "z", "y"]
  expect "{totals_of(records).compare("b", "a", set_aside: names[..3 + more])}".lines().last()
    == `  set aside: "" (b has 0; a has 1), "Z" (b has 2; a has 0), "x" (b has 1; a has 0)` + ending
}

test "the text of METHODS.md's flooded block has each number in its place" {
  totals =
    totals_of(plots("a", [6.0, 8.0, 10.0, 7.0, 3.0]) + plots("b", [7.0, 8.5, 11.0, 7.5, 0.5]))
  expect "{totals.compare_by_blocks("a", "b", set_aside: ["5"])}" == """
    b against a by blocks, with 95% intervals
      a: 5 participants, ratio 7.75, corrected 7.75
      b: 5 participants, ratio 8.5, corrected 8.5
      absolute difference: 0.75 (0.29065 to 1.2093)
      relative difference: 9.677% (3.826% to 17.44%)
      correction: skipped, since the earlier measurement doesn't vary within any block
      blocks used: 4
      set aside: "5" (a has 1; b has 1)
    """
}

test "the text says how much noise was removed, even if only one group had any" {
  records = measured("a", [(1.0, 5.0), (2.0, 5.0), (3.0, 5.0)])
    + measured("b", [(1.0, 1.0), (2.0, 4.0), (3.0, 5.0)])
  result = totals_of(records).compare("a", "b")
  expect rounded(result.absolute) == "-1.6667 -4.9326 1.5993" and result.caution == ["a"]
  expect "{result}".ends_with("correction: coefficient 1, which removed 28.21% of the variance")
}

test "the text says when there was no noise to remove" {
  records = measured("a", [(1.0, 5.0), (2.0, 5.0)]) + measured("b", [(1.0, 6.0), (4.0, 6.0)])
  text = "{totals_of(records).compare("a", "b")}"
  expect text.ends_with("correction: coefficient 0, with no noise to remove")
}

test "the text says when one pair has all the variation" {
  records = measured("a", [(1.0, 1.0), (2.0, 5.0)]) + values("b", [1.0, 2.0, 3.0])
  result = totals_of(records).compare("a", "b")
  expect rounded(result.absolute) == "-1 -19.907 17.907"
  expect "{result}".ends_with(
    "correction: skipped, since the earlier measurement only varies in one pair"
  )
}

test "by blocks, the text of a failure says when a result is too large" {
  huge = Record { group: "b", stratum: "1", numerator: 1e300, denominator: 1e-300 }
  totals = totals_of(plots("a", [1.0, 2.0]) + [huge] + plots("b", [none, 1.0]))
  text = "{totals.compare_by_blocks("a", "b")}" catch error { "{error}" }
  expect text == "a result is too large for a float"
}

test "the text of a failure says what's wrong with a group" {
  (other, expected) = each(
    ("b", `the group "b" has fewer than two denominators above 0`),
    ("a", "a group can't be compared with itself"),
    ("x", `the plan has no group named "x"`),
  )

  totals = totals_of(values("a", [1.0, 2.0]) + values("b", [1.0]) + blanks("b", 1))
  text = "{totals.compare("a", other)}" catch error { "{error}" }
  expect text == expected
}
