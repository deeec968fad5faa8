// A result gets a caution when a group may show too little noise for the intervals to be trusted.

import uplift { Record }
import ./helpers { around, bought, measured, ratios, totals_of, values }

test "100 successes of 100 aren't a clear win over 98%" {
  result = totals_of(bought("a", 1862, 1900) + bought("b", 100, 100), [19, 1]).compare("a", "b")
  expect result.absolute.value.is_near(0.02, 1e-15)
  expect result.absolute.low.is_near(0.013699, 1e-6)
    and result.absolute.high.is_near(0.026301, 1e-6)
  expect result.caution == ["b"] and "{result}".starts_with("CAUTION:")
}

test "a small group that has nobody from a rare stratum of big spenders gets a caution" {
  small = around("a", 10.0, 1880, "small") + around("b", 10.0, 100, "small")
  result = totals_of(small + around("a", 200.0, 20, "big"), [19, 1]).compare("a", "b")
  expect result.absolute.value == -2.0 and result.warning is none
  expect result.absolute.low.is_near(-2.8958, 1e-4) and result.absolute.high.is_near(-1.1042, 1e-4)
  expect result.caution == ["b"] and "{result}".starts_with("CAUTION:")
}

test "a small group with no buyers is named, even if the correction lends it noise" {
  var records = bought("a", 38, 1900) + bought("b", 0, 100)
  expect totals_of(records, [19, 1]).compare("a", "b").caution == ["b"]

  for at, edit record in records {
    record.earlier = if record.numerator == 1.0 or at % 4 == 0 { 1.0 } else { 0.0 }
  }

  result = totals_of(records, [19, 1]).compare("a", "b")
  expect result.correction is :applied(_) and result.caution == ["b"]
}

test "a small group is named if it only shows too little noise once it's corrected" {
  // The slope is 10, and what it leaves is 3 either way in a, and 0.5 in b.
  (noisy, quiet) = (
    [(0.0, -3.0), (0.0, 3.0), (1.0, 7.0), (1.0, 13.0)],
    [(0.0, -0.5), (0.0, 0.5), (1.0, 9.5), (1.0, 10.5)],
  )

  // If b's earlier measurements are far from a's, most of its error is the slope's, which is left
  // out.
  shift = each(0.0, 100.0)
  var records = measured("b", quiet.map(((earlier, value)) => (earlier + shift, value)))
  for _ in 0..10 { records += measured("a", noisy) }
  expect totals_of(records, [10, 1]).compare("a", "b").caution == ["b"]

  unmeasured = records.map(record => Record { ..record, earlier: none })
  expect totals_of(unmeasured, [10, 1]).compare("a", "b").caution.is_empty()
}

test "the caution starts where swapping the groups' noise would double the variance" {
  // With 42 buyers, 0.00022154 is under 0.00022277. With 43, 0.00022657 is over 0.00022330.
  (baseline, other) = each(("a", "b"), ("b", "a"))
  under = totals_of(bought("a", 42, 1900) + bought("b", 1, 100), [19, 1])
  over = totals_of(bought("a", 43, 1900) + bought("b", 1, 100), [19, 1])
  expect under.compare(baseline, other).caution.is_empty()
  expect over.compare(baseline, other).caution == ["b"]
}

test "exactly double isn't more than double, however the variances are rounded" {
  // V is 5/3 and W is 1, over the denominator's square, so 3V + W/3 is 2(V + W).
  denominator = F64(each(1..30))
  first = ratios("a", [-5.0, 0.0, 0.0, 0.0, 0.0, 5.0].map(value => (value, denominator)))
  second = ratios("b", [(-1.0, denominator), (1.0, denominator)])
  expect totals_of(first + second, [3, 1]).compare("a", "b").caution.is_empty()
}

test "each group with no noise is named, whatever its size, and the baseline comes first" {
  expect totals_of(bought("a", 4, 100) + bought("b", 0, 100)).compare("a", "b").caution == ["b"]
  expect totals_of(bought("a", 0, 1900) + bought("b", 4, 100), [19, 1]).compare("a", "b").caution
    == ["a"]

  neither = totals_of(bought("a", 0, 100) + bought("b", 0, 100))
  expect neither.compare("a", "b").caution == ["a", "b"]
  expect neither.compare("b", "a").caution == ["b", "a"]
}

test "noise counts if it's past the margin of its own stratum's numbers" {
  (usual, odd, counts) = each(
    (0.0, 5e-324, true),
    (1.0, 1.0 + 4e-14, true),
    (1.0, 1.0 + 1e-14, false),
    (1.0, 1.0 + F64.epsilon(), false),
  )

  var records = List<Record>()
  for group in ["a", "b"] {
    records += values(group, [usual, usual, odd], "x") + values(group, [1e300, 1e300], "y")
  }

  expect totals_of(records).compare("a", "b").caution.size == if counts { 0 } else { 2 }
}
