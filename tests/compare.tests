import uplift { CompareError, Estimate }
import ./helpers { filled, ratios, totals_of, values }

test "plain averages give Welch's interval" {
  // Student's sleep data, for which R's t.test gives -0.2054832 to 3.3654832.
  first = values("a", [0.7, -1.6, -0.2, -1.2, -0.1, 3.4, 3.7, 0.8, 0.0, 2.0])
  second = values("b", [1.9, 0.8, 1.1, 0.1, -0.1, 4.4, 5.5, 1.6, 4.6, 3.4])
  result = totals_of(first + second).compare("a", "b")
  expect result.baseline.ratio.is_near(0.75, 1e-12) and result.other.ratio.is_near(2.33, 1e-12)
  expect result.absolute.value.is_near(1.58, 1e-12)
  expect result.absolute.low.is_near(-0.2054832, 1e-7)
  expect result.absolute.high.is_near(3.3654832, 1e-7)
}

test "a ratio is of the totals, and its noise is between participants" {
  // In b, the ratio is 6/12, and the residuals are -1, -1 and 2. Its effective size is 12^2 / 56,
  // or 18/7, so its variance is 6 / 12^2 * 18/11, and it has 11/7 degrees of freedom.
  steady = ratios("a", [(1.0, 4.0), (2.0, 8.0), (0.0, 0.0)])
  noisy = ratios("b", [(0.0, 2.0), (2.0, 6.0), (4.0, 4.0)])
  result = totals_of(steady + noisy).compare("a", "b")
  expect result.baseline.ratio == 0.25 and result.other.ratio == 0.5
  expect result.standard_error == (3.0 / 44.0).sqrt()
  expect result.absolute.high.is_near(0.25 + result.standard_error * 5.648191, 1e-6)
}

test "strata undo Simpson's paradox" {
  // b is 1 better on each soil, but has more of the poor plots.
  poor = values("a", [1.0, 3.0], "poor") + values("b", [2.0, 4.0, 2.0, 4.0], "poor")
  rich = values("a", [11.0, 13.0, 11.0, 13.0], "rich") + values("b", [12.0, 14.0], "rich")
  result = totals_of(poor + rich).compare("a", "b")
  expect result.baseline.ratio == 7.0 and result.absolute.value == 1.0
  expect result.standard_error.is_near((2.0 / 3.0).sqrt(), 1e-15)
  expect result.pooled_strata.is_empty()
}

test "thin strata are pooled and named, and their participants still count" {
  records = values("a", [1.0], "x") + values("b", [4.0, 6.0], "y") + values("a", [3.0], "z")
  result = totals_of(records).compare("a", "b")
  expect result.pooled_strata == ["x", "y", "z"]
  expect result.baseline.participants == 2 and result.absolute.value == 3.0
}

test "groups with one and the same ratio throughout don't differ at all" {
  records =
    ratios("a", [(1.0, 3.0), (2.0, 6.0), (7.0, 21.0)]) + ratios("b", [(5.0, 15.0), (3.0, 9.0)])
  expect totals_of(records).compare("a", "b").absolute
    == Estimate { value: 0.0, low: 0.0, high: 0.0 }
}

test "a difference is only rounded to 0 if the ratios agree to 100 bits" {
  // b's mean is above a's by 2^-bits of their size.
  bits = each(52, 98, 102)
  tiny = 1.0.ldexp(-bits)
  result = totals_of(values("a", [2.0, 0.0]) + values("b", [2.0, 2.0 * tiny])).compare("a", "b")
  expect result.absolute.value == if bits < 100 { tiny } else { 0.0 }
}

test "every comparison has the split's warning, even of groups that are the right size" {
  (baseline, other) = each(("a", "b"), ("b", "a"), ("a", "c"), ("c", "b"))
  expect filled([1, 1, 1], [500, 500, 300]).compare(baseline, other).warning is not none
  expect filled([1, 1, 1], [500, 500, 490]).compare(baseline, other).warning is none
}

test "a comparison that can't be made says why" {
  (baseline, other) = each(("a", "c"), ("c", "a"))
  expect filled([1, 1], [5, 5]).compare(baseline, other) fails CompareError {
    reason: :unknown_group("c"),
    ..,
  }

  expect filled([1, 1], [5, 5]).compare("a", "a") fails CompareError { reason: :same_group, .. }
  expect filled([1, 1], [5, 1]).compare("a", "b") fails CompareError {
    reason: :too_few_participants("b"),
    warning: none,
  }

  expect filled([1, 1], [50, 0]).compare("a", "b") fails CompareError { warning: some(_), .. }

  first = values("a", [1.0, 2.0])
  expect totals_of(first + ratios("b", [(1.0, 0.0), (0.0, 0.0)]))
    .compare("a", "b") fails CompareError { reason: :zero_denominator("b"), .. }
  expect totals_of(first + ratios("b", [(1e300, 1e-300), (1.0, 1e-300)]))
    .compare("a", "b") fails CompareError { reason: :too_large, .. }
}
