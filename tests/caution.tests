// A result gets a caution when a group may show too little noise for the intervals to be trusted.

import ./helpers { around, bought, totals_of }

test "100 successes of 100 aren't a clear win over 98%" {
  result = totals_of(bought("a", 1862, 1900) + bought("b", 100, 100), [19, 1]).compare("a", "b")
  expect result.absolute.value.is_near(0.02, 1e-15)
  expect result.absolute.low.is_near(0.013699, 1e-6)
    and result.absolute.high.is_near(0.026301, 1e-6)
  expect "{result}".starts_with("CAUTION:")
}

test "a small group that has nobody from a rare stratum of big spenders gets a caution" {
  small = around("a", 10.0, 1880, "small") + around("b", 10.0, 100, "small")
  result = totals_of(small + around("a", 200.0, 20, "big"), [19, 1]).compare("a", "b")
  expect result.absolute.value == -2.0 and result.warning is none
  expect result.absolute.low.is_near(-2.8958, 1e-4) and result.absolute.high.is_near(-1.1042, 1e-4)
  expect "{result}".starts_with("CAUTION:")
}
