// The planned split applies in every stratum.

import ./helpers { around, totals_of }

test "a stratum that all went to one group gets a warning" {
  web = around("a", 10.0, 1000, "web") + around("b", 10.0, 1000, "web")
  result = totals_of(web + around("a", 30.0, 100, "app")).compare("a", "b")
  expect "{result}".contains("relative difference: -15.38% (-17.84% to -12.78%)")
  expect result.warning is some(warning) and warning.p_value.is_near(6.3109e-30, 1e-34)
}
