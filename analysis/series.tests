fn series_of(pairs: [(F64, F64)]) -> Series {
  Series(pairs.map(((top, bottom)) => Fraction {
    top: wide.of_float(top),
    bottom: wide.of_float(bottom),
  }))
}

test "a series has the mean and the sum of squares of its values" {
  found = series_of([(12.0, 2.0), (8.0, 1.0), (40.0, 4.0), (7.0, 1.0)])
  expect found.mean.to_float() == 7.75 and found.scatter().to_float() == 8.75
}

test "equal values have no scatter, however they're written" {
  expect series_of([(1.0, 3.0), (7.0, 21.0), (5e-324, 1.5e-323)]).scatter().is_zero()
}

test "values that cancel have a mean of exactly 0, though each is rounded" {
  expect series_of([(1.0, 3.0), (1.0, 7.0), (-10.0, 21.0)]).mean.is_zero()
}

test "a huge offset moves no deviation" {
  values = [1, 2, 6].map(top => Fraction { top: wide.of_int(top), bottom: wide.of_int(7) })
  offset = Fraction { top: wide.of_float(1e300), bottom: wide.of_int(3) }
  expect Series(values.map(value => value.minus(offset))).deviations == Series(values).deviations
}
