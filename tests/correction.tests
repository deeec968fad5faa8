import uplift { Record }
import ./helpers { measured, totals_of, values }

test "the correction matches an analysis of covariance" {
  // The slope is 2, and each group's residuals are 1, -2 and 1. So the variance is 12/3, the
  // difference is 7 - 2 * 2, and its variance is 4 * (1/3 + 1/3 + 2^2/4), with 3 degrees of
  // freedom.
  first = measured("a", [(0.0, 1.0), (1.0, 0.0), (2.0, 5.0)])
  second = measured("b", [(2.0, 8.0), (3.0, 7.0), (4.0, 12.0)])
  result = totals_of(first + second).compare("a", "b")
  expect result.correction == :applied(2.0)
  expect result.baseline.corrected_ratio == 4.0 and result.other.corrected_ratio == 7.0
  expect result.absolute.value == 3.0 and result.uncorrected.value == 7.0
  expect result.absolute.high.is_near(3.0 + 3.182446 * (20.0 / 3.0).sqrt(), 1e-5)

  // Without it the variance is 14/3, so with so few participants it did harm.
  expect result.noise_removed is some(removed) and removed.is_near(1.0 - 20.0 / 14.0, 1e-15)
}

test "groups with different slopes are all corrected by one coefficient" {
  // The slopes are 1, 2 and 6, and the groups' earlier means are 1, 2 and 6.
  records = measured("a", [(0.0, 0.0), (2.0, 2.0)])
    + measured("b", [(1.0, 0.0), (3.0, 4.0)])
    + measured("c", [(5.0, 0.0), (7.0, 12.0)])
  (baseline, other, earlier_mean) = each(("b", "a", 1.0), ("a", "b", 2.0), ("b", "c", 6.0))
  result = totals_of(records, [1, 1, 1]).compare(baseline, other)
  expect result.correction == :applied(3.0)
  expect result.other.corrected_ratio == result.other.ratio - 3.0 * (earlier_mean - 3.0)
}

test "the correction is skipped when the earlier measurement is missing or constant" {
  (usual, odd_one): (F64?, F64?) = each((none, none), (0.1, 0.1), (0.1, none), (none, 7.0))
  records = List.filled_by(30, i => Record {
    group: if i % 2 == 0 { "a" } else { "b" },
    numerator: F64(i % 7),
    earlier: if i == 4 { odd_one } else { usual },
  })

  result = totals_of(records).compare("a", "b")
  expect result.correction == :skipped_no_variation
  expect result.absolute == result.uncorrected and result.noise_removed == 0.0
}

test "the correction is skipped when the earlier measurement only repeats the stratum" {
  var records = List<Record>()
  for group in ["a", "b"] {
    records += measured(group, [(0.1, 1.0), (0.1, 2.0), (0.1, 4.0)], "low")
    records += measured(group, [(0.7, 5.0), (0.7, 9.0)], "high")
  }

  expect totals_of(records).compare("a", "b").correction == :skipped_no_variation
}

test "the correction is skipped when one pair has all the variation" {
  records = measured("a", [(1.0, 1.0), (2.0, 5.0)]) + values("b", [1.0, 2.0, 3.0])
  expect totals_of(records).compare("a", "b").correction == :skipped_too_little_data
}

test "a participant with no earlier measurement counts as average" {
  // The earlier measurements' mean is 102.
  known = measured("a", [(100.0, 1.0), (101.0, 0.0), (102.0, 5.0)]) + measured("b", [(105.0, 9.0)])
  without = totals_of(known + values("b", [4.0, 6.0])).compare("a", "b")
  average = totals_of(known + measured("b", [(102.0, 4.0), (102.0, 6.0)])).compare("a", "b")
  expect without == average and without.correction is :applied(_)
}

test "a perfect predictor removes all the noise, and leaves no false difference" {
  scale = each(1.0, 3.0, 7.0, 11.0)
  first = measured("a", [1.0, 2.0, 8.0].map(y => (y * scale, y)))
  second = measured("b", [3.0, 4.0, 5.0, 9.0, 9.0, 11.0, 12.0].map(y => (y * scale, y)))
  result = totals_of(first + second).compare("a", "b")
  expect result.noise_removed == 1.0 and result.absolute.value == 0.0
}

test "with no noise, none is said to be removed" {
  records = measured("a", [(1.0, 5.0), (2.0, 5.0)]) + measured("b", [(1.0, 6.0), (4.0, 6.0)])
  expect totals_of(records).compare("a", "b").noise_removed is none
}
