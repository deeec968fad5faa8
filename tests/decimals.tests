// The rounding in a decimal never passes for noise, or for an earlier measurement that varies.

import uplift { Record }
import ./helpers { measured, plots, rounded, totals_of, values }

test "by blocks, the correction is skipped if the gap in the earlier measurement is always 1.0" {
  records = plots("a", [6.0, 8.0, 10.0, 7.0, 9.0], [5.2, 8.2, 9.2, 7.2, 8.2])
    + plots("b", [8.0, 7.5, 12.5, 7.5, 10.5], [6.2, 9.2, 10.2, 8.2, 9.2])
  result = totals_of(records).compare_by_blocks("a", "b")
  expect result.correction == :skipped_no_variation
  expect rounded(result.absolute) == "1.2 -0.29516 2.6952"
}

test "it's skipped if 0.1 + 0.2 is all that differs from 0.3" {
  records = measured("a", [(0.3, 1.0), (0.1 + 0.2, 2.0), (0.3, 4.0)])
    + measured("b", [(0.5, 3.0), (0.5, 5.0), (0.5, 6.0)])
  result = totals_of(records).compare("a", "b")
  expect result.correction == :skipped_no_variation
  expect rounded(result.absolute) == "2.3333 -1.1295 5.7962"
}

test "a pair has all the variation, if a measurement beside a missing one is just the average" {
  (low, average, high) = each((0.2, 0.3, 0.4), (-0.1 - 0.2, 0.0, 0.3))
  records = measured("a", [(low, 1.0), (high, 2.0)])
    + measured("b", [(average, 3.0)])
    + values("b", [5.0, 6.0])
  expect totals_of(records).compare("a", "b").correction == :skipped_too_little_data
}

test "real variation in huge earlier measurements is still corrected for" {
  records = plots("a", [6.0, 8.0, 10.0, 7.0, 9.0], [5.0, 8.0, 9.0, 7.0, 8.0])
    + plots("b", [8.0, 7.5, 12.5, 7.5, 10.5], [6.0, 7.0, 11.0, 7.0, 9.0])
  raised = records.map(r => Record { ..r, earlier: r.earlier.map(x => x + 1e12) })
  result = totals_of(raised).compare_by_blocks("a", "b")
  expect result.correction is :applied(coefficient) and coefficient.is_near(1.0385, 5e-5)
  expect rounded(result.absolute) == "0.57692 0.15884 0.995" and result.caution.is_empty()
}
