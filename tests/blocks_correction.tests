// The correction of a comparison by blocks.

import uplift { Comparison, Record }
import ../numerics/tails
import ./helpers { measured, plots, rounded, totals_of }

fn two_groups(earlier_in_b: [F64?] = [6.0, 7.0, 11.0, 7.0, 9.0]) -> List<Record> {
  plots("a", [6.0, 8.0, 10.0, 7.0, 9.0], [5.0, 8.0, 9.0, 7.0, 8.0])
    + plots("b", [8.0, 7.5, 12.5, 7.5, 10.5], earlier_in_b)
}

fn third_group() -> List<Record> {
  plots("c", [5.0, 9.0, 9.5, none, 10.0], [4.0, 9.0, 9.0, none, 10.0])
}

fn has_degrees_of_freedom(result: Comparison, degrees: F64) -> Bool {
  reach = (result.absolute.high - result.absolute.value) / result.standard_error
  reach.is_near(tails.critical_t(0.95, degrees), 1e-4)
}

test "with two groups, the correction by blocks is the analysis of covariance" {
  result = totals_of(two_groups()).compare_by_blocks("a", "b")
  expect result.correction is :applied(coefficient) and coefficient.is_near(1.0385, 5e-5)
  expect result.baseline.corrected_ratio.is_near(8.3115, 5e-5)
  expect result.other.corrected_ratio.is_near(8.8885, 5e-5)
  expect rounded(result.absolute) == "0.57692 0.15884 0.995"
  expect rounded(result.uncorrected) == "1.2 -0.29516 2.6952"
  expect result.noise_removed is some(removed) and removed.is_near(0.9405, 5e-5)
  expect has_degrees_of_freedom(result, 3.0)
}

test "a missing earlier measurement counts as average for its block" {
  result = totals_of(two_groups([6.0, 7.0, none, 7.0, 9.0])).compare_by_blocks("a", "b")
  expect result.correction == :applied(1.0)
  expect rounded(result.absolute) == "1 -0.47319 2.4732"
}

test "with three groups, every pair has the same coefficient and gives up its share of freedom" {
  totals = totals_of(two_groups() + third_group(), [1, 1, 1])
  (first, second) = (totals.compare_by_blocks("a", "b"), totals.compare_by_blocks("a", "c"))
  expect first.correction is :applied(coefficient) and coefficient.is_near(0.97222, 5e-6)
  expect second.correction == first.correction
  expect totals.compare_by_blocks("b", "c").correction == first.correction
  expect rounded(first.absolute) == "0.61667 0.28804 0.9453"
  expect rounded(second.absolute) == "-0.36111 -1.2139 0.49172"
  expect has_degrees_of_freedom(first, 3.6833) and has_degrees_of_freedom(second, 2.6667)
}

test "the correction is skipped with under three complete blocks" {
  result = totals_of(two_groups() + third_group()[..2], [1, 1, 1]).compare_by_blocks("a", "b")
  expect result.correction is :skipped_too_little_data
  expect rounded(result.absolute) == "1.2 -0.29516 2.6952"
  expect "{result}".contains("skipped, since fewer than three blocks have every planned group\n")
}

test "the correction is skipped if the groups' gap is the same in every block" {
  result = totals_of(two_groups([6.0, 9.0, 10.0, 8.0, 9.0])).compare_by_blocks("a", "b")
  expect result.correction is :skipped_no_variation
  expect rounded(result.absolute) == "1.2 -0.29516 2.6952"
  expect "{result}".contains("gap in the earlier measurement doesn't vary across complete blocks\n")
}

test "if no block holds two measurements, the correction is skipped as not varying" {
  weights: List<u32> = each([1, 1], [1, 1, 1])
  result = totals_of(two_groups([5.0, 8.0, none, 7.0, 8.0]), weights).compare_by_blocks("a", "b")
  expect result.correction is :skipped_no_variation
  expect "{result}".contains(
    "skipped, since the earlier measurement doesn't vary within any block\n"
  )
}

test "two earlier measurements count as varying even if they're one group's, in an unused block" {
  records = two_groups([5.0, 8.0, 9.0, 7.0, 8.0]) + measured("c", [(1.0, 0.0), (2.0, 0.0)], "6")
  result = totals_of(records, [1, 1, 1]).compare_by_blocks("a", "b")
  expect result.correction is :skipped_too_little_data
}
