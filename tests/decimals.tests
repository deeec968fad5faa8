// The rounding in a decimal never passes for noise, or for an earlier measurement that varies.

import random
import uplift { Correction, Record }
import ./helpers {
  blocked_records, in_unit, measured, plots, ratios, rounded, sparse_records, totals_of, units,
  values,
}
import ./methods { Method }

test "by blocks, the correction is skipped if the gap in the earlier measurement is always 1.0" {
  records = plots("a", [6.0, 8.0, 10.0, 7.0, 9.0], [5.2, 8.2, 9.2, 7.2, 8.2])
    + plots("b", [8.0, 7.5, 12.5, 7.5, 10.5], [6.2, 9.2, 10.2, 8.2, 9.2])
  result = totals_of(records).compare_by_blocks("a", "b")
  expect result.correction == :skipped_no_variation
  expect rounded(result.absolute) == "1.2 -0.29516 2.6952"
}

test "the correction is skipped if 0.1 + 0.2 is all that differs from 0.3" {
  records = measured("a", [(0.3, 1.0), (0.1 + 0.2, 2.0), (0.3, 4.0)])
    + measured("b", [(0.5, 3.0), (0.5, 5.0), (0.5, 6.0)])
  result = totals_of(records).compare("a", "b")
  expect result.correction == :skipped_no_variation
  expect rounded(result.absolute) == "2.3333 -1.1295 5.7962"
}

test "a pair has all the variation, if a measurement beside a missing one is just the average" {
  (low, average, high) = each((0.2, 0.3, 0.4), (-0.1 - 0.2, 0.0, 0.3))
  records = measured("a", [(low, 1.0), (high, 2.0)])
    + measured("b", [(average, 3.0)])
    + values("b", [5.0, 6.0])
  expect totals_of(records).compare("a", "b").correction == :skipped_too_little_data
}

test "a pair lacks some of the variation if many beside a missing one are off the average" {
  // The average is above a's measurements by 3.7 parts in 10^14, or else by 0.9.
  (count, is_applied) = each((25, true), (109, false))
  records = measured("a", List.filled(count, (1e12, 0.0)))
    + values("a", [1.0, 2.0])
    + measured("b", [(1e12, 0.0), (1e12 + 1.0, 1.0)])
  correction = totals_of(records).compare("a", "b").correction
  expect if is_applied { correction is :applied(_) } else { correction is :skipped_too_little_data }
}

test "real variation in huge earlier measurements is still corrected for" {
  records = plots("a", [6.0, 8.0, 10.0, 7.0, 9.0], [5.0, 8.0, 9.0, 7.0, 8.0])
    + plots("b", [8.0, 7.5, 12.5, 7.5, 10.5], [6.0, 7.0, 11.0, 7.0, 9.0])
  raised = records.map(r => Record { ..r, earlier: r.earlier.map(x => x + 1e12) })
  result = totals_of(raised).compare_by_blocks("a", "b")
  expect result.correction is :applied(coefficient) and coefficient.is_near(1.0385, 5e-5)
  expect rounded(result.absolute) == "0.57692 0.15884 0.995" and result.caution.is_empty()
}

fn kind_of(correction: Correction) -> Correction {
  if correction is :applied(_) { :applied(0.0) } else { correction }
}

test "the earlier measurement's unit and origin change neither the skip nor the difference" {
  set_time_limit(120s)
  method = each(Method.all)
  var kinds = List<Correction>()
  for seed in 0..1000 {
    var rng = random.new(seed)
    records = if method is :by_blocks { blocked_records(3, seed) } else { sparse_records(seed) }
    whole = method.compare(totals_of(records, [1, 1, 1])) catch _ { continue }
    (origin, unit) = ([-1.0, 2.0, 52.0, 1e4][rng.below(4)], units[rng.below(4)])
    converted = records.map(r => Record {
      ..r,
      earlier: r.earlier.map(x => in_unit(origin + x, unit, edit rng)),
    })

    result = method.compare(totals_of(converted, [1, 1, 1]))
    expect kind_of(result.correction) == kind_of(whole.correction)
    expect result.blocks == whole.blocks
    expect result.absolute.value.is_near(whole.absolute.value, 1e-6 * whole.standard_error)
    kinds.push(kind_of(whole.correction))
  }

  for kind in [Correction.applied(0.0), :skipped_no_variation, :skipped_too_little_data] {
    expect kinds.count(found => found == kind) >= 10
  }
}

test "huge earlier measurements in one stratum don't hide the variation in others" {
  var records = measured("a", [(1e300, 1.0), (1e300, 2.0)], "huge")
    + measured("b", [(1e300, 4.0), (1e300, 6.0)], "huge")
  for at, block in ["x", "y", "z"] {
    records += measured("a", [(1.0, 1.0), (2.0, 3.0)], block)
    records += measured("b", [(1.0, 2.0), (2.0 + F64(at), 7.0)], block)
  }

  expect totals_of(records).compare("a", "b").correction is :applied(_)
  expect totals_of(records).compare_by_blocks("a", "b").correction is :applied(_)
}

test "by blocks, differences that are all 0.4 show no noise" {
  records = plots("a", [6.1, 7.8, 10.3]) + plots("b", [6.5, 8.2, 10.7])
  result = totals_of(records).compare_by_blocks("a", "b")
  expect result.caution == ["a", "b"] and result.noise_removed is none
}

test "orders that are all at 9.99 show no noise" {
  records = ratios("a", [(29.97, 3.0), (9.99, 1.0), (69.93, 7.0)])
    + ratios("b", [(12.0, 1.0), (19.0, 2.0), (33.0, 3.0)])
  result = totals_of(records).compare("a", "b")
  expect result.caution == ["a"] and rounded(result.absolute) == "0.67667 -2.7763 4.1296"
}

test "harvests that are all 0.4 or 1.1 above last year's show no noise" {
  records = measured("a", [(6.1, 6.5), (7.8, 8.2), (10.3, 10.7)])
    + measured("b", [(5.2, 6.3), (8.4, 9.5), (9.7, 10.8)])
  result = totals_of(records).compare("a", "b")
  expect result.correction is :applied(coefficient) and coefficient.is_near(1.0, 1e-14)
  expect result.absolute.value.is_near(0.7, 1e-14) and result.caution == ["a", "b"]
}

test "a group shows no noise if it's only off the line by its own earlier measurements' rounding" {
  records = measured("a", [(-1e6, -1e6), (0.0, 0.0), (1e6, 1e6)])
    + measured("b", [(1_000_000.1, 0.1), (1_000_000.2, 0.2), (1_000_000.4, 0.4)])
  expect totals_of(records).compare("a", "b").caution == ["a", "b"]
}

test "a group shows no noise if it's only off the line because another group's rounding tilts it" {
  // a's noise is unrelated to its earlier measurements, so the slope is 1.
  records = measured("a", [(100_000.1, 1000.1), (100_000.2, -1999.8), (100_000.3, 1000.3)])
    + measured("b", [(100_000.1, 0.1), (100_000.2, 0.2), (100_000.4, 0.4)])
  expect totals_of(records).compare("a", "b").caution == ["b"]
}

test "real noise in huge or tiny numbers still counts" {
  (origin, unit, expected) =
    each((1e12, 1.0, "2.3333 -1.1295 5.7962"), (0.0, 1e-20, "2.3333e-20 -1.1295e-20 5.7962e-20"))
  records = values("a", [1.0, 2.0, 4.0].map(y => origin + y * unit))
    + values("b", [3.0, 5.0, 6.0].map(y => origin + y * unit))
  result = totals_of(records).compare("a", "b")
  expect rounded(result.absolute) == expected and result.caution.is_empty()
}

test "by blocks, differences show no noise if they only vary by the larger group's rounding" {
  totals = totals_of(plots("a", [1000.1, 1000.2, 1000.4]) + plots("b", [0.1, 0.2, 0.4]))
  expect totals.compare_by_blocks("a", "b").caution == ["a", "b"]
  expect totals.compare_by_blocks("b", "a").caution == ["b", "a"]
}

test "by blocks, the correction is skipped if an unmeasured group is midway between two others" {
  records = plots("a", [6.0, 8.0, 10.0, 7.0], [5.2, 8.2, 9.2, 7.2])
    + plots("b", [8.0, 7.5, 12.5, 7.5])
    + plots("c", [5.0, 9.0, 9.5, 8.0], [6.2, 9.2, 10.2, 8.2])
  result = totals_of(records, [1, 1, 1]).compare_by_blocks("a", "b")
  expect result.correction == :skipped_no_variation
  expect rounded(result.absolute) == "1.125 -1.0659 3.3159" and result.caution.is_empty()
}
