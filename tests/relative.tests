import random
import uplift { Estimate }
import ./helpers { is_within, rounded, totals_of, values }

fn relative(first: [F64], second: [F64]) -> Estimate? {
  totals_of(values("a", first) + values("b", second)).compare("a", "b").relative
}

test "against a baseline with no noise, the relative interval is the absolute one scaled" {
  // The difference is 2, with a standard error of 1 and one degree of freedom.
  found = relative([10.0, 10.0], [11.0, 13.0]) else panic("the baseline is 10")
  expect found.value == 0.2
  expect found.low.is_near(0.2 - 1.2706205, 1e-7) and found.high.is_near(0.2 + 1.2706205, 1e-7)
}

test "a noisy baseline makes the relative interval lopsided" {
  // The baseline is 20, give or take 12.706205, and the other group is exactly 30.
  found = relative([19.0, 21.0], [30.0, 30.0]) else panic("the baseline is above 7")
  expect found.value == 0.5
  expect found.low.is_near(30.0 / 32.706205 - 1.0, 1e-6)
  expect found.high.is_near(30.0 / 7.293795 - 1.0, 1e-6)
}

test "a rise from a negative baseline is still a rise" {
  found = relative([-19.0, -21.0], [-10.0, -10.0]) else panic("the baseline is below -7")
  expect found.value == 0.5
  expect found.low.is_near(1.0 - 10.0 / 7.293795, 1e-6)
  expect found.high.is_near(1.0 - 10.0 / 32.706205, 1e-6)
}

test "there's no relative difference from a baseline that might be 0" {
  baseline: List<F64> = each([0.0, 0.0, 0.0], [-1.0, 0.0, 1.0], [0.0, 0.0, 9.0])
  expect relative(baseline, [5.0, 6.0, 7.0]) is none
}

test "there's no relative difference from a baseline whose strata cancel out" {
  // Two thirds of the participants are in x, so the baseline is 2/3 * 1 - 1/3 * 2.
  first = values("a", [1.0, 1.0, 1.0], "x") + values("a", [-2.0, -2.0], "y")
  second = values("b", [2.0, 3.0, 4.0, 4.0, 4.0], "x") + values("b", [1.0, 2.0], "y")
  result = totals_of(first + second).compare("a", "b")
  expect result.relative is none and result.baseline.ratio == 0.0
}

test "the absolute and relative intervals agree on whether there's a difference" (
  first: [u8; 6],
  second: [u8; 4],
) {
  records = values("a", first.map(n => F64(n))) + values("b", second.map(n => F64(n)))
  result = totals_of(records).compare("a", "b")
  found = result.relative else return
  expect (found.low > 0.0) == (result.absolute.low > 0.0)
  expect (found.high < 0.0) == (result.absolute.high < 0.0)
}

test "noise in the baseline doesn't narrow the interval for a large fall" {
  (baseline, tolerance): (List<F64>, F64) =
    each((List.filled(6, 100.0), 0.00005), ([96.0, 98.0, 100.0, 100.0, 102.0, 104.0], 0.005))
  totals = totals_of(values("a", baseline) + values("b", [8.0, 10.0, 12.0]), [2, 1])
  result = totals.compare("a", "b")
  found = result.relative else panic("the baseline is 100")
  expect found.value == -0.9
  expect found.low.is_near(-0.9497, tolerance) and found.high.is_near(-0.8503, tolerance)
  if baseline[0] == 96.0 { expect rounded(result.absolute) == "-90 -94.045 -85.955" }
}

test "a baseline is told from 0 on its own degrees of freedom, however many the other group has" {
  // A pair has to be 12.706 standard errors from 0.
  others = List.filled_by(20, at => 10.0 * F64(at))
  expect relative([11.7, 13.7], others) is none
  expect relative([11.8, 13.8], others) is some(found) and found.high > 100.0
}

// Here the degrees of freedom go from 1 to nearly 20 within an interval, and the fractions that
// can't be told from the difference have gaps in them.
test "with a pair against many, the two intervals agree, and grow with the confidence" {
  set_time_limit(120s)
  (baseline, other) = each(("a", "b"), ("b", "a"))
  for seed in 0..300 {
    var rng = random.new(seed)
    (level, spread) = (30.0 * rng.float(), 15.0 * rng.float())
    many = List.filled_by(20, _ => 15.0 + spread * rng.normal())
    totals = totals_of(values("a", many) + values("b", [level - 1.0, level + 1.0]))
    var wider: Estimate? = none
    for percent in reverse 80..=99 {
      result = totals.compare(baseline, other, F64(percent) / 100.0)
      if wider is some(outer) {
        expect result.relative is some(inner) and is_within(inner, outer)
      }

      wider = result.relative
      found = result.relative else continue
      expect (found.low > 0.0) == (result.absolute.low > 0.0)
      expect (found.high < 0.0) == (result.absolute.high < 0.0)
    }
  }
}

test "the relative interval agrees with an absolute one that only just reaches 0" {
  totals = totals_of(values("a", [96.0, 98.0, 102.0, 105.0]) + values("b", [80.0, 90.0, 97.0]))
  var least = 0.5, most = 0.99
  for _ in 0..60 {
    middle = (least + most) / 2.0
    result = totals.compare("a", "b", middle)
    expect result.relative is some(found) and (found.high < 0.0) == (result.absolute.high < 0.0)
    if result.absolute.high < 0.0 { least = middle } else { most = middle }
  }

  expect most - least < 1e-15 and 0.5 < least < 0.98
}
