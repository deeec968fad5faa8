// Builds experiments backward from their answer. They have no noise, so nothing hides any rounding.

import random
import uplift { Record }
import ./helpers { totals_of }

const strata: List<Text> = ["x", "y", "z"]

// Every stratum's size divides this.
const multiple = 360_360.0

// The strata's levels cancel out, and so does what the earlier measurement adds within each. So
// once they're corrected, a's ratio is exactly 0 and b's is exactly `effect`.
fn balanced(seed: Int, step: F64, slope: F64, effect: F64) -> List<Record> {
  var rng = random.new(seed), records = List<Record>()
  halves = strata.map(_ => rng.between(3, 7))
  is_even = rng.chance(0.5)
  for at, stratum in strata {
    level = step * F64(halves[(at + 1) % 3] - halves[(at + 2) % 3])
    half = List.filled_by(halves[at], i => F64(if i < 2 { i } else { rng.below(2) }))
    measured = half + half
    mean = multiple * measured.sum() / F64(measured.size)
    in_a = if is_even { half.size } else { rng.between(2, measured.size - 2) }
    for i, earlier in measured {
      (group, gain) = if i < in_a { ("a", 0.0) } else { ("b", effect) }
      numerator = level + slope * (multiple * earlier - mean) + gain
      records.push(Record { group, stratum, numerator, earlier })
    }
  }

  records
}

test "a ratio that's really 0 is reported as 0, and nothing is relative to it" (seed: Int) {
  (step, slope, effect) = (each(0.0, 1.0), each(0.0, -3.0), each(0.0, 1.0))
  result = totals_of(balanced(seed, step, slope, effect)).compare("a", "b")
  expect result.baseline.corrected_ratio == 0.0 and result.other.corrected_ratio == effect
  expect result.absolute.value == effect and result.relative is none
}
