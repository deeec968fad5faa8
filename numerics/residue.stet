// Tells a sum from the rounding in the package's own arithmetic. That's far finer than the rounding
// in the user's numbers, which analysis/margin.stet allows for.

import ./wide { Wide }

// Quotients are rounded, so terms that cancel this closely may really add up to 0.
const resolution = wide.of_float(1.0.ldexp(28 - wide.precision))

// Returns 0 for a sum that may be nothing but its terms' rounding. If there's no noise to hide
// that, as when the earlier measurement predicts the outcome perfectly, it would pass for a real
// value.
pub fn without_residue(sum: Wide, gross: Wide) -> Wide {
  if sum.abs().is_less(gross.mul(resolution)) { wide.zero } else { sum }
}
