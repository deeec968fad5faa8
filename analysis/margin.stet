// Tells variation from the rounding in the user's own numbers.
//
// A float is up to one part in 10^16 from the decimal that it stands for, and further if it was
// worked out from others. Nothing can tell that from real variation that's as slight, so both count
// as none. Sizes are passed around as squares, so that no roots are taken.

import ../numerics/wide { Wide }

const margin = wide.of_float(1e-14)
const margin_squared = margin.squared()

// Takes the squares of some variation, and those of the numbers that it comes from.
pub fn is_within(variation: Wide, source: Wide) -> Bool {
  not source.mul(margin_squared).is_less(variation)
}
