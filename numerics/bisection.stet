// Finds where a test on floats stops passing.

// Returns a float from `least` up to just under `most`, which is the last to pass. The bounds are
// taken to pass and to fail. If the test changes its answer more than once, this finds one of those
// places, and a test that passes more floats never gives a lower one.
pub fn last_passing(least: F64, most: F64, passes: fn(F64) -> Bool) -> F64 {
  require 0.0 <= least <= most

  // Positive floats are in the same order as their bits.
  var low = least.bits(), high = most.bits()
  while high - low > 1 {
    decreases high - low

    middle = low + (high - low) / 2
    if passes(F64.from_bits(middle)) { low = middle } else { high = middle }
  }

  F64.from_bits(low)
}

pub fn next_above(x: F64) -> F64 { x.nextafter(F64.infinity()) }
