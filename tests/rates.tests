// Counts how often intervals hold the truth, in experiments whose true answer is known.

import uplift { Comparison, Estimate }

pub fn holds(estimate: Estimate, truth: F64) -> Bool { estimate.low <= truth <= estimate.high }

// Each rate is a fraction of all the results.
pub data Rates {
  // The absolute interval holds the truth, there's a caution, or neither is so.
  held: F64,
  cautioned: F64,
  missed_silently: F64,
  // There's a relative interval, and there's one that holds the truth.
  given_relative: F64,
  held_relative: F64,
}

// Returns the fraction of the relative intervals that were given which hold the truth.
pub fn Rates.held_if_given(self) -> F64 { @held_relative / @given_relative }

pub type Tally {
  pub readonly results: F64 = 0.0,
  held: F64 = 0.0,
  cautioned: F64 = 0.0,
  missed_silently: F64 = 0.0,
  given_relative: F64 = 0.0,
  held_relative: F64 = 0.0,
}

pub fn Tally.new() -> Tally { Tally {} }

// Takes the true differences. A result that wasn't drawn at random has its chance as its weight.
pub fn Tally.add(
  edit self,
  result: Comparison,
  absolute: F64 = 0.0,
  relative: F64 = 0.0,
  weight: F64 = 1.0,
) {
  (is_held, is_cautioned) = (holds(result.absolute, absolute), not result.caution.is_empty())
  @results += weight
  if is_held { @held += weight }
  if is_cautioned { @cautioned += weight }
  if not is_held and not is_cautioned { @missed_silently += weight }
  found = result.relative else return
  @given_relative += weight
  if holds(found, relative) { @held_relative += weight }
}

pub fn Tally.rates(self) -> Rates {
  Rates {
    held: @held / @results,
    cautioned: @cautioned / @results,
    missed_silently: @missed_silently / @results,
    given_relative: @given_relative / @results,
    held_relative: @held_relative / @results,
  }
}
