// Decides whether a group shows no noise, or too little for the intervals to be trusted.

import ../numerics/residue { without_residue }
import ../numerics/wide { Wide }

pub data Noise {
  // An estimate's variance, without the slope's own error.
  variance: Wide,
  // Whether all of the variation that it was worked out from is within the margin.
  is_within_margin: Bool,
}

pub fn shows_no_noise(noise: Noise) -> Bool { noise.variance.is_zero() or noise.is_within_margin }

// Which of two compared groups may show too little noise.
pub data Caution { baseline: Bool, other: Bool }

pub const on_both = Caution { baseline: true, other: true }

// Takes each group's noise, and its number of nonblank participants.
pub fn Caution.new(
  baseline: Noise,
  baseline_count: Int,
  other: Noise,
  other_count: Int,
) -> Caution {
  Caution {
    baseline: is_too_quiet(baseline, baseline_count, other, other_count),
    other: is_too_quiet(other, other_count, baseline, baseline_count),
  }
}

pub fn Caution.union(self, more: Caution) -> Caution {
  Caution { baseline: @baseline or more.baseline, other: @other or more.other }
}

// Takes the groups' names, and returns those that are cautioned.
pub fn Caution.names(self, baseline: Str, other: Str) -> List<Text> {
  var names = List<Text>()
  if @baseline { names.push(baseline) }
  if @other { names.push(other) }
  names
}

// Whether a group may show too little noise for its comparison with a rival to be trusted. That's
// if it shows none, or if the variance of their difference would more than double, were each
// group's participants as noisy as the other's.
fn is_too_quiet(own: Noise, own_count: Int, rival: Noise, rival_count: Int) -> Bool {
  if shows_no_noise(own) { return true }
  if own_count >= rival_count { return false }

  // Both sides are multiplied by both sizes, so that nothing is divided.
  (own_size, rival_size) = (wide.of_int(own_count), wide.of_int(rival_count))
  swapped = own.variance.mul(own_size.squared()).add(rival.variance.mul(rival_size.squared()))
  doubled = own.variance.add(rival.variance).mul(wide.of_int(2)).mul(own_size).mul(rival_size)
  without_residue(swapped.sub(doubled), doubled).sign() > 0
}

// Claims about the caution are written in these terms.

pub spec type Side = baseline | other

pub spec fn Caution.has(self, side: Side) -> Bool {
  if side is :baseline { @baseline } else { @other }
}
