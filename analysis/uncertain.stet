// Estimates that carry their errors with them.

import ../numerics/wide { Wide }

// `errors` has the standard error that comes from each of some independent sources, with a sign.
// Estimates that are used together have to list the same sources.
pub data Uncertain { value: Wide, errors: List<Wide> }

pub data Interval { value: Wide, low: Wide, high: Wide }

// Returns the values that are within `critical` standard errors of an estimate.
pub fn Interval.around(value: Wide, variance: Wide, critical: Wide) -> Interval {
  half_width = variance.sqrt().mul(critical)
  Interval { value, low: value.sub(half_width), high: value.add(half_width) }
}

pub fn Interval.holds_zero(self) -> Bool { @low.sign() <= 0 and @high.sign() >= 0 }

pub fn Uncertain.minus(self, other: Uncertain) -> Uncertain {
  errors = List.filled_by(@errors.size, source => @errors[source].sub(other.errors[source]))
  Uncertain { value: @value.sub(other.value), errors }
}

pub fn Uncertain.times(self, factor: Wide) -> Uncertain {
  Uncertain { value: @value.mul(factor), errors: @errors.map(error => error.mul(factor)) }
}

pub fn Uncertain.abs(self) -> Uncertain {
  if @value.sign() < 0 { @times(wide.one.neg()) } else { self }
}

pub fn Uncertain.variance(self) -> Wide { @covariance(self) }

pub fn Uncertain.covariance(self, other: Uncertain) -> Wide {
  var total = wide.zero
  for source, error in @errors { total = total.add(error.mul(other.errors[source])) }
  total
}

pub fn Uncertain.interval(self, critical: Wide) -> Interval {
  Interval.around(@value, @variance(), critical)
}
