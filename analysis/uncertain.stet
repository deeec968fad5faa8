// Estimates that carry their errors with them.

import ../numerics/wide { Wide }

// `errors` has the standard error that comes from each of some independent sources, with a sign.
// Estimates that are used together have to list the same sources.
pub data Uncertain { value: Wide, errors: List<Wide> }

pub data Interval { value: Wide, low: Wide, high: Wide }

pub fn Uncertain.minus(self, other: Uncertain) -> Uncertain {
  errors = List.filled_by(@errors.size, source => @errors[source].sub(other.errors[source]))
  Uncertain { value: @value.sub(other.value), errors }
}

pub fn Uncertain.variance(self) -> Wide { wide.sum(@errors, error => error.squared()) }

// Returns the values that are within `critical` standard errors.
pub fn Uncertain.interval(self, critical: Wide) -> Interval {
  margin = @variance().sqrt().mul(critical)
  Interval { value: @value, low: @value.sub(margin), high: @value.add(margin) }
}
