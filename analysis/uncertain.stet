// Estimates that carry their errors with them.

import ../numerics/wide { Wide }

// `errors` has the standard error that comes from each of some independent sources, with a sign.
// Estimates that are used together have to list the same sources.
pub data Uncertain { value: Wide, errors: List<Wide> }

pub data Interval { value: Wide, low: Wide, high: Wide }

// Returns the values that are within `critical` standard errors of an estimate.
pub fn Interval.around(value: Wide, variance: Wide, critical: Wide) -> Interval {
  half_width = variance.sqrt().mul(critical)
  Interval { value, low: value.sub(half_width), high: value.add(half_width) }
}

pub fn Interval.holds_zero(self) -> Bool { @low.sign() <= 0 and @high.sign() >= 0 }

pub fn Uncertain.minus(self, other: Uncertain) -> Uncertain {
  errors = List.filled_by(@errors.size, source => @errors[source].sub(other.errors[source]))
  Uncertain { value: @value.sub(other.value), errors }
}

pub fn Uncertain.times(self, factor: Wide) -> Uncertain {
  Uncertain { value: @value.mul(factor), errors: @errors.map(error => error.mul(factor)) }
}

pub fn Uncertain.variance(self) -> Wide { @covariance(self) }

fn Uncertain.covariance(self, other: Uncertain) -> Wide {
  var total = wide.zero
  for source, error in @errors { total = total.add(error.mul(other.errors[source])) }
  total
}

// Returns Fieller's interval for this estimate as a fraction of the size of `base`. That's every f
// for which self - f * |base| is within `critical` standard errors of 0. Returns none if the base's
// own interval includes 0, since the fraction could then be of any size.
pub fn Uncertain.relative_to(self, base: Uncertain, critical: Wide) -> Interval? {
  size = base.times(wide.of_int(base.value.sign()))
  reach = critical.squared()
  clearance = size.value.squared().sub(reach.mul(size.variance()))
  if clearance.sign() <= 0 { return none }

  // The ends are at value + u, where clearance * u^2 + 2 * skew * u = reach * the variance of rest.
  value = @value.div(size.value)
  rest = @minus(size.times(value))
  skew = reach.mul(rest.covariance(size))
  root = skew.squared().add(clearance.mul(reach).mul(rest.variance())).sqrt()
  Interval {
    value,
    low: value.sub(root.add(skew).div(clearance)),
    high: value.add(root.sub(skew).div(clearance)),
  }
}
