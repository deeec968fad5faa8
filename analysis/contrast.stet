// What a fit says about two groups. Both comparisons are read off one of these.

import ../numerics/bisection
import ../numerics/tails
import ../numerics/wide { Wide }
import ./caution { Caution }
import ./satterthwaite { InFloats, Satterthwaite }
import ./uncertain { Interval, Uncertain }

pub data Contrast {
  baseline: Uncertain,
  // No interval needs the errors of the other group's ratio.
  other: Wide,
  difference: Uncertain,
  // The difference's variance. It's kept since, by blocks, working it out takes a pass over them.
  variance: Wide,
  freedom: Freedom,
  // Whether the difference shows no noise, so that a correction would have none to remove.
  shows_no_noise: Bool,
  caution: Caution,
}

// The degrees of freedom of the estimates, and of any weighted sum of them.
pub type Freedom =
  // By blocks, they all have the same number.
  | fixed(Wide)
  // In `compare`, each has its own, which goes by where its noise comes from.
  | varying(Satterthwaite)

// Returns how many standard errors the difference's interval has to reach.
pub fn Contrast.critical_value(self, confidence: F64) -> Wide {
  degrees = match @freedom {
    :fixed(fixed) => fixed.to_float() else panic("there are fewer degrees of freedom than blocks")
    :varying(varying) => {
      // With no noise, an interval is a point however far it reaches.
      if @variance.is_zero() { return wide.zero }
      varying.degrees(@difference.errors.map(error => error.squared()), @variance)
    }
  }

  wide.of_float(tails.critical_t(confidence, degrees))
}

pub fn Contrast.absolute(self, critical: Wide) -> Interval {
  Interval.around(@difference.value, @variance, critical)
}

// Returns Fieller's interval for the difference as a fraction of the baseline's size, or none if
// the baseline can't be told from 0. It takes the difference's own critical value.
pub fn Contrast.relative(self, confidence: F64, critical: Wide) -> Interval? {
  match @freedom {
    :fixed(_) => @difference.relative_to(@baseline, critical)
    :varying(varying) => @search_relative(varying, confidence, critical)
  }
}

// A fraction f is held if difference - f * |baseline| can't be told from 0. The baseline's noise
// has less of a part in that the nearer the other group would be to 0, so each f has its own
// degrees of freedom, and the ends have to be searched for.
fn Contrast.search_relative(
  self,
  freedom: Satterthwaite,
  confidence: F64,
  critical: Wide,
) -> Interval? {
  if Interval.around(@baseline.value, @baseline.variance(), critical).holds_zero() { return none }
  size = @baseline.times(wide.of_int(@baseline.value.sign()))
  value = @difference.value.div(size.value)
  rest = @difference.minus(size.times(value))
  rest_error = rest.variance().sqrt()
  if rest_error.is_zero() { return Interval { value, low: value, high: value } }

  // Both estimates are scaled to about 1, so that floats will do for the search.
  scale = size.value.max(size.variance().sqrt())
  step = rest_error.div(scale)
  path = Path {
    start: rest.errors.map(error => error.div(rest_error).to_float_or_max()),
    drift: size.errors.map(error => error.div(scale).to_float_or_max()),
    pace: size.value.div(scale).to_float_or_max(),
    freedom: freedom.in_floats(),
    confidence,
  }

  if path.holds(furthest) { return none }
  holds_zero = @absolute(critical).holds_zero()
  down = path.reversed().end(value.div(step), holds_zero)
  up = path.end(value.neg().div(step), holds_zero)
  Interval {
    value,
    low: value.sub(step.mul(wide.of_float(down))),
    high: value.add(step.mul(wide.of_float(up))),
  }
}

// The fractions on one side of the estimate. After x steps, what has to be told from 0 has a size
// of x * pace, and errors of start - x * drift.
data Path { start: List<F64>, drift: List<F64>, pace: F64, freedom: InFloats, confidence: F64 }

// This many steps out, the test is just of whether the baseline can be told from 0.
const furthest = 1e40

fn Path.reversed(self) -> Path { Path { ..self, drift: @drift.map(error => -error) } }

fn Path.holds(self, steps: F64) -> Bool {
  parts = List.filled_by(@start.size, at => (@start[at] - steps * @drift[at]).powi(2))
  variance = parts.sum()
  if variance == 0.0 { return false }
  tails.is_within_t(steps * @pace / variance.sqrt(), @confidence, @freedom.degrees(parts, variance))
}

// Returns how many steps away the interval ends. With few degrees of freedom, the fractions that
// are held can have a gap in them. So the search keeps to the side of 0 that the absolute interval
// gives, and the two always agree.
fn Path.end(self, steps_to_zero: Wide, holds_zero: Bool) -> F64 {
  var least = 0.0, most = furthest
  if steps_to_zero.sign() > 0 {
    zero = steps_to_zero.to_float_or_max()
    if holds_zero { least = min(bisection.next_above(zero), most) } else { most = min(zero, most) }
  }

  bisection.last_passing(least, most, steps => @holds(steps))
}
