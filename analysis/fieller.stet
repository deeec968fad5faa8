// Fieller's interval for a difference as a fraction of the baseline's size. It holds a fraction f
// if the remainder, difference - f * |baseline|, can't be told from 0 by Student's t test.
//
// There are two ways to find its ends. By blocks, every remainder has the same degrees of freedom,
// so the ends are the roots of a quadratic. In `compare`, the baseline's noise has less of a part
// in a remainder the nearer the other group would be to 0. So each f has its own degrees of
// freedom, and the ends have to be searched for.
//
// Both take the difference's own critical value. They return none if the baseline can't be told
// from 0, since the fraction could then be of any size.

import ../numerics/bisection
import ../numerics/tails
import ../numerics/wide { Wide }
import ./satterthwaite { InFloats, Satterthwaite }
import ./uncertain { Interval, Uncertain }

// This is the one that `compare_by_blocks` uses.
pub fn by_formula(difference: Uncertain, baseline: Uncertain, critical: Wide) -> Interval? {
  size = baseline.abs()
  reach = critical.squared()
  clearance = size.value.squared().sub(reach.mul(size.variance()))
  if clearance.sign() <= 0 { return none }

  // The ends are at value + u, where clearance * u^2 + 2 * skew * u = reach * the remainder's
  // variance.
  value = difference.value.div(size.value)
  remainder = difference.minus(size.times(value))
  skew = reach.mul(remainder.covariance(size))
  root = skew.squared().add(clearance.mul(reach).mul(remainder.variance())).sqrt()
  Interval {
    value,
    low: value.sub(root.add(skew).div(clearance)),
    high: value.add(root.sub(skew).div(clearance)),
  }
}

// This is the one that `compare` uses. The baseline has to be told from 0 on both the difference's
// degrees of freedom and its own, since without the second the interval would have no end.
pub fn by_search(
  difference: Uncertain,
  baseline: Uncertain,
  critical: Wide,
  freedom: Satterthwaite,
  confidence: F64,
) -> Interval? {
  if baseline.interval(critical).holds_zero() { return none }
  size = baseline.abs()
  value = difference.value.div(size.value)
  remainder = difference.minus(size.times(value))
  remainder_error = remainder.variance().sqrt()
  if remainder_error.is_zero() { return Interval { value, low: value, high: value } }

  // Both estimates are scaled to about 1, so that floats will do for the search.
  scale = size.value.max(size.variance().sqrt())
  step = remainder_error.div(scale)
  above = RemainderTest {
    remainder_errors: remainder.errors.map(error => error.div(remainder_error).to_float_or_max()),
    baseline_size: size.value.div(scale).to_float_or_max(),
    baseline_errors: size.errors.map(error => error.div(scale).to_float_or_max()),
    freedom: freedom.in_floats(),
    confidence,
  }

  if above.holds(furthest) { return none }
  holds_zero = difference.interval(critical).holds_zero()
  down = above.mirrored().steps_to_end(value.div(step), holds_zero)
  up = above.steps_to_end(value.neg().div(step), holds_zero)
  Interval {
    value,
    low: value.sub(step.mul(wide.of_float(down))),
    high: value.add(step.mul(wide.of_float(up))),
  }
}

// The t test of the fractions on one side of the estimate. At the estimate the remainder is 0, and
// each step from there takes the baseline off it once more. So after x steps, it has a size of
// x * baseline_size, and errors of remainder_errors - x * baseline_errors.
data RemainderTest {
  remainder_errors: List<F64>,
  baseline_size: F64,
  baseline_errors: List<F64>,
  freedom: InFloats,
  confidence: F64,
}

// This many steps out, the test is just of whether the baseline can be told from 0.
const furthest = 1e40

// Returns the test of the fractions on the other side.
fn RemainderTest.mirrored(self) -> RemainderTest {
  RemainderTest { ..self, baseline_errors: @baseline_errors.map(error => -error) }
}

// Whether the interval holds the fraction that's this many steps from the estimate.
fn RemainderTest.holds(self, steps: F64) -> Bool {
  parts = List.filled_by(@remainder_errors.size, source => {
    (@remainder_errors[source] - steps * @baseline_errors[source]).powi(2)
  })

  variance = parts.sum()
  if variance == 0.0 { return false }
  t = steps * @baseline_size / variance.sqrt()
  tails.is_within_t(t, @confidence, @freedom.degrees(parts, variance))
}

// With few degrees of freedom, the fractions that are held can have a gap in them. So the search
// keeps to the side of 0 that the absolute interval gives, and the two always agree.
fn RemainderTest.steps_to_end(self, steps_to_zero: Wide, holds_zero: Bool) -> F64 {
  var least = 0.0, most = furthest
  if steps_to_zero.sign() > 0 {
    // A 0 that's too far for a float is past the furthest step anyway.
    zero = steps_to_zero.to_float_or_max()
    if holds_zero { least = min(bisection.next_above(zero), most) } else { most = min(zero, most) }
  }

  bisection.last_passing(least, most, steps => @holds(steps))
}
