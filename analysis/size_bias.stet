// A total over a total leans toward the participants with large denominators, and leans further the
// more participants it has. So if those have different ratios from the rest, a group with more in
// each block differs from one with fewer, even when the treatment does nothing. More blocks narrow
// the interval but don't shrink that bias. This finds it, so that it can be cautioned.

import ../numerics/tails
import ../numerics/wide { Wide }
import ./cell { Moments, Variable }

// Returns c, where the ratio of n participants like these is expected to be c/n below the ratio of
// very many. It's Cochran's first-order bias, and it's 0 for plain averages.
pub fn lean_of(group: Moments) -> Wide {
  (numerator, denominator) = (Variable.numerator.alone(), Variable.denominator.alone())
  (top, bottom) = (group.total(numerator), group.total(denominator))
  if group.nonblank_count() < 2 or bottom.is_zero() { return wide.zero }
  residual = numerator.times(bottom).minus(denominator.times(top))
  count = wide.of_int(group.nonblank_count())
  group.product_total(residual, denominator)
    .mul(count.squared())
    .div(count.sub(wide.one).mul(bottom).mul(bottom.squared()))
}

// A bias has to be told from 0 with this confidence, so that sound results are seldom cautioned.
const confidence = 0.99

// A bias of this many standard errors makes a 95% interval miss 6 times in 100.
const harmless = wide.of_float(0.3)

// Takes the bias of the difference in each of two or more blocks, and the variance of its mean.
pub fn is_harmful(biases: [Wide], variance: Wide) -> Bool {
  count = wide.of_int(biases.size)
  total = wide.sum(biases, bias => bias)
  if not variance.mul(harmless.mul(count).squared()).is_less(total.squared()) { return false }

  // This is Student's test, with both sides multiplied out.
  scatter = wide.sum(biases, bias => bias.squared()).mul(count).sub(total.squared())
  critical = wide.of_float(tails.critical_t(confidence, F64(biases.size - 1)))
  scatter.mul(critical.squared()).is_less(total.squared().mul(count.sub(wide.one)))
}
