// The tails of Student's t and the binomial distribution, which both come from the incomplete beta
// function, and of a product of p-values.

import math { tau }
import ./bisection

// The largest critical t is about 6e15, for one degree of freedom and the last float below 1.
const t_limit = 1e16

// Returns the t for which Student's distribution has this probability between -t and t.
pub fn critical_t(confidence: F64, degrees_of_freedom: F64) -> F64 {
  require 0.0 < confidence < 1.0, degrees_of_freedom >= 1.0

  last = bisection.last_passing(0.0, t_limit, t => is_within_t(t, confidence, degrees_of_freedom))
  bisection.next_above(last)
}

// Whether t is under that critical value.
pub fn is_within_t(t: F64, confidence: F64, degrees_of_freedom: F64) -> Bool {
  t < t_limit and t_tails(t, degrees_of_freedom) > 1.0 - confidence
}

// Returns the probability of at least `hits` hits, in `hits + misses` tries at the given odds.
pub fn binomial_tail(hits: F64, misses: F64, odds_for: F64, odds_against: F64) -> F64 {
  if hits == 0.0 { 1.0 } else { incomplete_beta(hits, misses + 1.0, odds_for, odds_against) }
}

// Returns the probability that as many uniform numbers have a product this small, which is Fisher's
// way to combine tests. It's worked out in logarithms, since a product of hundreds underflows.
pub fn product_tail(p_values: [F64]) -> F64 {
  if p_values.has(0.0) { return 0.0 }
  surprise = -p_values.sum(p => p.ln())
  var log_term = -surprise, total = 0.0
  for count in 1..=p_values.size {
    total += log_term.exp()
    log_term += (surprise / F64(count)).ln()
  }

  total
}

fn t_tails(t: F64, degrees_of_freedom: F64) -> F64 {
  incomplete_beta(degrees_of_freedom / 2.0, 0.5, degrees_of_freedom, t * t)
}

// The regularized incomplete beta function I(x; a, b). It takes x as odds, so that 1 - x keeps its
// digits when x is near 1.
fn incomplete_beta(a: F64, b: F64, odds_for: F64, odds_against: F64) -> F64 {
  x = odds_for / (odds_for + odds_against)
  y = odds_against / (odds_for + odds_against)

  // The continued fraction only converges quickly on the low side of the mean.
  if x * (b + 1.0) < y * (a + 1.0) {
    beta_front(a, b, x, y) / beta_fraction(a, b, x, y)
  } else {
    1.0 - beta_front(b, a, y, x) / beta_fraction(b, a, y, x)
  }
}

// Returns x^a * y^b / Beta(a, b). This is Loader's form (2000), since the usual difference of log
// gammas has no correct digits left when a and b are near 2^53.
fn beta_front(a: F64, b: F64, x: F64, y: F64) -> F64 {
  n = a + b
  stirling = stirling_error(n) - stirling_error(a) - stirling_error(b)
  (a * b / (tau * n)).sqrt() * (stirling - deviance(a, n * x) - deviance(b, n * y)).exp()
}

// Returns ln(Gamma(z)) minus Stirling's approximation to it.
fn stirling_error(z: F64) -> F64 {
  if z < 20.0 {
    return z.ln_gamma() - ((z - 0.5) * z.ln() - z + 0.5 * F64(tau).ln())
  }

  w = 1.0 / (z * z)
  (1.0 / 12.0 - w * (1.0 / 360.0 - w * (1.0 / 1260.0 - w / 1680.0))) / z
}

// Returns seen * ln(seen / expected) + expected - seen.
fn deviance(seen: F64, expected: F64) -> F64 {
  gap = (expected - seen) / seen
  seen * (gap - if gap.abs() < 0.5 { gap.log1p() } else { (expected / seen).ln() })
}

// The slowest case, at the mean of 2^54 tries, takes about a million terms.
const max_terms = 100_000_000

// DiDonato and Morris's continued fraction (1992), evaluated by Lentz's method.
fn beta_fraction(a: F64, b: F64, x: F64, y: F64) -> F64 {
  offset = a * y - b * x + 1.0
  var value = a * offset / (a + 1.0), upper = value, lower = 0.0
  for term in 1..max_terms {
    m = F64(term)
    span = a + 2.0 * m - 1.0
    shared = m * (b - m) * x / span
    top = shared * (a + m - 1.0) * (a + b + m - 1.0) * x / span
    bottom = m + shared + (a + m) * (offset + m * (1.0 + y)) / (span + 2.0)
    upper = bottom + top / upper
    lower = 1.0 / (bottom + top * lower)
    value *= upper * lower
    if (upper * lower - 1.0).abs() <= 2.0 * F64.epsilon() { return value }
  }

  panic("the continued fraction converges")
}
