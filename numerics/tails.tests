import math { pi }

fn is_close(a: F64, b: F64, tolerance: F64) -> Bool { a.is_near(b, tolerance * b.abs()) }

test "critical values match the printed tables" {
  (confidence, degrees, printed) = each(
    (0.95, 1.0, 12.706205),
    (0.95, 5.0, 2.570582),
    (0.95, 10.0, 2.228139),
    (0.99, 10.0, 3.169273),
    (0.90, 30.0, 1.697261),
    (0.95, 120.0, 1.979930),
  )

  expect critical_t(confidence, degrees).is_near(printed, 1e-6)
}

test "critical values match the closed forms for one and two degrees of freedom" {
  level = each(0.01, 0.5, 0.8, 0.95, 0.999999, 1.0 - F64.epsilon() / 2.0)
  expect is_close(critical_t(level, 1.0), 1.0 / ((1.0 - level) * pi / 2.0).tan(), 1e-12)
  expect is_close(
    critical_t(level, 2.0),
    level * (2.0 / (1.0 - level) / (1.0 + level)).sqrt(),
    1e-12,
  )
}

test "the area under the density agrees, for fractional degrees of freedom" {
  degrees = each(1.3, 3.7, 39.5, 41.2, 250.9)
  level = each(0.5, 0.95)
  steps = 20_000
  width = critical_t(level, degrees) / F64(steps)
  peak = ((degrees + 1.0) / 2.0).gamma() / (degrees / 2.0).gamma() / (degrees * pi).sqrt()
  var area = 0.0
  for step in 0..steps {
    t = (F64(step) + 0.5) * width
    area += 2.0 * width * peak * (1.0 + t * t / degrees).pow(-(degrees + 1.0) / 2.0)
  }

  expect area.is_near(level, 1e-8)
}

test "with very many degrees of freedom, t is normal" {
  t = critical_t(each(0.5, 0.95, 0.9999), each(1e13, 2e16))
  expect is_close(t_tails(t, 1e13), (t / 2.0.sqrt()).erfc(), 1e-10)
  expect is_close(critical_t(0.95, 2e16), 1.959963984540054, 1e-12)
}

test "a binomial tail is the sum of its terms" {
  tries = each(1, 2, 7, 40, 100)
  (odds_for, odds_against) = each((1.0, 1.0), (1.0, 9.0), (999.0, 1.0))
  var term = (odds_for / (odds_for + odds_against)).powi(tries), tail = 0.0
  for hits in reverse 0..=tries {
    tail += term
    expect is_close(
      binomial_tail(F64(hits), F64(tries - hits), odds_for, odds_against),
      tail,
      1e-11,
    )
    term *= F64(hits) / F64(tries - hits + 1) * odds_against / odds_for
  }
}

test "with very many tries, a binomial tail is normal" {
  tries = 1.0.ldexp(54)
  z = each(-3.0, 0.0, 0.5, 3.0, 6.0)
  excess = z * tries.sqrt() / 2.0
  tail = binomial_tail(tries / 2.0 + excess, tries / 2.0 - excess, 1.0, 1.0)
  expect is_close(tail, (z / 2.0.sqrt()).erfc() / 2.0, 1e-6)
}

type Count = Int where 0 <= it <= 1 << 53
type Odds = u32 where it > 0

test "a tail and the rest add up to 1" (hits: Count, misses: Count, odds_for: Odds, against: Odds) {
  if misses == 0 or hits == 1 << 53 { return }
  at_most = binomial_tail(F64(misses), F64(hits), F64(against), F64(odds_for))
  more = binomial_tail(F64(hits + 1), F64(misses - 1), F64(odds_for), F64(against))
  expect 0.0 <= at_most <= 1.0 and (at_most + more).is_near(1.0, 1e-6)
}

test "a product of p-values has the tail of chi-squared" {
  // The printed 5% points, for twice as many degrees of freedom as there are p-values.
  (count, printed) = each((1, 5.991465), (2, 9.487729), (10, 31.410433), (50, 124.342113))
  expect product_tail(List.filled(count, (-printed / F64(2 * count)).exp())).is_near(0.05, 1e-7)
}

test "the tail of a product of p-values is exact at its ends, and doesn't underflow for thousands" {
  expect product_tail([1.0, 1.0, 1.0]) == 1.0 and product_tail([1.0, 0.0, 0.5]) == 0.0
  expect product_tail(List.filled(5000, (-1.0).exp())).is_near(0.498, 0.001)
}
