// Measures where 95% intervals stop holding the truth 95% of the time. The groups never really
// differ here. README.md quotes these rates, so if one changes, even for the better, change it
// there.

import random { Rng }
import uplift { Estimate, Record, Totals }
import ./helpers { planned, totals_of, values }

fn holds_zero(estimate: Estimate) -> Bool { estimate.low <= 0.0 <= estimate.high }

// Returns totals with this many copies of one participant.
fn copies(group: Str, numerator: F64, count: Int) -> Totals {
  var totals = planned([1, 1])
  for bit in reverse 0..16 {
    totals.merge(copy totals)
    if (count >> bit) % 2 == 1 { totals.add(Record { group, numerator }) }
  }

  totals
}

fn shoppers(group: Str, size: Int, buyers: Int) -> Totals {
  var totals = copies(group, 1.0, buyers)
  totals.merge(copies(group, 0.0, size - buyers))
  totals
}

// Returns the likely ways for a group to turn out if each shopper buys with a chance of 2%, along
// with their probabilities.
fn outcomes(group: Str, size: Int) -> List<(F64, Totals)> {
  var found = List<(F64, Totals)>(), chance = 0.98.powi(size)
  for buyers in 0..size {
    if chance > 1e-5 { found.push((chance, shoppers(group, size, buyers))) }
    chance *= F64(size - buyers) / F64(buyers + 1) * 0.02 / 0.98
  }

  found
}

test "with rare purchases and an uneven split, the small group needs tens of buyers" {
  set_time_limit(120s)
  (large, small, rate) =
    each((1000, 1000, 0.95), (1900, 100, 0.865), (9500, 500, 0.93), (28_500, 1500, 0.945))
  var held = 0.0
  seconds = outcomes("b", small)
  for (first_chance, first) in outcomes("a", large) {
    for (second_chance, second) in seconds {
      var totals = copy first
      totals.merge(second)
      if holds_zero(totals.compare("a", "b").absolute) { held += first_chance * second_chance }
    }
  }

  expect held.is_near(rate, 0.005)
}

// Over this many runs, a rate of 0.9 is measured with a standard error of 0.005.
const runs = 4000

// `draw` gives a participant's numerator and denominator.
fn rate_held(first: Int, second: Int, draw: fn(edit Rng) -> (F64, F64)) -> F64 {
  var rng = random.new(2027), held = 0
  for _ in 0..runs {
    var totals = planned([u32(first), u32(second)])
    for at in 0..first + second {
      (numerator, denominator) = draw(edit rng)
      totals.add(Record { group: if at < first { "a" } else { "b" }, numerator, denominator })
    }

    if holds_zero(totals.compare("a", "b").absolute) { held += 1 }
  }

  F64(held) / F64(runs)
}

fn harvest_and_area(edit rng: Rng, sigma: F64) -> (F64, F64) {
  area = (sigma * rng.normal()).exp()
  (area * (40.0 + 4.0 * rng.normal()), area)
}

test "plots of very different areas fall a little short" {
  set_time_limit(120s)
  (sigma, plots, rate) = each((0.3, 6, 0.95), (0.8, 6, 0.95), (0.8, 20, 0.93), (0.8, 100, 0.945))
  expect rate_held(plots, plots, (edit rng) => harvest_and_area(edit rng, sigma))
    .is_near(rate, 0.012)
}

test "their intervals are too wide if a large plot's harvest is no noisier than a small one's" {
  set_time_limit(120s)
  rate = rate_held(6, 6, (edit rng) => {
    area = (0.8 * rng.normal()).exp()
    (40.0 * area + 4.0 * rng.normal(), area)
  })

  expect rate.is_near(0.985, 0.006)
}

test "the small group needs many participants, if a few spend far more than the rest" {
  set_time_limit(120s)
  expect rate_held(380, 20, (edit rng) => ((1.5 * rng.normal()).exp(), 1.0)).is_near(0.82, 0.015)
}

test "a group with no buyers seems to have no noise" {
  var totals = shoppers("a", 1900, 38)
  totals.merge(shoppers("b", 100, 0))
  result = totals.compare("a", "b")
  expect not holds_zero(result.absolute)
  expect result.relative == Estimate { value: -1.0, low: -1.0, high: -1.0 }
}

test "a small group that has nobody from a rare stratum is compared as if it did" {
  usual = List.filled_by(100, i => F64(9 + i % 3))
  var records = values("a", List.filled(18, 1000.0), "wholesale") + values("b", usual, "retail")
  for _ in 0..9 { records += values("a", usual, "retail") }
  result = totals_of(records, [9, 1]).compare("a", "b")
  expect result.pooled_strata == ["retail", "wholesale"] and result.warning is none
  expect not holds_zero(result.absolute)
}

test "one lost plot pools all of a trial's blocks, and the interval takes in their differences" {
  var records = List<Record>()
  blocks = List.filled_by(10, at => "block {at}")
  for at, block in blocks {
    harvests = [10.0 * F64(at), 10.0 * F64(at) + 1.5]
    records += values("a", harvests, block) + values("b", harvests, block)
  }

  whole = totals_of(records).compare("a", "b")
  short = totals_of(records[1..]).compare("a", "b")
  expect short.pooled_strata.size == 10
  expect short.standard_error > 25.0 * whole.standard_error
}
