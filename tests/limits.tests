// Measures where 95% intervals stop holding the truth 95% of the time, and how much of that the
// caution catches. The true difference is always 0. METHODS.md quotes these rates, so if one
// changes, even for the better, change it there.

import random { Rng }
import uplift { Estimate, Record, Totals }
import ./helpers { planned, totals_of, values }
import ./rates { Rates, Tally, holds }

fn is_near(found: Rates, held: F64, cautioned: F64, missed_silently: F64, tolerance: F64) -> Bool {
  found.held.is_near(held, tolerance)
    and found.cautioned.is_near(cautioned, tolerance)
    and found.missed_silently.is_near(missed_silently, tolerance)
}

// Returns totals with this many copies of one participant.
fn copies(group: Str, numerator: F64, count: Int) -> Totals {
  var totals = planned([1, 1])
  for bit in reverse 0..16 {
    totals.merge(copy totals)
    if (count >> bit) % 2 == 1 { totals.add(Record { group, numerator }) }
  }

  totals
}

fn shoppers(group: Str, size: Int, buyers: Int) -> Totals {
  var totals = copies(group, 1.0, buyers)
  totals.merge(copies(group, 0.0, size - buyers))
  totals
}

// Returns the likely ways for a group to turn out if each shopper buys with a chance of 2%, along
// with their probabilities.
fn likely_totals(group: Str, size: Int) -> List<(F64, Totals)> {
  var found = List<(F64, Totals)>(), chance = 0.98.powi(size)
  for buyers in 0..size {
    if chance > 1e-5 { found.push((chance, shoppers(group, size, buyers))) }
    chance *= F64(size - buyers) / F64(buyers + 1) * 0.02 / 0.98
  }

  found
}

test "with rare purchases and an uneven split, the small group needs tens of buyers" {
  set_time_limit(120s)
  (large, small, held, cautioned, missed_silently) = each(
    (1000, 1000, 0.95, 0.0, 0.05),
    (1900, 100, 0.865, 0.195, 0.002),
    (9500, 500, 0.93, 0.03, 0.04),
    (28_500, 1500, 0.945, 0.0005, 0.055),
  )

  var tally = Tally()
  seconds = likely_totals("b", small)
  for (first_chance, first) in likely_totals("a", large) {
    for (second_chance, second) in seconds {
      var totals = copy first
      totals.merge(second)
      tally.add(totals.compare("a", "b"), weight: first_chance * second_chance)
    }
  }

  expect is_near(tally.rates(), held, cautioned, missed_silently, 0.005)
}

// Over this many runs, a rate of 0.9 is measured with a standard error of 0.005.
const runs = 4000

// `draw` gives the numerator and denominator of a participant in some group.
fn rates_of(first: Int, second: Int, draw: fn(Str, edit Rng) -> (F64, F64)) -> Rates {
  var rng = random.new(2027), tally = Tally()
  for _ in 0..runs {
    var totals = planned([u32(first), u32(second)])
    for at in 0..first + second {
      group = if at < first { "a" } else { "b" }
      (numerator, denominator) = draw(group, edit rng)
      totals.add(Record { group, numerator, denominator })
    }

    tally.add(totals.compare("a", "b"))
  }

  tally.rates()
}

fn harvest_and_area(edit rng: Rng, sigma: F64) -> (F64, F64) {
  area = (sigma * rng.normal()).exp()
  (area * (40.0 + 4.0 * rng.normal()), area)
}

test "intervals fall a little short of 95% for plots of very different areas" {
  set_time_limit(120s)
  (sigma, plots, rate) = each((0.3, 6, 0.95), (0.8, 6, 0.95), (0.8, 20, 0.94), (0.8, 100, 0.945))
  found = rates_of(plots, plots, (_, edit rng) => harvest_and_area(edit rng, sigma))
  expect is_near(found, rate, 0.0, 1.0 - rate, 0.012)
}

test "intervals are too wide if a large plot's harvest is no noisier than a small one's" {
  set_time_limit(120s)
  found = rates_of(6, 6, (_, edit rng) => {
    area = (0.8 * rng.normal()).exp()
    (40.0 * area + 4.0 * rng.normal(), area)
  })

  expect is_near(found, 0.985, 0.0, 0.015, 0.006)
}

test "the small group needs many participants, if a few spend far more than the rest" {
  set_time_limit(120s)
  found = rates_of(380, 20, (_, edit rng) => ((1.5 * rng.normal()).exp(), 1.0))
  expect is_near(found, 0.81, 0.605, 0.0, 0.015) and found.missed_silently < 0.001
}

test "the caution overlooks an even split in which only one group has big spenders" {
  set_time_limit(120s)
  found = rates_of(100, 100, (group, edit rng) => {
    sigma = if group == "a" { 0.5 } else { 1.5 }
    ((sigma * rng.normal() - sigma * sigma / 2.0).exp(), 1.0)
  })

  expect is_near(found, 0.87, 0.0, 0.13, 0.015)
}

test "a group with no buyers seems to have no noise" {
  var totals = shoppers("a", 1900, 38)
  totals.merge(shoppers("b", 100, 0))
  result = totals.compare("a", "b")
  expect not holds(result.absolute, 0.0)
  expect result.relative == Estimate { value: -1.0, low: -1.0, high: -1.0 }
}

test "a small group that has nobody from a rare stratum is compared as if it did" {
  usual = List.filled_by(100, i => F64(9 + i % 3))
  var records = values("a", List.filled(18, 1000.0), "wholesale") + values("b", usual, "retail")
  for _ in 0..9 { records += values("a", usual, "retail") }
  result = totals_of(records, [9, 1]).compare("a", "b")
  expect result.pooled_strata == ["retail", "wholesale"] and result.warning is none
  expect not holds(result.absolute, 0.0)
}

test "one lost plot pools all of a trial's blocks, and the interval takes in their differences" {
  var records = List<Record>()
  blocks = List.filled_by(10, at => "block {at}")
  for at, block in blocks {
    harvests = [10.0 * F64(at), 10.0 * F64(at) + 1.5]
    records += values("a", harvests, block) + values("b", harvests, block)
  }

  whole = totals_of(records).compare("a", "b")
  short = totals_of(records[1..]).compare("a", "b")
  expect short.pooled_strata.size == 10
  expect short.standard_error > 25.0 * whole.standard_error
}
