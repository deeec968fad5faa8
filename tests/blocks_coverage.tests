// Runs many blocked trials whose true answer is known, and counts how often the intervals hold it.

import random { Rng }
import uplift { CompareError, Record }
import ./helpers { block_names, group_names, planned }
import ./rates { Rates, Tally }

// Over this many runs, a rate of 0.95 is measured with a standard error of 0.005.
const runs = 2000

// `sizes` has each group's participants in a block, and `lost` is each one's chance of being lost.
// Group b's numerators are raised by the fraction `lift`, and `level` is the true ratio without it.
data Design { blocks: Int, sizes: List<u32>, lost: F64 = 0.0, lift: F64 = 0.0, level: F64 = 0.0 }

// `draw` is given the block's soil, and returns a numerator, denominator and earlier measurement.
// The rates are of the trials that could be compared.
fn Design.rates(self, draw: fn(F64, edit Rng) -> (F64, F64, F64?)) -> Rates {
  var rng = random.new(2027), tally = Tally()
  for _ in 0..runs {
    var totals = planned(@sizes)
    for stratum in block_names[..@blocks] {
      soil = rng.normal()
      for at, size in @sizes {
        for _ in 0..size {
          (value, denominator, earlier) = draw(soil, edit rng)
          numerator = if at == 1 { value * (1.0 + @lift) } else { value }
          if rng.chance(@lost) { continue }
          totals.add(Record { group: group_names[at], stratum, numerator, denominator, earlier })
        }
      }
    }

    result = totals.compare_by_blocks("a", "b") catch CompareError { reason: :too_few_blocks, .. } {
      continue
    }

    tally.add(result, absolute: @lift * @level, relative: @lift)
  }

  tally.rates()
}

test "95% intervals hold a yield's gain 95% of the time, with lost plots and the correction" {
  set_time_limit(120s)
  (blocks, groups, lost) = each((3, 2, 0.0), (6, 2, 0.0), (6, 3, 0.15), (12, 3, 0.15))
  is_measured = each(false, true)
  design = Design { blocks, sizes: List.filled(groups, u32(1)), lost, lift: 0.2, level: 40.0 }
  found = design.rates((soil, edit rng) => {
    (area, last_year) = ((0.3 * rng.normal()).exp(), 3.0 * soil + 2.0 * rng.normal())
    (
      area * (40.0 + last_year + rng.normal()),
      area,
      if is_measured { some(last_year) } else { none },
    )
  })

  expect found.held.is_near(0.95, 0.02) and found.cautioned == 0.0

  // The relative interval also takes in the baseline's spread over the blocks. It's too wide if
  // that is judged by the one degree of freedom that three corrected blocks leave, as METHODS.md
  // says.
  (rate, tolerance) = if blocks == 3 and is_measured { (0.99, 0.005) } else { (0.95, 0.02) }
  expect found.held_if_given().is_near(rate, tolerance)
}

type Distribution = rare | nearly_certain | skewed | skewed_on_uneven_soil | order_values

fn Distribution.draw(self, soil: F64, edit rng: Rng) -> (F64, F64, F64?) {
  match self {
    :rare => (if rng.chance(0.02) { 1.0 } else { 0.0 }, 1.0, none)
    :nearly_certain => (if rng.chance(0.9) { 1.0 } else { 0.0 }, 1.0, none)
    :skewed => ((1.5 * rng.normal()).exp(), 1.0, none)
    :skewed_on_uneven_soil => (20.0 * soil + (1.5 * rng.normal()).exp(), 1.0, none)
    :order_values => {
      orders = F64(rng.between(1, 3))
      (orders * rng.normal().exp(), orders, none)
    }
  }
}

test "by blocks, with rare or skewed data, at most about 5 results in 100 miss with no caution" {
  set_time_limit(120s)
  sizes: List<u32> = each([1, 1], [3, 1], [1, 19])
  distribution = each(Distribution.all)
  found = Design { blocks: 10, sizes }.rates((soil, edit rng) => distribution.draw(soil, edit rng))
  expect found.missed_silently <= 0.07
}

test "uneven soil hides a small group's rare outcome from the caution, as METHODS.md says" {
  set_time_limit(120s)
  found = Design { blocks: 20, sizes: [3, 1] }.rates((soil, edit rng) => {
    (5.0 * soil + if rng.chance(0.1) { 1.0 } else { 0.0 }, 1.0, none)
  })

  expect found.missed_silently.is_near(0.1, 0.015)
}

// How a shopper's purchases go with their visits. In each of these, the ratio follows the visits.
type Habit = keen_visitors | chancy_purchases | fixed_budget | lognormal_visits

fn Habit.draw(self, edit rng: Rng) -> (F64, F64, F64?) {
  visits = rng.between(1, 20)
  rate = 0.1 + 0.02 * F64(visits)
  match self {
    :keen_visitors => (F64(visits) * (rate + 0.05 * rng.normal()), F64(visits), none)
    :chancy_purchases => (
      F64(List.filled_by(visits, _ => rng.chance(rate)).count(bought => bought)),
      F64(visits),
      none,
    )
    :fixed_budget => (10.0 + rng.normal(), F64(visits), none)
    :lognormal_visits => {
      keenness = rng.normal()
      (keenness.exp() * (5.0 + 0.5 * keenness + rng.normal()), keenness.exp(), none)
    }
  }
}

test "if unequal numbers in a block bias the ratios, at most about 5 in 100 miss with no caution" {
  set_time_limit(120s)
  (blocks, first, second) = each((10, 2, 1), (40, 1, 3), (20, 9, 1))
  habit = each(Habit.all)
  found =
    Design { blocks, sizes: [u32(first), u32(second)] }.rates((_, edit rng) => habit.draw(edit rng))
  expect found.missed_silently <= 0.07
}

test "the bias from unequal numbers can make most intervals miss, and an even split has none" {
  set_time_limit(120s)
  (first, held, cautioned) = each((2, 0.42, 1.0), (1, 0.95, 0.0))
  found = Design { blocks: 100, sizes: [u32(first), 1] }.rates(
    (_, edit rng) => Habit.keen_visitors.draw(edit rng)
  )
  expect found.held.is_near(held, 0.025) and found.cautioned == cautioned
}

test "unequal numbers of uneven plots seldom get a caution if the yield doesn't follow the area" {
  set_time_limit(120s)
  found = Design { blocks: 20, sizes: [2, 1] }.rates((soil, edit rng) => {
    area = (0.8 * rng.normal()).exp()
    (area * (40.0 + 5.0 * soil + rng.normal()), area, none)
  })

  expect found.held.is_near(0.95, 0.02) and found.cautioned <= 0.01
}
