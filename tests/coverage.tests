// Runs many experiments whose true answer is known, and counts how often the intervals hold it.

import random { Rng }
import uplift { Record }
import ./helpers { planned }
import ./rates { Rates, Tally }

// What a participant's numerator would be in each group.
data Person { stratum: Text, earlier: F64?, denominator: F64, in_a: F64, in_b: F64 }

data Score { rates: Rates, mean_removed: F64, really_removed: F64 }

// Over this many runs, a rate of 0.95 is measured with a standard error of 0.007.
const runs = 1000

// Each run draws new people, and sends each to a group at random. The truth is what would have
// happened if all of them had been in b, against all of them in a.
fn score(size: Int, weights: [u32], draw: fn(edit Rng) -> Person) -> Score {
  var rng = random.new(2027)
  var tally = Tally(), removed = 0.0, error_before = 0.0, error_after = 0.0
  for _ in 0..runs {
    people = List.filled_by(size, _ => draw(edit rng))
    var groups =
      List.filled_by(size, i => if i * weights.sum() < size * weights[0] { "a" } else { "b" })
    rng.shuffle(edit groups)
    var totals = planned(weights)
    for at, person in people {
      totals.add(Record {
        group: groups[at],
        stratum: person.stratum,
        numerator: if groups[at] == "a" { person.in_a } else { person.in_b },
        denominator: person.denominator,
        earlier: person.earlier,
      })
    }

    gain = people.sum(person => person.in_b - person.in_a)
    truth = gain / people.sum(person => person.denominator)
    result = totals.compare("a", "b")
    tally.add(result, truth, relative: gain / people.sum(person => person.in_a))
    removed += result.noise_removed else panic("these people are noisy")
    error_before += (result.uncorrected.value - truth).powi(2)
    error_after += (result.absolute.value - truth).powi(2)
  }

  Score {
    rates: tally.rates(),
    mean_removed: removed / F64(runs),
    really_removed: 1.0 - error_after / error_before,
  }
}

// A shopper's visits share a habit, so they aren't independent trials. A fifth of shoppers are new.
fn shopper(edit rng: Rng) -> Person {
  is_mobile = rng.chance(0.4)
  habit = rng.float() * if is_mobile { 0.4 } else { 0.8 }
  visits = 1 + rng.below(20)
  luck = List.filled_by(visits, _ => rng.float())
  Person {
    stratum: if is_mobile { "mobile" } else { "desktop" },
    earlier: if rng.chance(0.2) { none } else { habit + 0.05 * rng.normal() },
    denominator: F64(visits),
    in_a: F64(luck.count(roll => roll < habit)),
    in_b: F64(luck.count(roll => roll < habit * 1.1)),
  }
}

fn plot(edit rng: Rng) -> Person {
  last_year = 40.0 + 4.0 * rng.normal()
  harvest = last_year + 2.0 * rng.normal()
  Person { stratum: "", earlier: last_year, denominator: 1.0, in_a: harvest, in_b: harvest * 1.2 }
}

// Half come from towns of about one participant, and spend far more than those from the cities.
fn villager(edit rng: Rng) -> Person {
  is_rural = rng.chance(0.5)
  stratum = if is_rural { "town {rng.below(200)}" } else { "city {rng.below(10)}" }
  spent = rng.normal() + if is_rural { 20.0 } else { 10.0 }
  Person { stratum, earlier: none, denominator: 1.0, in_a: spent, in_b: spent + 1.0 }
}

test "95% intervals hold purchases per visit 95% of the time, and the noise is really removed" {
  set_time_limit(120s)
  weights: List<u32> = each([1, 1], [4, 1])
  found = score(400, weights, shopper)
  expect found.rates.held.is_near(0.95, 0.02) and found.rates.held_relative.is_near(0.95, 0.02)
  expect found.mean_removed > 0.3 and found.mean_removed.is_near(found.really_removed, 0.06)
}

test "95% intervals hold the truth 95% of the time with only six plots for each fertilizer" {
  set_time_limit(120s)
  found = score(12, [1, 1], plot)
  expect found.rates.held.is_near(0.95, 0.02) and found.rates.held_relative.is_near(0.95, 0.02)
}

test "95% intervals hold the truth 95% of the time with an uneven split of many thin strata" {
  set_time_limit(120s)
  found = score(400, [9, 1], villager)
  expect found.rates.held.is_near(0.95, 0.02) and found.rates.held_relative.is_near(0.95, 0.02)
}
