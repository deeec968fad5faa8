// The planned split applies in every stratum.

import random { Rng }
import uplift { CompareError, Totals }
import ./helpers { around, grown, is_wildly_implausible, totals_of }

test "a stratum that all went to one group gets a warning" {
  web = around("a", 10.0, 1000, "web") + around("b", 10.0, 1000, "web")
  result = totals_of(web + around("a", 30.0, 100, "app")).compare("a", "b")
  expect "{result}".contains("relative difference: -15.38% (-17.84% to -12.78%)")
  expect result.warning is some(warning) and warning.p_value.is_near(6.3109e-30, 1e-34)
}

// A stratum's name, and the size of each group there.
data Counts { stratum: Text, sizes: List<Int> }

fn Counts.with_weights(self, weights: [u32]) -> List<(u32, Int)> {
  List.filled_by(weights.size, at => (weights[at], @sizes[at]))
}

fn stratified(weights: [u32], strata: [Counts]) -> Totals {
  var totals = grown(weights.map(weight => (weight, 0)))
  for counts in strata {
    totals.merge(grown(counts.with_weights(weights), counts.stratum))
  }

  totals
}

// Sends each participant to a group at random, with the planned chances.
fn sound_sizes(weights: [u32], participants: Int, edit rng: Rng) -> List<Int> {
  var tickets = List<Int>(), sizes = List.filled(weights.size, 0)
  for at, weight in weights { tickets.grow_by(weight, at) }
  for _ in 0..participants { sizes[tickets[rng.below(tickets.size)]] += 1 }
  sizes
}

test "a wildly implausible stratum gets a warning, however well the others hide it" {
  var rng = random.new(each(0..10)), wild = 0
  for _ in 0..10 {
    weights = List.filled_by(rng.between(2, 5), _ => u32(rng.between(1, 4)))
    var strata = List.filled_by(rng.between(2, 8), at => Counts {
      stratum: "{at}",
      sizes: sound_sizes(weights, rng.between(1, 600), edit rng),
    })

    // One group loses some or all of a stratum. They're misfiled under the same group elsewhere, or
    // else they're gone, and a large stratum that's just as planned makes up most of the totals.
    (broken, group) = (rng.below(strata.size), rng.below(weights.size))
    lost = strata[broken].sizes[group] * rng.between(3, 4) / 4
    strata[broken].sizes[group] -= lost
    if rng.chance(0.5) {
      strata[(broken + 1) % strata.size].sizes[group] += lost
    } else {
      strata.push(Counts { stratum: "large", sizes: weights.map(weight => 100_000 * Int(weight)) })
    }

    if strata[broken].sizes.sum() == 0 { continue }
    if not is_wildly_implausible(strata[broken].with_weights(weights)) { continue }
    wild += 1
    totals = stratified(weights, strata)
    expect totals.split_warning() is not none
    expect totals.compare("0", "0") fails CompareError { warning: some(_), .. }
    expect (totals.compare("1", "0").warning catch error { error.warning }) is not none
  }

  expect wild >= 1
}

fn chance_of(hits: Int, tries: Int, share: F64) -> F64 {
  ways = F64(tries + 1).gamma() / F64(hits + 1).gamma() / F64(tries - hits + 1).gamma()
  ways * share.powi(hits) * (1.0 - share).powi(tries - hits)
}

test "over every way that two strata could fall, false alarms keep to their rate" {
  (weight, rate) = (each(u32(1), 4), each(0.05, 0.5))
  share = F64(weight) / F64(weight + 1)
  var alarms = 0.0
  for x in 0..=20 {
    for y in 0..=25 {
      strata = [
        Counts { stratum: "x", sizes: [x, 20 - x] },
        Counts { stratum: "y", sizes: [y, 25 - y] },
      ]
      if stratified([weight, 1], strata).split_warning(rate) is none { continue }
      alarms += chance_of(x, 20, share) * chance_of(y, 25, share)
    }
  }

  expect rate / 5.0 < alarms <= rate
}

test "so do they in many strata" {
  set_time_limit(120s)
  weights: List<u32> = each([1, 1], [9, 1], [2, 1, 1])
  rate = each(0.05, 0.5)
  var rng = random.new(2027), alarms = 0
  for _ in 0..300 {
    strata = List.filled_by(12, at => Counts {
      stratum: "{at}",
      sizes: sound_sizes(weights, rng.between(1, 200), edit rng),
    })

    if stratified(weights, strata).split_warning(rate) is not none { alarms += 1 }
  }

  // The count is of a sample, so it may be over by up to three standard errors.
  expect 0 < alarms and F64(alarms) <= 300.0 * rate + 3.0 * (300.0 * rate * (1.0 - rate)).sqrt()
}
