// The planned split applies in every stratum.

import random { Rng }
import uplift { CompareError, GroupSize, SplitWarning, StratumSizes, Totals }
import ./helpers { around, bought, grown, is_wildly_implausible, totals_of }

test "a stratum that all went to one group gets a warning" {
  web = around("a", 10.0, 1000, "web") + around("b", 10.0, 1000, "web")
  result = totals_of(web + around("a", 30.0, 100, "app")).compare("a", "b")
  expect "{result}".contains("relative difference: -15.38% (-17.84% to -12.78%)")
  expect result.caution.is_empty()
  warning = result.warning else panic("app is all in one group")
  expect warning.p_value.is_near(6.3109e-30, 1e-34)
  expect warning.sizes == even_sizes(1100, 1000)
  expect warning.strata == [StratumSizes { name: "app", sizes: even_sizes(100, 0) }]
}

fn even_sizes(first: Int, second: Int) -> List<GroupSize> {
  expected = F64(first + second) / 2.0
  [
    GroupSize { group: "a", participants: first, expected },
    GroupSize { group: "b", participants: second, expected },
  ]
}

// Returns an even plan's totals, given each stratum's name and its sizes. Every numerator is 0.
fn even_split(strata: [(Str, Int, Int)]) -> Totals {
  totals_of(strata.flat_map(((name, a, b)) => bought("a", 0, a, name) + bought("b", 0, b, name)))
}

fn warning_of(strata: [(Str, Int, Int)]) -> SplitWarning {
  even_split(strata).split_warning() else panic("these sizes are implausible")
}

test "a stratum's warning starts where its share of the rate is passed" {
  expect warning_of([("web", 1000, 1000), ("app", 13, 0)]).p_value.is_near(0.0009765625, 1e-15)
  expect even_split([("web", 1000, 1000), ("app", 12, 0)]).split_warning() is none
}

test "strata whose faults cancel out are listed by name, above any caution" {
  result = even_split([("phone", 600, 400), ("desktop", 400, 600)]).compare("a", "b")
  warning = result.warning else panic("both strata are implausible")
  expect warning.p_value.is_near(1.0914e-9, 1e-13)
  expect warning.strata.map(stratum => stratum.name) == ["desktop", "phone"]
  expect "{result}".lines()[..2] == [
    "WARNING: the groups didn't fill as planned (a has 1000, expected 1000.0; b has 1000, expected 1000.0), "
      + `with strata that are off: "desktop" (a has 400, expected 500.0; b has 600, expected 500.0), `
      + `"phone" (a has 600, expected 500.0; b has 400, expected 500.0)`,
    `CAUTION: "a" and "b" may show too little noise, so the intervals may be too narrow`,
  ]
}

test "the overall sizes get the whole rate with one stratum, and half of it with more" {
  alone = warning_of([("x", 553, 447)])
  expect alone.p_value.is_near(0.00088999, 1e-8) and alone.strata.is_empty()
  expect even_split([("x", 277, 223), ("y", 276, 224)]).split_warning() is none

  together = warning_of([("x", 280, 220), ("y", 280, 220)])
  expect together.p_value.is_near(0.00033010, 1e-8) and together.strata.is_empty()
}

test "a warning's text shows three strata, and counts the rest" {
  (count, ending) = each((3, ""), (4, ", and 1 more"), (5, ", and 2 more"))
  warning = warning_of(["y", "", "x", "zz", "z"][..count].map(name => (name, 0, 20)))
  sizes = "(a has 0, expected 10.0; b has 20, expected 10.0)"
  expect warning.strata.size == count
  expect "{warning}".ends_with(": \"\" {sizes}, \"x\" {sizes}, \"y\" {sizes}{ending}")
}

// A stratum's name, and the size of each group there.
data Counts { stratum: Text, sizes: List<Int> }

fn Counts.with_weights(self, weights: [u32]) -> List<(u32, Int)> {
  List.filled_by(weights.size, at => (weights[at], @sizes[at]))
}

fn stratified(weights: [u32], strata: [Counts]) -> Totals {
  var totals = grown(weights.map(weight => (weight, 0)))
  for counts in strata {
    totals.merge(grown(counts.with_weights(weights), counts.stratum))
  }

  totals
}

// Sends each participant to a group at random, with the planned chances.
fn sound_sizes(weights: [u32], participants: Int, edit rng: Rng) -> List<Int> {
  var tickets = List<Int>(), sizes = List.filled(weights.size, 0)
  for at, weight in weights { tickets.grow_by(weight, at) }
  for _ in 0..participants { sizes[tickets[rng.below(tickets.size)]] += 1 }
  sizes
}

test "a wildly implausible stratum gets a warning, however well the others hide it" {
  var rng = random.new(each(0..10)), wild = 0
  for _ in 0..10 {
    weights = List.filled_by(rng.between(2, 5), _ => u32(rng.between(1, 4)))
    var strata = List.filled_by(rng.between(2, 8), at => Counts {
      stratum: "{at}",
      sizes: sound_sizes(weights, rng.between(1, 600), edit rng),
    })

    // One group loses some or all of a stratum. They're misfiled under the same group elsewhere, or
    // else they're gone, and a large stratum that's just as planned makes up most of the totals.
    (broken, group) = (rng.below(strata.size), rng.below(weights.size))
    lost = strata[broken].sizes[group] * rng.between(3, 4) / 4
    strata[broken].sizes[group] -= lost
    if rng.chance(0.5) {
      strata[(broken + 1) % strata.size].sizes[group] += lost
    } else {
      strata.push(Counts { stratum: "large", sizes: weights.map(weight => 100_000 * Int(weight)) })
    }

    if strata[broken].sizes.sum() == 0 { continue }
    if not is_wildly_implausible(strata[broken].with_weights(weights)) { continue }
    wild += 1
    totals = stratified(weights, strata)
    expect totals.split_warning() is not none
    expect totals.compare("0", "0") fails CompareError { warning: some(_), .. }
    expect (totals.compare("1", "0").warning catch error { error.warning }) is not none
  }

  expect wild >= 1
}

fn chance_of(hits: Int, tries: Int, share: F64) -> F64 {
  ways = F64(tries + 1).gamma() / F64(hits + 1).gamma() / F64(tries - hits + 1).gamma()
  ways * share.powi(hits) * (1.0 - share).powi(tries - hits)
}

test "over every way that two strata could fall, false alarms keep to their rate" {
  (weight, rate) = (each(u32(1), 4), each(0.05, 0.5))
  share = F64(weight) / F64(weight + 1)
  var alarms = 0.0
  for x in 0..=20 {
    for y in 0..=25 {
      strata = [
        Counts { stratum: "x", sizes: [x, 20 - x] },
        Counts { stratum: "y", sizes: [y, 25 - y] },
      ]
      if stratified([weight, 1], strata).split_warning(rate) is none { continue }
      alarms += chance_of(x, 20, share) * chance_of(y, 25, share)
    }
  }

  expect rate / 5.0 < alarms <= rate
}

test "sound splits in many strata keep to the rate of false alarms" {
  set_time_limit(120s)
  weights: List<u32> = each([1, 1], [9, 1], [2, 1, 1])
  rate = each(0.05, 0.5)
  var rng = random.new(2027), alarms = 0
  for _ in 0..300 {
    strata = List.filled_by(12, at => Counts {
      stratum: "{at}",
      sizes: sound_sizes(weights, rng.between(1, 200), edit rng),
    })

    if stratified(weights, strata).split_warning(rate) is not none { alarms += 1 }
  }

  // The count is of a sample, so it may be over by up to three standard errors.
  expect 0 < alarms and F64(alarms) <= 300.0 * rate + 3.0 * (300.0 * rate * (1.0 - rate)).sqrt()
}

// Returns the p-value of one stratum that's all of an experiment, which split.tests checks. It's
// infinite if no rate would give a warning.
fn lone_p_value(weights: [u32], counts: Counts) -> F64 {
  grown(counts.with_weights(weights)).split_warning(0.999999)?.p_value else F64.infinity()
}

test "each stratum is checked as if it were alone, and they share the rate" (seed: Int) {
  var rng = random.new(seed)
  weights = List.filled_by(rng.between(2, 4), _ => u32(rng.between(1, 4)))
  real_weights = weights.map(weight => weight + u32(rng.below(3)))
  strata = ["", "B", "a", "ab", "b"][rng.below(4)..].map(stratum => Counts {
    stratum,
    sizes: sound_sizes(
      if rng.chance(0.5) { weights } else { real_weights },
      rng.between(1, 200),
      edit rng,
    ),
  })

  rate = each(0.001, 0.3)
  overall = Counts {
    stratum: "",
    sizes: List.filled_by(weights.size, at => strata.sum(counts => counts.sizes[at])),
  }

  var least = 2.0 * lone_p_value(weights, overall), listed = List<StratumSizes>()
  for counts in strata {
    p_value = 2.0 * F64(strata.size) * lone_p_value(weights, counts)
    least = min(least, p_value)
    if p_value >= rate { continue }
    sizes = List.filled_by(weights.size, at => GroupSize {
      group: "{at}",
      participants: counts.sizes[at],
      expected: F64(counts.sizes.sum() * weights[at]) / F64(weights.sum()),
    })

    listed.push(StratumSizes { name: counts.stratum, sizes })
  }

  var shuffled = copy strata
  rng.shuffle(edit shuffled)
  found = stratified(weights, shuffled).split_warning(rate)
  expect (found is not none) == (least < rate)
  warning = found else return
  expect warning.p_value == least and warning.strata == listed
  expect warning.sizes.map(size => size.participants) == overall.sizes
}

test "a huge stratum is checked as if it were alone, on either side of where it's plainly sound" {
  (weight, variance) = (each(u32(1), 999), each(9000, 11_000, 1 << 40))
  per_weight = variance * (weight + 1) / weight
  excess = variance.isqrt() * each(-30..=30) / 20
  counts = Counts { stratum: "x", sizes: [per_weight * weight + excess, per_weight - excess] }
  totals = stratified([weight, 1], [counts, Counts { stratum: "y", sizes: [1, 0] }])
  is_listed = totals.split_warning(0.999999) is some(warning) and not warning.strata.is_empty()
  expect is_listed == (4.0 * lone_p_value([weight, 1], counts) < 0.999999)
}
