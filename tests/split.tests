import random
import uplift { GroupSize, max_participants }
import ./helpers { filled, grown, is_wildly_implausible }

test "sizes that chance explains get no warning" {
  expect filled([1, 1], [0, 0]).split_warning() is none
  expect filled([1, 1], [5100, 4900]).split_warning() is none
  expect filled([9, 1], [9000, 1000]).split_warning() is none
  expect filled([2, 1, 1], [2040, 950, 1010]).split_warning() is none
}

test "a warning gives the sizes, and how unlikely they were" {
  warning = filled([1, 1], [5200, 4800]).split_warning() else panic("4 standard errors out")
  expect warning.p_value.is_near(6.593515598672442e-05, 1e-15)
  expect warning.sizes[1] == GroupSize { group: "b", participants: 4800, expected: 5000.0 }
  expect "{warning}"
    == "the groups didn't fill as planned (a has 5200, expected 5000.0; b has 4800, expected 5000.0)"
}

test "equal groups get a warning if they weren't planned" {
  expect filled([9, 1], [500, 500]).split_warning() is not none
}

test "any of three groups can be too full or too empty" {
  var sizes = [1000, 1000, 1000]
  sizes[each(0..3)] = each(0, 800, 1200)
  expect filled([1, 1, 1], sizes).split_warning() is not none
}

test "the warning starts where the probability passes the rate" {
  // Ten heads or ten tails come up once in 512 tries, and eleven once in 1024.
  expect filled([1, 1], [10, 0]).split_warning() is none
  expect filled([1, 1], [0, 11]).split_warning() is not none
  expect filled([1, 1], [10, 0]).split_warning(false_alarm_rate: 0.002) is not none
}

test "two arrivals in a rare group aren't an alarm, as a chi-squared test would say" {
  expect filled([999, 1], [98, 2]).split_warning() is none
}

fn factorial(n: Int) -> F64 { F64(n + 1).gamma() }

test "over every way that 30 participants could fall, false alarms keep to their rate" {
  weights: List<u32> = each([1, 1, 1], [20, 5, 1])
  shares = weights.map(weight => F64(weight) / F64(weights.sum()))
  var alarms = 0.0
  for a in 0..=30 {
    for b in 0..=30 - a {
      sizes = [a, b, 30 - a - b]
      if filled(weights, sizes).split_warning(0.05) is none { continue }
      var chance = factorial(30)
      for at, size in sizes { chance *= shares[at].powi(size) / factorial(size) }
      alarms += chance
    }
  }

  expect 0.01 < alarms <= 0.05
}

type Weight = u32 where 1 <= it <= 9
type Count = Int where 0 <= it <= 30

// Adds up the binomial's terms from `low` to `high`.
fn chance_between(low: Int, high: Int, tries: Int, share: F64) -> F64 {
  var total = 0.0
  for hits in low..=high {
    ways = factorial(tries) / factorial(hits) / factorial(tries - hits)
    total += ways * share.powi(hits) * (1.0 - share).powi(tries - hits)
  }

  total
}

// Tests each group against those after it, and combines the results by Fisher's method.
fn joint_chance(groups: [(u32, Int)]) -> F64 {
  var product = 1.0
  for at, (weight, size) in groups[..groups.size - 1] {
    tries = groups[at..].sum(group => group.1)
    share = F64(weight) / F64(groups[at..].sum(group => group.0))
    tail = min(chance_between(0, size, tries, share), chance_between(size, tries, tries, share))
    product *= min(2.0 * tail, 1.0)
  }

  product * List.filled_by(groups.size - 1, n => (-product.ln()).powi(n) / factorial(n)).sum()
}

test "a split of two to five groups gets the warning that adding up its chances gives" (
  drawn: [(Weight, Count); 5],
) {
  groups = drawn[..each(2..=5)].map(((weight, size)) => (u32(weight), Int(size)))
  everybody = groups.sum(group => group.1)
  shares = groups.map(((weight, _)) => F64(weight) / F64(groups.sum(group => group.0)))
  var tails = List<F64>()
  for at, (_, size) in groups {
    tails.push(chance_between(0, size, everybody, shares[at]))
    tails.push(chance_between(size, everybody, everybody, shares[at]))
  }

  // The second of two groups is no further test, and nor are the two together.
  if groups.size > 2 { tails.push(joint_chance(groups)) }
  p_value = tails.sorted_by(tail => tail)[0] * F64(if groups.size == 2 { 2 } else { tails.size })
  totals = grown(groups)
  if p_value < 1.0 { expect totals.split_warning(p_value * 0.999999) is none }
  if p_value > 0.99 {
    if p_value > 1.0 { expect totals.split_warning(0.999999) is none }
    return
  }

  warning = totals.split_warning(p_value * 1.000001) else panic("the rate is above the probability")
  expect warning.p_value.is_near(p_value, 1e-9 * p_value)
  for at, size in warning.sizes {
    expect size.expected.is_near(F64(everybody) * shares[at], 1e-9)
  }
}

test "the default false alarm rate is one in a thousand" {
  // These come up once in 999 tries and once in 1001, counting both tails.
  expect grown([(1997, 0), (1, 1)]).split_warning() is none
  expect grown([(2001, 0), (1, 1)]).split_warning() is not none
}

test "a group that loses a twentieth of its participants is noticed, however large the experiment" {
  size = each(100_000, 1 << 32, max_participants)
  var groups = List.filled(each(2, 3, 10), (each(u32(1), 0xffff_ffff), size))
  expect grown(groups).split_warning() is none
  groups[each(0, groups.size - 1)].1 = each(0, size - size / 20)
  expect grown(groups).split_warning() is some(warning) and warning.p_value >= 0.0
}

test "ten groups of twenty that each lose a fifth of their participants are noticed" {
  // Chi-squared is 288 with 19 degrees of freedom, which has a probability of about 1e-49.
  expect grown(List.filled(10, (u32(1), 1120)) + List.filled(10, (u32(1), 880))).split_warning()
    is not none
}

test "a wildly implausible split gets a warning, however it's spread over the groups" {
  var rng = random.new(each(0..10)), wild = 0
  for _ in 0..30 {
    (reach, share_off) = (2.0 + 2.0 * rng.float(), 0.3 + rng.float())
    groups = List.filled_by(rng.between(3, 40), _ => {
      weight = rng.between(1, 9)
      expected = 1000.0 * F64(weight)
      errors = if rng.chance(share_off) { reach * F64(2 * rng.below(2) - 1) } else { 0.0 }
      (u32(weight), (expected + errors * expected.sqrt()).to_int() else panic("a small size"))
    })

    if not is_wildly_implausible(groups) { continue }
    wild += 1
    expect grown(groups).split_warning() is not none
  }

  expect wild >= 5
}

test "sound splits of many groups keep to the rate of false alarms" {
  set_time_limit(120s)
  (count, rate) = (each(5, 20), each(0.05, 0.5))
  var rng = random.new(2027), alarms = 0
  for _ in 0..300 {
    var groups = List.filled(count, (u32(1), 0))
    for _ in 0..100 * count { groups[rng.below(count)].1 += 1 }
    if grown(groups).split_warning(rate) is not none { alarms += 1 }
  }

  expect 0 < alarms and F64(alarms) <= 300.0 * rate
}
