// Runs a large experiment through the package: many participants, many strata and many groups.

import json
import random
import uplift { PlannedGroup, Record, Totals }

const plan: List<PlannedGroup> = [PlannedGroup { name: "a" }, PlannedGroup { name: "b" }]
const shard_count = 4
const effect = 0.25

data WrongAnswer { problem: Text }

// The groups take turns, and the earlier measurement explains half of the variance.
fn shard(seed: Int, size: Int, stratum_names: [Text]) -> Totals {
  var rng = random.new(seed), totals = Totals(plan)
  for at in 0..size {
    earlier = rng.normal()
    totals.add(Record {
      group: plan[at % 2].name,
      stratum: stratum_names[at / 2 % stratum_names.size],
      numerator: 10.0 + effect * F64(at % 2) + earlier + rng.normal(),
      earlier,
    })
  }

  totals
}

fn run(participants: Int, strata: Int) {
  started = Clock.monotonic()
  names = List.filled_by(strata, at => "stratum {at}")
  var totals = Totals(plan)
  for seed in 0..shard_count {
    totals.merge(json.decode<Totals>(json.encode(shard(seed, participants / shard_count, names))))
  }

  merged = Clock.monotonic()
  result = totals.compare("a", "b", confidence: 0.999)
  Console.print("{participants} participants in {strata} strata")
  Console.print("totaled in {merged - started}, compared in {Clock.monotonic() - merged}")
  is_right = result.other.participants == participants / 2
    and result.absolute.low < effect < result.absolute.high
    and result.noise_removed is some(removed)
    and removed.is_near(0.5, 0.02)
    and result.warning is none
  if not is_right { fail WrongAnswer { problem: "{result}" } }
}

// Returns how long a comparison takes with two participants in every cell, and then doubled.
fn time_to_compare(groups: Int, strata: Int, doublings: Int = 0) -> Duration {
  var rng = random.new(1)
  var totals = Totals(List.filled_by(groups, at => PlannedGroup { name: "{at}" }))
  for at in 0..2 * groups * strata {
    totals.add(Record {
      group: "{at % groups}",
      stratum: "{at / groups % strata}",
      numerator: rng.normal(),
      earlier: rng.normal(),
    })
  }

  for _ in 0..doublings { totals.merge(copy totals) }
  started = Clock.monotonic()
  _ = totals.compare("0", "1")
  took = Clock.monotonic() - started
  Console.print("{groups} groups in {strata} strata of {2 << doublings} each compared in {took}")
  took
}

// The time has to go by the number of cells, however they're laid out. Timing one layout against
// another keeps the machine's speed out of it, and the margin allows for a busy one.
fn check_layouts() {
  usual = time_to_compare(groups: 2, strata: 4000)
  for (groups, strata) in [(20, 400), (200, 40), (2000, 4), (8000, 1)] {
    if time_to_compare(groups, strata) > usual * 10 {
      fail WrongAnswer { problem: "{groups} groups take over ten times as long as two" }
    }
  }
}

// Nor may it go by the number of participants, though every stratum's split is checked.
fn check_sizes() {
  usual = time_to_compare(groups: 2, strata: 10_000)
  if time_to_compare(groups: 2, strata: 10_000, doublings: 38) > usual * 10 {
    fail WrongAnswer { problem: "full strata take over ten times as long as small ones" }
  }
}

// Returns how long a comparison by blocks takes with one plot in every cell, and then doubled.
fn time_by_blocks(groups: Int, blocks: Int, doublings: Int = 0) -> Duration {
  var rng = random.new(1)
  var totals = Totals(List.filled_by(groups, at => PlannedGroup { name: "{at}" }))
  for block in 0..blocks {
    soil = 10.0 * rng.normal()
    for group in 0..groups {
      (area, earlier) = (1.0 + rng.float(), soil + rng.normal())
      totals.add(Record {
        group: "{group}",
        stratum: "{block}",
        numerator: area * (40.0 + effect * F64(group) + earlier + rng.normal()),
        denominator: area,
        earlier,
      })
    }
  }

  for _ in 0..doublings { totals.merge(copy totals) }
  started = Clock.monotonic()
  result = totals.compare_by_blocks("0", "1", confidence: 0.999)
  took = Clock.monotonic() - started
  Console.print("{groups} groups in {blocks} blocks of {1 << doublings} each compared in {took}")
  is_right = result.blocks?.used == blocks
    and result.absolute.low < effect < result.absolute.high
    and result.correction is :applied(coefficient)
    and coefficient.is_near(1.0, 0.05)
  if not is_right { fail WrongAnswer { problem: "{result}" } }
  took
}

// By blocks, as many cells take about as long as they do in the usual comparison.
fn check_blocks() {
  usual = time_to_compare(groups: 2, strata: 10_000)
  for (groups, blocks, doublings) in [
    (2, 10_000, 0),
    (2, 10_000, 39),
    (100, 200, 0),
    (5000, 4, 0),
  ] {
    if time_by_blocks(groups, blocks, doublings) > usual * 10 {
      fail WrongAnswer { problem: "{groups} groups in {blocks} blocks take over ten times as long" }
    }
  }
}

// A long list of names, with repeats, mustn't cost more than the strata that it takes out.
fn check_set_aside() {
  names = List.filled_by(40_000, at => "stratum {at}")
  totals = shard(1, 4 * names.size, names)
  started = Clock.monotonic()
  _ = totals.compare("a", "b")
  usual = Clock.monotonic() - started

  set_aside = names[10_000..] + names[10_000..].reversed()
  for is_by_blocks in [false, true] {
    restarted = Clock.monotonic()
    result = if is_by_blocks {
      totals.compare_by_blocks("a", "b", confidence: 0.999, set_aside: set_aside)
    } else {
      totals.compare("a", "b", confidence: 0.999, set_aside: set_aside)
    }

    took = Clock.monotonic() - restarted
    Console.print("{result.set_aside.size} of {names.size} strata set aside and compared in {took}")
    is_right = result.set_aside.size == 30_000
      and result.other.participants == 2 * names.size
      and result.absolute.low < effect < result.absolute.high
    if not is_right { fail WrongAnswer { problem: "{result}" } }
    if took > usual * 2 {
      fail WrongAnswer { problem: "setting strata aside doubles the time" }
    }
  }
}

fn main() {
  run(participants: 10_000_000, strata: 10)
  run(participants: 200_000, strata: 10_000)
  check_layouts()
  check_sizes()
  check_blocks()
  check_set_aside()
}
