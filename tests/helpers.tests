import bytes
import json
import math { pi }
import printf
import random { Rng }
import uplift { Comparison, Estimate, PlannedGroup, Record, Totals }

pub const group_names: List<Text> = ["a", "b", "c"]
pub const block_names: List<Text> = List.filled_by(100, at => "{at + 1}")

// Returns empty totals for the groups a, b and perhaps c.
pub fn planned(weights: [u32]) -> Totals {
  Totals(List.filled_by(weights.size, at => PlannedGroup {
    name: group_names[at],
    weight: weights[at],
  }))
}

// Returns totals whose groups have these sizes. Their numerators are 0, 1, 2, 0 and so on.
pub fn filled(weights: [u32], sizes: [Int]) -> Totals {
  var totals = planned(weights)
  for at, size in sizes {
    for i in 0..size {
      totals.add(Record { group: group_names[at], numerator: F64(i % 3) })
    }
  }

  totals
}

// Returns totals with a group for each weight and size. Doubling reaches any size quickly.
pub fn grown(groups: [(u32, Int)], stratum: Str = "") -> Totals {
  var totals =
    Totals(List.filled_by(groups.size, at => PlannedGroup { name: "{at}", weight: groups[at].0 }))
  for bit in reverse 0..=53 {
    totals.merge(copy totals)
    for at, (_, size) in groups {
      if (size >> bit) % 2 == 1 {
        totals.add(Record { group: "{at}", stratum, numerator: 1.0 })
      }
    }
  }

  totals
}

// This goes by Pearson's chi-squared, which the package doesn't use. Laurent and Massart's bound
// says where its tail is under one in a billion.
pub fn is_wildly_implausible(groups: [(u32, Int)]) -> Bool {
  per_weight = F64(groups.sum(group => group.1)) / F64(groups.sum(group => group.0))
  chi_squared = groups.sum(((weight, size)) => {
    (F64(size) - per_weight * F64(weight)).powi(2) / (per_weight * F64(weight))
  })

  (degrees, rarity) = (F64(groups.size - 1), 1e9.ln())
  chi_squared >= degrees + 2.0 * (degrees * rarity).sqrt() + 2.0 * rarity
}

pub fn totals_of(records: [Record], weights: [u32] = [1, 1]) -> Totals {
  var totals = planned(weights)
  for record in records { totals.add(record) }
  totals
}

// Saves the totals and reads them back.
pub fn reloaded(totals: Totals, as_json: Bool) -> Totals {
  if as_json { return json.decode<Totals>(json.encode(totals)) }
  bytes.try_decode<Totals>(bytes.encode(totals)) else panic("saved totals read back")
}

// Returns a record for each value.
pub fn values(group: Str, numerators: [F64], stratum: Str = "") -> List<Record> {
  numerators.map(numerator => Record { group, stratum, numerator })
}

// Returns `size` records, of which `buyers` have a numerator of 1 and the rest 0.
pub fn bought(group: Str, buyers: Int, size: Int, stratum: Str = "") -> List<Record> {
  values(group, List.filled(buyers, 1.0) + List.filled(size - buyers, 0.0), stratum)
}

// Returns `size` records, half of them 1 below the middle and half 1 above. An odd one is above.
pub fn around(group: Str, middle: F64, size: Int, stratum: Str = "") -> List<Record> {
  values(group, List.filled_by(size, i => middle + if i % 2 == 0 { 1.0 } else { -1.0 }), stratum)
}

// Returns a record for each numerator and denominator.
pub fn ratios(group: Str, pairs: [(F64, F64)]) -> List<Record> {
  pairs.map(((numerator, denominator)) => Record { group, numerator, denominator })
}

// Returns blank records, which have 0 over 0, as for shoppers with no orders.
pub fn blanks(group: Str, count: Int, stratum: Str = "") -> List<Record> {
  List.filled(count, Record { group, stratum, numerator: 0.0, denominator: 0.0 })
}

pub fn is_blank(record: Record) -> Bool { record.numerator == 0.0 and record.denominator == 0.0 }

// Returns a record for each earlier measurement and numerator.
pub fn measured(group: Str, pairs: [(F64, F64)], stratum: Str = "") -> List<Record> {
  pairs.map(((earlier, numerator)) => Record { group, stratum, numerator, earlier })
}

// Returns an untidy experiment on a, b and c. Its strata are often thin, and its earlier
// measurements are small whole numbers that are often missing, or the same in most cells.
pub fn sparse_records(seed: Int) -> List<Record> {
  var rng = random.new(seed), records = List<Record>()
  missing = [0.0, 0.0, 0.3][rng.below(3)]
  varying = [0.0, 0.15, 0.15, 1.0][rng.below(4)]
  zero_denominators = [0.0, 0.0, 0.4][rng.below(3)]
  for stratum in ["w", "x", "y", "z"][rng.below(4)..] {
    (least, most) = [(0, 2), (1, 3), (2, 3), (2, 3), (2, 7)][rng.below(5)]
    for group in group_names {
      usual = rng.below(3)
      spread = if rng.chance(varying) { 4 } else { 1 }
      for _ in 0..rng.between(least, most) {
        earlier: F64? = if rng.chance(missing) { none } else { F64(usual + rng.below(spread)) }
        denominator = if rng.chance(zero_denominators) { 0.0 } else { F64(rng.between(1, 4)) }
        numerator = denominator * (5.0 + (earlier else 1.0)) + rng.normal()
        records.push(Record { group, stratum, numerator, denominator, earlier })
      }
    }
  }

  rng.shuffle(edit records)
  records
}

// Returns a record for each of the blocks "1", "2" and so on. A none is a lost plot.
pub fn plots(group: Str, yields: [F64?], earlier: [F64?] = []) -> List<Record> {
  var records = List<Record>()
  for at, found in yields {
    numerator = found else continue
    before: F64? = if earlier.is_empty() { none } else { earlier[at] }
    records.push(Record { group, stratum: block_names[at], numerator, earlier: before })
  }

  records
}

// Returns a whole number in another unit. It's worked out in one of a few ways, as a program might,
// and they round differently.
pub fn in_unit(whole: F64, unit: F64, edit rng: Rng) -> F64 {
  match rng.below(3) {
    0 => whole * unit
    1 => whole / (1.0 / unit)
    else => (whole / 3.0).round() * unit + (whole - (whole / 3.0).round()) * unit
  }
}

pub const units: List<F64> = [0.1, 0.01, 1e-30, 1e30]

// Takes records of whole numbers, and gives each of their three numbers a unit of its own.
pub fn in_decimals(records: [Record], seed: Int) -> List<Record> {
  var rng = random.new(seed)
  (top, bottom, before) = (units[rng.below(4)], units[rng.below(4)], units[rng.below(4)])
  records.map(record => Record {
    ..record,
    numerator: in_unit(record.numerator, top, edit rng),
    denominator: in_unit(record.denominator, bottom, edit rng),
    earlier: record.earlier.map(x => in_unit(x, before, edit rng)),
  })
}

// Returns an estimate as text, to five significant digits.
pub fn rounded(estimate: Estimate) -> Text {
  [estimate.value, estimate.low, estimate.high].map(x => printf.format_double(x, 'g', 5)).join(" ")
}

// Returns Student's probability between -t and t, by Simpson's rule on the angle whose tangent is
// t / sqrt(degrees).
pub fn probability_within(t: F64, degrees: F64) -> F64 {
  steps = 2000
  width = (t / degrees.sqrt()).atan() / F64(steps)
  height = ((degrees + 1.0) / 2.0).gamma() / (degrees / 2.0).gamma() / pi.sqrt()
  var area = 0.0
  for step in 0..=steps {
    weight = if step == 0 or step == steps { 1.0 } else if step % 2 == 1 { 4.0 } else { 2.0 }
    area += weight * (F64(step) * width).cos().pow(degrees - 1.0)
  }

  2.0 * height * area * width / 3.0
}

// Returns an untidy trial of the first few groups, in up to 12 blocks. Plots are lost, repeated or
// of no area, and earlier measurements are small whole numbers that are often missing or the same.
pub fn blocked_records(groups: Int, seed: Int) -> List<Record> {
  var rng = random.new(seed), records = List<Record>()
  lost = [0.0, 0.1, 0.3][rng.below(3)]
  missing = [0.0, 0.0, 0.2][rng.below(3)]
  (spread, step) = [(1, 0), (1, 1), (4, 0), (4, 0), (4, 1)][rng.below(5)]
  (level, soil) = ([-30.0, 0.0, 30.0][rng.below(3)], [0.0, 3.0][rng.below(2)])
  sizes = group_names.map(_ => [1, 1, 2, 6][rng.below(4)])
  for stratum in block_names[..rng.between(2, 12)] {
    (fertility, usual) = (level + soil * rng.normal(), rng.below(9))
    for at, group in group_names[..groups] {
      if rng.chance(lost) { continue }
      for _ in 0..rng.between(1, sizes[at]) {
        known = F64(usual + step * at + rng.below(spread))
        earlier: F64? = if rng.chance(missing) { none } else { known }
        denominator = if rng.chance(lost / 2.0) { 0.0 } else { F64(rng.between(1, 4)) }
        numerator = denominator * (fertility + F64(at) + known) + rng.normal()
        records.push(Record { group, stratum, numerator, denominator, earlier })
      }
    }
  }

  rng.shuffle(edit records)
  records
}

// Shuffles the records, deals them to four totals, and merges those in a random order. Each is
// saved and read back before it's merged.
pub fn scattered(take records: List<Record>, seed: Int) -> Totals {
  var rng = random.new(seed), shards = List.filled(4, planned([1, 1, 1]))
  rng.shuffle(edit records)
  for record in records { shards[rng.below(4)].add(record) }
  while shards.size > 1 {
    taken = shards.swap_remove(rng.below(shards.size))
    shards[rng.below(shards.size)].merge(reloaded(taken, as_json: rng.chance(0.5)))
  }

  shards[0]
}

fn is_sound(estimate: Estimate) -> Bool {
  estimate.low.is_finite()
    and estimate.high.is_finite()
    and estimate.low <= estimate.value <= estimate.high
}

pub fn is_within(inner: Estimate, outer: Estimate) -> Bool {
  is_sound(inner) and is_sound(outer) and outer.low <= inner.low and inner.high <= outer.high
}

pub fn check_soundness(result: Comparison) {
  expect is_sound(result.absolute) and is_sound(result.uncorrected)
  if result.relative is some(found) { expect is_sound(found) }
  expect result.standard_error >= 0.0 and (result.noise_removed else 0.0) <= 1.0
  for group in [result.baseline, result.other] {
    expect group.ratio.is_finite() and group.corrected_ratio.is_finite()
  }

  expect not "{result}".contains("inf") and not "{result}".contains("nan")
}
