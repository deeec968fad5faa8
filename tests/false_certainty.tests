// False certainty must come with a caution. These tests go by how the data were made, and know
// nothing of the rule that gives one.

import random { Rng }
import uplift { Record }
import ./helpers { block_names, group_names, in_decimals, totals_of }
import ./rates { Tally }

const strata: List<Text> = ["x", "y", "z"]

// What accounts for all the differences between a quiet group's numerators.
type Cause =
  | nothing
  | denominator
  | stratum
  | denominator_and_stratum
  | earlier
  | earlier_and_stratum

// Returns an experiment in which every group but one has noise. Participants come in twins, whose
// noise is opposite, and the strata's levels cancel out, so neither moves a ratio or the slope.
// Ratios and slopes are in thirds and sevenths, which no binary number holds exactly.
fn with_quiet_group(quiet: Str, cause: Cause, scale: F64, seed: Int) -> List<Record> {
  var rng = random.new(seed), records = List<Record>()
  twins = strata.map(_ => group_names.map(_ => rng.between(2, 6)))
  (ratio, slope) = (F64(rng.between(-5, 5)), F64(rng.between(1, 5)))
  for at, stratum in strata {
    level = F64(twins[(at + 1) % 3].sum() - twins[(at + 2) % 3].sum())
    for position, group in group_names {
      for i in 0..twins[at][position] {
        step = F64(1 + if i < 2 { i } else { rng.below(9) })
        (numerator, denominator, earlier): (F64, F64, F64?) = match cause {
          // The other groups' noise follows the earlier measurement, and is corrected for.
          :nothing => (if group == quiet { ratio } else { step }, 3.0, step)
          :denominator => (ratio * step, 3.0 * step, none)
          :stratum => (ratio + level, 3.0, none)
          :denominator_and_stratum => (ratio * step + level, 3.0 * step, none)
          :earlier => (ratio + slope * step, 3.0, 7.0 * step)
          :earlier_and_stratum => (level + slope * step, 3.0, 7.0 * step + level)
        }

        noise = if group == quiet { 0.0 } else { F64(rng.between(1, 9)) }
        for value in [numerator - noise, numerator + noise] {
          records.push(Record { group, stratum, numerator: scale * value, denominator, earlier })
        }
      }
    }
  }

  records
}

test "a compared group that shows no noise is named in a caution, whatever the cause" (seed: Int) {
  scale = 1.0.ldexp(each(0, -900, 900))
  totals = totals_of(with_quiet_group("b", each(Cause.all), scale, seed), [1, 1, 1])
  expect totals.compare("a", "b").caution.has("b")
  expect totals.compare("b", "c").caution.has("b")
  expect not totals.compare("a", "c").caution.has("b")
}

test "in decimals, a group with no noise is named, even if far larger numbers go into the slope" (
  seed: Int,
) {
  (cause, level) = (each(Cause.all), each(0.0, 1e7))
  records = with_quiet_group("b", cause, 1.0, seed).map(r => Record {
    ..r,
    numerator: r.numerator + if r.group == "c" { level * r.denominator } else { 0.0 },
  })

  totals = totals_of(in_decimals(records, seed), [1, 1, 1])
  expect totals.compare("a", "b").caution.has("b")

  // Both of the others have noise, so only the smaller of them could be named.
  (in_a, in_c) = (records.count(r => r.group == "a"), records.count(r => r.group == "c"))
  expect not totals.compare("a", "c").caution.has(if in_a > in_c { "a" } else { "c" })
}

// What shows no noise in a trial by blocks.
type Quiet = ratios | differences | corrected_ratios | corrected_differences

// Returns a trial of whole numbers in which a has noise, and b is quiet. Blocks come in twins,
// whose noise is opposite, so that it doesn't move the slope. A large `level` makes one pair's
// noise large, and puts each of b's harvests in two parts that nearly cancel out.
fn with_quiet_blocks(quiet: Quiet, level: F64, seed: Int) -> List<Record> {
  var rng = random.new(seed), records = List<Record>()
  (slope, effect) = (F64(rng.between(1, 5)), F64(rng.between(-5, 5)))
  for pair in 0..rng.between(2, 6) {
    (usual, gap) = (F64(rng.between(10, 99)), F64(if pair < 2 { pair } else { rng.below(9) }))
    noise = F64(rng.between(1, 9)) * if pair == 0 { level } else { 1.0 }
    for twin, sign in [-1.0, 1.0] {
      is_corrected = quiet is :corrected_ratios | :corrected_differences
      (lift, earlier): (F64, F64?) = if is_corrected { (slope * gap, usual) } else { (0.0, none) }
      soil = if quiet is :differences | :corrected_differences { sign * noise } else { 0.0 }
      (area, part) = (F64(rng.between(1, 9)), level * F64(rng.between(0, 9)))
      plot = Record { group: "a", stratum: block_names[2 * pair + twin], numerator: 0.0 }
      for share in [part, -part] {
        records.push(Record { ..plot, numerator: sign * noise - lift, denominator: 3.0, earlier })
        records.push(Record {
          ..plot,
          group: "b",
          numerator: area * (soil + effect + lift) + share,
          denominator: 3.0 * area,
          earlier: earlier.map(x => x + 7.0 * gap),
        })
      }
    }
  }

  records
}

test "by blocks, whatever shows no noise is named, in whole numbers or in decimals" (seed: Int) {
  quiet = each(Quiet.all)
  records = with_quiet_blocks(quiet, each(1.0, 1e7), seed)
  named: List<Text> = if quiet is :ratios | :corrected_ratios { ["b"] } else { ["a", "b"] }
  expect totals_of(records).compare_by_blocks("a", "b").caution == named
  expect totals_of(in_decimals(records, seed)).compare_by_blocks("a", "b").caution == named
}

type Distribution =
  | rare
  | nearly_certain
  | skewed
  | skewed_and_measured
  | rare_stratum
  | order_values

fn Distribution.participant(self, group: Str, edit rng: Rng) -> Record {
  match self {
    :rare => Record { group, numerator: if rng.chance(0.02) { 1.0 } else { 0.0 } }
    :nearly_certain => Record { group, numerator: if rng.chance(0.9) { 1.0 } else { 0.0 } }
    :skewed => Record { group, numerator: (1.5 * rng.normal()).exp() }
    :skewed_and_measured => {
      earlier = 10.0 * rng.normal()
      Record { group, numerator: earlier + (1.5 * rng.normal()).exp(), earlier }
    }
    :rare_stratum => {
      (stratum, usual) = if rng.chance(0.03) { ("big", 200.0) } else { ("small", 10.0) }
      Record { group, stratum, numerator: usual + rng.normal() }
    }
    :order_values => {
      orders = F64(rng.between(1, 3))
      Record { group, numerator: orders * rng.normal().exp(), denominator: orders }
    }
  }
}

// Over this many runs, a rate of 0.05 is measured with a standard error of 0.007.
const runs = 1000

test "with rare or skewed data, at most about 5 results in 100 miss with no caution" {
  set_time_limit(120s)
  (distribution, (first, second)) = (each(Distribution.all), each((380, 20), (5, 200), (150, 50)))
  var rng = random.new(2027), tally = Tally()
  for _ in 0..runs {
    records = List.filled_by(
      first + second,
      at => distribution.participant(if at < first { "a" } else { "b" }, edit rng),
    )
    tally.add(totals_of(records, [u32(first), u32(second)]).compare("a", "b"))
  }

  expect tally.rates().missed_silently <= 0.07
}
