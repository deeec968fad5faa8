// What has to hold by blocks for all data, however odd.

import json
import random
import uplift { CompareError, Comparison, Estimate, Probability, Record, Totals }
import ./helpers {
  block_names, blocked_records, check_soundness, group_names, is_within, plots, scattered,
  totals_of,
}

type Finite = F64 where it.is_finite()
type Pick = Int where 0 <= it <= 2
type Small = Int where -3 <= it <= 3
type BlockNumber = Int where 0 <= it < 6

// Any finite numbers at all.
data Wild { numerator: Finite, denominator: Finite, earlier: Finite? }

// So few values that ties, constants and zeros are common.
data Tame { numerator: Small, denominator: Pick, earlier: Small? }

fn Wild.record(self, group: Int, block: Int) -> Record {
  Record {
    group: group_names[group],
    stratum: block_names[block],
    numerator: @numerator,
    denominator: @denominator.abs(),
    earlier: @earlier,
  }
}

// `grid` gives each group a plot in each of four blocks, so that most draws can be compared.
fn wild_records(grid: [Wild], rest: [(Pick, BlockNumber, Wild)]) -> List<Record> {
  List.filled_by(grid.size, at => grid[at].record(at % 3, at / 3))
    + rest.map(((group, block, wild)) => wild.record(group, block))
}

// A plot in the grid always has a denominator, so that there are enough complete blocks.
fn tame_records(grid: [Tame; 12], rest: [(Pick, BlockNumber, Tame)]) -> List<Record> {
  wild_records(
    grid.map(tame => Wild { ..tame.widened(), denominator: F64(tame.denominator + 1) }),
    rest.map(((group, block, tame)) => (group, block, tame.widened())),
  )
}

fn Tame.widened(self) -> Wild {
  Wild {
    numerator: F64(@numerator),
    denominator: F64(@denominator),
    earlier: @earlier.map(value => F64(value)),
  }
}

type Outcome = compared(Comparison) | refused(CompareError)

fn outcome(totals: Totals) -> Outcome {
  :compared(totals.compare_by_blocks("a", "b") catch error { return :refused(error) })
}

fn check(records: [Record], seed: Int) {
  whole = outcome(totals_of(records, [1, 1, 1]))
  expect outcome(scattered(records, seed)) == whole
  if whole is :compared(result) { check_soundness(result) }
}

test "any floats give a sound answer, whatever the merges" (
  grid: [Wild; 12],
  rest: List<(Pick, BlockNumber, Wild)>,
  seed: Int,
) {
  check(wild_records(grid, rest), seed)
}

test "ties give a sound answer, whatever the merges" (
  grid: [Tame; 12],
  rest: List<(Pick, BlockNumber, Tame)>,
  seed: Int,
) {
  check(tame_records(grid, rest), seed)
}

// Generated floats seldom reach the ends of their range together, so this puts them there.
test "data at the ends of a float's range gives a sound answer" {
  var rng = random.new(1)
  scales = [5e-324, 1e-160, 1.0, 1e160, 1e307]
  (top, bottom, before) = (each(scales), each(scales), each(scales))
  grid = List.filled_by(12, _ => Wild {
    numerator: top * F64(rng.between(5, 9)),
    denominator: bottom * F64(rng.between(1, 3)),
    earlier: (if rng.chance(0.9) { before } else { 1.0 }) * F64(rng.between(-9, 9)),
  })

  records = wild_records(grid, [])
  check(records, 1)
  if top == bottom and before >= 1.0 {
    expect outcome(totals_of(records, [1, 1, 1])) is :compared(_)
  }
}

test "good or bad soil moves neither the difference nor its interval, to the last bit" (
  grid: [Tame; 12],
  rest: List<(Pick, BlockNumber, Tame)>,
  soils: [Small; 6],
) {
  // The soil's part of a harvest is in a record of its own, since no float could hold the sum.
  scale = 1.0.ldexp(each(-900, 0, 50, 900))
  records = tame_records(grid, rest)
  good = records.map(r => Record {
    ..r,
    numerator: scale * F64(soils[block_names.find(r.stratum) else panic("it's a block")])
      * r.denominator,
    denominator: 0.0,
  })

  usual = totals_of(records + good.map(r => Record { ..r, numerator: 0.0 }), [1, 1, 1])
    .compare_by_blocks("a", "b")
  moved = totals_of(records + good, [1, 1, 1]).compare_by_blocks("a", "b")
  expect moved.absolute == usual.absolute and moved.uncorrected == usual.uncorrected
  expect moved.correction == usual.correction
}

test "each participant is either in a used block or listed as left out" {
  records = blocked_records(3, each(0..200))
  :compared(result) = outcome(totals_of(records, [1, 1, 1])) else return
  blocks = result.blocks else panic("it's by blocks")

  // The answer moves if and only if one of the participants who changed is in a used block.
  var used = [0, 0]
  for at, record in records {
    if record.group == "c" { continue }
    var changed = copy records
    changed[at].numerator += 1.0
    is_used =
      totals_of(changed, [1, 1, 1]).compare_by_blocks("a", "b").uncorrected != result.uncorrected
    expect is_used != blocks.left_out.any(block => block.name == record.stratum)
    if is_used {
      used[if record.group == "a" { 0 } else { 1 }] += 1
    }
  }

  expect used[0] + blocks.left_out.sum(block => block.baseline) == result.baseline.participants
  expect used[1] + blocks.left_out.sum(block => block.other) == result.other.participants
}

test "at any confidence, intervals are sound, and a higher one never narrows them" (
  grid: [Tame; 12],
  rest: List<(Pick, BlockNumber, Tame)>,
) {
  totals = totals_of(tame_records(grid, rest), [1, 1, 1])
  levels: List<Probability> = [5e-324, 1e-9, 0.5, 0.95, 0.999999, 1.0 - F64.epsilon() / 2.0]
  results = levels.map(level => totals.compare_by_blocks("a", "b", level))
  for at in 1..results.size {
    (narrow, wide) = (results[at - 1], results[at])
    expect is_within(narrow.absolute, wide.absolute)
    if wide.relative is some(outer) {
      expect narrow.relative is some(inner) and is_within(inner, outer)
    }
  }
}

test "swapping the groups turns the difference around" (
  grid: [Tame; 12],
  rest: List<(Pick, BlockNumber, Tame)>,
) {
  totals = totals_of(tame_records(grid, rest), [1, 1, 1])
  Estimate { value, low, high } = totals.compare_by_blocks("b", "a").absolute
  expect totals.compare_by_blocks("a", "b").absolute
    == Estimate { value: -value, low: -high, high: -low }
}

test "damaged totals are refused, or else give a sound answer" (
  grid: [Tame; 12],
  rest: List<(Pick, BlockNumber, Tame)>,
  seed: Int,
) {
  var rng = random.new(seed)
  saved = json.encode(totals_of(tame_records(grid, rest), [1, 1, 1]))
  for _ in 0..50 {
    var damaged = copy saved.bytes
    at = rng.below(damaged.size)
    if not damaged[at].is_digit() { continue }
    damaged[at] = '0' + u8(rng.below(10))
    totals = json.decode<Totals>(damaged) catch _ { continue }
    if outcome(totals) is :compared(result) { check_soundness(result) }
  }
}

test "groups at the size limit have exact counts, and the same answer as small ones" {
  var totals =
    totals_of(plots("a", [6.0, 8.0, 10.0, 7.0]) + plots("b", [7.0, 8.5, 11.0, none, 1.0]))
  small = totals.compare_by_blocks("a", "b")
  for _ in 0..51 { totals.merge(copy totals) }
  full = totals.compare_by_blocks("a", "b")
  expect full.absolute == small.absolute and full.other.participants == 1 << 53
  expect full.blocks?.left_out.map(block => (block.baseline, block.other))
    == [(1 << 51, 0), (0, 1 << 51)]
}
