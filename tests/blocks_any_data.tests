// What has to hold by blocks for all data, besides what any_data.tests asks of both comparisons.

import uplift { Record }
import ./generated { Pick, Small, Tame, tame_records }
import ./helpers { block_names, blocked_records, plots, totals_of }
import ./methods { Method }

test "good or bad soil moves neither the difference nor its interval, to the last bit" (
  first: [Tame; 12],
  rest: List<(Pick, Tame)>,
  soils: [Small; 6],
) {
  // The soil's part of a harvest is in a record of its own, since no float could hold the sum.
  scale = 1.0.ldexp(each(-900, 0, 50, 900))
  records = tame_records(:by_blocks, first, rest)
  good = records.map(r => Record {
    ..r,
    numerator: scale * F64(soils[block_names.find(r.stratum) else panic("it's a block")])
      * r.denominator,
    denominator: 0.0,
  })

  usual = totals_of(records + good.map(r => Record { ..r, numerator: 0.0 }), [1, 1, 1])
    .compare_by_blocks("a", "b")
  moved = totals_of(records + good, [1, 1, 1]).compare_by_blocks("a", "b")
  expect moved.absolute == usual.absolute and moved.uncorrected == usual.uncorrected
  expect moved.correction == usual.correction
}

test "each participant is either in a used block or listed as left out" {
  records = blocked_records(3, each(0..200))
  :compared(result) = Method.by_blocks.outcome(totals_of(records, [1, 1, 1])) else return
  blocks = result.blocks else panic("it's by blocks")

  // The answer moves if and only if one of the participants who changed is in a used block.
  var used = [0, 0]
  for at, record in records {
    if record.group == "c" { continue }
    var changed = copy records
    changed[at].numerator += 1.0
    is_used =
      totals_of(changed, [1, 1, 1]).compare_by_blocks("a", "b").uncorrected != result.uncorrected
    expect is_used != blocks.left_out.any(block => block.name == record.stratum)
    if is_used {
      used[if record.group == "a" { 0 } else { 1 }] += 1
    }
  }

  expect used[0] + blocks.left_out.sum(block => block.baseline) == result.baseline.participants
  expect used[1] + blocks.left_out.sum(block => block.other) == result.other.participants
}

test "groups at the size limit have exact counts, and the same answer as small ones" {
  var totals =
    totals_of(plots("a", [6.0, 8.0, 10.0, 7.0]) + plots("b", [7.0, 8.5, 11.0, none, 1.0]))
  small = totals.compare_by_blocks("a", "b")
  for _ in 0..51 { totals.merge(copy totals) }
  full = totals.compare_by_blocks("a", "b")
  expect full.absolute == small.absolute and full.other.participants == 1 << 53
  expect full.blocks?.left_out.map(block => (block.baseline, block.other))
    == [(1 << 51, 0), (0, 1 << 51)]
}
