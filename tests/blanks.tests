// Blank participants, who have 0 over 0, don't count toward a group's size in the caution.

import random { Rng }
import uplift { Record }
import ./helpers {
  blanks, block_names, group_names, ratios, reloaded, rounded, scattered, totals_of, values,
}
import ./rates { Tally }

fn two_against_eight() -> List<Record> {
  values("a", [5.0, 10.0, 15.0, 20.0, 30.0, 40.0, 50.0, 70.0]) + values("b", [6.0, 8.0])
}

test "shoppers with no orders don't clear the caution on two orders against eight" {
  result = totals_of(two_against_eight() + blanks("b", 6)).compare("a", "b")
  expect rounded(result.absolute) == "-23 -41.597 -4.4028"
  expect result.baseline.participants == 8 and result.other.participants == 8
  expect result.caution == ["b"]
}

test "blank records that are saved and merged in don't clear the caution" {
  var totals = totals_of(two_against_eight())
  totals.merge(reloaded(totals_of(blanks("b", 6)), as_json: each(true, false)))
  expect totals.compare("a", "b").caution == ["b"]
}

test "a participant counts toward the caution unless both numbers are 0" {
  others = ratios("b", List.filled(6, each((0.0, 1.0), (1.0, 0.0))))
  expect totals_of(two_against_eight() + others).compare("a", "b").caution.is_empty()
}

test "shoppers with no orders don't start a caution on two orders against two" {
  records = values("a", [5.0, 70.0]) + blanks("a", 6) + values("b", [6.0, 8.0])
  expect totals_of(records, [4, 1]).compare("a", "b").caution.is_empty()
}

// Returns a group's participants in one stratum. Their ratios have this much noise, and rise by
// `pull` for each unit of the denominator.
fn nonblank(
  group: Str,
  stratum: Str,
  count: Int,
  noise: F64,
  pull: F64,
  edit rng: Rng,
) -> List<Record> {
  List.filled_by(count, _ => {
    denominator = F64(rng.between(1, 9))
    numerator = denominator * (20.0 + pull * denominator + noise * rng.normal())
    Record { group, stratum, numerator, denominator }
  })
}

// Some of these are at the very edge of what passes for noise.
fn drawn_noise(edit rng: Rng) -> F64 {
  [0.0, 5e-13, 1.0, 1.0, 1.0, 3.0][rng.below(6)] * (0.5 + rng.float())
}

test "in one stratum with no correction, records of 0/0 neither clear a caution nor start one" {
  var cautions = 0
  for seed in 0..500 {
    var rng = random.new(seed), records = List<Record>(), padding = List<Record>()
    for group in group_names {
      count = [2, 3, 8, 30][rng.below(4)]
      records += nonblank(group, "", count, drawn_noise(edit rng), 0.0, edit rng)
      padding += blanks(group, [0, 1, 6, 100][rng.below(4)])
    }

    alone = totals_of(records, [1, 1, 1]).compare("a", "b")
    expect scattered(records + padding, seed).compare("a", "b").caution == alone.caution
    if not alone.caution.is_empty() { cautions += 1 }
  }

  expect 100 <= cautions <= 400
}

test "where far fewer of one group order, at most about 5 results in 100 miss with no caution" {
  set_time_limit(120s)
  var rng = random.new(2027), tally = Tally()
  for _ in 0..1000 {
    var records = List<Record>()
    for (group, rate) in [("a", 0.5), ("b", 0.05)] {
      for _ in 0..300 {
        records += if rng.chance(rate) {
          values(group, [(1.5 * rng.normal()).exp()])
        } else {
          blanks(group, 1)
        }
      }
    }

    tally.add(totals_of(records).compare("a", "b"))
  }

  expect tally.rates().missed_silently <= 0.05
}

test "by blocks, lost plots don't clear the caution for unequal numbers" {
  var records = List<Record>()
  for at, stratum in block_names[..10] {
    (keen, only) = if at < 5 { (6.0, (1.0, 5.0)) } else { (7.0, (6.0, 15.0)) }
    block = ratios("a", [(1.0, 5.0), (keen, 15.0)]) + ratios("b", [only]) + blanks("b", 1)
    records += block.map(record => Record { ..record, stratum })
  }

  result = totals_of(records).compare_by_blocks("a", "b")
  expect rounded(result.absolute) == "-0.075 -0.13155 -0.018446"
  expect result.baseline.participants == 20 and result.other.participants == 20
  expect result.caution == ["a", "b"] and result.blocks?.may_be_biased == true
}

test "by blocks, lost plots don't clear the caution on a smaller group" {
  var records = List<Record>()
  for at, (first, second) in [(12.0, 5.0), (-8.0, 2.0), (2.0, -1.0), (2.0, -2.0)] {
    block = block_names[at]
    records += values("a", [first, first, first], block) + values("b", [second], block)
    records += blanks("b", 2, block)
  }

  result = totals_of(records).compare_by_blocks("a", "b")
  expect rounded(result.absolute) == "-1 -12.978 10.978" and result.caution == ["b"]
}

test "by blocks with no correction, records of 0/0 neither clear a caution nor start one" {
  set_time_limit(120s)
  var quiet = 0, biased = 0
  for seed in 0..400 {
    var rng = random.new(seed), records = List<Record>(), padding = List<Record>()
    (blocks, pull) = (rng.between(3, 20), [0.0, 0.3, 1.0][rng.below(3)])
    for group in group_names {
      (most, noise) = ([1, 2, 8][rng.below(3)], drawn_noise(edit rng))
      most_blanks = [0, 1, 20][rng.below(3)]
      for at, block in block_names[..blocks + 1] {
        // The last block has nothing but records of 0/0.
        count = if at < blocks { rng.between((most + 1) / 2, most) } else { 0 }
        records += nonblank(group, block, count, noise, pull, edit rng)
        padding += blanks(group, rng.between(0, most_blanks), block)
      }
    }

    alone = totals_of(records, [1, 1, 1]).compare_by_blocks("a", "b")
    padded = scattered(records + padding, seed).compare_by_blocks("a", "b")
    expect padded.caution == alone.caution and padded.absolute == alone.absolute
    expect padded.blocks?.may_be_biased == alone.blocks?.may_be_biased
    if alone.blocks?.may_be_biased == true {
      biased += 1
    } else if not alone.caution.is_empty() {
      quiet += 1
    }
  }

  expect 20 <= quiet <= 150 and 20 <= biased <= 150
}
