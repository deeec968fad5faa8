// Turns generated participants into experiments on a, b and c, for either kind of comparison.

import uplift { Record }
import ./helpers { block_names, group_names }
import ./methods { Method }

type Finite = F64 where it.is_finite()
pub type Pick = Int where 0 <= it <= 2
pub type Small = Int where -3 <= it <= 3

// A participant's stratum is their soil in `compare`, and their block by blocks.
pub data Place { soil: Soil, block: BlockNumber }

pub type Soil = clay | sand | loam
pub type BlockNumber = Int where 0 <= it < 6

// Any finite numbers at all.
pub data Wild { place: Place, numerator: Finite, denominator: Finite, earlier: Finite? }

// So few values that ties, constants and zeros are common.
pub data Tame { place: Place, numerator: Small, denominator: Pick, earlier: Small? }

fn Wild.record(self, method: Method, group: Int) -> Record {
  Record {
    group: group_names[group],
    stratum: if method is :by_blocks { block_names[@place.block] } else { @place.soil.name },
    numerator: @numerator,
    denominator: @denominator.abs(),
    earlier: @earlier,
  }
}

// `first` is dealt to each group in turn, so that most draws can be compared.
pub fn wild_records(method: Method, first: [Wild], rest: [(Pick, Wild)]) -> List<Record> {
  dealt = List.filled_by(first.size, at => first[at].record(method, at % 3))
  others = rest.map(((group, wild)) => wild.record(method, group))
  match method {
    :by_strata => with_two_denominators(dealt + others)
    :by_blocks => in_complete_blocks(dealt) + others
  }
}

// Repeats a participant who has all of a group's denominator.
fn with_two_denominators(take records: List<Record>) -> List<Record> {
  for group in group_names {
    if records.filter(r => r.group == group and r.denominator > 0.0) is [only] {
      records.push(only)
    }
  }

  records
}

fn in_complete_blocks(dealt: [Record]) -> List<Record> {
  List.filled_by(dealt.size, at => Record { ..dealt[at], stratum: block_names[at / 3] })
}

// By blocks, everybody in `first` has a denominator, so that a comparison is never refused.
pub fn tame_records(method: Method, first: [Tame], rest: [(Pick, Tame)]) -> List<Record> {
  least = if method is :by_blocks { 1 } else { 0 }
  wild_records(
    method,
    first.map(tame => tame.widened(least)),
    rest.map(((group, tame)) => (group, tame.widened(0))),
  )
}

fn Tame.widened(self, least_denominator: Int) -> Wild {
  Wild {
    place: @place,
    numerator: F64(@numerator),
    denominator: F64(least_denominator + @denominator),
    earlier: @earlier.map(value => F64(value)),
  }
}
