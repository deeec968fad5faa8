// A block is a stratum in which each group is reduced to one observation.

import ../numerics/fraction { Fraction }
import ../numerics/wide { Wide }
import ./cell { Cell, Moments, Variable }
import ./earlier
import ./margin { ScatterMargin, ValueMargin }
import ./size_bias

// There's a count and an observation for each group, in the plan's order. A group is present, and
// has an observation, if its denominators add up to more than 0.
pub data Block {
  name: Text,
  counts: List<Size>,
  // The counts that the caution goes by, which leave out anybody with 0 over 0.
  nonblank_counts: List<Int>,
  observations: List<Observation?>,
  // How much each group's ratio goes by its number of participants. See size_bias.stet.
  leans: List<Wide>,
  // Whether the participants' earlier measurements, over all groups, differ by more than the
  // margin.
  earlier_varies: Bool,
}

// The excess is the group's mean earlier measurement, less the block's.
pub data Observation {
  ratio: Fraction,
  excess: Fraction,
  ratio_margin: ValueMargin,
  excess_margin: ValueMargin,
}

pub fn Block.new(name: Str, cells: [Cell]) -> Block {
  claim result.name == name
    and result.counts.size == cells.size
    and result.observations.size == cells.size
  claim every at, cell in cells { result.counts[at] == cell.count }

  groups = cells.map(cell => cell.moments())
  all = earlier.combined(groups.map(group => group.measurements()))

  // If nobody was measured, any mean would do.
  mean = Fraction { top: all.total, bottom: if all.count.is_zero() { wide.one } else { all.count } }
  mean_margin = all.mean_margin()
  Block {
    name,
    counts: cells.map(cell => cell.count),
    nonblank_counts: groups.map(group => group.nonblank_count()),
    observations: groups.map(group => observation_of(group, mean, mean_margin)),
    leans: groups.map(group => size_bias.lean_of(group)),
    earlier_varies: all.vary(),
  }
}

fn observation_of(
  group: Moments,
  mean_earlier: Fraction,
  mean_margin: ValueMargin,
) -> Observation? {
  bottom = group.total(Variable.denominator.alone())
  if bottom.sign() <= 0 { return none }

  // A participant with no earlier measurement adds nothing to this, and so counts as average.
  above_mean = Variable.earlier.alone()
    .times(mean_earlier.bottom)
    .minus(Variable.has_earlier.alone().times(mean_earlier.top))
  (count, measured) = (wide.of_int(group.count), group.measurements())
  Observation {
    ratio: Fraction { top: group.total(Variable.numerator.alone()), bottom },
    excess: Fraction { top: group.total(above_mean), bottom: mean_earlier.bottom.mul(count) },
    ratio_margin: ScatterMargin(group.squares(:numerator))
      .of_total(wide.of_int(group.nonblank_count()))
      .over(bottom),
    excess_margin: measured.excess_margin(mean_margin).of_total(measured.count).over(count),
  }
}

pub fn Block.is_complete(self) -> Bool { @observations.all(observation => observation is not none) }

pub fn Block.has(self, group: Size) -> Bool { @observations[group] is not none }

pub fn Block.observation(self, group: Size) -> Observation {
  @observations[group] else panic("the group is present")
}

// Returns the other group's observation less the baseline's. It's exact, so nothing that the two
// have in common is left in it.
pub fn Block.difference(self, baseline: Size, other: Size) -> Observation {
  (first, second) = (@observation(baseline), @observation(other))
  Observation {
    ratio: second.ratio.minus(first.ratio),
    excess: second.excess.minus(first.excess),
    ratio_margin: second.ratio_margin.max(first.ratio_margin),
    excess_margin: second.excess_margin.max(first.excess_margin),
  }
}

// Returns the difference that's to be expected just from the two groups' numbers of participants.
// The lean is the larger group's, since the smaller may have only one participant.
pub fn Block.size_bias(self, baseline: Size, other: Size) -> Wide {
  (first, second) = (wide.of_int(@nonblank_counts[baseline]), wide.of_int(@nonblank_counts[other]))
  larger = if second.is_less(first) { baseline } else { other }
  @leans[larger].mul(second.sub(first)).div(first.mul(second))
}

// Claims about counts are written in this term.
pub spec fn Block.count(self, group: Int) -> Int { @counts.get(group) else 0 }
