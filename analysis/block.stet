// A block is a stratum in which each group is reduced to one observation.

import ../numerics/fraction { Fraction }
import ./cell { Cell, Moments, Variable }

// There's a count and an observation for each group, in the plan's order. A group is present, and
// has an observation, if its denominators add up to more than 0.
pub data Block { name: Text, counts: List<Size>, observations: List<Observation?> }

pub data Observation { ratio: Fraction }

pub fn Block.new(name: Str, cells: [Cell]) -> Block {
  Block {
    name,
    counts: cells.map(cell => cell.count),
    observations: cells.map(cell => observation_of(cell.moments())),
  }
}

fn observation_of(group: Moments) -> Observation? {
  bottom = group.total(Variable.denominator.alone())
  if bottom.sign() <= 0 { return none }
  Observation { ratio: Fraction { top: group.total(Variable.numerator.alone()), bottom } }
}

pub fn Block.has(self, group: Size) -> Bool { @observations[group] is not none }

pub fn Block.observation(self, group: Size) -> Observation {
  @observations[group] else panic("the group is present")
}

// Returns the other group's observation less the baseline's. It's exact, so nothing that the two
// have in common is left in it.
pub fn Block.difference(self, baseline: Size, other: Size) -> Observation {
  Observation { ratio: @observation(other).ratio.minus(@observation(baseline).ratio) }
}
