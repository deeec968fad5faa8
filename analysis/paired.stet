// Compares two groups within the blocks where both are present.

import ../numerics/tails
import ../numerics/wide { Wide }
import ./block { Block, Observation }
import ./noise { Noise }
import ./series { Series }
import ./uncertain { Uncertain }

pub type PairedFit {
  pub readonly baseline: Column,
  pub readonly other: Column,
  pub readonly difference: Column,
  degrees_of_freedom: Wide,
  // The groups' participants in those blocks.
  baseline_count: Int,
  other_count: Int,
}

// One group's ratio in each block, or the difference between two groups' ratios.
pub type Column { ratios: Series }

fn Column.new(observations: [Observation]) -> Column {
  Column { ratios: Series(observations.map(observation => observation.ratio)) }
}

// Sums of squares stand in for variances, since a fit's columns would all have the same divisor.
fn Column.noise(self) -> Noise { Noise { variance: @ratios.scatter(), taken_out: wide.zero } }

// Takes two or more blocks, which each have both groups.
pub fn PairedFit.new(used: [Block], baseline: Size, other: Size) -> PairedFit {
  PairedFit {
    baseline: Column(used.map(block => block.observation(baseline))),
    other: Column(used.map(block => block.observation(other))),
    difference: Column(used.map(block => block.difference(baseline, other))),
    degrees_of_freedom: wide.of_int(used.size - 1),
    baseline_count: used.sum(block => block.counts[baseline]),
    other_count: used.sum(block => block.counts[other]),
  }
}

// Returns the mean of one of this fit's columns. Each block is a source of error, which gives the
// means their covariance.
pub fn PairedFit.mean(self, column: Column) -> Uncertain {
  deviations = column.ratios.deviations
  scale = wide.one.div(@degrees_of_freedom.mul(wide.of_int(deviations.size))).sqrt()
  Uncertain { value: column.ratios.mean, errors: deviations.map(deviation => deviation.mul(scale)) }
}

// Returns how many standard errors an interval has to reach.
pub fn PairedFit.critical_value(self, confidence: F64) -> Wide {
  degrees =
    @degrees_of_freedom.to_float() else panic("there are fewer degrees of freedom than blocks")
  wide.of_float(tails.critical_t(confidence, degrees))
}

// Which of the two groups may show too little noise.
pub data Quiet { baseline: Bool, other: Bool }

pub fn PairedFit.too_quiet(self) -> Quiet {
  if @difference.noise().is_absent() { return Quiet { baseline: true, other: true } }
  (first, second) = (@baseline.noise(), @other.noise())
  Quiet {
    baseline: noise.is_too_quiet(first, @baseline_count, second, @other_count),
    other: noise.is_too_quiet(second, @other_count, first, @baseline_count),
  }
}
