// Compares two groups within the blocks where both are present.

import ../numerics/wide { Wide }
import ./block { Block, Observation }
import ./caution { Caution, Noise, Side, shows_no_noise }
import ./contrast { Contrast }
import ./series { Series }
import ./slope { Slope }
import ./uncertain { Uncertain }

pub type PairedFit {
  baseline: Column,
  other: Column,
  difference: Column,
  degrees_of_freedom: Wide,
  // The slope's standard error, which is 0 if there's no slope.
  slope_error: Wide,
  // The groups' nonblank participants in those blocks.
  baseline_count: Int,
  other_count: Int,
}

// One group's corrected ratio in each block, or the difference between two groups'.
type Column {
  ratios: Series,
  // How much the ratios' mean is lowered for each unit of the slope.
  mean_excess: Wide,
  // Whether the ratios are all equal, to within the margin.
  is_within_margin: Bool,
}

fn Column.new(observations: [Observation], line: Slope?) -> Column {
  var ratios = Series(observations.map(observation => observation.ratio))
  var margins = observations.map(observation => observation.ratio_margin), mean_excess = wide.zero
  if line is some(slope) {
    excesses = Series(observations.map(observation => observation.excess))
    ratios = ratios.lowered(excesses, slope.coefficient)
    mean_excess = excesses.mean
    for at, edit own in margins {
      own = own.max(slope.value_margin(excesses.deviations[at], observations[at].excess_margin))
    }
  }

  is_within_margin = ratios.is_within_margin(margins)
  Column { ratios, mean_excess, is_within_margin }
}

// Sums of squares stand in for variances, since a fit's columns would all have the same divisor.
fn Column.noise(self) -> Noise {
  Noise { variance: @ratios.scatter(), is_within_margin: @is_within_margin }
}

// Takes two or more blocks, which each have both groups. With no slope, the ratios are left as they
// are.
pub fn PairedFit.new(used: [Block], baseline: Size, other: Size, line: Slope?) -> PairedFit {
  difference = Column(used.map(block => block.difference(baseline, other)), line)
  var degrees_of_freedom = wide.of_int(used.size - 1), slope_error = wide.zero
  if line is some(Slope { scatter, .. }) {
    // Fitting the slope takes one degree of freedom, and this pair gives up its share of that. The
    // scatter is doubled because a difference has two groups' worth.
    all_scatter = scatter.add(scatter)
    complete = used.filter(block => block.is_complete())
    own_scatter = Series(complete.map(block => block.difference(baseline, other).excess)).scatter()
    degrees_of_freedom = degrees_of_freedom.sub(own_scatter.div(all_scatter))
    slope_error = difference.ratios.scatter().div(degrees_of_freedom.mul(all_scatter)).sqrt()
  }

  PairedFit {
    baseline: Column(used.map(block => block.observation(baseline)), line),
    other: Column(used.map(block => block.observation(other)), line),
    difference,
    degrees_of_freedom,
    slope_error,
    baseline_count: used.sum(block => block.nonblank_counts[baseline]),
    other_count: used.sum(block => block.nonblank_counts[other]),
  }
}

// Returns the two groups' mean ratios, and their difference.
pub fn PairedFit.contrast(self) -> Contrast {
  claim every side: Side { result.caution.has(side) or not @shows_no_noise(side) }

  difference = @mean(@difference)
  gap_shows_no_noise = shows_no_noise(@difference.noise())
  Contrast {
    baseline: @mean(@baseline),
    other: @other.ratios.mean,
    difference,
    variance: difference.variance(),
    freedom: :fixed(@degrees_of_freedom),
    shows_no_noise: gap_shows_no_noise,
    caution: if gap_shows_no_noise {
      caution.on_both
    } else {
      Caution(@baseline.noise(), @baseline_count, @other.noise(), @other_count)
    },
  }
}

// Returns the mean of one of this fit's columns. Each block is a source of error, which gives the
// means their covariance, and the slope is the last.
fn PairedFit.mean(self, column: Column) -> Uncertain {
  deviations = column.ratios.deviations
  scale = wide.one.div(@degrees_of_freedom.mul(wide.of_int(deviations.size))).sqrt()
  var errors = deviations.map(deviation => deviation.mul(scale))
  errors.push(@slope_error.mul(column.mean_excess))
  Uncertain { value: column.ratios.mean, errors }
}

// Claims about the caution are written in these terms.

// A group shows no noise if its ratios show none, or if the differences show none.
pub spec fn PairedFit.shows_no_noise(self, side: Side) -> Bool {
  opaque

  @difference.shows_no_noise()
    or if side is :baseline { @baseline.shows_no_noise() } else { @other.shows_no_noise() }
}

spec fn Column.shows_no_noise(self) -> Bool { @ratios.scatter().is_zero() or @is_within_margin }
