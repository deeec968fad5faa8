// Finds how much of the outcome the earlier measurement predicts.

import ../numerics/wide { Wide }
import ./sample { Sample }

pub data Slope {
  // How much a ratio rises for each unit of the earlier measurement.
  coefficient: Wide,
  // The earlier measurement's scatter, added up over the cells.
  scatter: Wide,
  // The square of the size of the numbers that the coefficient comes from, in its own unit.
  source: Wide,
}

// What a line is fitted to, on one of its axes: the scatter, and the squares of the numbers that
// the scatter comes from.
pub data Axis { scatter: Wide, source: Wide }

const no_axis = Axis { scatter: wide.zero, source: wide.zero }

fn Axis.add(edit self, scatter: Wide, source: Wide) {
  self = Axis { scatter: @scatter.add(scatter), source: @source.add(source) }
}

// `shared` is the sum of the products of the two axes' deviations.
pub fn Slope.new(shared: Wide, earlier: Axis, outcome: Axis) -> Slope {
  // Rounding on either axis tilts the line, and does so less the more the earlier measurement
  // varies.
  source = outcome.source.max(earlier.source.mul(outcome.scatter).div(earlier.scatter))
  Slope {
    coefficient: shared.div(earlier.scatter),
    scatter: earlier.scatter,
    source: source.div(earlier.scatter),
  }
}

// Returns the squares of the numbers that correcting for some earlier measurements brings in. Those
// are their own, and also the coefficient's, which carries the rounding of other participants.
pub fn Slope.correction_source(self, earlier: Axis) -> Wide {
  earlier.source.mul(@coefficient.squared()).max(earlier.scatter.mul(@source))
}

pub type Search = found(Slope) | no_variation | too_little_data

// Fits one slope to all the groups by least squares. Each cell is measured from its own means, so
// that neither the strata nor the treatment's effect can pass for a slope.
pub fn of_samples(samples: [Sample]) -> Search {
  claim (result is :no_variation) == not has_variation(samples)
  claim (result is :too_little_data) == (has_variation(samples) and is_all_in_one_pair(samples))

  if not samples.any(group => group.parts.any(part => part.moments.earlier_varies())) {
    return :no_variation
  }

  varied = samples.flat_map(group => group.parts.filter(part => part.excess_varies()))
  if varied is [only] and only.moments.count == 2 { return :too_little_data }

  var shared = wide.zero, earlier = no_axis, outcome = no_axis
  for group in samples {
    for part in group.parts {
      if part.earlier_scatter.is_zero() { continue }
      shared = shared.add(part.moments.scatter(group.influence, part.earlier_excess))
      earlier.add(part.earlier_scatter, part.earlier_source)
      outcome.add(
        part.moments.scatter(group.influence, group.influence),
        group.influence_source(part),
      )
    }
  }

  :found(Slope(shared, earlier, outcome))
}

// Some cell's earlier measurements differ by more than the margin.
pub spec fn has_variation(samples: [Sample]) -> Bool {
  any group in samples {
    any part in group.parts { part.moments.earlier_varies() }
  }
}

// Just one cell has more scatter than that to fit a line to, and it has two participants.
pub spec fn is_all_in_one_pair(samples: [Sample]) -> Bool {
  uneven = samples.flat_map(group => group.parts.filter(part => part.excess_varies()))
  uneven.size == 1 and uneven[0].moments.count == 2
}
