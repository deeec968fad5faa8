// Finds how much of the outcome the earlier measurement predicts.

import ../numerics/wide { Wide }
import ./margin { ScatterMargin, ValueMargin }
import ./sample { Sample }

pub data Slope {
  // How much a ratio rises for each unit of the earlier measurement.
  coefficient: Wide,
  // The earlier measurement's scatter, added up over the cells.
  scatter: Wide,
  // The coefficient's margin.
  margin: ValueMargin,
}

// What a line is fitted to, on one of its axes.
pub data Axis { scatter: Wide = wide.zero, margin: ScatterMargin = margin.of_no_values }

fn Axis.add(edit self, scatter: Wide, its_margin: ScatterMargin) {
  @scatter = @scatter.add(scatter)
  @margin.merge(its_margin)
}

// `shared` is the sum of the products of the two axes' deviations.
pub fn Slope.new(shared: Wide, earlier: Axis, outcome: Axis) -> Slope {
  // Rounding on either axis tilts the line, and does so less the more the earlier measurement
  // varies.
  larger = outcome.margin.max(earlier.margin.converted(earlier.scatter, outcome.scatter))
  Slope {
    coefficient: shared.div(earlier.scatter),
    scatter: earlier.scatter,
    margin: larger.of_slope(earlier.scatter),
  }
}

// Returns the margin of what the correction takes off one value. It comes from the excess's own
// margin, and also from the coefficient's, which carries the rounding of other participants.
pub fn Slope.value_margin(self, excess: Wide, own: ValueMargin) -> ValueMargin {
  own.times(@coefficient).max(@margin.times(excess))
}

// Returns the same for several values, given the scatter of their excesses.
pub fn Slope.scatter_margin(self, scatter: Wide, own: ScatterMargin) -> ScatterMargin {
  own.times(@coefficient).max(@margin.of_multiples(scatter))
}

pub type Search = found(Slope) | no_variation | too_little_data

// Fits one slope to all the groups by least squares. Each cell is measured from its own means, so
// that neither the strata nor the treatment's effect can pass for a slope.
pub fn of_samples(samples: [Sample]) -> Search {
  claim (result is :no_variation) == not has_variation(samples)
  claim (result is :too_little_data) == (has_variation(samples) and is_all_in_one_pair(samples))

  if not samples.any(group => group.parts.any(part => part.moments.earlier_varies())) {
    return :no_variation
  }

  varied = samples.flat_map(group => group.parts.filter(part => part.excess_varies()))
  if varied is [only] and only.moments.count == 2 { return :too_little_data }

  var shared = wide.zero, earlier = Axis {}, outcome = Axis {}
  for group in samples {
    for part in group.parts {
      if part.earlier_scatter.is_zero() { continue }
      shared = shared.add(part.moments.scatter(group.influence, part.earlier_excess))
      earlier.add(part.earlier_scatter, part.earlier_margin)
      outcome.add(
        part.moments.scatter(group.influence, group.influence),
        group.influence_margin(part),
      )
    }
  }

  :found(Slope(shared, earlier, outcome))
}

// Some cell's earlier measurements differ by more than the margin.
pub spec fn has_variation(samples: [Sample]) -> Bool {
  any group in samples {
    any part in group.parts { part.moments.earlier_varies() }
  }
}

// Just one cell has more scatter than that to fit a line to, and it has two participants.
pub spec fn is_all_in_one_pair(samples: [Sample]) -> Bool {
  uneven = samples.flat_map(group => group.parts.filter(part => part.excess_varies()))
  uneven.size == 1 and uneven[0].moments.count == 2
}
