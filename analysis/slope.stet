// Finds how much of the outcome the earlier measurement predicts.

import ../numerics/wide { Wide }
import ./sample { Sample }

pub data Slope {
  // How much a ratio rises for each unit of the earlier measurement.
  coefficient: Wide,
  // The earlier measurement's scatter, added up over the cells.
  scatter: Wide,
}

pub type Search = found(Slope) | no_variation | too_little_data

// Fits one slope to all the groups by least squares. Each cell is measured from its own means, so
// that neither the strata nor the treatment's effect can pass for a slope.
pub fn of_samples(samples: [Sample]) -> Search {
  claim (result is :no_variation) == not has_variation(samples)
  claim (result is :too_little_data) == (has_variation(samples) and is_all_in_one_pair(samples))

  if not samples.any(group => group.parts.any(part => part.moments.earlier_varies())) {
    return :no_variation
  }

  varied = samples.flat_map(group => group.parts.filter(part => part.excess_varies()))
  if varied is [only] and only.moments.count == 2 { return :too_little_data }

  scatter = wide.sum(samples, group => wide.sum(group.parts, part => part.earlier_scatter))
  shared = wide.sum(samples, group => {
    wide.sum(group.parts, part => part.moments.scatter(group.influence, part.earlier_excess))
  })

  :found(Slope { coefficient: shared.div(scatter), scatter })
}

// Some cell's earlier measurements differ by more than the margin.
pub spec fn has_variation(samples: [Sample]) -> Bool {
  any group in samples {
    any part in group.parts { part.moments.earlier_varies() }
  }
}

// Just one cell has more scatter than that to fit a line to, and it has two participants.
pub spec fn is_all_in_one_pair(samples: [Sample]) -> Bool {
  uneven = samples.flat_map(group => group.parts.filter(part => part.excess_varies()))
  uneven.size == 1 and uneven[0].moments.count == 2
}
