// Works out how noisy the groups' ratios are.

import ../numerics/tails
import ../numerics/wide { Wide }
import ./cell { Formula }
import ./sample { Part, Sample }
import ./uncertain { Uncertain }

pub type Fit { groups: List<GroupFit> }

type GroupFit { ratio: Wide, cells: List<CellNoise> }

type CellNoise {
  degrees_of_freedom: Wide,
  // The variance that this cell gives its group's ratio.
  ratio_variance: Wide,
}

pub fn Fit.new(samples: [Sample]) -> Fit {
  groups = samples.map(group => {
    GroupFit { ratio: group.ratio, cells: group.parts.map(part => noise_of(part, group.influence)) }
  })

  Fit { groups }
}

// Returns a group's ratio. Each group is a source of error.
pub fn Fit.ratio(self, group: Size) -> Uncertain {
  var errors = List.filled(@groups.size, wide.zero)
  errors[group] = wide.sum(@groups[group].cells, cell => cell.ratio_variance).sqrt()
  Uncertain { value: @groups[group].ratio, errors }
}

pub fn Fit.difference(self, baseline: Size, other: Size) -> Uncertain {
  @ratio(other).minus(@ratio(baseline))
}

// Returns how many standard errors an interval for the difference of two groups has to reach. The
// degrees of freedom are Welch and Satterthwaite's.
pub fn Fit.critical_value(self, baseline: Size, other: Size, confidence: F64) -> Wide {
  cells = @groups[baseline].cells + @groups[other].cells
  variance = wide.sum(cells, cell => cell.ratio_variance)

  // With no noise, an interval is a point however far it reaches.
  if variance.is_zero() { return wide.zero }
  spread = wide.sum(cells, cell => cell.ratio_variance.squared().div(cell.degrees_of_freedom))
  degrees = variance.squared().div(spread).to_float() else panic("it's less than the participants")
  wide.of_float(tails.critical_t(confidence, degrees))
}

fn noise_of(part: Part, residual: Formula) -> CellNoise {
  count = wide.of_int(part.moments.count)
  degrees_of_freedom = count.sub(wide.one)
  variance = part.moments.scatter(residual, residual).div(degrees_of_freedom)
  CellNoise { degrees_of_freedom, ratio_variance: variance.mul(count).mul(part.weight.squared()) }
}
