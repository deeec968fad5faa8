// Corrects the groups' ratios for the earlier measurement, and works out how noisy they are.

import ../numerics/tails
import ../numerics/wide { Wide }
import ./margin
import ./noise { Noise, without_residue }
import ./sample { Part, Sample }
import ./slope { Axis, Slope }
import ./uncertain { Uncertain }

pub type Fit { groups: List<GroupFit> }

type GroupFit {
  active_count: Int,
  corrected: Wide,
  // The total size of the terms that went into that ratio, which its rounding is in proportion to.
  gross: Wide,
  earlier_excess: Wide,
  lost_freedom: Wide,
  cells: List<CellNoise>,
}

fn GroupFit.variance(self) -> Wide { wide.sum(@cells, cell => cell.ratio_variance) }

fn GroupFit.noise(self) -> Noise {
  Noise { variance: @variance(), is_within_margin: @cells.all(cell => cell.is_within_margin) }
}

type CellNoise {
  degrees_of_freedom: Wide,
  // The cell's part in fitting the slope. Fitting takes one degree of freedom, which the cells give
  // up in these shares.
  leverage: Wide,
  // The variance that this cell gives its group's ratio, and that it gives the slope.
  ratio_variance: Wide,
  slope_variance: Wide,
  // Each cell goes by its own numbers, so that one with huge numbers hides nothing in the others.
  is_within_margin: Bool,
}

// With no slope, the ratios are left as they are.
pub fn Fit.new(samples: [Sample], line: Slope?) -> Fit {
  coefficient = line?.coefficient else wide.zero
  groups = samples.map(group => {
    excesses = group.parts.map(part => part.weighted_total(part.earlier_excess))
    earlier_excess = wide.sum(excesses, excess => excess)
    gross = group.gross_ratio.add(wide.sum(excesses, excess => excess.mul(coefficient).abs()))
    GroupFit {
      active_count: group.parts.sum(part => part.moments.active_count()),
      corrected: without_residue(group.ratio.sub(coefficient.mul(earlier_excess)), gross),
      gross,
      earlier_excess,
      lost_freedom: group.unevenness.lost_freedom,
      cells: group.parts.map(part => noise_of(part, group, line)),
    }
  })

  Fit { groups }
}

// Returns a group's corrected ratio. Each group is a source of error, and the slope is the last.
pub fn Fit.ratio(self, at: Size) -> Uncertain {
  group = @groups[at]
  var errors = List.filled(@groups.size, wide.zero)
  errors[at] = group.variance().sqrt()
  slope_variance =
    wide.sum(@groups, any_group => wide.sum(any_group.cells, cell => cell.slope_variance))
  errors.push(slope_variance.sqrt().mul(group.earlier_excess))
  Uncertain { value: group.corrected, errors }
}

pub fn Fit.difference(self, baseline: Size, other: Size) -> Uncertain {
  gap = @ratio(other).minus(@ratio(baseline))
  gross = @groups[baseline].gross.add(@groups[other].gross)
  Uncertain { ..gap, value: without_residue(gap.value, gross) }
}

// Returns how many standard errors an interval for the difference of two groups has to reach.
//
// The degrees of freedom are Satterthwaite's, allowing for the slope that the cells' residuals have
// in common, and for uneven denominators. For plain averages with no slope, they're Welch's.
pub fn Fit.critical_value(self, baseline: Size, other: Size, confidence: F64) -> Wide {
  imbalance = @groups[other].earlier_excess.sub(@groups[baseline].earlier_excess).squared()
  var variance = wide.zero, separate = wide.zero, common = wide.zero
  for at, group in @groups {
    for cell in group.cells {
      direct = if at == baseline or at == other { cell.ratio_variance } else { wide.zero }
      per_degree = direct.add(cell.slope_variance.mul(imbalance)).div(cell.degrees_of_freedom)
      variance = variance.add(per_degree.mul(cell.degrees_of_freedom))
      separate = separate.add(per_degree.squared().mul(cell.degrees_of_freedom.sub(cell.leverage)))
      common = common.add(per_degree.mul(cell.leverage))
    }
  }

  uneven = wide.sum(
    [baseline, other],
    at => @groups[at].variance().squared().mul(@groups[at].lost_freedom),
  )

  // With no noise, an interval is a point however far it reaches.
  if variance.is_zero() { return wide.zero }
  degrees = variance.squared().div(separate.add(common.squared()).add(uneven)).to_float()
    else panic("there are fewer degrees of freedom than participants")

  // An effective size can be less than 2, but any two participants give one degree of freedom.
  wide.of_float(tails.critical_t(confidence, max(degrees, 1.0)))
}

pub fn Fit.has_noise(self, at: Size) -> Bool { not @groups[at].noise().is_absent() }

pub fn Fit.is_too_quiet(self, at: Size, other: Size) -> Bool {
  (group, rival) = (@groups[at], @groups[other])
  noise.is_too_quiet(group.noise(), group.active_count, rival.noise(), rival.active_count)
}

fn noise_of(part: Part, group: Sample, line: Slope?) -> CellNoise {
  var residual = group.influence, leverage = wide.zero, slope_share = wide.zero
  var source = group.influence_source(part)
  if line is some(slope) and not part.earlier_scatter.is_zero() {
    residual = group.influence.minus(part.earlier_excess.times(slope.coefficient))
    leverage = part.earlier_scatter.div(slope.scatter)
    slope_share = leverage.div(slope.scatter)
    earlier = Axis { scatter: part.earlier_scatter, source: part.earlier_source }
    source = source.max(slope.correction_source(earlier))
  }

  scatter = part.moments.scatter(residual, residual)
  count = wide.of_int(part.moments.count)
  degrees_of_freedom = count.sub(wide.one).sub(leverage)
  variance = scatter.div(degrees_of_freedom)
  to_ratio = count.mul(part.weight.squared()).mul(group.unevenness.variance_factor)
  CellNoise {
    degrees_of_freedom,
    leverage,
    ratio_variance: variance.mul(to_ratio),
    slope_variance: variance.mul(slope_share),
    is_within_margin: margin.is_within(scatter, source),
  }
}

// Claims about the caution are written in this term.
pub spec fn Fit.has_no_variance(self, at: Size) -> Bool {
  at < @groups.size
    and (@groups[at].variance().is_zero()
      or every cell in @groups[at].cells { cell.is_within_margin })
}
