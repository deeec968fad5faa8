// Corrects the groups' ratios for the earlier measurement, and works out how noisy they are.

import ../numerics/residue { without_residue }
import ../numerics/wide { Wide }
import ./caution { Caution, Noise, shows_no_noise }
import ./contrast { Contrast }
import ./sample { Part, Sample }
import ./satterthwaite { Covariance, Satterthwaite, Source, by_source }
import ./slope { Slope }
import ./uncertain { Uncertain }

pub type Fit { groups: List<GroupFit> }

type GroupFit {
  nonblank_count: Int,
  corrected: Wide,
  // The total size of the terms that went into that ratio, which its rounding is in proportion to.
  gross: Wide,
  earlier_excess: Wide,
  lost_freedom: Wide,
  cells: List<CellNoise>,
}

fn GroupFit.variance(self) -> Wide { wide.sum(@cells, cell => cell.ratio_variance) }

fn GroupFit.noise(self) -> Noise {
  Noise { variance: @variance(), is_within_margin: @cells.all(cell => cell.is_within_margin) }
}

type CellNoise {
  degrees_of_freedom: Wide,
  // The cell's part in fitting the slope. Fitting takes one degree of freedom, which the cells give
  // up in these shares.
  leverage: Wide,
  // The variance that this cell gives its group's ratio, and that it gives the slope.
  ratio_variance: Wide,
  slope_variance: Wide,
  // Each cell goes by its own numbers, so that one with huge numbers hides nothing in the others.
  is_within_margin: Bool,
}

// With no slope, the ratios are left as they are.
pub fn Fit.new(samples: [Sample], line: Slope?) -> Fit {
  coefficient = line?.coefficient else wide.zero
  groups = samples.map(group => {
    excesses = group.parts.map(part => part.weighted_total(part.earlier_excess))
    earlier_excess = wide.sum(excesses, excess => excess)
    gross = group.gross_ratio.add(wide.sum(excesses, excess => excess.mul(coefficient).abs()))
    GroupFit {
      nonblank_count: group.parts.sum(part => part.moments.nonblank_count()),
      corrected: without_residue(group.ratio.sub(coefficient.mul(earlier_excess)), gross),
      gross,
      earlier_excess,
      lost_freedom: group.unevenness.lost_freedom,
      cells: group.parts.map(part => noise_of(part, group, line)),
    }
  })

  Fit { groups }
}

// Returns two groups' corrected ratios, and their difference.
pub fn Fit.contrast(self, baseline: Size, other: Size) -> Contrast {
  claim if @shows_no_noise(baseline) { result.caution.baseline }
  claim if @shows_no_noise(other) { result.caution.other }

  (first, second) = (@groups[baseline], @groups[other])
  slope_variance = wide.sum(@groups, group => wide.sum(group.cells, cell => cell.slope_variance))
  (first_noise, second_noise) = (first.noise(), second.noise())
  (first_error, second_error) = (first_noise.variance.sqrt(), second_noise.variance.sqrt())
  slope_error = slope_variance.sqrt()
  base = Uncertain {
    value: first.corrected,
    errors: by_source(baseline: first_error, slope: slope_error.mul(first.earlier_excess)),
  }

  rival = Uncertain {
    value: second.corrected,
    errors: by_source(other: second_error, slope: slope_error.mul(second.earlier_excess)),
  }

  freedom = Satterthwaite(
    @covariance(baseline, other),
    variances: by_source(first_noise.variance, second_noise.variance, slope_variance),
    lost_freedom: by_source(first.lost_freedom, second.lost_freedom),
  )

  gap = rival.minus(base)
  Contrast {
    baseline: base,
    other: rival.value,
    difference: Uncertain {
      ..gap,
      value: without_residue(gap.value, first.gross.add(second.gross)),
    },
    variance: gap.variance(),
    freedom: :varying(freedom),
    shows_no_noise: shows_no_noise(first_noise) and shows_no_noise(second_noise),
    caution: Caution(first_noise, first.nonblank_count, second_noise, second.nonblank_count),
  }
}

// Every cell has a part in the slope, but only the compared groups' cells have one in their ratios.
fn Fit.covariance(self, baseline: Size, other: Size) -> Covariance {
  var covariance = Covariance()
  for at, group in @groups {
    for cell in group.cells {
      var variances = List<(Source, Wide)>()
      if at == baseline { variances.push((:baseline, cell.ratio_variance)) }
      if at == other { variances.push((:other, cell.ratio_variance)) }
      if not cell.slope_variance.is_zero() { variances.push((:slope, cell.slope_variance)) }
      covariance.add_cell(variances, cell.degrees_of_freedom, cell.leverage)
    }
  }

  covariance
}

fn noise_of(part: Part, group: Sample, line: Slope?) -> CellNoise {
  var residual = group.influence, leverage = wide.zero, slope_share = wide.zero
  var margin = group.influence_margin(part)
  if line is some(slope) and not part.earlier_scatter.is_zero() {
    residual = group.influence.minus(part.earlier_excess.times(slope.coefficient))
    leverage = part.earlier_scatter.div(slope.scatter)
    slope_share = leverage.div(slope.scatter)
    margin = margin.max(slope.scatter_margin(part.earlier_scatter, part.earlier_margin))
  }

  scatter = part.moments.scatter(residual, residual)
  count = wide.of_int(part.moments.count)
  degrees_of_freedom = count.sub(wide.one).sub(leverage)
  variance = scatter.div(degrees_of_freedom)
  to_ratio = count.mul(part.weight.squared()).mul(group.unevenness.variance_factor)
  CellNoise {
    degrees_of_freedom,
    leverage,
    ratio_variance: variance.mul(to_ratio),
    slope_variance: variance.mul(slope_share),
    is_within_margin: margin.covers(scatter),
  }
}

// Claims about the caution are written in this term.
pub spec fn Fit.shows_no_noise(self, at: Size) -> Bool {
  at < @groups.size
    and (@groups[at].variance().is_zero()
      or every cell in @groups[at].cells { cell.is_within_margin })
}
