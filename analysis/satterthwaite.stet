// Satterthwaite's degrees of freedom, which `compare` uses. An estimate's variance is a sum of
// parts that are only estimated themselves, so it has more freedom the more of it comes from parts
// that are well known. This allows for the slope that the cells' residuals have in common, and for
// uneven denominators. For plain averages with no slope, it gives Welch's degrees of freedom.

import ../numerics/wide { Wide }

// Where the error in one of `compare`'s estimates comes from. That's each group's own noise, and
// the slope that they're corrected by.
pub type Source = baseline | other | slope

// Returns a list with a number for each source, in the order that all such lists have.
pub fn by_source(
  baseline: Wide = wide.zero,
  other: Wide = wide.zero,
  slope: Wide = wide.zero,
) -> List<Wide> {
  Source.all.map(source => match source {
    :baseline => baseline
    :other => other
    :slope => slope
  })
}

// Half the covariance of the sources' estimated variances, as it's added up over the cells.
// `separate` is from each cell's own residuals, and `common` is from the slope that they share.
pub type Covariance { separate: List<List<Wide>>, common: List<Wide> }

pub fn Covariance.new() -> Covariance {
  Covariance { separate: List.filled(Source.all.size, by_source()), common: by_source() }
}

// Takes the variance that a cell gives each source that it's a part of. Its leverage is its share
// in fitting the slope.
pub fn Covariance.add_cell(
  edit self,
  variances: [(Source, Wide)],
  degrees_of_freedom: Wide,
  leverage: Wide,
) {
  per_degree =
    variances.map(((source, variance)) => (Int(source), variance.div(degrees_of_freedom)))
  own_freedom = degrees_of_freedom.sub(leverage)
  for (i, left) in per_degree {
    @common[i] = @common[i].add(left.mul(leverage))
    for (j, right) in per_degree {
      @separate[i][j] = @separate[i][j].add(left.mul(right).mul(own_freedom))
    }
  }
}

// `inverse_degrees` has a row and a column for each source. On its diagonal is 1 over each source's
// own degrees of freedom. If the sources have shares s of an estimate's variance, then 1 over that
// estimate's degrees of freedom is the sum of s[i] * s[j] * inverse_degrees[i][j].
pub type Satterthwaite { inverse_degrees: List<List<Wide>> }

// Takes each source's variance, and what uneven denominators add to 1 over its degrees of freedom.
pub fn Satterthwaite.new(
  covariance: Covariance,
  variances: [Wide],
  lost_freedom: [Wide],
) -> Satterthwaite {
  Covariance { separate, common } = covariance
  inverse_degrees = List.filled_by(Source.all.size, i => List.filled_by(Source.all.size, j => {
    both = variances[i].mul(variances[j])
    if both.is_zero() { return wide.zero }
    entry = separate[i][j].add(common[i].mul(common[j])).div(both)
    if i == j { entry.add(lost_freedom[i]) } else { entry }
  }))

  Satterthwaite { inverse_degrees }
}

// An effective size can be less than 2, but any two participants give one degree of freedom.
const least_degrees = 1.0

// Takes the variance that each source gives an estimate, and their total, which can't be 0.
pub fn Satterthwaite.degrees(self, parts: [Wide], variance: Wide) -> F64 {
  var inverse = wide.zero
  for i, row in @inverse_degrees {
    for j, entry in row { inverse = inverse.add(entry.mul(parts[i]).mul(parts[j])) }
  }

  found = variance.squared().div(inverse).to_float()
    else panic("there are fewer degrees of freedom than participants")
  max(found, least_degrees)
}

// The same in floats, for a search that needs the degrees of freedom of many estimates.
pub type InFloats { inverse_degrees: List<List<F64>> }

// An entry that's too large for a float only has to stay huge.
pub fn Satterthwaite.in_floats(self) -> InFloats {
  InFloats {
    inverse_degrees: @inverse_degrees.map(row => row.map(entry => entry.to_float_or_max())),
  }
}

pub fn InFloats.degrees(self, parts: [F64], variance: F64) -> F64 {
  var inverse = 0.0
  for i, row in @inverse_degrees {
    for j, entry in row {
      inverse += entry * (parts[i] / variance) * (parts[j] / variance)
    }
  }

  max(1.0 / inverse, least_degrees)
}
