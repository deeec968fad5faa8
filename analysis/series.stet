// A number from each of some blocks, split into their mean and their deviations from it.

import ../numerics/fraction { Fraction }
import ../numerics/residue { without_residue }
import ../numerics/wide { Wide }
import ./margin { ValueMargin }

pub data Series {
  mean: Wide,
  // The total size of the terms that went into the mean, which its rounding is in proportion to.
  gross: Wide,
  deviations: List<Wide>,
}

pub fn Series.new(values: [Fraction]) -> Series {
  require not values.is_empty()

  count = wide.of_int(values.size)
  terms = values.map(value => value.rounded())
  gross = wide.sum(terms, term => term.abs()).div(count)

  // Rounding after the subtraction keeps the deviations accurate however far the mean is from 0.
  // They're all 0 just when the values are all equal.
  offsets = values.map(value => value.minus(values[0]).rounded())
  center = wide.sum(offsets, offset => offset).div(count)
  Series {
    mean: without_residue(wide.sum(terms, term => term).div(count), gross),
    gross,
    deviations: offsets.map(offset => offset.sub(center)),
  }
}

// Returns the sum of squares about the mean.
pub fn Series.scatter(self) -> Wide { wide.sum(@deviations, deviation => deviation.squared()) }

// Whether the values are all equal, to within the margin. Each is judged by its own, against the
// value that's best known, so that a block of huge numbers hides nothing in the others.
pub fn Series.is_within_margin(self, margins: [ValueMargin]) -> Bool {
  var best = 0
  for at, own in margins {
    if own.is_less(margins[best]) { best = at }
  }

  for at, deviation in @deviations {
    if not margins[at].covers(deviation.sub(@deviations[best])) { return false }
  }

  true
}

// Returns this series with each value lowered by a multiple of the other's.
pub fn Series.lowered(self, other: Series, factor: Wide) -> Series {
  gross = @gross.add(other.gross.mul(factor.abs()))
  Series {
    mean: without_residue(@mean.sub(other.mean.mul(factor)), gross),
    gross,
    deviations: List.filled_by(
      @deviations.size,
      at => @deviations[at].sub(other.deviations[at].mul(factor)),
    ),
  }
}
