// Combines a group's strata into one ratio.

import ../numerics/wide { Wide }
import ./cell { Formula, Moments, Variable }
import ./strata { Stratum }

// A group's participants, weighted to have the same mix of strata as the whole experiment.
pub data Sample {
  // The weighted total of the numerators, over that of the denominators.
  ratio: Wide,
  // How each participant moves the ratio, to first order. The ratio's error is the error in this
  // formula's weighted mean, which is what's known as the delta method.
  influence: Formula,
  parts: List<Part>,
}

// The group's participants in one stratum. Over a sample's participants, the weights add up to 1.
pub data Part { moments: Moments, weight: Wide, earlier_excess: Formula }

// Returns none if the group's denominators are all 0.
pub fn of_group(strata: [Stratum], group: Size) -> Sample? {
  claim if result is some(found) {
    found.parts.size == strata.size and every at, stratum in strata {
      identical(found.parts[at].moments, stratum.cells[group].moments())
    }
  }

  everybody = wide.sum(strata, stratum => size_of(stratum))
  parts = strata.map(stratum => {
    moments = stratum.cells[group].moments()
    weight = size_of(stratum).div(everybody.mul(wide.of_int(moments.count)))
    Part { moments, weight, earlier_excess: stratum.earlier_excess() }
  })

  numerator = Variable.numerator.alone()
  denominator = Variable.denominator.alone()
  top = wide.sum(parts, part => part.weighted_total(numerator))
  bottom = wide.sum(parts, part => part.weighted_total(denominator))
  if bottom.is_zero() { return none }

  // Dividing last keeps this exactly 0 when every participant has the same ratio.
  residual = numerator.times(bottom).minus(denominator.times(top))
  Sample {
    ratio: top.div(bottom),
    influence: residual.times(wide.one.div(bottom.squared())),
    parts,
  }
}

pub fn Part.weighted_total(self, formula: Formula) -> Wide { @moments.total(formula).mul(@weight) }

pub fn Part.earlier_scatter(self) -> Wide { @moments.scatter(@earlier_excess, @earlier_excess) }

fn size_of(stratum: Stratum) -> Wide { wide.sum(stratum.cells, cell => wide.of_int(cell.count)) }
