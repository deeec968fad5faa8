// Combines a group's strata into one ratio.

import ../numerics/wide { Wide }
import ./cell { Formula, Moments, Variable }
import ./earlier { Measurements }
import ./margin { ScatterMargin, ValueMargin }
import ./strata { Stratum }

// A group's participants, weighted to have the same mix of strata as the whole experiment.
pub data Sample {
  // The weighted total of the numerators, over that of the denominators.
  ratio: Wide,
  // What the ratio's size would be if no strata canceled out.
  gross_ratio: Wide,
  // The weighted total of the denominators.
  denominator: Wide,
  // How each participant moves the ratio, to first order. The ratio's error is the error in this
  // formula's weighted mean, which is what's known as the delta method.
  influence: Formula,
  unevenness: Unevenness,
  parts: List<Part>,
}

// A ratio leans toward the participants with large denominators, so it rests on fewer people than
// the group has, and hides some of their noise. This allows for both.
pub data Unevenness {
  // What the ratio's variance has to be multiplied by.
  variance_factor: Wide,
  // What has to be added to 1 over that variance's degrees of freedom.
  lost_freedom: Wide,
}

// The group's participants in one stratum. Over a sample's participants, the weights add up to 1.
pub data Part {
  moments: Moments,
  weight: Wide,
  earlier_excess: Formula,
  // The scatter of those excesses, and its margin.
  earlier_scatter: Wide,
  earlier_margin: ScatterMargin,
}

// What a stratum is like over all groups. It's worked out once, since that takes a pass over them.
pub type Profile { size: Wide, earlier_excess: Formula, earlier_mean_margin: ValueMargin }

pub fn Profile.new(stratum: Stratum) -> Profile {
  everybody = earlier.combined(stratum.cells.map(cell => cell.moments().measurements()))
  Profile {
    size: wide.sum(stratum.cells, cell => wide.of_int(cell.count)),
    earlier_excess: excess_over(everybody),
    earlier_mean_margin: everybody.mean_margin(),
  }
}

// How far a participant's earlier measurement is above the mean of these. It's 0 for a participant
// who has none, so they're neither dropped nor corrected.
fn excess_over(all: Measurements) -> Formula {
  (measurement, has_earlier) = (Variable.earlier.alone(), Variable.has_earlier.alone())
  if all.count.is_zero() { return measurement }

  // Dividing last keeps a total of these exactly 0 when its participants are average.
  measurement.times(all.count).minus(has_earlier.times(all.total)).times(wide.one.div(all.count))
}

// Takes a profile for each stratum. Returns none unless two of the group's denominators are
// above 0.
pub fn of_group(strata: [Stratum], profiles: [Profile], group: Size) -> Sample? {
  claim if result is some(found) {
    found.parts.size == strata.size and every at, stratum in strata {
      identical(found.parts[at].moments, stratum.cells[group].moments())
    }
  }

  everybody = wide.sum(profiles, profile => profile.size)
  parts = List.filled_by(strata.size, at => {
    moments = strata[at].cells[group].moments()
    profile = profiles[at]
    Part {
      moments,
      weight: profile.size.div(everybody.mul(wide.of_int(moments.count))),
      earlier_excess: profile.earlier_excess,
      earlier_scatter: moments.scatter(profile.earlier_excess, profile.earlier_excess),
      earlier_margin: moments.measurements().excess_margin(profile.earlier_mean_margin),
    }
  })

  numerator = Variable.numerator.alone()
  denominator = Variable.denominator.alone()
  top = wide.sum(parts, part => part.weighted_total(numerator))
  bottom = wide.sum(parts, part => part.weighted_total(denominator))
  unevenness = try unevenness_of(parts, bottom)

  // Dividing last keeps this exactly 0 when every participant has the same ratio.
  residual = numerator.times(bottom).minus(denominator.times(top))
  Sample {
    ratio: top.div(bottom),
    gross_ratio: wide.sum(parts, part => part.weighted_total(numerator).abs()).div(bottom),
    denominator: bottom,
    influence: residual.times(wide.one.div(bottom.squared())),
    unevenness,
    parts,
  }
}

// A group's effective size is Kish's: the square of its total denominator, over the total of the
// squares. This compares that size with the one it would have if each cell's denominators were
// even. Returns none if one participant has it all, since their ratio alone shows no noise.
fn unevenness_of(parts: [Part], total: Wide) -> Unevenness? {
  denominator = Variable.denominator.alone()
  var squares = wide.zero, scatter = wide.zero
  for part in parts {
    weight = part.weight.squared()
    squares = squares.add(part.moments.product_total(denominator, denominator).mul(weight))
    scatter = scatter.add(part.moments.scatter(denominator, denominator).mul(weight))
  }

  // The effective size is 1 + rest / squares, and `rest` is exact.
  rest = total.squared().sub(squares)
  if rest.is_zero() { return none }
  (even_squares, even_rest) = (squares.sub(scatter), rest.add(scatter))
  Unevenness {
    variance_factor: even_rest.div(rest),
    lost_freedom: squares.div(rest).sub(even_squares.div(even_rest)),
  }
}

// Returns the margin of a part's influences. Denominators that are all equal add nothing to the
// differences between those, however large the ratio is.
pub fn Sample.influence_margin(self, part: Part) -> ScatterMargin {
  var larger = ScatterMargin(part.moments.squares(:numerator))
  if not part.moments.is_exactly_constant(:denominator) {
    larger = larger.max(ScatterMargin(part.moments.squares(:denominator)).times(@gross_ratio))
  }

  larger.over(@denominator)
}

pub fn Part.weighted_total(self, formula: Formula) -> Wide { @moments.total(formula).mul(@weight) }

// Whether the participants' excesses differ by more than the margin. That can also be because some
// have no earlier measurement, and the others' aren't average.
pub fn Part.excess_varies(self) -> Bool {
  if @moments.earlier_varies() { return true }

  // This goes by the others' mean excess, since the scatter would spread it over all of them.
  measured = @moments.measurements().count
  measured.is_less(wide.of_int(@moments.count))
    and not @earlier_margin.of_total(measured).covers(@moments.total(@earlier_excess))
}
