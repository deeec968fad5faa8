// Tells variation from the rounding in the user's own numbers.
//
// A float is up to one part in 10^16 from the decimal that it stands for, and further if it was
// worked out from others. Nothing can tell that from real variation that's as slight, so both count
// as none. A margin is one part in 10^14 of the size of the numbers that something comes from, and
// this file works out how it carries through a sum or a fit. Sizes are kept as squares, so that no
// roots are taken.
//
// The rounding in the package's own arithmetic is left to numerics/residue.stet.

import ../numerics/wide { Wide }

const part_squared = wide.of_float(1e-14).squared()

// The margin of one value.
pub type ValueMargin { size_squared: Wide }

// Whether the value's gap from another is within its margin.
pub fn ValueMargin.covers(self, gap: Wide) -> Bool {
  not @size_squared.mul(part_squared).is_less(gap.squared())
}

pub fn ValueMargin.is_less(self, other: ValueMargin) -> Bool {
  @size_squared.is_less(other.size_squared)
}

pub fn ValueMargin.max(self, other: ValueMargin) -> ValueMargin {
  if @is_less(other) { other } else { self }
}

pub fn ValueMargin.times(self, factor: Wide) -> ValueMargin {
  ValueMargin { size_squared: @size_squared.mul(factor.squared()) }
}

pub fn ValueMargin.over(self, divisor: Wide) -> ValueMargin {
  ValueMargin { size_squared: @size_squared.div(divisor.squared()) }
}

// Returns the margin of some multiples of this value. It takes the sum of the factors' squares.
pub fn ValueMargin.of_multiples(self, squared_factors: Wide) -> ScatterMargin {
  ScatterMargin(@size_squared.mul(squared_factors))
}

// The margin of several values' scatter, which is their sum of squares about their mean.
pub type ScatterMargin { squared_sizes: Wide }

pub const of_no_values = ScatterMargin(wide.zero)

// Takes the sum of the squares of the numbers that the values come from.
pub fn ScatterMargin.new(take squared_sizes: Wide) -> ScatterMargin {
  ScatterMargin { squared_sizes }
}

pub fn ScatterMargin.covers(self, scatter: Wide) -> Bool {
  not @squared_sizes.mul(part_squared).is_less(scatter)
}

pub fn ScatterMargin.add(edit self, value: ValueMargin) {
  @squared_sizes = @squared_sizes.add(value.size_squared)
}

pub fn ScatterMargin.merge(edit self, other: ScatterMargin) {
  @squared_sizes = @squared_sizes.add(other.squared_sizes)
}

pub fn ScatterMargin.max(self, other: ScatterMargin) -> ScatterMargin {
  if @squared_sizes.is_less(other.squared_sizes) { other } else { self }
}

pub fn ScatterMargin.times(self, factor: Wide) -> ScatterMargin {
  ScatterMargin(@squared_sizes.mul(factor.squared()))
}

pub fn ScatterMargin.over(self, divisor: Wide) -> ScatterMargin {
  ScatterMargin(@squared_sizes.div(divisor.squared()))
}

// Returns this margin in another unit. It takes one scatter in this unit, and in that one.
pub fn ScatterMargin.converted(self, from: Wide, to: Wide) -> ScatterMargin {
  ScatterMargin(@squared_sizes.mul(to).div(from))
}

// Returns the margin of the values' total, which goes by the largest that it could be if none of
// them canceled out. It takes how many there are.
pub fn ScatterMargin.of_total(self, count: Wide) -> ValueMargin {
  ValueMargin { size_squared: @squared_sizes.mul(count) }
}

// Returns the margin of the values' mean. That can be far smaller than the numbers that went into
// it, so this goes by their root mean square.
pub fn ScatterMargin.of_mean(self, count: Wide) -> ValueMargin {
  ValueMargin { size_squared: if count.is_zero() { wide.zero } else { @squared_sizes.div(count) } }
}

// Returns the margin of the values' slope against a predictor that has this scatter.
pub fn ScatterMargin.of_slope(self, predictor_scatter: Wide) -> ValueMargin {
  ValueMargin { size_squared: @squared_sizes.div(predictor_scatter) }
}
