// A cell is the participants of one group in one stratum. It keeps the cross products of their
// variables, which are enough to give the mean and the variance of any weighted sum of those.

part saved_cell

import big
import bytes { Bytes }
import json { Json }
import ../numerics/product_sum { ProductSum }
import ../numerics/wide { FloatParts, Wide }
import ./earlier { Measurements }

// `one` is 1 for everybody, so its products are the plain totals. `earlier` and `has_earlier` are
// both 0 for a participant with no earlier measurement.
pub type Variable = one | numerator | denominator | earlier | has_earlier

const variable_count = 5
const pair_count = variable_count * (variable_count + 1) / 2

// Where the product of two variables is kept. The pairs form a lower triangle, row by row.
fn pair_position(a: Int, b: Int) -> Int { max(a, b) * (max(a, b) + 1) / 2 + min(a, b) }

// A participant with 0 over 0 is blank. The products can't tell how many are, so that's kept too.
pub type Cell { pub readonly count: Size, blank_count: Size, products: List<ProductSum> }
  where products.size == pair_count

pub fn Cell.new() -> Cell {
  Cell { count: 0, blank_count: 0, products: List.filled(pair_count, ProductSum()) }
}

pub fn Cell.add(edit self, numerator: F64, denominator: F64, earlier: F64?) {
  claim @count == old @count + 1

  one = FloatParts(1.0)
  has_earlier = if earlier is none { FloatParts(0.0) } else { one }
  values = [
    one,
    FloatParts(numerator),
    FloatParts(denominator),
    FloatParts(earlier else 0.0),
    has_earlier,
  ]
  for a in 0..variable_count {
    for b in 0..=a { @products[pair_position(a, b)].add(values[a], values[b]) }
  }

  @count += 1
  if numerator == 0.0 and denominator == 0.0 { @blank_count += 1 }
}

pub fn Cell.merge(edit self, other: Cell) {
  claim @count == old @count + other.count

  for at, product in other.products { @products[at].merge(product) }
  @count += other.count
  @blank_count += other.blank_count
}

// A weighted sum of variables, which has a value for each participant.
pub type Formula { terms: List<(Variable, Wide)> }

pub fn Variable.alone(self) -> Formula { Formula { terms: [(self, wide.one)] } }

pub fn Formula.times(self, factor: Wide) -> Formula {
  Formula { terms: @terms.map(((variable, weight)) => (variable, weight.mul(factor))) }
}

pub fn Formula.minus(self, other: Formula) -> Formula {
  Formula { terms: @terms + other.times(wide.one.neg()).terms }
}

// A cell's cross products, ready for arithmetic.
pub type Moments { pub readonly count: Size, blank_count: Size, products: List<Wide> }

pub fn Cell.moments(self) -> Moments {
  Moments {
    count: @count,
    blank_count: @blank_count,
    products: @products.map(product => product.value()),
  }
}

// Blank participants add nothing to a ratio, so this is the size that the caution goes by.
pub fn Moments.nonblank_count(self) -> Int { @count - @blank_count }

// Returns the sum of a formula over the participants.
pub fn Moments.total(self, formula: Formula) -> Wide {
  @product_total(formula, Variable.one.alone())
}

// Returns the sum over the participants of (a - the mean of a) * (b - the mean of b). It's only
// rounded at the end, so a formula's scatter with itself is 0 if it's constant, and else positive.
pub fn Moments.scatter(self, a: Formula, b: Formula) -> Wide {
  require @count > 0

  count = wide.of_int(@count)
  @product_total(a, b).mul(count).sub(@total(a).mul(@total(b))).div(count)
}

pub fn Moments.squares(self, variable: Variable) -> Wide { @product(variable, variable) }

// Whether a variable is exactly the same for every participant.
pub fn Moments.is_exactly_constant(self, variable: Variable) -> Bool {
  @squares(variable).mul(@squares(:one)) == @product(variable, :one).squared()
}

pub fn Moments.measurements(self) -> Measurements {
  Measurements {
    count: @product(:has_earlier, :one),
    total: @product(:earlier, :one),
    squares: @squares(:earlier),
  }
}

// Whether the participants' earlier measurements differ by more than the margin.
pub fn Moments.earlier_varies(self) -> Bool { @measurements().vary() }

fn Moments.product(self, a: Variable, b: Variable) -> read Wide {
  @products[pair_position(Int(a), Int(b))]
}

// Returns the sum over the participants of a * b.
pub fn Moments.product_total(self, a: Formula, b: Formula) -> Wide {
  wide.sum(a.terms, ((left, left_weight)) => {
    wide.sum(b.terms, ((right, weight)) => @product(left, right).mul(weight)).mul(left_weight)
  })
}
