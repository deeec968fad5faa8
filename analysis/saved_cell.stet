// Saves a cell exactly, and checks one that's read back.

part of cell

// It stands for units * 2^exponent.
type SavedNumber = (big.Integer, Int)

// The cross products come first, in the order of pair_position, and then whatever `saved_blanks`
// gives. The list is saved under the name that it had when it held nothing else.
pub data SavedCell { numbers: List<SavedNumber> }

pub SavedCell is Json, Bytes { numbers as "products" }

// A product of two floats is a multiple of the first power of 2, and is less than the second.
const lowest_exponent = -2148
const highest_exponent = 2048

// The first product is 1 * 1 for everybody, so it's the number of participants.
pub spec fn SavedCell.count(self) -> Int {
  (units, exponent) = @numbers.first() else return 0
  units.value() * big.power(2, exponent) / big.power(2, -exponent)
}

pub fn Cell.saved(self) -> SavedCell {
  claim result.count() == @count

  // The count is written from its own field, so that it doesn't rest on the arithmetic of floats.
  others = @products[1..].map(product => saved_product(product.value()))
  SavedCell { numbers: [saved_count(@count)] + others + saved_blanks(@blank_count) }
}

fn saved_product(take product: Wide) -> SavedNumber { (product.units, product.exponent) }

// The units are odd, as every other product's are.
fn saved_count(count: Size) -> SavedNumber {
  claim result.1 >= 0 and result.0.value() * big.power(2, result.1) == count

  var units: Int = count, exponent = 0
  while units > 0 and units % 2 == 0 {
    // Each halving is made up for in the exponent.
    invariant exponent >= 0 and units * big.power(2, exponent) == count

    units /= 2
    exponent += 1
  }

  (big.Integer.from_int(units), exponent)
}

// Returns none for numbers that the analysis can't work with, such as a negative variance. It can't
// tell whether plausible ones have been altered.
pub fn SavedCell.restored(self) -> Cell? {
  claim if result is some(cell) { cell.count == @count() }

  if @numbers.size < pair_count { return none }

  // This comes first, since arithmetic takes memory in proportion to the exponents.
  if not @numbers.all(((_, exponent)) => lowest_exponent <= exponent <= 2 * highest_exponent) {
    return none
  }

  products = @numbers[..pair_count].map(((units, exponent)) => wide.scaled(units, exponent))
  count = try restored_count(@numbers[0].0, @numbers[0].1)
  if count == 0 { return none }
  blank_count = try restored_blanks(@numbers[pair_count..])
  moments = Moments { count, blank_count, products }
  if not moments.is_possible() { return none }
  Cell { count, blank_count, products: products.map(product => ProductSum.starting_at(product)) }
}

// The number of blank participants is only saved if there are any. So other cells are saved as they
// were before it was counted, and a cell from then is read as having none.
fn saved_blanks(count: Size) -> List<SavedNumber> {
  if count == 0 { [] } else { [saved_count(count)] }
}

fn restored_blanks(saved: [SavedNumber]) -> Size? {
  match saved {
    [] => 0
    [(units, exponent)] => restored_count(units, exponent)
    else => none
  }
}

fn restored_count(units: big.Integer, exponent: Int) -> Size? {
  claim if result is some(count) {
    count == units.value() * big.power(2, exponent) / big.power(2, -exponent)
  }

  count = try Size.of(try units.shl(max(exponent, 0)).shr(max(-exponent, 0)).to_int())
  if wide.of_int(count) == wide.scaled(units, exponent) { count } else { none }
}

fn Moments.is_possible(self) -> Bool {
  limit = wide.scaled(big.Integer.from_int(@count), highest_exponent)
  @products.all(product => product.abs().is_less(limit))
    and @could_be_nonnegative(:denominator)
    and @product(:has_earlier, :has_earlier) == @product(:has_earlier, :one)
    and @product(:earlier, :has_earlier) == @product(:earlier, :one)
    and has_no_negative_square(@products, variable_count)
    and (@blank_count == 0 or @could_be_nonblank_alone())
}

// The nonblank participants have to account for all of the numerators and
// denominators. Those variables come just after `one`.
fn Moments.could_be_nonblank_alone(self) -> Bool {
  products = [wide.of_int(@nonblank_count())] + @products[1..]
  has_no_negative_square(products, Int(Variable.denominator) + 1)
}

// If no value is negative, their total isn't, and its square is at least their squares' total.
fn Moments.could_be_nonnegative(self, variable: Variable) -> Bool {
  total = @product(variable, :one)
  total.sign() >= 0 and not total.squared().is_less(@product(variable, variable))
}

// Whether the squares of every formula in the first few variables add up to 0 or more, which is to
// say that their matrix is positive semidefinite. This is Gaussian elimination, with rows scaled up
// so that nothing is divided.
fn has_no_negative_square(take matrix: List<Wide>, variables: Size) -> Bool {
  for step in 0..variables {
    column = List.filled_by(variables, row => matrix[pair_position(row, step)])
    pivot = column[step]
    if pivot.sign() < 0 { return false }
    if pivot.is_zero() {
      if column[step..].all(entry => entry.is_zero()) { continue }
      return false
    }

    for a in step + 1..variables {
      for b in step + 1..=a {
        at = pair_position(a, b)
        matrix[at] = matrix[at].mul(pivot).sub(column[a].mul(column[b]))
      }
    }
  }

  true
}
