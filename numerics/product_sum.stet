// A running sum of products of floats, which is exact and so the same in any order.
//
// math.ExactSum would do, but it takes 552 bytes whatever it holds, and loses products that
// overflow or underflow. Totals keep many sums for each stratum, and this one only grows to fit its
// terms.

import big
import ./wide { FloatParts, Wide }

// A bin covers this many exponents. A product adds less than 2^69 to any bin, so an i128 has room
// for 2^58 of them, and nothing ever has to be carried.
const bin_width = 16

// The value is the sum of bins[i] * 2^(bin_width * (first + i)).
pub type ProductSum { first: Int = 0, bins: List<i128> = [] }

pub fn ProductSum.new() -> ProductSum { ProductSum {} }

pub fn ProductSum.starting_at(value: Wide) -> ProductSum {
  var total = ProductSum {}
  for at, limb in value.units.magnitude.limbs {
    exponent = value.exponent + 64 * at
    total.add_scaled(i128(limb & 0xffff_ffff) * value.sign(), exponent)
    total.add_scaled(i128(limb >> 32) * value.sign(), exponent + 32)
  }

  total
}

pub fn ProductSum.add(edit self, a: FloatParts, b: FloatParts) {
  product = i128(a.units) * b.units
  exponent = a.exponent + b.exponent
  high = product >> 53
  @add_scaled(high, exponent + 53)
  @add_scaled(product - (high << 53), exponent)
}

pub fn ProductSum.merge(edit self, other: ProductSum) {
  for at, amount in other.bins { @add_to_bin(other.first + at, amount) }
}

pub fn ProductSum.value(self) -> Wide {
  var units = big.Integer.from_int(0)
  for amount in reverse @bins {
    units = units.shl(bin_width).add(big.Integer.from_i128(amount))
  }

  wide.scaled(units, bin_width * @first)
}

fn ProductSum.add_scaled(edit self, units: i128, exponent: Int) {
  @add_to_bin(exponent.floor_div(bin_width), units * (1 << exponent.floor_mod(bin_width)))
}

fn ProductSum.add_to_bin(edit self, bin: Int, amount: i128) {
  if amount == 0 { return }
  if not (@first <= bin < @first + @bins.size) { @make_room(bin) }
  @bins[bin - @first] += amount
}

fn ProductSum.make_room(edit self, bin: Int) {
  if @bins.is_empty() { @first = bin }
  if bin < @first {
    @bins = List.filled(@first - bin, i128(0)) + @bins
    @first = bin
  } else {
    @bins.grow_to(bin - @first + 1, 0)
  }
}
