// Binary numbers of any size. Sums, differences and products are exact, and quotients and square
// roots keep 128 bits. Variances are worked out in these because they're small differences between
// large sums of squares, which floats would lose to rounding or overflow.

import big

pub const precision = 128

// The value is units * 2^exponent. The units are odd unless the value is 0, so == compares values.
pub type Wide { pub readonly units: big.Integer, pub readonly exponent: Int }

pub const zero = of_int(0)
pub const one = of_int(1)

pub fn of_int(n: Int) -> Wide { scaled(big.Integer.from_int(n), 0) }

pub fn of_float(x: F64) -> Wide {
  parts = FloatParts.new(x)
  scaled(big.Integer.from_int(parts.units), parts.exponent)
}

// Returns units * 2^exponent.
pub fn scaled(take units: big.Integer, exponent: Int) -> Wide {
  zeros = units.magnitude.trailing_zeros() else return Wide { units, exponent: 0 }
  if zeros == 0 { return Wide { units, exponent } }
  Wide { units: units.shr(zeros), exponent: exponent + zeros }
}

// Adds up a term for each item.
pub fn sum<T: Any>(items: [T], term: fn(T) -> Wide) -> Wide {
  var total = zero
  for item in items { total = total.add(term(item)) }
  total
}

// Returns the nearest float, or none if that would be infinite.
pub fn Wide.to_float(self) -> F64? {
  divisor = big.Integer.from_int(1).shl(max(-@exponent, 0))
  @units.shl(max(@exponent, 0)).divide_to_float(divisor)
}

// Returns the nearest float, or the largest one if that would be infinite.
pub fn Wide.to_float_or_max(self) -> F64 { @to_float() else F64.max_value() }

pub fn Wide.is_zero(self) -> Bool { @units.is_zero() }
pub fn Wide.sign(self) -> Int { @units.sign() }
pub fn Wide.is_less(self, other: Wide) -> Bool { @sub(other).sign() < 0 }

pub fn Wide.max(self, other: Wide) -> Wide {
  if @is_less(other) { other } else { self }
}

pub fn Wide.neg(self) -> Wide { Wide { units: @units.neg(), exponent: @exponent } }
pub fn Wide.abs(self) -> Wide { Wide { units: @units.abs(), exponent: @exponent } }

pub fn Wide.add(self, other: Wide) -> Wide {
  exponent = min(@exponent, other.exponent)
  units = @units.shl(@exponent - exponent).add(other.units.shl(other.exponent - exponent))
  scaled(units, exponent)
}

pub fn Wide.sub(self, other: Wide) -> Wide { @add(other.neg()) }

pub fn Wide.mul(self, other: Wide) -> Wide {
  scaled(@units.mul(other.units), @exponent + other.exponent)
}

pub fn Wide.squared(self) -> Wide { @mul(self) }

// Rounds toward 0, always to the same number of bits, so equal fractions give equal results.
pub fn Wide.div(self, divisor: Wide) -> Wide {
  shift = precision + divisor.units.magnitude.bit_length()
  division = @units.shl(shift).div_rem_truncated(divisor.units) else panic("division by zero")
  quotient = division.quotient
  excess = max(quotient.magnitude.bit_length() - precision, 0)
  units = big.Integer.from_sign_and_magnitude(quotient.negative, quotient.magnitude.shr(excess))
  scaled(units, @exponent - divisor.exponent - shift + excess)
}

// Rounds toward 0.
pub fn Wide.sqrt(self) -> Wide {
  require @sign() >= 0

  shift = 2 * precision + @exponent.floor_mod(2)
  scaled(@units.magnitude.shl(shift).sqrt().to_integer(), (@exponent - shift) / 2)
}

// A float as units * 2^exponent, where the units have at most 53 bits.
pub data FloatParts { units: Int, exponent: Int }

pub fn FloatParts.new(x: F64) -> FloatParts {
  require x.is_finite()

  (fraction, exponent) = x.frexp()
  units = fraction.ldexp(53).to_int() else panic("a float has 53 significant bits")
  FloatParts { units, exponent: exponent - 53 }
}
