type Finite = F64 where it.is_finite()

fn finite_or_none(x: F64) -> F64? {
  if x.is_finite() { x } else { none }
}

test "a float comes back unchanged" (x: Finite) { expect of_float(x).to_float() == x }

test "the ends of a float's range come back unchanged" {
  x = each(F64.max_value(), -F64.max_value(), F64.smallest_normal(), 5e-324, 0.0)
  expect of_float(x).to_float() == x
}

test "arithmetic rounds to the float that the hardware gives" (a: Finite, b: Finite) {
  expect of_float(a).add(of_float(b)).to_float() == finite_or_none(a + b)
  expect of_float(a).sub(of_float(b)).to_float() == finite_or_none(a - b)
  expect of_float(a).mul(of_float(b)).to_float() == finite_or_none(a * b)
  expect of_float(a).is_less(of_float(b)) == (a < b)
  expect of_float(a).abs().sqrt().to_float() == a.abs().sqrt()
  if b != 0.0 {
    expect of_float(a).div(of_float(b)).to_float() == finite_or_none(a / b)
  }
}

test "equal fractions give equal quotients" (top: i32, bottom: i32, factor: Finite) {
  if bottom == 0 or factor == 0.0 { return }
  a = of_int(top)
  b = of_int(bottom)
  expect a.mul(of_float(factor)).div(b.mul(of_float(factor))) == a.div(b)
}

test "a quotient and a root keep 128 bits" {
  tolerance = of_float(1.0.ldexp(-126))
  expect one.div(of_int(3)).mul(of_int(3)).sub(one).abs().is_less(tolerance)
  expect of_int(2).sqrt().squared().sub(of_int(2)).abs().is_less(tolerance)
}

test "a sum loses none of its terms" {
  expect sum([1e300, 5e-324, 0.1, -1e300, -0.1], term => of_float(term)).to_float() == 5e-324
}
