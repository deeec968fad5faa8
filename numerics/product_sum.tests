type Finite = F64 where it.is_finite()

fn sum_of(pairs: [(Finite, Finite)]) -> ProductSum {
  var total = ProductSum()
  for (a, b) in pairs { total.add(FloatParts(a), FloatParts(b)) }
  total
}

fn plain_sum(pairs: [(Finite, Finite)]) -> Wide {
  wide.sum(pairs, ((a, b)) => wide.of_float(a).mul(wide.of_float(b)))
}

test "sums and merges are exact" (
  some_pairs: List<(Finite, Finite)>,
  more: List<(Finite, Finite)>,
) {
  var total = sum_of(some_pairs)
  expect total.value() == plain_sum(some_pairs)
  total.merge(sum_of(more))
  expect total.value() == plain_sum(some_pairs + more)
}

test "products beyond a float's range are kept" {
  huge = F64.max_value()
  pairs: List<(Finite, Finite)> = [(huge, huge), (5e-324, -5e-324), (huge, -huge)]
  expect sum_of(pairs).value() == wide.of_float(5e-324).squared().neg()
}

test "there's room for 2^53 of the fullest products, at every alignment" {
  full = (1.0 - F64.epsilon() / 2.0).ldexp(each(0..bin_width))
  pairs: List<(Finite, Finite)> = [(full, each(1.0, -1.0) * (1.0 - F64.epsilon() / 2.0))]
  var total = sum_of(pairs)
  for _ in 0..53 { total.merge(copy total) }
  expect total.value() == plain_sum(pairs).mul(wide.of_int(1 << 53))
}

test "a sum can start where another left off" (pairs: List<(Finite, Finite)>) {
  expect ProductSum.starting_at(plain_sum(pairs)).value() == plain_sum(pairs)
}
