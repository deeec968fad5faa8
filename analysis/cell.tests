type Finite = F64 where it.is_finite()
data Person { numerator: Finite, denominator: Finite, earlier: Finite? }

fn cell_of(people: [Person]) -> Cell {
  var cell = Cell()
  for person in people {
    cell.add(person.numerator, person.denominator, person.earlier)
  }

  cell
}

fn Person.value(self, variable: Variable) -> Wide {
  wide.of_float(match variable {
    :one => 1.0
    :numerator => @numerator
    :denominator => @denominator
    :earlier => @earlier else 0.0
    :has_earlier => if @earlier is none { 0.0 } else { 1.0 }
  })
}

test "a merged cell has everybody's cross products" (first: List<Person>, second: List<Person>) {
  var cell = cell_of(first)
  cell.merge(cell_of(second))
  moments = cell.moments()
  expect moments.count == first.size + second.size
  for a in Variable.all {
    for b in Variable.all {
      expect moments.product(a, b) == wide.sum(first + second, p => p.value(a).mul(p.value(b)))
    }
  }
}

test "the earlier measurement varies if two people's differ by more than the margin" (
  people: List<Person>,
) {
  measured = people.filter_map(person => person.earlier)
  largest = measured.map(x => x.abs()).max() else 0.0
  gap = measured.map(x => (x / largest - measured[0] / largest).abs()).max() else 0.0
  varies = cell_of(people).moments().earlier_varies()
  if largest == 0.0 or gap < 1e-15 { expect not varies }
  if largest > 0.0 and gap > 2e-14 * F64(measured.size).sqrt() { expect varies }
}

test "a constant that floats can't hold exactly still doesn't vary" {
  var cell = Cell()
  for i in 0..1000 {
    cell.add(1.0, 1.0, if i % 7 == 0 { none } else { 0.1 })
  }

  expect not cell.moments().earlier_varies()
}

test "a large offset doesn't spoil the scatter" {
  offset = each(0.0, 1e15, -1e15)
  var cell = Cell()
  for (y, d) in [(1.0, 1.0), (2.0, 1.0), (6.0, 4.0)] { cell.add(offset + y, d, none) }
  moments = cell.moments()
  numerator = Variable.numerator.alone()
  rest = numerator.minus(Variable.denominator.alone().times(wide.of_int(2)))
  expect moments.scatter(numerator, numerator) == wide.of_int(14)
  expect moments.scatter(numerator, Variable.denominator.alone()) == wide.of_int(9)
  expect moments.scatter(rest, rest) == wide.of_int(2)
  expect moments.total(rest).to_float() == 3.0 * offset - 3.0
}
