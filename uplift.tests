fn even_split() -> Totals {
  Totals.new([PlannedGroup { name: "a" }, PlannedGroup { name: "b" }])
}

test "a plan needs two groups, each with its own name and some weight" {
  a = PlannedGroup { name: "a" }
  expect Totals.new([]) fails :too_few_groups
  expect Totals.new([a]) fails :too_few_groups
  expect Totals.new([a, PlannedGroup { name: "b" }, a]) fails :repeated_group("a")
  expect Totals.new([a, PlannedGroup { name: "b", weight: 0 }]) fails :zero_weight("b")
}

test "participants are counted by group and by stratum" {
  var totals = even_split(), more = even_split()
  totals.add(Record { group: "a", stratum: "north", numerator: 1.0 })
  more.add(Record { group: "a", stratum: "north", numerator: 1.0 })
  more.add(Record { group: "a", stratum: "south", numerator: 1.0 })
  totals.merge(more)

  expect totals.participants("a") == 3 and totals.participants("b") == 0
  expect totals.participants_in("a", "north") == 2 and totals.participants_in("a", "west") == 0
  expect totals.participants("c") is none and totals.participants_in("c", "north") is none
}

test "a group that isn't in the plan is refused" {
  var totals = even_split()
  expect totals.add(Record { group: "A", numerator: 1.0 }) fails :unknown_group("A")
}

test "a record with a bad number is refused, and isn't counted" {
  var totals = even_split()
  good = Record { group: "a", numerator: 1.0 }
  bad = each(F64.nan(), F64.infinity(), -F64.infinity())
  expect totals.add(Record { ..good, numerator: bad }) fails :not_finite
  expect totals.add(Record { ..good, denominator: bad }) fails :not_finite
  expect totals.add(Record { ..good, earlier: bad }) fails :not_finite
  expect totals.add(Record { ..good, denominator: -1.0 }) fails :negative_denominator
  expect totals.participants("a") == 0
}

test "totals with different plans don't merge" {
  var totals = even_split()
  a = PlannedGroup { name: "a" }
  plan: List<PlannedGroup> = each(
    [a, PlannedGroup { name: "b", weight: 2 }],
    [a, PlannedGroup { name: "c" }],
    [PlannedGroup { name: "b" }, a],
  )

  expect totals.merge(Totals.new(plan)) fails :different_plans
}

test "counts stay exact up to the limit, and go no further" {
  var totals = even_split()
  for _ in 0..53 {
    totals.merge(copy totals)
    totals.add(Record { group: "b", numerator: 1.0 })
  }

  expect totals.participants("b") == max_participants - 1
  expect totals.merge(copy totals) fails :too_many_participants
  totals.add(Record { group: "b", numerator: 1.0 })
  expect totals.add(Record { group: "b", numerator: 1.0 }) fails :too_many_participants
  expect totals.participants("b") == max_participants
}
