// Plans with many groups, up to the largest sizes that are allowed.

import uplift { PlannedGroup, Record, Totals, max_participants }

// Puts a pair in each cell, whose mean is the group's position in the plan, and then doubles
// everyone.
fn doubled(groups: Int, strata: Int, doublings: Int) -> Totals {
  var totals = Totals(List.filled_by(groups, at => PlannedGroup { name: "{at}" }))
  for at in 0..groups {
    for stratum in 0..strata {
      for side in [-1.0, 1.0] {
        totals.add(Record {
          group: "{at}",
          stratum: "{stratum}",
          numerator: F64(at) + side,
          earlier: side,
        })
      }
    }
  }

  for _ in 0..doublings { totals.merge(copy totals) }
  totals
}

test "nine full groups can be compared" {
  result = doubled(groups: 9, strata: 1, doublings: 52).compare("0", "8")
  expect result.other.participants == max_participants and result.absolute.value == 8.0
}
