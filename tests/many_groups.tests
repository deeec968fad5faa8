// Plans with many groups, up to the largest sizes that are allowed.

import uplift { PlannedGroup, Record, Totals, max_participants }

// Puts a pair in each cell, whose mean is the group's position in the plan, and then doubles
// everyone.
fn doubled(groups: Int, strata: Int, doublings: Int) -> Totals {
  var totals = Totals(List.filled_by(groups, at => PlannedGroup { name: "{at}" }))
  for at in 0..groups {
    for stratum in 0..strata {
      for side in [-1.0, 1.0] {
        totals.add(Record {
          group: "{at}",
          stratum: "{stratum}",
          numerator: F64(at) + side,
          earlier: side,
        })
      }
    }
  }

  for _ in 0..doublings { totals.merge(copy totals) }
  totals
}

test "nine full groups can be compared" {
  result = doubled(groups: 9, strata: 1, doublings: 52).compare("0", "8")
  expect result.other.participants == max_participants and result.absolute.value == 8.0
}

test "few or many groups can be compared at the limit, pooled or not" {
  set_time_limit(120s)
  groups = each(2, 8, 9, 33)
  (strata, doublings) = each((1, 52), (2, 51), (2, 50))
  var totals = doubled(groups, strata, doublings)

  // Where there's room, a stray participant is pooled with one of the large strata.
  has_stray = doublings == 50
  if has_stray {
    totals.add(Record { group: "0", stratum: "stray", numerator: 0.0 })
  }

  result = totals.compare("0", "{groups - 1}")
  expect result.absolute.value == F64(groups - 1) and result.warning is none
  expect result.pooled_strata.size == if has_stray { 2 } else { 0 }
}
