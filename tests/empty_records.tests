// Participants with 0 over 0 don't count toward a group's size in the caution.

import uplift { Record }
import ./helpers { idle, ratios, reloaded, rounded, totals_of, values }

fn two_against_eight() -> List<Record> {
  values("a", [5.0, 10.0, 15.0, 20.0, 30.0, 40.0, 50.0, 70.0]) + values("b", [6.0, 8.0])
}

test "shoppers with no orders don't clear the caution on two orders against eight" {
  result = totals_of(two_against_eight() + idle("b", 6)).compare("a", "b")
  expect rounded(result.absolute) == "-23 -41.597 -4.4028"
  expect result.baseline.participants == 8 and result.other.participants == 8
  expect result.caution == ["b"]
}

test "nor do they if they're saved and merged in" {
  var totals = totals_of(two_against_eight())
  totals.merge(reloaded(totals_of(idle("b", 6)), as_json: each(true, false)))
  expect totals.compare("a", "b").caution == ["b"]
}

test "a participant counts unless both numbers are 0" {
  others = ratios("b", List.filled(6, each((0.0, 1.0), (1.0, 0.0))))
  expect totals_of(two_against_eight() + others).compare("a", "b").caution.is_empty()
}

test "shoppers with no orders don't start a caution on two orders against two" {
  records = values("a", [5.0, 70.0]) + idle("a", 6) + values("b", [6.0, 8.0])
  expect totals_of(records, [4, 1]).compare("a", "b").caution.is_empty()
}
