// A ratio is only as well known as the participants who hold its denominator make it.

import uplift { CompareError, Record }
import ./helpers { ratios, totals_of, values }

fn idle(group: Str, count: Int) -> List<Record> { ratios(group, List.filled(count, (0.0, 0.0))) }

test "one order doesn't give a group's order value an interval" {
  records = values("a", [50.0, 70.0]) + values("b", [80.0]) + idle("a", 500) + idle("b", 500)
  expect totals_of(records).compare("a", "b") fails CompareError {
    reason: :zero_denominator("b"),
    ..,
  }
}

test "two orders in each group give the t-test of those orders, however many shoppers had none" {
  // The difference is 30, with a variance of 200 and two degrees of freedom.
  records = values("a", [50.0, 70.0]) + values("b", [80.0, 100.0]) + idle("a", 500) + idle("b", 500)
  found = totals_of(records).compare("a", "b").absolute
  expect found.value == 30.0
  expect found.low.is_near(30.0 - 4.302653 * 200.0.sqrt(), 1e-5)
}
