// A ratio is only as well known as the participants who hold its denominator make it.

import random { Rng }
import uplift { CompareError, Estimate, Record }
import ./helpers { blanks, ratios, totals_of, values }
import ./rates { Tally }

test "one order doesn't give a group's order value an interval" {
  records = values("a", [50.0, 70.0]) + values("b", [80.0]) + blanks("a", 500) + blanks("b", 500)
  expect totals_of(records).compare("a", "b") fails CompareError {
    reason: :zero_denominator("b"),
    ..,
  }
}

test "two orders in each group give the t-test of those orders, however many shoppers had none" {
  // The difference is 30, with a variance of 200 and two degrees of freedom.
  records =
    values("a", [50.0, 70.0]) + values("b", [80.0, 100.0]) + blanks("a", 500) + blanks("b", 500)
  found = totals_of(records).compare("a", "b").absolute
  expect found.value == 30.0
  expect found.low.is_near(30.0 - 4.302653 * 200.0.sqrt(), 1e-5)
}

fn is_like(found: Estimate, other: Estimate) -> Bool {
  tolerance = 1e-9 * (found.high - found.low)
  found.value == other.value and found.low.is_near(other.low, tolerance)
}

test "blank participants change neither an interval nor a refusal" (
  first: List<(i8, u8)>,
  second: List<(i8, u8)>,
  blank_counts: (u8, u8),
) {
  given = ratios("a", first.map(((top, bottom)) => (F64(top), F64(bottom))))
    + ratios("b", second.map(((top, bottom)) => (F64(top), F64(bottom))))
  padded = totals_of(given + blanks("a", blank_counts.0) + blanks("b", blank_counts.1))
  alone = totals_of(given).compare("a", "b") catch _ {
    expect padded.compare("a", "b") fails CompareError { .. }
    return
  }

  result = padded.compare("a", "b")
  expect is_like(result.absolute, alone.absolute)
  expect result.standard_error.is_near(alone.standard_error, 1e-12 * alone.standard_error)
}

// Who is measured: shoppers of whom few order, or plots of which the largest is many times the
// least.
table Trial | group_size: Int {
  orders    | 60
  plots     | 6
}

fn Trial.denominator(self, edit rng: Rng) -> F64 {
  match self {
    :orders => if rng.chance(0.08) { F64(rng.between(1, 2)) } else { 0.0 }
    :plots => (0.8 * rng.normal()).exp()
  }
}

test "95% intervals hold the truth 95% of the time when a few have most of the denominator" {
  set_time_limit(120s)
  trial = each(Trial.all)
  (strata, is_measured) = each((1, false), (2, true))
  var rng = random.new(2027), tally = Tally()
  for _ in 0..2000 {
    records = List.filled_by(2 * trial.group_size, at => {
      (level, habit) = (rng.below(strata), rng.normal())
      denominator = trial.denominator(edit rng)
      Record {
        group: if at % 2 == 0 { "a" } else { "b" },
        stratum: ["x", "y"][level],
        numerator: denominator * (40.0 + 3.0 * (F64(level) + habit + rng.normal())),
        denominator,
        earlier: if is_measured { habit } else { none },
      }
    })

    tally.add(totals_of(records).compare("a", "b") catch _ { continue })
  }

  expect tally.results > 1700.0
  expect tally.rates().held.is_near(0.95, 0.02)
}
