import uplift { GroupSize }
import ./helpers { filled }

test "sizes that chance explains get no warning" {
  expect filled([1, 1], [0, 0]).split_warning() is none
  expect filled([1, 1], [5100, 4900]).split_warning() is none
  expect filled([9, 1], [9000, 1000]).split_warning() is none
  expect filled([2, 1, 1], [2040, 950, 1010]).split_warning() is none
}

test "a warning gives the sizes, and how unlikely they were" {
  warning = filled([1, 1], [5200, 4800]).split_warning() else panic("4 standard errors out")
  expect warning.p_value.is_near(6.593515598672442e-05, 1e-15)
  expect warning.sizes[1] == GroupSize { group: "b", participants: 4800, expected: 5000.0 }
  expect "{warning}"
    == "the groups didn't fill as planned (a has 5200, expected 5000.0; b has 4800, expected 5000.0)"
}

test "equal groups get a warning if they weren't planned" {
  expect filled([9, 1], [500, 500]).split_warning() is not none
}

test "any of three groups can be too full or too empty" {
  var sizes = [1000, 1000, 1000]
  sizes[each(0..3)] = each(0, 800, 1200)
  expect filled([1, 1, 1], sizes).split_warning() is not none
}

test "the warning starts where the probability passes the rate" {
  // Ten heads or ten tails come up once in 512 tries, and eleven once in 1024.
  expect filled([1, 1], [10, 0]).split_warning() is none
  expect filled([1, 1], [0, 11]).split_warning() is not none
  expect filled([1, 1], [10, 0]).split_warning(false_alarm_rate: 0.002) is not none
}

test "two arrivals in a rare group aren't an alarm, as a chi-squared test would say" {
  expect filled([999, 1], [98, 2]).split_warning() is none
}

fn factorial(n: Int) -> F64 { F64(n + 1).gamma() }

test "over every way that 30 participants could fall, false alarms keep to their rate" {
  weights: List<u32> = each([1, 1, 1], [20, 5, 1])
  shares = weights.map(weight => F64(weight) / F64(weights.sum()))
  var alarms = 0.0
  for a in 0..=30 {
    for b in 0..=30 - a {
      sizes = [a, b, 30 - a - b]
      if filled(weights, sizes).split_warning(0.05) is none { continue }
      var chance = factorial(30)
      for at, size in sizes { chance *= shares[at].powi(size) / factorial(size) }
      alarms += chance
    }
  }

  expect 0.01 < alarms <= 0.05
}
