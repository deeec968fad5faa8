// Counts how often `compare`'s relative interval holds the truth on normal data, whatever the size
// of the effect.

import random
import uplift { Record }
import ./helpers { planned }
import ./rates { Rates, Tally }

// Each group's size and mean. Everybody's noise has a standard deviation of 3. If `spread` isn't 0,
// they also differ by that much in an earlier measurement, which carries over to the outcome.
data Design { first: (Int, F64), second: (Int, F64), spread: F64 = 0.0 }

// The truth is about the experiment's own participants, so it takes in their earlier measurements.
fn Design.rates(self, runs: Int) -> Rates {
  var rng = random.new(2027), tally = Tally()
  for _ in 0..runs {
    var totals = planned([u32(@first.0), u32(@second.0)]), carried = 0.0
    for (group, (size, mean)) in [("a", @first), ("b", @second)] {
      for _ in 0..size {
        earlier = @spread * rng.normal()
        totals.add(Record { group, numerator: mean + earlier + 3.0 * rng.normal(), earlier })
        carried += earlier / F64(@first.0 + @second.0)
      }
    }

    gain = @second.1 - @first.1
    tally.add(totals.compare("a", "b"), gain, relative: gain / (@first.1 + carried).abs())
  }

  tally.rates()
}

test "the relative interval holds a large fall or rise in small groups about 95 times in 100" {
  set_time_limit(120s)
  (design, least) = each(
    (Design { first: (6, 100.0), second: (3, 10.0) }, 0.93),
    (Design { first: (4, 100.0), second: (4, 10.0) }, 0.93),
    (Design { first: (6, 100.0), second: (3, 50.0) }, 0.925),
    (Design { first: (3, 100.0), second: (6, 200.0) }, 0.925),
  )

  expect least <= design.rates(20_000).held_relative <= 0.97
}

// Over 3,000 runs, a rate of 0.95 is measured with a standard error of 0.004.
test "the relative interval holds any effect about 95 times in 100, corrected or not" {
  set_time_limit(120s)
  (first, second) = each((6, 3), (3, 6), (12, 4))
  (baseline, other) = each((100.0, -100.0), (100.0, 5.0), (100.0, 105.0), (-100.0, -1000.0))
  design = Design { first: (first, baseline), second: (second, other), spread: each(0.0, 6.0) }
  expect 0.925 <= design.rates(3000).held_relative <= 0.97
}

// METHODS.md quotes these rates.
test "the relative interval falls a little short if the baseline can only just be told from 0" {
  set_time_limit(120s)
  found = Design { first: (3, 10.0), second: (6, 40.0) }.rates(10_000)
  expect found.given_relative.is_near(0.8, 0.02) and found.held_if_given().is_near(0.92, 0.01)
}
