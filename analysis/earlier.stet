// The earlier measurements of those participants who have one.

import ../numerics/wide { Wide }
import ./margin { ScatterMargin, ValueMargin }

pub data Measurements { count: Wide, total: Wide, squares: Wide }

pub fn combined(groups: [Measurements]) -> Measurements {
  Measurements {
    count: wide.sum(groups, group => group.count),
    total: wide.sum(groups, group => group.total),
    squares: wide.sum(groups, group => group.squares),
  }
}

// Whether they differ by more than the margin.
pub fn Measurements.vary(self) -> Bool {
  // The scatter and its margin are both multiplied by the count, so that nothing is divided.
  squares = @squares.mul(@count)
  scatter = squares.sub(@total.squared())
  not ScatterMargin(squares).covers(scatter)
}

pub fn Measurements.mean_margin(self) -> ValueMargin { ScatterMargin(@squares).of_mean(@count) }

// Returns the margin of their excesses over a stratum's mean. It takes that mean's margin.
pub fn Measurements.excess_margin(self, of_mean: ValueMargin) -> ScatterMargin {
  ScatterMargin(@squares).max(of_mean.of_multiples(@count))
}
