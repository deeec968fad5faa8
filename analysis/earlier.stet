// The earlier measurements of those participants who have one.

import ../numerics/wide { Wide }
import ./margin

pub data Measurements { count: Wide, total: Wide, squares: Wide }

pub fn combined(groups: [Measurements]) -> Measurements {
  Measurements {
    count: wide.sum(groups, group => group.count),
    total: wide.sum(groups, group => group.total),
    squares: wide.sum(groups, group => group.squares),
  }
}

// Whether they differ by more than the margin.
pub fn Measurements.vary(self) -> Bool {
  source = @squares.mul(@count)
  not margin.is_within(source.sub(@total.squared()), source)
}

pub fn Measurements.mean_square(self) -> Wide {
  if @count.is_zero() { wide.zero } else { @squares.div(@count) }
}

// Returns the squares of the numbers that their excesses over a stratum's mean come from. That mean
// can be far smaller than the measurements that went into it, so this takes their mean square.
pub fn Measurements.excess_source(self, mean_square: Wide) -> Wide {
  @squares.max(@count.mul(mean_square))
}
