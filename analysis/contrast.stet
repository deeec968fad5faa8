// What a fit says about two groups. Both comparisons are read off one of these.

import ../numerics/tails
import ../numerics/wide { Wide }
import ./caution { Caution }
import ./fieller
import ./satterthwaite { Satterthwaite }
import ./uncertain { Interval, Uncertain }

pub data Contrast {
  baseline: Uncertain,
  // No interval needs the errors of the other group's ratio.
  other: Wide,
  difference: Uncertain,
  // The difference's variance. It's kept since, by blocks, working it out takes a pass over them.
  variance: Wide,
  freedom: Freedom,
  // Whether the difference shows no noise, so that a correction would have none to remove.
  shows_no_noise: Bool,
  caution: Caution,
}

// The degrees of freedom of the estimates, and of any weighted sum of them.
pub type Freedom =
  // By blocks, they all have the same number.
  | fixed(Wide)
  // In `compare`, each has its own, which goes by where its noise comes from.
  | varying(Satterthwaite)

// Returns how many standard errors the difference's interval has to reach.
pub fn Contrast.critical_value(self, confidence: F64) -> Wide {
  degrees = match @freedom {
    :fixed(fixed) => fixed.to_float() else panic("there are fewer degrees of freedom than blocks")
    :varying(varying) => {
      // With no noise, an interval is a point however far it reaches.
      if @variance.is_zero() { return wide.zero }
      varying.degrees(@difference.errors.map(error => error.squared()), @variance)
    }
  }

  wide.of_float(tails.critical_t(confidence, degrees))
}

pub fn Contrast.absolute(self, critical: Wide) -> Interval {
  Interval.around(@difference.value, @variance, critical)
}

// Returns the interval for the difference as a fraction of the baseline's size, or none if the
// baseline can't be told from 0. It takes the difference's own critical value.
pub fn Contrast.relative(self, confidence: F64, critical: Wide) -> Interval? {
  match @freedom {
    :fixed(_) => fieller.by_formula(@difference, @baseline, critical)
    :varying(varying) => fieller.by_search(@difference, @baseline, critical, varying, confidence)
  }
}
