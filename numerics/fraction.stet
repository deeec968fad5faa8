// A quotient whose division is put off, so that differences between quotients are exact.

import ./wide { Wide }

pub data Fraction { top: Wide, bottom: Wide }

pub fn Fraction.minus(self, other: Fraction) -> Fraction {
  Fraction {
    top: @top.mul(other.bottom).sub(other.top.mul(@bottom)),
    bottom: @bottom.mul(other.bottom),
  }
}

// Equal fractions give equal results, and only 0 gives 0.
pub fn Fraction.rounded(self) -> Wide { @top.div(@bottom) }
