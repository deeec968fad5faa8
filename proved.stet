// Rules about more than one call. This file is only here for its proofs.

import ./uplift { Correction, Totals }

// Whichever two groups are compared, the correction and its coefficient are the same.
pub fn corrections(totals: Totals, a: Str, b: Str, c: Str, d: Str) -> (Correction, Correction) {
  claim if succeeds { identical(result.0, result.1) }

  (totals.compare(a, b).correction, totals.compare(c, d).correction)
}
