// Rules about more than one call. This file is only here for its proofs.

import ./uplift { Correction, Probability, Totals }

pub data Question { baseline: Text, other: Text, confidence: Probability, rate: Probability }

// With the same strata set aside, the correction and its coefficient are the same whichever two
// groups are compared, and however.
pub fn corrections(
  totals: Totals,
  set_aside: [Text],
  a: Question,
  b: Question,
) -> (Correction, Correction) {
  claim if succeeds { identical(result.0, result.1) }

  first = totals.compare(a.baseline, a.other, a.confidence, a.rate, set_aside)
  second = totals.compare(b.baseline, b.other, b.confidence, b.rate, set_aside)
  (first.correction, second.correction)
}

// So they are by blocks.
pub fn corrections_by_blocks(
  totals: Totals,
  set_aside: [Text],
  a: Question,
  b: Question,
) -> (Correction, Correction) {
  claim if succeeds { identical(result.0, result.1) }

  first = totals.compare_by_blocks(a.baseline, a.other, a.confidence, a.rate, set_aside)
  second = totals.compare_by_blocks(b.baseline, b.other, b.confidence, b.rate, set_aside)
  (first.correction, second.correction)
}
