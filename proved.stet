// Rules about more than one call. This file is only here for its proofs.

import ./uplift { Correction, Probability, Totals }

pub data Question { baseline: Text, other: Text, confidence: Probability, rate: Probability }

// Whichever two groups are compared, and however, the correction and its coefficient are the same.
pub fn corrections(totals: Totals, a: Question, b: Question) -> (Correction, Correction) {
  claim if succeeds { identical(result.0, result.1) }

  first = totals.compare(a.baseline, a.other, a.confidence, a.rate)
  second = totals.compare(b.baseline, b.other, b.confidence, b.rate)
  (first.correction, second.correction)
}

// So they are by blocks.
pub fn corrections_by_blocks(totals: Totals, a: Question, b: Question) -> (Correction, Correction) {
  claim if succeeds { identical(result.0, result.1) }

  first = totals.compare_by_blocks(a.baseline, a.other, a.confidence, a.rate)
  second = totals.compare_by_blocks(b.baseline, b.other, b.confidence, b.rate)
  (first.correction, second.correction)
}
