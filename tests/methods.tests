// Lets one test make either kind of comparison.

import uplift { CompareError, Comparison, Probability, Totals, default_false_alarm_rate }

pub type Method = by_strata | by_blocks

pub fn Method.compare(
  self,
  totals: Totals,
  baseline: Str = "a",
  other: Str = "b",
  confidence: Probability = 0.95,
  false_alarm_rate: Probability = default_false_alarm_rate,
  set_aside: [Text] = [],
) -> Comparison {
  match self {
    :by_strata => totals.compare(baseline, other, confidence, false_alarm_rate, set_aside)
    :by_blocks => totals.compare_by_blocks(baseline, other, confidence, false_alarm_rate, set_aside)
  }
}

pub type Outcome = compared(Comparison) | refused(CompareError)

// Returns a comparison's result or its failure, so that either can be checked against another.
pub fn outcome_of(compare: fn() -> Comparison fails CompareError) -> Outcome {
  :compared(compare() catch error { return :refused(error) })
}

pub fn Method.outcome(self, totals: Totals) -> Outcome { outcome_of(() => @compare(totals)) }
