// What the two comparisons share. Each has a method of its own for getting `Findings` from the
// totals, in compare.stet and by_blocks.stet, and all the rest is here.

part of uplift

// What a method finds about two groups, in the strata that aren't set aside.
type Findings {
  plain: Contrast,
  // It's none if the correction is skipped.
  corrected: Contrast?,
  correction: Correction,
  pooled_strata: List<Text> = [],
  blocks: Blocks? = none,
}

// `contrast` is given the slope to correct by, or none to leave the ratios as they are.
fn Findings.new(search: Search, contrast: fn(Slope?) -> Contrast) -> Findings fails Obstacle {
  (line, correction) = correction_of(search)
  corrected: Contrast? = if line is none { none } else { contrast(line) }
  Findings { plain: contrast(none), corrected, correction }
}

fn correction_of(search: Search) -> (Slope?, Correction) fails Obstacle {
  match search {
    :found(line) => (line, :applied(float_of(line.coefficient)))
    :no_variation => (none, :skipped_no_variation)
    :too_little_data => (none, :skipped_too_little_data)
  }
}

// Returns the contrast that the answer comes from.
fn Findings.reported(self) -> read Contrast {
  if @corrected is some(refit) { refit } else { @plain }
}

fn Findings.caution(self) -> Caution {
  if @blocks is some(blocks) and blocks.may_be_biased { return noise.on_both }

  // The correction can lend noise to a group that has none, or uncover how little it has.
  @plain.caution.union(@reported().caution)
}

fn Totals.comparison_of(
  self,
  found: Findings,
  baseline: Size,
  other: Size,
  confidence: F64,
  warning: SplitWarning?,
  take set_aside: List<SetAsideStratum>,
) -> Comparison fails Obstacle {
  before = read_off(found.plain, confidence)
  after = if found.corrected is some(refit) { read_off(refit, confidence) } else { copy before }
  reported = found.reported()
  relative = reported.relative(confidence, after.critical)
  Comparison {
    baseline: @group_result(baseline, before.baseline, after.baseline),
    other: @group_result(other, before.other, after.other),
    confidence,
    absolute: after.absolute,
    relative: relative.map(interval => estimate_of(interval)),
    standard_error: float_of(reported.variance.sqrt()),
    correction: found.correction,
    uncorrected: before.absolute,
    noise_removed: if found.plain.has_noise {
      fraction_removed(found.plain.variance, reported.variance)
    } else {
      none
    },
    pooled_strata: found.pooled_strata,
    caution: found.caution().names(@plan[baseline].name, @plan[other].name),
    warning,
    blocks: found.blocks,
    set_aside,
  }
}

// A contrast at some confidence. The absolute interval reaches `critical` standard errors.
type Reading { baseline: F64, other: F64, absolute: Estimate, critical: Wide }

fn read_off(contrast: Contrast, confidence: F64) -> Reading fails Obstacle {
  claim if fails reason { reason is :too_large }

  critical = contrast.critical_value(confidence)
  Reading {
    baseline: float_of(contrast.baseline.value),
    other: float_of(contrast.other),
    absolute: estimate_of(contrast.absolute(critical)),
    critical,
  }
}

fn Totals.group_result(self, at: Size, ratio: F64, corrected_ratio: F64) -> GroupResult {
  GroupResult { name: @plan[at].name, participants: @groups[at].size, ratio, corrected_ratio }
}

fn fraction_removed(before: Wide, after: Wide) -> F64 fails Obstacle {
  float_of(before.sub(after).div(before))
}

fn estimate_of(interval: Interval) -> Estimate fails Obstacle {
  Estimate {
    value: float_of(interval.value),
    low: float_of(interval.low),
    high: float_of(interval.high),
  }
}

fn float_of(number: Wide) -> F64 fails Obstacle { number.to_float() else fail :too_large }

// The claims above are written in these terms.

// The caution only names the compared groups, once each, with the baseline first.
spec fn is_in_order(caution: [Text], baseline: Str, other: Str) -> Bool {
  caution.is_empty()
    or (caution is [only] and (only == baseline or only == other))
    or (caution is [one, two] and one == baseline and two == other)
}

// The comparison's estimates are read off these findings, from before the correction and after it.
spec fn Findings.is_reported_in(self, comparison: Comparison, confidence: F64) -> Bool {
  last = @corrected else @plain
  read_off(@plain, confidence) returns before
    and read_off(last, confidence) returns after
    and identical(comparison.baseline.ratio, before.baseline)
    and identical(comparison.other.ratio, before.other)
    and identical(comparison.uncorrected, before.absolute)
    and identical(comparison.baseline.corrected_ratio, after.baseline)
    and identical(comparison.other.corrected_ratio, after.other)
    and identical(comparison.absolute, after.absolute)
    and if last.relative(confidence, after.critical) is some(interval) {
      estimate_of(interval) returns found and identical(comparison.relative, some(found))
    } else {
      comparison.relative is none
    }
}
