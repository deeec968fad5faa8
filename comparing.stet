// What the two comparisons share. Each has a method of its own for getting `Findings` from the
// totals, in compare.stet and by_blocks.stet, and all the rest is here.

part of uplift

type Method = by_strata | by_blocks

fn Totals.compare_with(
  self,
  method: Method,
  baseline: Str,
  other: Str,
  confidence: Probability,
  false_alarm_rate: Probability,
  set_aside: [Text],
) -> Comparison fails CompareError {
  claim if succeeds {
    @is_answered_by(result, baseline, other, false_alarm_rate, set_aside)
  }

  claim if succeeds { @is_read_off(result, method, confidence, set_aside) }
  claim if succeeds { @is_cautioned_in(result, method, set_aside) }
  claim if fails error {
    @is_refused_by(error, method, baseline, other, false_alarm_rate, set_aside)
  }

  warning = @split_warning(false_alarm_rate)
  {
    first = @position(baseline) else fail Obstacle.unknown_group(baseline)
    second = @position(other) else fail Obstacle.unknown_group(other)
    if first == second { fail Obstacle.same_group }
    listed = @list_set_aside(set_aside, first, second)

    // The totals are only copied if something has to be taken out of them.
    found = if set_aside.is_empty() {
      @findings(method, first, second)
    } else {
      @without(set_aside).findings(method, first, second)
    }

    spec rest = @rest(set_aside)
    prove rest.groups[first].size + listed.sum(stratum => stratum.baseline) == @groups[first].size
    prove rest.groups[second].size + listed.sum(stratum => stratum.other) == @groups[second].size
    prove rest.position(baseline) == first and rest.position(other) == second
    reported = found.reported()
    before = read_off(found.plain, confidence)
    after = if found.corrected is none { copy before } else { read_off(reported, confidence) }
    relative = reported.relative(confidence, after.critical)
    Comparison {
      baseline: @group_result(first, before.baseline, after.baseline),
      other: @group_result(second, before.other, after.other),
      confidence,
      absolute: after.absolute,
      relative: relative.map(interval => estimate_of(interval)),
      standard_error: float_of(reported.variance.sqrt()),
      correction: found.correction,
      uncorrected: before.absolute,
      noise_removed: found.noise_removed(),
      pooled_strata: found.pooled_strata,
      caution: found.caution().names(baseline, other),
      warning,
      blocks: found.blocks,
      set_aside: listed,
    }
  } catch reason {
    fail CompareError { reason, warning }
  }
}

fn Totals.findings(self, method: Method, baseline: Size, other: Size) -> Findings fails Obstacle {
  claim if succeeds and method is :by_blocks {
    @findings_by_blocks(baseline, other) returns found and identical(result, found)
  }

  claim if succeeds {
    every side: Side {
      result.too_quiet().has(side) or not @shows_no_noise(method, baseline, other, side)
    }
  }

  match method {
    :by_strata => @findings_by_strata(baseline, other)
    :by_blocks => @findings_by_blocks(baseline, other)
  }
}

// What a method finds about two groups, in the strata that aren't set aside.
type Findings {
  plain: Contrast,
  // It's none if the correction is skipped.
  corrected: Contrast?,
  correction: Correction,
  pooled_strata: List<Text> = [],
  blocks: Blocks? = none,
}
  claim (@corrected is not none) == (@correction is :applied(_))

fn correction_of(search: Search) -> (Slope?, Correction) fails Obstacle {
  match search {
    :found(line) => (line, :applied(float_of(line.coefficient)))
    :no_variation => (none, :skipped_no_variation)
    :too_little_data => (none, :skipped_too_little_data)
  }
}

// Returns the contrast that the answer comes from.
fn Findings.reported(self) -> read Contrast {
  if @corrected is some(refit) { refit } else { @plain }
}

fn Findings.noise_removed(self) -> F64? fails Obstacle {
  if @plain.shows_no_noise { return none }
  float_of(@plain.variance.sub(@reported().variance).div(@plain.variance))
}

// The correction can lend noise to a group that has none, or uncover how little it has.
fn Findings.too_quiet(self) -> Caution { @plain.caution.union(@reported().caution) }

fn Findings.caution(self) -> Caution {
  if @blocks is some(blocks) and blocks.may_be_biased { caution.on_both } else { @too_quiet() }
}

// A contrast at some confidence. The absolute interval reaches `critical` standard errors.
type Reading { baseline: F64, other: F64, absolute: Estimate, critical: Wide }

fn read_off(contrast: Contrast, confidence: F64) -> Reading fails Obstacle {
  claim if fails reason { reason is :too_large }

  critical = contrast.critical_value(confidence)
  Reading {
    baseline: float_of(contrast.baseline.value),
    other: float_of(contrast.other),
    absolute: estimate_of(contrast.absolute(critical)),
    critical,
  }
}

fn Totals.group_result(self, at: Size, ratio: F64, corrected_ratio: F64) -> GroupResult {
  GroupResult { name: @plan[at].name, participants: @groups[at].size, ratio, corrected_ratio }
}

fn estimate_of(interval: Interval) -> Estimate fails Obstacle {
  Estimate {
    value: float_of(interval.value),
    low: float_of(interval.low),
    high: float_of(interval.high),
  }
}

fn float_of(number: Wide) -> F64 fails Obstacle { number.to_float() else fail :too_large }

// The claims above are written in these terms.

// A result has the groups' names and whole counts, the whole experiment's warning and the strata
// that were set aside. If the correction was skipped, it has the uncorrected numbers.
spec fn Totals.is_answered_by(
  self,
  comparison: Comparison,
  baseline: Str,
  other: Str,
  false_alarm_rate: Probability,
  set_aside: [Text],
) -> Bool {
  baseline != other
    and @has_whole_count(comparison.baseline, baseline)
    and @has_whole_count(comparison.other, other)
    and identical(comparison.warning, @split_warning(false_alarm_rate))
    and @is_listed_in(comparison, set_aside)
    and @adds_up_in(comparison, set_aside)
    and is_in_order(comparison.caution, baseline, other)
    and (comparison.correction is :applied(_) or is_uncorrected(comparison))
}

spec fn Totals.has_whole_count(self, group: GroupResult, name: Str) -> Bool {
  group.name == name and group.participants == @participants(name)
}

spec fn is_uncorrected(comparison: Comparison) -> Bool {
  identical(comparison.absolute, comparison.uncorrected)
    and identical(comparison.baseline.corrected_ratio, comparison.baseline.ratio)
    and identical(comparison.other.corrected_ratio, comparison.other.ratio)
}

// The caution only names the compared groups, once each, with the baseline first.
spec fn is_in_order(caution: [Text], baseline: Str, other: Str) -> Bool {
  caution.is_empty()
    or (caution is [only] and (only == baseline or only == other))
    or (caution is [one, two] and one == baseline and two == other)
}

// The comparison comes from what the method finds in the other strata, and from nothing else.
spec fn Totals.is_read_off(
  self,
  comparison: Comparison,
  method: Method,
  confidence: F64,
  set_aside: [Text],
) -> Bool {
  @position(comparison.baseline.name) is some(first)
    and @position(comparison.other.name) is some(second)
    and (set_aside.is_empty() or @without(set_aside) returns _)
    and @rest(set_aside).findings(method, first, second) returns found
    and found.is_reported_in(comparison, confidence)
}

// The comparison is read off these findings, from before the correction and after it.
spec fn Findings.is_reported_in(self, comparison: Comparison, confidence: F64) -> Bool {
  last = @corrected else @plain
  read_off(@plain, confidence) returns before
    and read_off(last, confidence) returns after
    and identical(comparison.baseline.ratio, before.baseline)
    and identical(comparison.other.ratio, before.other)
    and identical(comparison.uncorrected, before.absolute)
    and identical(comparison.baseline.corrected_ratio, after.baseline)
    and identical(comparison.other.corrected_ratio, after.other)
    and identical(comparison.absolute, after.absolute)
    and identical(comparison.correction, @correction)
    and identical(comparison.pooled_strata, @pooled_strata)
    and identical(comparison.blocks, @blocks)
    and if last.relative(confidence, after.critical) is some(interval) {
      estimate_of(interval) returns found and identical(comparison.relative, some(found))
    } else {
      comparison.relative is none
    }
}

// A compared group that shows no noise in the other strata is always named in the caution.
spec fn Totals.is_cautioned_in(
  self,
  comparison: Comparison,
  method: Method,
  set_aside: [Text],
) -> Bool {
  opaque

  (baseline, other, rest) = (comparison.baseline.name, comparison.other.name, @rest(set_aside))
  @position(baseline) is some(first)
    and @position(other) is some(second)
    and (comparison.caution.has(baseline)
      or not rest.shows_no_noise(method, first, second, :baseline))
    and (comparison.caution.has(other) or not rest.shows_no_noise(method, first, second, :other))
}

spec fn Totals.shows_no_noise(
  self,
  method: Method,
  baseline: Size,
  other: Size,
  side: Side,
) -> Bool {
  opaque

  match method {
    :by_strata => @shows_no_noise_by_strata(if side is :baseline { baseline } else { other })
    :by_blocks => shows_no_noise_by_blocks(
      @blocks(),
      with_both(@blocks(), baseline, other),
      baseline,
      other,
      side,
    )
  }
}

// A failure has the warning too, and its reason is true. Whether too many denominators are 0, or a
// result is too large, is left to the tests.
spec fn Totals.is_refused_by(
  self,
  error: CompareError,
  method: Method,
  baseline: Str,
  other: Str,
  false_alarm_rate: Probability,
  set_aside: [Text],
) -> Bool {
  identical(error.warning, @split_warning(false_alarm_rate))
    and @is_refused_in_order(error.reason, baseline, other, set_aside)
    and match error.reason {
      :unknown_group(name) => (name == baseline or name == other) and @participants(name) is none
      :same_group => baseline == other
      :unknown_stratum(name) => @is_first_unknown(name, set_aside)
      :too_few_participants(name) => method is :by_strata and @rest(set_aside).is_too_small(name)
      :zero_denominator(_) => method is :by_strata
      :too_few_blocks => method is :by_blocks
        and @position(baseline) is some(first)
        and @position(other) is some(second)
        and @rest(set_aside).has_too_few_blocks(first, second)
      :too_large => true
    }
}
