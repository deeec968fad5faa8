// Compares two groups.

part of uplift

// Says how the other group differs from the baseline. All of the plan's groups go into the answer,
// so each needs two participants whose denominators are above 0.
//
// The strata in `set_aside` have no part in the answer. They still count toward each group's
// `participants`, and their split is still checked.
pub fn Totals.compare(
  self,
  baseline: Str,
  other: Str,
  confidence: Probability = 0.95,
  false_alarm_rate: Probability = default_false_alarm_rate,
  set_aside: [Text] = [],
) -> Comparison fails CompareError {
  spec rest = @rest(set_aside)

  claim if succeeds { identical(result.warning, @split_warning(false_alarm_rate)) }
  claim if fails CompareError { warning, .. } {
    identical(warning, @split_warning(false_alarm_rate))
  }

  claim if succeeds {
    result.baseline.name == baseline and result.other.name == other
  }

  claim if succeeds { result.baseline.participants == @participants(baseline) }
  claim if succeeds { result.other.participants == @participants(other) }
  claim if succeeds and result.correction is not :applied(_) {
    identical(result.absolute, result.uncorrected)
      and identical(result.baseline.corrected_ratio, result.baseline.ratio)
      and identical(result.other.corrected_ratio, result.other.ratio)
  }

  // It lists just the strata that were named, each of which has somebody.
  claim if succeeds { @is_listed_in(result, set_aside) }

  // Those who are listed and those in the other strata add up to each group's whole count.
  claim if succeeds {
    rest.participants(baseline) is some(n)
      and rest.participants(other) is some(m)
      and n + result.set_aside.sum(stratum => stratum.baseline) == result.baseline.participants
      and m + result.set_aside.sum(stratum => stratum.other) == result.other.participants
  }

  // A refusal over a name or a group's size is true, and no group that's too small gets through.
  claim if fails CompareError { reason, .. } {
    @is_refused_in_order(reason, baseline, other, set_aside)
      and @bears_out(reason, baseline, other, set_aside)
  }

  claim if succeeds {
    baseline != other and every group in rest.groups { group.size >= 2 }
  }

  // The correction is skipped if the earlier measurement doesn't vary. If it does, it's applied,
  // unless one pair has all the variation.
  claim if succeeds { rest.calls_for(result.correction) }

  claim if succeeds { is_in_order(result.caution, baseline, other) }

  // A compared group is always named if its variance is 0 or is all within the margin, with the
  // correction or without it.
  claim if succeeds and rest.has_no_variance(baseline) { result.caution.has(baseline) }
  claim if succeeds and rest.has_no_variance(other) { result.caution.has(other) }

  split = @split_warning(false_alarm_rate)
  {
    first = @position(baseline) else fail Obstacle.unknown_group(baseline)
    second = @position(other) else fail Obstacle.unknown_group(other)
    if first == second { fail Obstacle.same_group }
    listed = @list_set_aside(set_aside, first, second)

    // The totals are only copied if something has to be taken out of them.
    found = if set_aside.is_empty() {
      @findings_by_strata(first, second)
    } else {
      @without(set_aside).findings_by_strata(first, second)
    }

    @comparison_of(found, first, second, confidence, split, listed)
  } catch reason {
    fail CompareError { reason, warning: split }
  }
}

fn Totals.findings_by_strata(self, baseline: Size, other: Size) -> Findings fails Obstacle {
  claim if fails reason {
    reason is :zero_denominator(_) | :too_large
      or (reason is :too_few_participants(name) and @is_too_small(name))
  }

  claim if succeeds {
    every group in @groups { group.size >= 2 }
  }

  claim if succeeds { @calls_for(result.correction) }

  if @groups.find_where(group => group.size < strata.min_cell_size) is some(at) {
    fail :too_few_participants(@plan[at].name)
  }

  pooling = @pooling()
  samples = @samples(pooling.strata)
  found = Findings(slope.of_samples(samples), line => Fit(samples, line).contrast(baseline, other))
  Findings { ..found, pooled_strata: pooling.pooled_names }
}

fn Totals.samples(self, pooled: [Stratum]) -> List<Sample> fails Obstacle {
  claim if fails reason { reason is :zero_denominator(_) }
  claim if succeeds and strata.has_cells(pooled, @plan.size) {
    slope.has_variation(result) == earlier_varies_in(pooled)
  }

  profiles = pooled.map(stratum => Profile(stratum))
  var samples = List<Sample>()
  for at, planned in @plan {
    invariant samples.size == at
    invariant every group, found in samples {
      found.parts.size == pooled.size and every i, stratum in pooled {
        group < stratum.cells.size
          and found.parts[i].moments.earlier_varies()
            == stratum.cells[group].moments().earlier_varies()
      }
    }

    samples.push(sample.of_group(pooled, profiles, at) else fail :zero_denominator(planned.name))
  }

  samples
}

// Returns the strata that a comparison is worked out from.
fn Totals.pooling(self) -> Pooling {
  claim strata.has_cells(result.strata, @plan.size)

  // They have each group's exact count, and none is thin unless a whole group is.
  claim every at, group in @groups { strata.members(result.strata, at) == group.size }
  claim if every group in @groups { group.size >= 2 } {
    every stratum in result.strata {
      every cell in stratum.cells { cell.count >= 2 }
    }
  }

  strata.pool_thin(@by_stratum())
}

fn Totals.by_stratum(self) -> List<Stratum> {
  claim strata.has_cells(result, @plan.size)
  claim every at, group in @groups { strata.members(result, at) == group.size }

  names = @stratum_names()
  found = names.map(name => Stratum { name, cells: @cells_in(name) })

  prove every at, group in @groups { strata.members(found, at) == group.size } by {
    counted_by_name(group, names.keys())
    prove every i, name in names.keys() { found[i].count(at) == group.count(name) }
    prove strata.members(found, at) == names.keys().sum(name => group.count(name))
  }

  found
}

fn Totals.cells_in(self, stratum: Str) -> List<Cell> {
  @groups.map(group => group.strata.get(stratum) else Cell())
}

// Counting a group's strata by name finds everybody whose stratum is among the names.
proof fn counted_by_name(group: Group, names: [Text]) {
  require names.all_distinct(name => name)

  claim names.sum(name => group.count(name))
    == group.strata.entry_list()
      .sum(entry => if names.has(entry.key) { entry.value.count } else { 0 })

  last = names.last() else return
  counted_by_name(group, names[..names.size - 1])
  prove group.count(last)
    == group.strata.entry_list().sum(entry => if entry.key == last { entry.value.count } else { 0 })
}

// The claims above are written in these terms.

spec fn earlier_varies_in(pooled: [Stratum]) -> Bool {
  any stratum in pooled {
    any cell in stratum.cells { cell.moments().earlier_varies() }
  }
}

spec fn Totals.calls_for(self, correction: Correction) -> Bool {
  pooled = @pooling().strata
  if not earlier_varies_in(pooled) { return correction is :skipped_no_variation }
  if @samples(pooled) returns samples and slope.is_all_in_one_pair(samples) {
    correction is :skipped_too_little_data
  } else {
    correction is :applied(_)
  }
}

spec fn Totals.has_no_variance(self, group: Str) -> Bool {
  @position(group) is some(at)
    and @samples(@pooling().strata) returns samples
    and (Fit(samples, none).has_no_variance(at)
      or (slope.of_samples(samples) is :found(line) and Fit(samples, line).has_no_variance(at)))
}

// Whether too many denominators are 0, or a result is too large, is left to the tests.
spec fn Totals.bears_out(
  self,
  reason: Obstacle,
  baseline: Str,
  other: Str,
  set_aside: [Text],
) -> Bool {
  match reason {
    :unknown_group(name) => (name == baseline or name == other) and @participants(name) is none
    :same_group => baseline == other
    :too_few_participants(name) => @rest(set_aside).is_too_small(name)
    :zero_denominator(_) | :too_large => true
    :too_few_blocks => false
    :unknown_stratum(name) => @is_first_unknown(name, set_aside)
  }
}

spec fn Totals.is_too_small(self, name: Str) -> Bool {
  any at, group in @groups { group.size < 2 and @plan[at].name == name }
}
