// Compares two groups within strata, and judges the noise from the participants. comparing.stet has
// what this shares with the comparison by blocks.

part of uplift

// Says how the other group differs from the baseline. All of the plan's groups go into the answer,
// so each needs two participants whose denominators are above 0.
//
// The strata in `set_aside` have no part in the answer. They still count toward each group's
// `participants`, and their split is still checked.
pub fn Totals.compare(
  self,
  baseline: Str,
  other: Str,
  confidence: Probability = 0.95,
  false_alarm_rate: Probability = default_false_alarm_rate,
  set_aside: [Text] = [],
) -> Comparison fails CompareError {
  spec rest = @rest(set_aside)

  // What's claimed of both comparisons is spelled out in comparing.stet.
  claim if succeeds {
    @is_answered_by(result, baseline, other, false_alarm_rate, set_aside)
  }

  claim if succeeds { @is_read_off(result, :by_strata, confidence, set_aside) }
  claim if succeeds { @is_cautioned_in(result, :by_strata, set_aside) }
  claim if fails error {
    @is_refused_by(error, :by_strata, baseline, other, false_alarm_rate, set_aside)
  }

  // No group that's too small gets through.
  claim if succeeds {
    every group in rest.groups { group.size >= 2 }
  }

  // The correction is skipped if the earlier measurement doesn't vary. If it does, it's applied,
  // unless one pair has all the variation.
  claim if succeeds { rest.calls_for(result.correction) }

  // It goes by the strata alone, and not by which groups are compared.
  claim if succeeds { rest.is_fitted_with(result.correction) }

  @compare_with(:by_strata, baseline, other, confidence, false_alarm_rate, set_aside)
}

fn Totals.findings_by_strata(self, baseline: Size, other: Size) -> Findings fails Obstacle {
  claim if fails reason {
    reason is :zero_denominator(_) | :too_large
      or (reason is :too_few_participants(name) and @is_too_small(name))
  }

  claim if succeeds {
    every group in @groups { group.size >= 2 }
  }

  claim if succeeds {
    @calls_for(result.correction) and @is_fitted_with(result.correction)
  }

  claim if succeeds {
    every side: Side {
      result.too_quiet().has(side) or not @shows_no_noise(:by_strata, baseline, other, side)
    }
  }

  if @groups.find_where(group => group.size < strata.min_cell_size) is some(at) {
    fail :too_few_participants(@plan[at].name)
  }

  pooling = @pooling()
  samples = @samples(pooling.strata)
  (line, correction) = correction_of(slope.of_samples(samples))
  Findings {
    plain: Fit(samples, none).contrast(baseline, other),
    corrected: if line is none { none } else { Fit(samples, line).contrast(baseline, other) },
    correction,
    pooled_strata: pooling.pooled_names,
  }
}

fn Totals.samples(self, pooled: [Stratum]) -> List<Sample> fails Obstacle {
  claim if fails reason { reason is :zero_denominator(_) }
  claim if succeeds and strata.has_cells(pooled, @plan.size) {
    slope.has_variation(result) == earlier_varies_in(pooled)
  }

  profiles = pooled.map(stratum => Profile(stratum))
  var samples = List<Sample>()
  for at, planned in @plan {
    invariant samples.size == at
    invariant every group, found in samples {
      found.parts.size == pooled.size and every i, stratum in pooled {
        group < stratum.cells.size
          and found.parts[i].moments.earlier_varies()
            == stratum.cells[group].moments().earlier_varies()
      }
    }

    samples.push(sample.of_group(pooled, profiles, at) else fail :zero_denominator(planned.name))
  }

  samples
}

// Returns the strata that a comparison is worked out from.
fn Totals.pooling(self) -> Pooling {
  claim strata.has_cells(result.strata, @plan.size)

  // They have each group's exact count, and none is thin unless a whole group is.
  claim every at, group in @groups { strata.members(result.strata, at) == group.size }
  claim if every group in @groups { group.size >= 2 } {
    every stratum in result.strata {
      every cell in stratum.cells { cell.count >= 2 }
    }
  }

  strata.pool_thin(@by_stratum())
}

fn Totals.by_stratum(self) -> List<Stratum> {
  claim strata.has_cells(result, @plan.size)
  claim every at, group in @groups { strata.members(result, at) == group.size }

  names = @stratum_names()
  found = names.map(name => Stratum { name, cells: @cells_in(name) })

  prove every at, group in @groups { strata.members(found, at) == group.size } by {
    counted_by_name(group, names.keys())
    prove every i, name in names.keys() { found[i].count(at) == group.count(name) }
    prove strata.members(found, at) == names.keys().sum(name => group.count(name))
  }

  found
}

fn Totals.cells_in(self, stratum: Str) -> List<Cell> {
  @groups.map(group => group.strata.get(stratum) else Cell())
}

// Counting a group's strata by name finds everybody whose stratum is among the names.
proof fn counted_by_name(group: Group, names: [Text]) {
  require names.all_distinct(name => name)

  claim names.sum(name => group.count(name))
    == group.strata.entry_list()
      .sum(entry => if names.has(entry.key) { entry.value.count } else { 0 })

  last = names.last() else return
  counted_by_name(group, names[..names.size - 1])
  prove group.count(last)
    == group.strata.entry_list().sum(entry => if entry.key == last { entry.value.count } else { 0 })
}

// The claims above are written in these terms.

spec fn earlier_varies_in(pooled: [Stratum]) -> Bool {
  any stratum in pooled {
    any cell in stratum.cells { cell.moments().earlier_varies() }
  }
}

spec fn Totals.calls_for(self, correction: Correction) -> Bool {
  pooled = @pooling().strata
  if not earlier_varies_in(pooled) { return correction is :skipped_no_variation }
  if @samples(pooled) returns samples and slope.is_all_in_one_pair(samples) {
    correction is :skipped_too_little_data
  } else {
    correction is :applied(_)
  }
}

spec fn Totals.is_fitted_with(self, correction: Correction) -> Bool {
  @samples(@pooling().strata) returns samples
    and correction_of(slope.of_samples(samples)) returns chosen
    and identical(correction, chosen.1)
}

// The group's variance is 0 or is all within the margin, with the correction or without it.
spec fn Totals.shows_no_noise_by_strata(self, at: Size) -> Bool {
  @samples(@pooling().strata) returns samples
    and (Fit(samples, none).shows_no_noise(at)
      or (slope.of_samples(samples) is :found(line) and Fit(samples, line).shows_no_noise(at)))
}

spec fn Totals.is_too_small(self, name: Str) -> Bool {
  any at, group in @groups { group.size < 2 and @plan[at].name == name }
}
