// Sets strata aside for one comparison.

part of uplift

// Lists the named strata once each, in order of name.
fn Totals.list_set_aside(self, names: [Text], baseline: Size, other: Size) -> List<SetAsideStratum>
    fails Obstacle {
  require baseline < @groups.size and other < @groups.size

  claim if succeeds { @lists_named(result, names, baseline, other) }
  claim if succeeds {
    every name in names { not @has_nobody_in(name) }
  }

  claim if fails reason {
    reason is :unknown_stratum(name) and @is_first_unknown(name, names)
  }

  // The listed counts add up to everybody in the named strata, however often one was named.
  claim if succeeds {
    result.sum(stratum => stratum.baseline) == @groups[baseline].count_in_any(names)
      and result.sum(stratum => stratum.other) == @groups[other].count_in_any(names)
  }

  var sorted = names.sorted()
  sorted.dedup()
  for name in sorted {
    if @groups.all(group => group.count(name) == 0) { fail :unknown_stratum(name) }
  }

  proof counted_by_name(@groups[baseline], sorted)
  proof counted_by_name(@groups[other], sorted)
  sorted.map(name => SetAsideStratum {
    name,
    baseline: @groups[baseline].count(name),
    other: @groups[other].count(name),
  })
}

// Returns the totals that the other strata's records would give by themselves.
fn Totals.without(self, names: [Text]) -> Totals {
  claim identical(result.plan, @plan)
  claim every at, group in @groups {
    result.groups[at].size + group.count_in_any(names) == group.size
  }

  // The named strata are gone, and every other has the sums that it had.
  claim every at, group in @groups {
    every name: Text {
      if names.has(name) {
        not result.groups[at].strata.has(name)
      } else {
        identical(result.groups[at].strata.get(name), group.strata.get(name))
      }
    }
  }

  unwanted = Set.of(names)
  Totals { plan: @plan, groups: @groups.map(group => group.without(unwanted)) }
}

fn Group.without(self, names: Set<Text>) -> Group {
  kept = @strata.filter((name, _) => not names.has(name))
  Group { size: kept.map((_, cell) => cell.count).sum(), strata: kept }
}

// The claims about setting strata aside are written in these terms.

// The totals that a comparison is worked out from.
spec fn Totals.rest(self, set_aside: [Text]) -> Totals {
  if set_aside.is_empty() { self } else { @without(set_aside) }
}

spec fn Group.count_in_any(self, names: [Text]) -> Int {
  @strata.entry_list().sum(entry => if names.has(entry.key) { entry.value.count } else { 0 })
}

// It lists just the strata that were named, each of which has somebody.
spec fn Totals.is_listed_in(self, comparison: Comparison, names: [Text]) -> Bool {
  @position(comparison.baseline.name) is some(first)
    and @position(comparison.other.name) is some(second)
    and @lists_named(comparison.set_aside, names, first, second)
    and every name in names { not @has_nobody_in(name) }
}

// Those who are listed and those in the other strata add up to each group's whole count.
spec fn Totals.adds_up_in(self, comparison: Comparison, names: [Text]) -> Bool {
  (baseline, other, listed) = (comparison.baseline, comparison.other, comparison.set_aside)
  @rest(names).participants(baseline.name) is some(n)
    and @rest(names).participants(other.name) is some(m)
    and n + listed.sum(stratum => stratum.baseline) == baseline.participants
    and m + listed.sum(stratum => stratum.other) == other.participants
}

// The list is of just the named strata, once each and in order, with their exact counts.
spec fn Totals.lists_named(
  self,
  listed: [SetAsideStratum],
  names: [Text],
  baseline: Int,
  other: Int,
) -> Bool {
  0 <= baseline < @groups.size
    and 0 <= other < @groups.size
    and (every at in 1..listed.size { listed[at - 1].name < listed[at].name })
    and (every name in names {
      any stratum in listed { stratum.name == name }
    })
    and every stratum in listed {
      names.has(stratum.name)
        and stratum.baseline == @groups[baseline].count(stratum.name)
        and stratum.other == @groups[other].count(stratum.name)
    }
}

spec fn Totals.has_nobody_in(self, stratum: Str) -> Bool {
  every group in @groups { group.count(stratum) == 0 }
}

// A fault in the groups' names is reported first, then a stratum that has nobody, and only then
// anything about the data.
spec fn Totals.is_refused_in_order(
  self,
  reason: Obstacle,
  baseline: Str,
  other: Str,
  names: [Text],
) -> Bool {
  if @participants(baseline) is none or @participants(other) is none or baseline == other {
    return reason is :unknown_group(_) | :same_group
  }

  reason is :unknown_stratum(_) or every name in names { not @has_nobody_in(name) }
}

spec fn Totals.is_first_unknown(self, name: Str, names: [Text]) -> Bool {
  names.has(name) and @has_nobody_in(name) and every earlier in names {
    if earlier < name { not @has_nobody_in(earlier) }
  }
}

// If two totals only differ in the strata that are set aside, both comparisons give them the same
// estimates.
pub proof fn set_aside_strata_move_nothing(
  a: Totals,
  b: Totals,
  set_aside: [Text],
  baseline: Text,
  other: Text,
  confidence: Probability,
  rate: Probability,
) {
  require not set_aside.is_empty() and a.agrees_outside(b, set_aside)

  claim if a.compare(baseline, other, confidence, rate, set_aside) returns first
      and b.compare(baseline, other, confidence, rate, set_aside) returns second {
    have_same_estimates(first, second)
  }

  claim if a.compare_by_blocks(baseline, other, confidence, rate, set_aside) returns first
      and b.compare_by_blocks(baseline, other, confidence, rate, set_aside) returns second {
    have_same_estimates(first, second)
  }

  maps_go_by_entries()
  prove if a.without(set_aside) returns x and b.without(set_aside) returns y { identical(x, y) }
  prove a.position(baseline) == b.position(baseline) and a.position(other) == b.position(other)
}

spec fn Totals.agrees_outside(self, other: Totals, names: [Text]) -> Bool {
  identical(@plan, other.plan)
    and @groups.size == other.groups.size
    and every at, group in @groups {
      identical(group.cells_outside(names), other.groups[at].cells_outside(names))
    }
}

spec fn Group.cells_outside(self, names: [Text]) -> [MapEntry<Text, Cell>] {
  @strata.entry_list().filter(entry => not names.has(entry.key))
}

spec fn have_same_estimates(a: Comparison, b: Comparison) -> Bool {
  identical(a.baseline.ratio, b.baseline.ratio)
    and identical(a.baseline.corrected_ratio, b.baseline.corrected_ratio)
    and identical(a.other.ratio, b.other.ratio)
    and identical(a.other.corrected_ratio, b.other.corrected_ratio)
    and identical(a.absolute, b.absolute)
    and identical(a.relative, b.relative)
    and identical(a.uncorrected, b.uncorrected)
    and identical(a.correction, b.correction)
}
