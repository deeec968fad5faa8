// Sets strata aside for one comparison.

part of uplift

// A stratum that was set aside, with its number of participants from each compared group.
pub data SetAsideStratum { name: Text, baseline: Int, other: Int }

// Lists the named strata once each, in order of name.
fn Totals.list_set_aside(self, names: [Text], baseline: Size, other: Size) -> List<SetAsideStratum>
    fails Obstacle {
  var sorted = names.sorted()
  sorted.dedup()
  for name in sorted {
    if @groups.all(group => group.count(name) == 0) { fail :unknown_stratum(name) }
  }

  sorted.map(name => SetAsideStratum {
    name,
    baseline: @groups[baseline].count(name),
    other: @groups[other].count(name),
  })
}

// Returns the totals that the other strata's records would give by themselves.
fn Totals.without(self, names: [Text]) -> Totals {
  unwanted = Set.of(names)
  Totals { plan: @plan, groups: @groups.map(group => group.without(unwanted)) }
}

fn Group.without(self, names: Set<Text>) -> Group {
  kept = @strata.filter((name, _) => not names.has(name))
  var size = 0
  for _, cell in kept { size += cell.count }
  Group { size, strata: kept }
}
