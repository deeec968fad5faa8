// Writes and reads totals with nothing lost, so that they can be merged later or elsewhere.

part of uplift

internal data SavedGroup { name: Text, weight: u32, strata: Map<Text, SavedCell> }

pub Totals is StandIn {
  fn stand_in(self) -> List<SavedGroup> {
    claim @is_counted_in(result)

    List.filled_by(@plan.size, at => @groups[at].saved(@plan[at]))
  }

  rejection = "must be a valid plan, with totals that some participants could have"

  fn from_stand_in(take saved: List<SavedGroup>) -> Totals? {
    claim if result is some(totals) { totals.is_counted_in(old saved) }

    plan = saved.map(group => PlannedGroup { name: group.name, weight: group.weight })
    var totals = Totals(plan) catch _ { return none }
    for at, group in saved { totals.groups[at] = try group.restored() }
    totals
  }
}

pub Totals is Json { is_saved = true }
pub Totals is Bytes

fn Group.saved(self, planned: PlannedGroup) -> SavedGroup {
  claim result.name == planned.name and result.weight == planned.weight
  claim @is_counted_in(result)

  var cells = Map<Text, SavedCell>()
  for stratum, cell in @strata {
    invariant cells.values().sum(saved => saved.count())
        + _rest.entry_list().sum(entry => entry.value.count)
      == @size
    invariant every name, _ in cells { not _rest.has(name) }
    invariant every name: Text {
      (cells.get(name)?.count() else 0) + (_rest.get(name)?.count else 0) == @count(name)
    }

    cells[stratum] = cell.saved()
  }

  SavedGroup { name: planned.name, weight: planned.weight, strata: cells }
}

fn SavedGroup.restored(self) -> Group? {
  claim if result is some(group) { group.is_counted_in(self) }

  var cells = Map<Text, Cell>(), size = 0
  for stratum, saved in @strata {
    invariant size == cells.values().sum(cell => cell.count)
    invariant size + _rest.entry_list().sum(entry => entry.value.count())
      == @strata.values().sum(cell => cell.count())
    invariant every name: Text {
      (cells.get(name)?.count else 0) + (_rest.get(name)?.count() else 0)
        == (@strata.get(name)?.count() else 0)
    }

    restored = try saved.restored()
    size += restored.count
    if size > max_participants { return none }
    cells[stratum] = restored
  }

  Group { size, strata: cells }
}

// The saved form has this plan and these counts.
spec fn Totals.is_counted_in(self, saved: [SavedGroup]) -> Bool {
  saved.size == @plan.size and every at, group in saved {
    group.name == @plan[at].name
      and group.weight == @plan[at].weight
      and @groups[at].is_counted_in(group)
  }
}

spec fn Group.is_counted_in(self, saved: SavedGroup) -> Bool {
  @size == saved.strata.values().sum(cell => cell.count()) and every stratum: Text {
    @count(stratum) == (saved.strata.get(stratum)?.count() else 0)
  }
}

// Totals that are saved and read back have the plan and the counts that they had.
pub proof fn counts_survive_saving(totals: Totals, group: Text, stratum: Text) {
  claim if Totals.from_stand_in(totals.stand_in()) is some(back) {
    back.plan == totals.plan
      and back.participants(group) == totals.participants(group)
      and back.participants_in(group, stratum) == totals.participants_in(group, stratum)
  }
}
