// Writes and reads totals with nothing lost, so that they can be merged later or elsewhere.

part of uplift

internal data SavedGroup { name: Text, weight: u32, strata: Map<Text, SavedCell> }

pub Totals is StandIn {
  fn stand_in(self) -> List<SavedGroup> {
    List.filled_by(@plan.size, at => SavedGroup {
      name: @plan[at].name,
      weight: @plan[at].weight,
      strata: Map.of_pairs(@groups[at].strata.map((stratum, cell) => (stratum, cell.saved()))),
    })
  }

  rejection = "must be a valid plan, with totals that some participants could have"

  fn from_stand_in(take saved: List<SavedGroup>) -> Totals? {
    plan = saved.map(group => PlannedGroup { name: group.name, weight: group.weight })
    var totals = Totals(plan) catch _ { return none }
    for at, group in saved { totals.groups[at] = try group.restored() }
    totals
  }
}

pub Totals is Json { is_saved = true }
pub Totals is Bytes

fn SavedGroup.restored(self) -> Group? {
  var cells = Map<Text, Cell>(), size = 0
  for stratum, saved in @strata {
    invariant size == cells.values().sum(cell => cell.count)
    invariant every name, _ in cells { not _rest.has(name) }

    restored = try saved.restored()
    size += restored.count
    if size > max_participants { return none }
    cells[stratum] = restored
  }

  Group { size, strata: cells }
}
