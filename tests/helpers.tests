import uplift { PlannedGroup, Record, Totals }

pub const group_names: List<Text> = ["a", "b", "c"]

// Returns empty totals for the groups a, b and perhaps c.
pub fn planned(weights: [u32]) -> Totals {
  Totals(List.filled_by(weights.size, at => PlannedGroup {
    name: group_names[at],
    weight: weights[at],
  }))
}

// Returns totals whose groups have these sizes. Their numerators are 0, 1, 2, 0 and so on.
pub fn filled(weights: [u32], sizes: [Int]) -> Totals {
  var totals = planned(weights)
  for at, size in sizes {
    for i in 0..size {
      totals.add(Record { group: group_names[at], numerator: F64(i % 3) })
    }
  }

  totals
}

pub fn totals_of(records: [Record], weights: [u32] = [1, 1]) -> Totals {
  var totals = planned(weights)
  for record in records { totals.add(record) }
  totals
}

// Returns a record for each value.
pub fn values(group: Str, numerators: [F64], stratum: Str = "") -> List<Record> {
  numerators.map(numerator => Record { group, stratum, numerator })
}

// Returns a record for each numerator and denominator.
pub fn ratios(group: Str, pairs: [(F64, F64)]) -> List<Record> {
  pairs.map(((numerator, denominator)) => Record { group, numerator, denominator })
}

// Returns a record for each earlier measurement and numerator.
pub fn measured(group: Str, pairs: [(F64, F64)], stratum: Str = "") -> List<Record> {
  pairs.map(((earlier, numerator)) => Record { group, stratum, numerator, earlier })
}
