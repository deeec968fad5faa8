// Compares purchases per visit under two page layouts. Two servers each total their own shoppers,
// and send those totals as JSON to be merged. The new layout really is 8% better.

import json
import random { Rng }
import uplift { PlannedGroup, Record, Totals }

const plan: List<PlannedGroup> = [PlannedGroup { name: "old" }, PlannedGroup { name: "new" }]

// Makes up a shopper. A real program would read these from its logs.
fn shopper(edit rng: Rng) -> Record {
  is_new_layout = rng.chance(0.5)
  is_mobile = rng.chance(0.6)
  habit = rng.float() * if is_mobile { 0.3 } else { 0.6 }
  visits = rng.between(1, 20)
  chance = if is_new_layout { habit * 1.08 } else { habit }
  purchases = List.filled_by(visits, _ => rng.chance(chance)).count(bought => bought)
  is_returning = rng.chance(0.8)
  Record {
    group: if is_new_layout { "new" } else { "old" },
    stratum: if is_mobile { "mobile" } else { "desktop" },
    numerator: F64(purchases),
    denominator: F64(visits),
    earlier: if is_returning { habit + 0.03 * rng.normal() } else { none },
  }
}

fn server_totals(seed: Int) -> Text {
  var rng = random.new(seed), totals = Totals(plan)
  for _ in 0..10_000 { totals.add(shopper(edit rng)) }
  json.encode(totals)
}

fn main() {
  var totals = Totals(plan)
  for server in [1, 2] { totals.merge(json.decode<Totals>(server_totals(server))) }
  Console.print("{totals.compare("old", "new")}")
}
