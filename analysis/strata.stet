// Strata, and the pooling of those that are too thin to be analyzed alone.

import ../numerics/wide
import ./cell { Cell, Formula, Variable }

// It takes two participants to show any noise.
pub const min_cell_size = 2

// There's a cell for each group, in the plan's order.
pub data Stratum { name: Text, cells: List<Cell> }

// How far a participant's earlier measurement is above the stratum's mean, taken over all groups.
// It's 0 for a participant who has none, so they're neither dropped nor corrected.
pub fn Stratum.earlier_excess(self) -> Formula {
  var everybody = Cell()
  for group in @cells { everybody.merge(group) }
  moments = everybody.moments()
  earlier = Variable.earlier.alone()
  has_earlier = Variable.has_earlier.alone()
  measured = moments.total(has_earlier)
  mean = if measured.is_zero() { wide.zero } else { moments.total(earlier).div(measured) }
  earlier.minus(has_earlier.times(mean))
}

// Strata that all have enough of every group, and the names of those that were made into one.
pub data Pooling { strata: List<Stratum>, pooled_names: List<Text> }

// Pools every stratum up to twice the size of the largest thin one, and the next smallest too if
// the pool is still thin. Each group has to have enough participants overall.
//
// Pooling just the thin ones would bias an uneven split. A large stratum is only thin when the
// small group was unlucky there, so in the pool that group would come mostly from the small strata.
// Taking in the strata of about the same size lets the lucky ones balance the unlucky.
pub fn pool_thin(take strata: List<Stratum>) -> Pooling {
  strata.sort_by(stratum => (stratum.size(), stratum.name[..]))
  largest_thin = strata.last_where(stratum => stratum.is_thin())?.size()
    else return Pooling { strata, pooled_names: [] }

  var pool = Stratum { name: "", cells: strata[0].cells.map(_ => Cell()) }
  var kept = List<Stratum>(), pooled_names = List<Text>()
  for stratum in take strata {
    if stratum.size() <= 2 * largest_thin or pool.is_thin() {
      for group, cell in stratum.cells { pool.cells[group].merge(cell) }
      pooled_names.push(stratum.name)
    } else {
      kept.push(stratum)
    }
  }

  kept.push(pool)
  Pooling { strata: kept, pooled_names: pooled_names.sorted() }
}

fn Stratum.size(self) -> i128 { @cells.sum(cell => i128(cell.count)) }
fn Stratum.is_thin(self) -> Bool { @cells.any(cell => cell.count < min_cell_size) }
