// Strata, and the pooling of those that are too thin to be analyzed alone.

import ./cell { Cell }

// It takes two participants to show any noise.
pub const min_cell_size = 2

// There's a cell for each group, in the plan's order.
pub data Stratum { name: Text, cells: List<Cell> }

// Strata that all have enough of every group, and the names of those that were made into one.
pub data Pooling { strata: List<Stratum>, pooled_names: List<Text> }

// Pools every stratum up to twice the size of the largest thin one, and the next smallest too if
// the pool is still thin. Each group has to have enough participants overall.
//
// Pooling just the thin ones would bias an uneven split. A large stratum is only thin when the
// small group was unlucky there, so in the pool that group would come mostly from the small strata.
// Taking in the strata of about the same size lets the lucky ones balance the unlucky.
pub fn pool_thin(take strata: List<Stratum>) -> Pooling {
  spec given = old strata
  spec groups = given.first()?.cells.size else 0

  claim if has_cells(given, groups) { has_cells(result.strata, groups) }

  // Nobody is lost or counted twice.
  claim if has_cells(given, groups) {
    every group in 0..groups { members(result.strata, group) == members(given, group) }
  }

  // No stratum is left thin, if every group has two participants.
  claim if has_cells(given, groups) and every group in 0..groups { members(given, group) >= 2 } {
    every stratum in result.strata {
      every cell in stratum.cells { cell.count >= 2 }
    }
  }

  // Nothing is pooled unless some stratum is thin.
  claim if not given.any(stratum => stratum.is_thin()) {
    result.pooled_names.is_empty() and is_permutation(result.strata, given)
  }

  strata.sort_by(stratum => (stratum.size(), stratum.name[..]))
  largest_thin = strata.last_where(stratum => stratum.is_thin())?.size()
    else return Pooling { strata, pooled_names: [] }

  var pool = Stratum { name: "", cells: strata[0].cells.map(_ => Cell()) }
  var kept = List<Stratum>(), pooled_names = List<Text>()
  spec sorted = strata
  prove every stratum in sorted {
    if stratum.is_thin() { stratum.size() <= largest_thin }
  }

  for at, stratum in take strata {
    invariant every other in kept { not other.is_thin() }
    invariant if has_cells(given, groups) and not kept.is_empty() {
      every group in 0..groups { pool.count(group) >= 2 }
    }

    invariant if has_cells(given, groups) { pool.cells.size == groups and has_cells(kept, groups) }
    invariant if has_cells(given, groups) {
      every group in 0..groups {
        members(kept, group) + pool.count(group) == members(sorted[..at], group)
      }
    }

    if stratum.size() <= 2 * largest_thin or pool.is_thin() {
      pool.merge(stratum)
      pooled_names.push(stratum.name)
    } else {
      kept.push(stratum)
    }
  }

  prove if has_cells(given, groups) {
    every group in 0..groups {
      members(kept, group) + pool.count(group) == members(given, group)
    }
  }

  prove if has_cells(given, groups) and every group in 0..groups { members(given, group) >= 2 } {
    every group in 0..groups { pool.count(group) >= 2 }
  }

  kept.push(pool)
  Pooling { strata: kept, pooled_names: pooled_names.sorted() }
}

fn Stratum.merge(edit self, other: Stratum) {
  claim @cells.size == old @cells.size
  claim every group in 0..@cells.size {
    @count(group) == (old self).count(group) + other.count(group)
  }

  for group, cell in other.cells { @cells[group].merge(cell) }
}

fn Stratum.size(self) -> i128 { @cells.sum(cell => i128(cell.count)) }
fn Stratum.is_thin(self) -> Bool { @cells.any(cell => cell.count < min_cell_size) }

// The claims above are written in these terms.

pub spec fn Stratum.count(self, group: Int) -> Int { @cells.get(group)?.count else 0 }

pub spec fn members(strata: [Stratum], group: Int) -> Int {
  strata.sum(stratum => stratum.count(group))
}

pub spec fn has_cells(strata: [Stratum], groups: Int) -> Bool {
  every stratum in strata { stratum.cells.size == groups }
}
