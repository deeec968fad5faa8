// Finds how much of the groups' ratios their earlier measurements predict, within blocks.

import ../numerics/residue { without_residue }
import ../numerics/wide { Wide }
import ./block { Block }
import ./series { Series }
import ./slope { Axis, Search, Slope }

// With two groups, a line through two blocks would fit perfectly.
const min_complete_blocks = 3

// Fits one slope to the complete blocks by least squares, with an effect for each block and each
// group. The slope's scatter is that of the excesses that those effects leave.
pub fn of_blocks(blocks: [Block]) -> Search {
  spec varies = blocks.any(block => block.earlier_varies)

  claim if not varies { result is :no_variation }
  claim (result is :too_little_data) == (varies and blocks.count(block => block.is_complete()) < 3)

  if not blocks.any(block => block.earlier_varies) { return :no_variation }
  complete = blocks.filter(block => block.is_complete())
  if complete.size < min_complete_blocks { return :too_little_data }

  // Measuring each group from the first takes out the blocks' effects exactly, and a series'
  // deviations are free of its group's effect.
  gaps = List.filled_by(
    complete[0].observations.size,
    group => complete.map(block => block.difference(0, group)),
  )
  excesses = gaps.map(group => Series(group.map(gap => gap.excess)))
  within_margin = List.filled_by(
    gaps.size,
    group => excesses[group].is_within_margin(gaps[group].map(gap => gap.excess_margin)),
  )
  if within_margin.all(is_within => is_within) { return :no_variation }

  ratios = gaps.map(group => Series(group.map(gap => gap.ratio)))
  var earlier = Axis { scatter: scatter_within_blocks(excesses, excesses) }
  var outcome = Axis { scatter: scatter_within_blocks(ratios, ratios) }
  for group in gaps[1..] {
    for gap in group {
      earlier.margin.add(gap.excess_margin)
      outcome.margin.add(gap.ratio_margin)
    }
  }

  most = earlier.scatter.mul(outcome.scatter).sqrt()
  :found(Slope(without_residue(scatter_within_blocks(excesses, ratios), most), earlier, outcome))
}

// Takes a series for each group, and returns the sum of the products of their deviations, with each
// measured from its block's mean. It's only rounded at the end.
fn scatter_within_blocks(a: [Series], b: [Series]) -> Wide {
  groups = wide.of_int(a.size)
  var total = wide.zero
  for block in 0..a[0].deviations.size {
    for group, left in a {
      total = total.add(left.deviations[block].mul(b[group].deviations[block]).mul(groups))
    }

    total = total.sub(block_total(a, block).mul(block_total(b, block)))
  }

  total.div(groups)
}

fn block_total(groups: [Series], block: Size) -> Wide {
  wide.sum(groups, group => group.deviations[block])
}
