import ./cell { Cell }

// Each row is a block, with a yield and an earlier measurement for each group's one plot.
fn blocks_of(rows: [List<(F64, F64?)>]) -> List<Block> {
  rows.map(row => {
    cells = row.map(((harvest, earlier)) => {
      var cell = Cell()
      cell.add(harvest, 1.0, earlier)
      cell
    })

    Block("", cells)
  })
}

test "the slope is that of the gaps between two groups, whatever the blocks' own levels" {
  // The gaps in the earlier measurement are 1, -1 and 3, and those in the yield are 5, 1 and 9.
  blocks =
    blocks_of([[(10.0, 4.0), (15.0, 5.0)], [(90.0, 1.0), (91.0, 0.0)], [(-7.0, 50.0), (2.0, 53.0)]])

  expect of_blocks(blocks) is :found(line)
    and line.coefficient.to_float() == 2.0
    and line.scatter.to_float() == 4.0
  expect of_blocks(blocks[..2]) is :too_little_data
}

test "measurements that only differ between blocks don't vary, however few the blocks" {
  blocks =
    blocks_of([[(1.0, 4.0), (2.0, 4.0)], [(3.0, 5.0), (7.0, none)], [(0.0, none), (9.0, none)]])
  expect of_blocks(blocks[..each(0..=3)]) is :no_variation
}

test "measurements that the blocks and groups explain don't vary, though their means are in thirds" {
  rows = [0.0, 1.0, 5.0, 1e15].map(level => {
    List.filled_by(3, group => (level * F64(group), some(level + F64(group / 2))))
  })

  expect of_blocks(blocks_of(rows)) is :no_variation
}

test "yields that don't follow the measurement at all have a slope of exactly 0" {
  // The measurements' gaps have a mean of a seventh, which is rounded.
  gaps = [(1.0, 1.0), (0.0, 1.0), (0.0, 6.0), (0.0, -1.0), (0.0, 0.0), (0.0, 0.0), (0.0, 0.0)]
  rows: List<List<(F64, F64?)>> =
    gaps.map(((earlier, harvest)) => [(0.0, some(0.0)), (harvest, some(earlier))])
  expect of_blocks(blocks_of(rows)) is :found(line) and line.coefficient.is_zero()
}
