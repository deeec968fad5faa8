type Few = Int where 0 <= it <= 5

// The strata are named "0", "1" and so on.
fn pooling_of(sizes: [(Few, Few)]) -> Pooling {
  pool_thin(List.filled_by(sizes.size, at => {
    Stratum { name: "{at}", cells: [cell_of(sizes[at].0), cell_of(sizes[at].1)] }
  }))
}

fn cell_of(size: Int) -> Cell {
  var cell = Cell()
  for _ in 0..size { cell.add(1.0, 1.0, none) }
  cell
}

test "strata with two of every group are left alone" {
  expect pooling_of([(2, 2), (5, 2), (2, 2)]).pooled_names.is_empty()
}

test "thin strata are pooled with each other" {
  expect pooling_of([(1, 1), (4, 4), (0, 1), (1, 0)]).pooled_names == ["0", "2", "3"]
}

test "a pool that's still thin takes the smallest other stratum" {
  expect pooling_of([(5, 5), (3, 3), (1, 1), (3, 3)]).pooled_names == ["1", "2"]
}

test "strata are pooled by their size, and not by their luck" {
  expect pooling_of([(3, 1), (4, 4), (2, 2), (4, 5)]).pooled_names == ["0", "1", "2"]
}

test "pooling loses nobody, and leaves no stratum thin" (sizes: List<(Few, Few)>) {
  wanted = [sizes.sum(pair => Int(pair.0)), sizes.sum(pair => Int(pair.1))]
  if wanted.any(size => size < 2) { return }
  strata = pooling_of(sizes).strata
  for group, size in wanted {
    expect strata.sum(stratum => Int(stratum.cells[group].count)) == size
    expect strata.all(stratum => stratum.cells[group].count >= 2)
  }
}
