import ./drawing { cells_with }

fn by_cell(residents: Residents, runs: [Run]) -> List<Int> {
  share_out(residents, runs).flat_map(share => List.filled_by(share.cells, at => share.at(at)))
}

test "residents follow the roof's area" {
  expect by_cell(10, cells_with([50, 30, 20])) == [5, 3, 2]
  expect by_cell(4, cells_with([45, 0, 40, 15])) == [2, 0, 2, 0]
  expect by_cell(0, cells_with([1, 2])) == [0, 0]
}

test "someone who lives alone is put where most of the roof is" {
  expect by_cell(1, cells_with([48, 3, 49])) == [0, 0, 1]
}

test "the smallest roof keeps all of its residents" {
  expect by_cell(1_000_000_000_000, cells_with([0, 1])) == [0, 1_000_000_000_000]
}

test "people are spaced evenly among cells that tie" {
  expect by_cell(2, cells_with([7, 7, 7, 7, 7, 7])) == [0, 1, 0, 0, 1, 0]
  expect by_cell(2, [Run { row: 0, column: 0, length: 6, area: 7 }]) == [0, 1, 0, 0, 1, 0]
}

type Few = Int where 0 <= it <= 6

test "no cell is rounded up ahead of one with a larger remainder" (
  residents: u16,
  sizes: List<(Few, Few)>,
) {
  runs = cells_with([1]) + sizes.map(((length, area)) => Run { row: 0, column: 0, length, area })
  areas = runs.flat_map(run => List.filled(run.length, Int(run.area)))
  total = areas.sum()
  shares = by_cell(residents, runs)
  expect shares.sum() == residents

  // How far each cell is over its exact proportion, in parts of `total` to a person.
  excess = List.filled_by(areas.size, i => shares[i] * total - residents * areas[i]).sorted()
  expect excess.all(parts => parts.abs() < total)
  expect excess[excess.size - 1] - excess[0] <= total
}
