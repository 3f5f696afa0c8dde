import ./drawing { cells_with }

// The shares, and how many cells were passed over.
fn outcome(residents: Residents, runs: [Run], limit: CellArea) -> (List<Int>, Int) {
  people = share_out(residents, runs, limit).map(share => share.in_first(share.cells))
  (people, count_passed_over(residents, runs, limit))
}

test "an eave's residents go to the other cells, in proportion to their roof" {
  expect outcome(100, cells_with([60, 30, 1]), 2) == ([67, 33, 0], 1)
}

test "just the limit isn't an eave" {
  expect outcome(51, cells_with([50, 1]), 1) == ([50, 1], 0)
  expect outcome(51, cells_with([50, 49]), 50) == ([51, 0], 1)
}

test "each cell of a run is an eave, though together they're over the limit" {
  strip = Run { row: 1, column: 0, length: 10, area: 1 }
  expect outcome(7, cells_with([2]) + [strip], 2) == ([7, 0], 10)
}

test "eaves take no part in a tie" {
  expect outcome(2, cells_with([1, 1, 7, 7, 7, 1, 7, 7, 7]), 2) == ([0, 0, 0, 1, 0, 0, 0, 1, 0], 3)
}

test "a building that has only eaves keeps its residents" {
  expect outcome(4, cells_with([1]), 5) == ([4], 0)
  expect outcome(10, cells_with([4, 4, 2]), 5) == ([4, 4, 2], 0)
}

test "the eaves of a building with no residents are counted" {
  expect outcome(0, cells_with([50, 1]), 2) == ([0, 0], 1)
  expect outcome(0, cells_with([1, 1]), 2) == ([0, 0], 2)
}
