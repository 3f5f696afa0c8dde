// Why adding up a roof by its runs is the same as adding it up by its cells.
part of raster

// That's so for any measure of a cell's roof that makes nothing of an empty cell.
pub proof fn runs_make_roof(runs: [Run], edges: [Edge], plan: Grid, measure: fn(Int) -> Int) {
  require outline.is_closed(edges), measure(0) == 0
  require every cell: Cell { lists(runs, cell, overlap.roof_in(edges, plan, cell)) }
  claim runs.sum(run => run.length * measure(run.area))
    == overlap.world().sum(cell => measure(overlap.roof_in(edges, plan, cell)))

  spec world = overlap.world()
  prove every cell: Cell { world.has(cell) or runs_at(runs, cell) == 0 } by {
    if not world.has(cell) { overlap.none_is_outside(edges, plan, world, cell) }
  }

  runs_add_up(runs, world, measure)
  sums_add(
    world,
    cell => measure(overlap.roof_in(edges, plan, cell)),
    cell => measure(area_at(runs, cell)),
    _ => 0,
  )
}

proof fn runs_add_up(runs: [Run], block: Block, measure: fn(Int) -> Int) {
  require measure(0) == 0
  require every cell: Cell { runs_at(runs, cell) <= Int(block.has(cell)) }
  claim runs.sum(run => run.length * measure(run.area))
    == block.sum(cell => measure(area_at(runs, cell)))

  if runs.last() is some(last) {
    spec others = runs[..runs.size - 1]
    runs_add_up(others, block, measure)
    sum_of_run(last, measure(last.area), block, cell => measure(area_at([last], cell)))
    prove every cell: Cell { runs_at(others, cell) > 0 or area_at(others, cell) == 0 }
    sums_add(
      block,
      cell => measure(area_at(runs, cell)),
      cell => measure(area_at(others, cell)),
      cell => measure(area_at([last], cell)),
    )
  } else {
    sum_of_run(
      Run { row: 0, column: 0, length: 0, area: 0 },
      0,
      block,
      cell => measure(area_at(runs, cell)),
    )
  }
}

// A run that shares no cell with another has all the area in its cells.
pub proof fn run_has_its_cells(runs: [Run], at: Size, cell: Cell) {
  require at < runs.size, covers(runs[at], cell), runs_at(runs, cell) <= 1
  claim area_at(runs, cell) == runs[at].area
}

proof fn sums_add(block: Block, both: fn(Cell) -> Int, a: fn(Cell) -> Int, b: fn(Cell) -> Int) {
  require every cell: Cell { both(cell) == a(cell) + b(cell) }
  claim block.sum(both) == block.sum(a) + block.sum(b)
}

proof fn sum_of_run(run: Run, value: Int, block: Block, amount: fn(Cell) -> Int) {
  require every cell: Cell {
    amount(cell) == if covers(run, cell) { value } else { 0 }
  }

  require every cell: Cell { block.has(cell) or not covers(run, cell) }
  claim block.sum(amount) == run.length * value

  spec (west, east) = (run.column, run.column + run.length)
  if run.length > 0 {
    prove block.has(Cell { column: west, row: run.row })
      and block.has(Cell { column: east - 1, row: run.row })
    sum_of_stretch(block.west, block.east, west, east, value, column => amount(Cell {
      column,
      row: run.row,
    }))

    sum_of_stretch(
      block.south,
      block.north,
      run.row,
      run.row + 1,
      run.length * value,
      row => range_list(block.west, block.east).sum(column => amount(Cell { column, row })),
    )
  }
}

proof fn sum_of_stretch(
  from: Int,
  to: Int,
  first: Int,
  end: Int,
  value: Int,
  amount: fn(Int) -> Int,
) {
  require from <= first <= end
  require every i in from..to {
    amount(i) == if first <= i < end { value } else { 0 }
  }

  decreases to - from
  claim range_list(from, to).sum(amount) == (min(max(to, first), end) - first) * value

  if from < to { sum_of_stretch(from, to - 1, first, end, value, amount) }
}
