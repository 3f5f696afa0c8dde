// Why adding up a roof by its runs is the same as adding it up by its cells.
part of raster

pub proof fn runs_make_roof(runs: [Run], edges: [Edge], plan: Grid) {
  require outline.is_closed(edges)
  require every cell: Cell { lists(runs, cell, overlap.roof_in(edges, plan, cell)) }
  claim area_in(runs) == overlap.whole_roof(edges, plan)

  spec world = overlap.world()
  prove every cell: Cell { world.has(cell) or runs_at(runs, cell) == 0 } by {
    if not world.has(cell) { overlap.none_is_outside(edges, plan, world, cell) }
  }

  runs_add_up(runs, world)
  sums_add(world, cell => overlap.roof_in(edges, plan, cell), cell => area_at(runs, cell), _ => 0)
  sum_of_run(Run { row: 0, column: 0, length: 0, area: 0 }, world, _ => 0)
}

proof fn runs_add_up(runs: [Run], block: Block) {
  require every cell: Cell { block.has(cell) or runs_at(runs, cell) == 0 }
  claim area_in(runs) == block.sum(cell => area_at(runs, cell))

  if runs.last() is some(last) {
    spec others = runs[..runs.size - 1]
    runs_add_up(others, block)
    sum_of_run(last, block, cell => area_at([last], cell))
    sums_add(
      block,
      cell => area_at(runs, cell),
      cell => area_at(others, cell),
      cell => area_at([last], cell),
    )
  } else {
    sum_of_run(Run { row: 0, column: 0, length: 0, area: 0 }, block, cell => area_at(runs, cell))
  }
}

proof fn sums_add(block: Block, both: fn(Cell) -> Int, a: fn(Cell) -> Int, b: fn(Cell) -> Int) {
  require every cell: Cell { both(cell) == a(cell) + b(cell) }
  claim block.sum(both) == block.sum(a) + block.sum(b)
}

proof fn sum_of_run(run: Run, block: Block, amount: fn(Cell) -> Int) {
  require every cell: Cell {
    amount(cell) == if covers(run, cell) { run.area } else { 0 }
  }

  require every cell: Cell { block.has(cell) or not covers(run, cell) }
  claim block.sum(amount) == run.length * run.area

  spec (west, east) = (run.column, run.column + run.length)
  if run.length > 0 {
    prove block.has(Cell { column: west, row: run.row })
      and block.has(Cell { column: east - 1, row: run.row })
    sum_of_stretch(block.west, block.east, west, east, run.area, column => amount(Cell {
      column,
      row: run.row,
    }))

    sum_of_stretch(
      block.south,
      block.north,
      run.row,
      run.row + 1,
      run.length * run.area,
      row => range_list(block.west, block.east).sum(column => amount(Cell { column, row })),
    )
  }
}

proof fn sum_of_stretch(
  from: Int,
  to: Int,
  first: Int,
  end: Int,
  value: Int,
  amount: fn(Int) -> Int,
) {
  require from <= first <= end
  require every i in from..to {
    amount(i) == if first <= i < end { value } else { 0 }
  }

  decreases to - from
  claim range_list(from, to).sum(amount) == (min(max(to, first), end) - first) * value

  if from < to { sum_of_stretch(from, to - 1, first, end, value, amount) }
}
