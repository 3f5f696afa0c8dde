// Walks an outline through the grid, to find how much of its roof is in each cell.
//
// Within a row, an edge that heads south has roof to its east, and one that heads north takes that
// roof away again. So a cell's roof is a signed sum: for each edge, the part of the cell that lies
// east of it. Only the cells that an edge passes through are visited. For all the others in the
// row, that part is a plain rectangle, which is carried along as a height.
import ./fractions { Fraction }
import ./grid { CellSize, Grid, Run, area_per_square_mm }
import ./outline { Edge, Outline }
import ./overlap {
  Block, Cell, climb, height_of, is_rising, own_parts, reach_to, shadow, signed, west_end, width_of,
  x_of, y_of,
}

part proofs/walk, proofs/rows, proofs/runs

// What one edge adds to one cell. `cover` is the height that it adds to every cell further east.
data Fragment { row: Int, column: Int, cover: Int, area: Fraction }

// An edge passes through at most this many cells.
pub spec fn cells_along(edge: Edge, plan: Grid) -> Int {
  (width_of(edge) + height_of(edge)) / plan.cell_size + 3
}

pub spec fn covers(run: Run, cell: Cell) -> Bool {
  cell.row == run.row and run.column <= cell.column < run.column + run.length
}

pub spec fn runs_at(runs: [Run], cell: Cell) -> Int { runs.count(run => covers(run, cell)) }

pub spec fn area_at(runs: [Run], cell: Cell) -> Int {
  runs.sum(run => if covers(run, cell) { run.area } else { 0 })
}

// The cell is in one run, which has this area. If the area is 0, it's in none.
pub spec fn lists(runs: [Run], cell: Cell, area: Int) -> Bool {
  runs_at(runs, cell) == Int(area > 0) and area_at(runs, cell) == area
}

// Returns the cells that the roof overlaps, from the south-west and row by row. The outline must
// have no fault.
pub fn rasterize(outline: Outline, plan: Grid) -> List<Run> {
  // Each cell has just the roof that lies in it, and one that has none is in no run.
  claim every cell: Cell {
    lists(result, cell, overlap.roof_in(outline.edges, plan, cell))
  }

  // The runs grow with the number of cells along the outline, and not with the number inside it.
  claim result.size <= 2 * outline.edges.sum(edge => cells_along(edge, plan)) + 1

  if only_cell(outline, plan) is some(run) {
    proof one_cell_has_all(outline.edges, plan, Cell { column: run.column, row: run.row })
    var runs = List<Run>()
    add_run(edit runs, run)
    return runs
  }

  spec parts = overlap.common_parts(outline.edges)
  var fragments = fragments_of(outline.edges, plan)
  spec walked = fragments
  fragments.sort_by(fragment => (fragment.row, fragment.column))
  proof sheet_is_ready(
    Sheet { fragments, size: plan.cell_size, parts },
    walked,
    outline.edges,
    plan,
  )
  add_up_rows(fragments, plan.cell_size, proof_only(Parts { count: parts }))
}

// On a coarse grid most homes lie in a single cell, and need no walk.
fn only_cell(outline: Outline, plan: Grid) -> Run? {
  claim if result is some(run) {
    run.length == 1
      and run.area == outline.twice_area * 500_000
      and Cell { column: run.column, row: run.row }.block().surrounds(plan, outline.edges)
  }

  corner = (try outline.edges.first()).start
  (column, row) = (plan.column_of(corner.x), plan.row_of(corner.y))
  (west, south, size) = (plan.west_of(column), plan.south_of(row), plan.cell_size)
  for edge in outline.edges {
    if not (0 <= edge.start.x - west <= size and 0 <= edge.start.y - south <= size) { return none }
  }

  Run { row, column, length: 1, area: outline.area() }
}

fn fragments_of(edges: [Edge], plan: Grid) -> List<Fragment> {
  spec parts = overlap.common_parts(edges)
  claim are_from(result, edges, plan, parts)

  // There are no more of them than there are cells along the edges.
  claim result.size <= edges.sum(edge => cells_along(edge, plan))

  proof overlap.parts_are_common(edges)
  var fragments = List<Fragment>()
  fragments.reserve(16)  // That's enough for most homes.
  for at, edge in edges {
    // Each cell has been given what lies east of the edges so far.
    invariant are_from(fragments, edges[..at], plan, parts)

    walk(edit fragments, edge, plan, proof_only(Parts { count: parts }))
  }

  fragments
}

// Follows an edge from its west end to its east end, a cell at a time.
//
// Distances from west to east are multiplied by the edge's `height`, which makes them whole numbers
// wherever it enters a row. `reach` is the distance from that entry to the current cell's east
// side, and `gap` is the distance to that side from where the edge leaves the row, or ends.
fn walk(edit fragments: List<Fragment>, edge: Edge, plan: Grid, parts: ProofOnly<Parts>) {
  spec trip = Trip { edge, plan, parts: parts.count, before: old fragments }
  proved require parts.count > 0,
    parts.count % own_parts(edge) == 0,
    are_whole(fragments, parts.count)
  claim trip.is_done(fragments)

  sign = (edge.start.y - edge.end.y).sign()
  if sign == 0 { return }

  (west, east) = if edge.start.x <= edge.end.x {
    (edge.start, edge.end)
  } else {
    (edge.end, edge.start)
  }

  size = plan.cell_size
  width = east.x - west.x
  height = (east.y - west.y).abs()
  row_step = (east.y - west.y).sign()

  var column = plan.column_of(west.x)
  var row = plan.row_of(if row_step > 0 { west.y } else { west.y - 1 })
  row_exit = plan.south_of(if row_step > 0 { row + 1 } else { row })
  var rise = min(height, (row_exit - west.y).abs())  // The height of the part in this row.
  var remaining = height
  var reach = (plan.west_of(column + 1) - west.x) * height

  proof walk_starts(trip.at(row, column, rise, remaining, reach))
  while remaining > 0 {
    invariant trip.at(row, column, rise, remaining, reach).is_on_track(fragments)
    invariant reach <= size * height and rise >= 0

    // Until the edge leaves the row, it makes a triangle with each cell's east side. A cell gets
    // that triangle, less the one that the cells before it have had.
    var triangle: i128 = 0
    while reach < rise * width {
      // The walk stays on track within a row, as it does between rows.
      invariant trip.at(row, column, rise, remaining, reach).is_on_track(fragments)
      invariant reach - size * height <= rise * width
        and triangle == triangle_of(reach - size * height)

      grown = i128(reach) * reach
      area = Fraction { numerator: sign * (grown - triangle), denominator: i128(width) * height }
      fragment = Fragment { row, column, cover: 0, area }
      proof walk_goes_east(trip.at(row, column, rise, remaining, reach), fragments, fragment)
      fragments.push(fragment)
      triangle = grown
      column += 1
      reach += size * height
    }

    // By the last cell that has become a trapezoid. An edge with no width takes the first branch.
    gap = reach - rise * width
    trapezoid = i128(rise) * (reach + gap)
    area = if triangle == 0 {
      Fraction { numerator: sign * trapezoid, denominator: height }
    } else {
      Fraction {
        numerator: sign * (trapezoid * width - triangle),
        denominator: i128(width) * height,
      }
    }

    fragment = Fragment { row, column, cover: sign * rise, area }
    spec here = trip.at(row, column, rise, remaining, reach)
    proof last_cell_is_owed(here, fragments, area, trapezoid, triangle, width)
    proof walk_leaves_row(here, fragments, fragment)
    fragments.push(fragment)

    remaining -= rise
    rise = min(remaining, size)
    reach = gap
    row += row_step
  }

  proof walk_ends(trip.at(row, column, rise, remaining, reach), fragments)
}

// Turns the sorted fragments into runs. Rings are closed, so `cover` is back at 0 after each row.
fn add_up_rows(fragments: [Fragment], size: CellSize, parts: ProofOnly<Parts>) -> List<Run> {
  spec sheet = Sheet { fragments, size, parts: parts.count }
  proved require sheet.is_ready()
  claim every cell: Cell { lists(result, cell, sheet.roof_in(cell)) }
  claim result.size <= 2 * fragments.size

  proof adding_starts(sheet)
  var runs = List<Run>(), terms = List<Fraction>()
  var next = 0, cover = 0
  while next < fragments.size {
    invariant 0 <= next <= fragments.size
      and sheet.breaks_at(next)
      and sheet.is_added_up_to(next, runs)
    invariant cover == cover_of(fragments[..next])

    // Neither list outgrows the fragments by much, so all the scratch space follows the outline.
    invariant runs.size <= 2 * next and terms.size <= next + 1

    spec first = next
    spec before = runs
    Fragment { row, column, .. } = fragments[next]
    terms.clear()
    terms.push(Fraction { numerator: 2 * cover * size, denominator: 1 })
    while fragments.get(next) is some(fragment)
        and fragment.row == row
        and fragment.column == column {
      invariant sheet.has_terms(first, next, terms) and terms.size == next - first + 1
      invariant cover == cover_of(fragments[..next])

      terms.push(fragment.area)
      cover += fragment.cover
      next += 1
    }

    proof terms_make_roof(sheet, first, next, terms)
    add_run(edit runs, Run { row, column, length: 1, area: fractions.total_area(terms) })

    // `cover` is only a true height before a gap, since until then some edge may be half walked.
    if cover != 0 and fragments[next].column > column + 1 {
      length = fragments[next].column - column - 1
      add_run(edit runs, Run {
        row,
        column: column + 1,
        length,
        area: i128(cover) * size * area_per_square_mm,
      })
    }

    proof adding_goes_on(sheet, first, next, before, runs)
  }

  runs
}

fn add_run(edit runs: List<Run>, run: Run) {
  claim every cell: Cell {
    grows_by(old runs, runs, cell, if covers(run, cell) { run.area } else { 0 })
  }

  claim runs.size <= old runs.size + 1

  if run.area > 0 { runs.push(run) }
}
