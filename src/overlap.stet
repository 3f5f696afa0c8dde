// Defines how much of a roof lies in a cell, for the claims. None of this is compiled.
//
// Each edge counts the part of a cell that lies due east of it: plus if it heads south, and minus
// if it heads north. What's left is the part of the cell that the rings go around.
import ./fractions { rounded_up }
import ./grid { Grid }
import ./outline { Edge, Point, enclosed, is_closed }

part proofs/overlap

pub spec data Cell { column: Int, row: Int }

// The columns from `west` up to `east`, in the rows from `south` up to `north`.
pub spec data Block { west: Int, south: Int, east: Int, north: Int }

pub spec fn Cell.block(self) -> Block {
  Block { west: @column, south: @row, east: @column + 1, north: @row + 1 }
}

pub spec fn x_of(plan: Grid, column: Int) -> Int { plan.origin_x + column * plan.cell_size }
pub spec fn y_of(plan: Grid, row: Int) -> Int { plan.origin_y + row * plan.cell_size }

// The roof in a cell, rounded up to a square micrometre.
pub spec fn roof_in(edges: [Edge], plan: Grid, cell: Cell) -> Int {
  rounded_up(exact_roof(edges, plan, cell.block(), common_parts(edges)), common_parts(edges))
}

// Twice the roof in a block, where a square millimetre has so many `parts`.
pub spec fn exact_roof(edges: [Edge], plan: Grid, block: Block, parts: Int) -> Int {
  edges.sum(edge => east_of(edge, plan, block) * (parts / own_parts(edge)))
}

// In this many parts to a square millimetre, twice the area east of an edge is a whole number.
pub spec fn own_parts(edge: Edge) -> Int {
  opaque

  claim result > 0

  max(width_of(edge), 1) * max(height_of(edge), 1)
}

pub spec fn common_parts(edges: [Edge]) -> Int {
  claim result > 0

  last = edges.last() else return 1
  common_parts(edges[..edges.size - 1]) * own_parts(last)
}

// Twice the signed area of the block that's due east of the edge, in the edge's own parts.
pub spec fn east_of(edge: Edge, plan: Grid, block: Block) -> Int {
  opaque

  (west, east) = (x_of(plan, block.west), x_of(plan, block.east))
  (south, north) = (climb(edge, y_of(plan, block.south)), climb(edge, y_of(plan, block.north)))
  area = wedge(edge, east, south)
    - wedge(edge, east, north)
    - (wedge(edge, west, south) - wedge(edge, west, north))
  if edge.start.x <= edge.end.x { -area } else { area }
}

// Twice the triangle between the edge's line, the upright line at `x`, and the level line where the
// edge has climbed so far. An upright edge has no triangle, and only differences matter, so there
// it's less than nothing by the rectangle that has been climbed.
pub spec fn wedge(edge: Edge, x: Int, climbed: Int) -> Int {
  reach = max((x - west_end(edge).x) * height_of(edge) - climbed * width_of(edge), 0)
  if width_of(edge) > 0 { reach * reach } else { -2 * climbed * reach }
}

// How far the edge rises or falls from its west end, until it gets to the level `y` or ends.
pub spec fn climb(edge: Edge, y: Int) -> Int {
  distance = if is_rising(edge) { y - west_end(edge).y } else { west_end(edge).y - y }
  min(max(distance, 0), height_of(edge))
}

pub spec fn west_end(edge: Edge) -> Point {
  if edge.start.x <= edge.end.x { edge.start } else { edge.end }
}

pub spec fn is_rising(edge: Edge) -> Bool { west_end(edge).y < max(edge.start.y, edge.end.y) }
pub spec fn width_of(edge: Edge) -> Int { (edge.end.x - edge.start.x).abs() }
pub spec fn height_of(edge: Edge) -> Int { (edge.end.y - edge.start.y).abs() }

pub spec fn Block.holds(self, plan: Grid, point: Point) -> Bool {
  x_of(plan, @west) <= point.x <= x_of(plan, @east)
    and y_of(plan, @south) <= point.y <= y_of(plan, @north)
}

pub spec fn Block.surrounds(self, plan: Grid, edges: [Edge]) -> Bool {
  @west <= @east and @south <= @north and every edge in edges { @holds(plan, edge.start) }
}

pub spec fn Block.has(self, cell: Cell) -> Bool {
  @west <= cell.column < @east and @south <= cell.row < @north
}

pub spec fn Block.sum(self, amount: fn(Cell) -> Int) -> Int {
  range_list(@south, @north)
    .sum(row => range_list(@west, @east).sum(column => amount(Cell { column, row })))
}

// Any grid's cells in this block cover all the coordinates.
pub spec fn world() -> Block {
  far = 2 * grid.max_coordinate
  Block { west: -far, south: -far, east: far, north: far }
}

// Before they're rounded, a roof's cells add up to exactly its area.
pub proof fn cells_add_up(edges: [Edge], plan: Grid, block: Block) {
  require is_closed(edges), block.surrounds(plan, edges)

  spec parts = common_parts(edges)
  claim block.sum(cell => exact_roof(edges, plan, cell.block(), parts)) == enclosed(edges) * parts

  rows_add_up(edges, plan, block, parts)
  all_is_inside(edges, plan, block)
}

// There's no roof in a cell that's outside the block around its corners.
pub proof fn none_is_outside(edges: [Edge], plan: Grid, block: Block, cell: Cell) {
  require is_closed(edges), block.surrounds(plan, edges), not block.has(cell)
  claim roof_in(edges, plan, cell) == 0

  spec parts = common_parts(edges)
  parts_are_common(edges)
  prove every edge in edges {
    east_of(edge, plan, cell.block()) * (parts / own_parts(edge))
      == band(plan, block, cell, parts, edge.start) - band(plan, block, cell, parts, edge.end)
  } by {
    edge_beside(edge, plan, block, cell, parts)
  }

  outline.closed_rings_balance(edges, point => band(plan, block, cell, parts, point))
}

// However small a roof is, if it has any area then some cell has some of it.
pub proof fn some_cell_has_roof(edges: [Edge], plan: Grid) {
  require is_closed(edges), enclosed(edges) > 0
  claim any cell: Cell { roof_in(edges, plan, cell) > 0 }

  spec parts = common_parts(edges)
  cells_add_up(edges, plan, world())
  if every cell: Cell { roof_in(edges, plan, cell) <= 0 } {
    nothing_adds_up(world(), cell => exact_roof(edges, plan, cell.block(), parts))
  }
}
