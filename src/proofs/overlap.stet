// The lemmas behind overlap.stet's claims.
part of overlap

pub proof fn parts_are_common(edges: [Edge]) {
  claim every edge in edges { common_parts(edges) % own_parts(edge) == 0 }

  if edges.last() is some(last) {
    spec others = edges[..edges.size - 1]
    parts_are_common(others)
  }
}

// A block that's around the whole roof has all of its area.
pub proof fn all_is_inside(edges: [Edge], plan: Grid, block: Block) {
  require is_closed(edges), block.surrounds(plan, edges)
  claim exact_roof(edges, plan, block, common_parts(edges)) == enclosed(edges) * common_parts(edges)

  spec parts = common_parts(edges)
  spec east = x_of(plan, block.east)
  parts_are_common(edges)
  prove every edge in edges {
    east_of(edge, plan, block) * (parts / own_parts(edge))
      == parts * outline.trapezoid(edge.start, edge.end)
        + (strip(east, parts, edge.start) - strip(east, parts, edge.end))
  } by {
    edge_inside(edge, plan, block, parts)
  }

  outline.closed_rings_balance(edges, point => strip(east, parts, point))
  prove exact_roof(edges, plan, block, parts)
    == edges.sum(edge => parts * outline.trapezoid(edge.start, edge.end))
      + edges.sum(edge => strip(east, parts, edge.start) - strip(east, parts, edge.end))
}

spec fn strip(east: Int, parts: Int, point: Point) -> Int {
  opaque
  2 * east * point.y * parts
}

proof fn edge_inside(edge: Edge, plan: Grid, block: Block, parts: Int) {
  require block.holds(plan, edge.start), block.holds(plan, edge.end), parts % own_parts(edge) == 0

  spec east = x_of(plan, block.east)
  claim east_of(edge, plan, block) * (parts / own_parts(edge))
    == parts * outline.trapezoid(edge.start, edge.end)
      + (strip(east, parts, edge.start) - strip(east, parts, edge.end))

  spec height = height_of(edge)
  as_shadows(edge, plan, block, 0, height)
  full_shadow(reach_to(edge, east, 0), height, width_of(edge))
  prove reach_to(edge, x_of(plan, block.west), 0) <= 0
  spec across = 2 * east - edge.start.x - edge.end.x
  spec area = (edge.start.y - edge.end.y) * across
  prove shadow(reach_to(edge, east, 0), height, width_of(edge))
      == own_parts(edge) * (height * across) by {
    if height > 0 { prove own_parts(edge) == max(width_of(edge), 1) * height }
  }

  in_common_parts(east_of(edge, plan, block), area, own_parts(edge), parts)
}

pub proof fn in_common_parts(amount: Int, area: Int, own: Int, parts: Int) {
  require own > 0, parts % own == 0, amount == own * area
  claim amount * (parts / own) == parts * area
}

// The distance from the edge to the upright line at `x`, times the edge's height.
pub spec fn reach_to(edge: Edge, x: Int, climbed: Int) -> Int {
  (x - west_end(edge).x) * height_of(edge) - climbed * width_of(edge)
}

// The difference between two wedges: what's between an upright line and a piece of the edge that
// starts `reach` from it, and climbs by `rise`.
pub spec fn shadow(reach: Int, rise: Int, width: Int) -> Int {
  opaque

  claim if reach <= 0 and rise >= 0 or rise == 0 { result == 0 }

  (near, far) = (max(reach - rise * width, 0), max(reach, 0))
  if width > 0 { far * far - near * near } else { 2 * rise * far }
}

pub spec fn signed(edge: Edge, amount: Int) -> Int {
  if edge.start.y > edge.end.y { amount } else { -amount }
}

pub proof fn as_shadows(edge: Edge, plan: Grid, block: Block, climbed: Int, rise: Int) {
  spec south = climb(edge, y_of(plan, block.south))
  spec north = climb(edge, y_of(plan, block.north))

  require y_of(plan, block.south) <= y_of(plan, block.north)
  require climbed == min(south, north), climbed + rise == max(south, north)

  claim east_of(edge, plan, block) == signed(
    edge,
    shadow(reach_to(edge, x_of(plan, block.east), climbed), rise, width_of(edge))
      - shadow(reach_to(edge, x_of(plan, block.west), climbed), rise, width_of(edge)),
  )

  wedges_differ(edge, x_of(plan, block.west), climbed, rise)
  wedges_differ(edge, x_of(plan, block.east), climbed, rise)
}

proof fn wedges_differ(edge: Edge, x: Int, climbed: Int, rise: Int) {
  claim wedge(edge, x, climbed) - wedge(edge, x, climbed + rise)
    == shadow(reach_to(edge, x, climbed), rise, width_of(edge))
}

pub proof fn full_shadow(reach: Int, rise: Int, width: Int) {
  require rise >= 0, width >= 0, reach >= rise * width
  claim shadow(reach, rise, width) == max(width, 1) * (rise * (2 * reach - rise * width))
}

// Further east, a full shadow grows by a rectangle.
pub proof fn shadow_grows(edge: Edge, reach: Int, rise: Int, size: Int) {
  require 0 <= rise <= height_of(edge), size >= 0, reach >= rise * width_of(edge)
  claim shadow(reach + size * height_of(edge), rise, width_of(edge))
      - shadow(reach, rise, width_of(edge))
    == own_parts(edge) * (2 * size * rise)

  full_shadow(reach, rise, width_of(edge))
}

proof fn reach_is_full(edge: Edge, x: Int, climbed: Int, rise: Int) {
  require x >= max(edge.start.x, edge.end.x), climbed + rise <= height_of(edge)
  claim reach_to(edge, x, climbed) >= rise * width_of(edge)
}

// East of the whole roof, an edge counts a rectangle that's as high as its part of the row.
spec fn band(plan: Grid, block: Block, cell: Cell, parts: Int, point: Point) -> Int {
  opaque

  level = min(max(point.y, y_of(plan, cell.row)), y_of(plan, cell.row + 1))
  if cell.column >= block.east { parts * (2 * plan.cell_size * level) } else { 0 }
}

proof fn edge_beside(edge: Edge, plan: Grid, block: Block, cell: Cell, parts: Int) {
  require block.holds(plan, edge.start), block.holds(plan, edge.end), parts % own_parts(edge) == 0
  require not block.has(cell)
  claim east_of(edge, plan, cell.block()) * (parts / own_parts(edge))
    == band(plan, block, cell, parts, edge.start) - band(plan, block, cell, parts, edge.end)

  spec west = x_of(plan, cell.column)
  spec east = x_of(plan, cell.column + 1)
  spec south = y_of(plan, cell.row)
  spec north = y_of(plan, cell.row + 1)
  prove east == west + plan.cell_size and north == south + plan.cell_size
  spec climbed = min(climb(edge, south), climb(edge, north))
  spec rise = max(climb(edge, south), climb(edge, north)) - climbed
  as_shadows(edge, plan, cell.block(), climbed, rise)
  if cell.column >= block.east {
    reach_is_full(edge, west, climbed, rise)
    shadow_grows(edge, reach_to(edge, west, climbed), rise, plan.cell_size)
    prove reach_to(edge, east, climbed)
      == reach_to(edge, west, climbed) + plan.cell_size * height_of(edge)
    spec fall = min(max(edge.start.y, south), north) - min(max(edge.end.y, south), north)
    prove fall == signed(edge, rise)
    prove east_of(edge, plan, cell.block()) == own_parts(edge) * (2 * plan.cell_size * fall)
  } else if cell.column < block.west {
    prove east <= x_of(plan, block.west)
    prove reach_to(edge, west, climbed) <= 0 and reach_to(edge, east, climbed) <= 0
  } else {
    prove north <= y_of(plan, block.south) or south >= y_of(plan, block.north)
  }
}

proof fn blocks_join(edges: [Edge], plan: Grid, a: Block, b: Block, parts: Int) {
  require (a.south == b.south and a.north == b.north and a.east == b.west)
    or (a.west == b.west and a.east == b.east and a.north == b.south)

  spec both = Block { west: a.west, south: a.south, east: b.east, north: b.north }
  claim exact_roof(edges, plan, both, parts)
    == exact_roof(edges, plan, a, parts) + exact_roof(edges, plan, b, parts)
}

proof fn row_adds_up(edges: [Edge], plan: Grid, row: Int, west: Int, east: Int, parts: Int) {
  require west <= east
  decreases east - west
  claim range_list(west, east)
      .sum(column => exact_roof(edges, plan, Cell { column, row }.block(), parts))
    == exact_roof(edges, plan, Block { west, south: row, east, north: row + 1 }, parts)

  spec block = Block { west, south: row, east, north: row + 1 }
  if west < east {
    row_adds_up(edges, plan, row, west, east - 1, parts)
    blocks_join(
      edges,
      plan,
      Block { ..block, east: east - 1 },
      Cell { column: east - 1, row }.block(),
      parts,
    )
  }
}

proof fn rows_add_up(edges: [Edge], plan: Grid, block: Block, parts: Int) {
  require block.west <= block.east, block.south <= block.north
  decreases block.north - block.south
  claim block.sum(cell => exact_roof(edges, plan, cell.block(), parts))
    == exact_roof(edges, plan, block, parts)

  if block.south < block.north {
    spec row = block.north - 1
    rows_add_up(edges, plan, Block { ..block, north: row }, parts)
    row_adds_up(edges, plan, row, block.west, block.east, parts)
    blocks_join(edges, plan, Block { ..block, north: row }, Block { ..block, south: row }, parts)
  }
}

proof fn nothing_adds_up(block: Block, amount: fn(Cell) -> Int) {
  require every cell: Cell { amount(cell) <= 0 }
  claim block.sum(amount) <= 0
}
