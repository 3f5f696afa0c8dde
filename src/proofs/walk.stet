// Why the walk along an edge gives each cell just what lies east of that edge.
part of raster

// How many parts to a square millimetre the proof counts in, so that every fraction is whole.
spec data Parts { count: Int }

spec fn in_parts(area: Fraction, parts: Int) -> Int { area.numerator * (parts / area.denominator) }

spec fn Fragment.gives(self, cell: Cell, size: Int, parts: Int) -> Int {
  if @row != cell.row or @column > cell.column { return 0 }
  if @column == cell.column { in_parts(@area, parts) } else { @cover * (2 * size * parts) }
}

spec fn given(fragments: [Fragment], cell: Cell, size: Int, parts: Int) -> Int {
  fragments.sum(fragment => fragment.gives(cell, size, parts))
}

spec fn cover_south_of(fragments: [Fragment], cell: Cell) -> Int {
  fragments.sum(fragment => if fragment.row < cell.row { fragment.cover } else { 0 })
}

spec fn are_whole(fragments: [Fragment], parts: Int) -> Bool {
  every fragment in fragments { parts % fragment.area.denominator == 0 }
}

// What an edge owes a cell.
spec fn portion(edge: Edge, plan: Grid, cell: Cell, parts: Int) -> Int {
  overlap.east_of(edge, plan, cell.block()) * (parts / own_parts(edge))
}

spec fn fall_south_of(edge: Edge, plan: Grid, cell: Cell) -> Int {
  min(edge.start.y, y_of(plan, cell.row)) - min(edge.end.y, y_of(plan, cell.row))
}

// What a walk starts with.
spec data Trip { edge: Edge, plan: Grid, parts: Int, before: List<Fragment> }

// Where it has got to. Its fields are the walk's variables.
spec data Walk { trip: Trip, row: Int, column: Int, rise: Int, remaining: Int, reach: Int }

spec fn Trip.at(self, row: Int, column: Int, rise: Int, remaining: Int, reach: Int) -> Walk {
  Walk { trip: self, row, column, rise, remaining, reach }
}

spec fn Walk.cell(self) -> Cell { Cell { column: @column, row: @row } }
spec fn Walk.climbed(self) -> Int { height_of(@trip.edge) - @remaining }

spec fn Walk.step(self) -> Int {
  if is_rising(@trip.edge) { 1 } else { -1 }
}

// The reach to the west side of the cell.
spec fn Walk.west_reach(self) -> Int { @reach - @trip.plan.cell_size * height_of(@trip.edge) }

// How far the edge's line climbs from its west end before it enters a row.
spec fn Trip.entry(self, row: Int) -> Int {
  y = west_end(@edge).y
  if is_rising(@edge) { y_of(@plan, row) - y } else { y - y_of(@plan, row) - @plan.cell_size }
}

spec fn Walk.is_on_edge(self) -> Bool {
  Trip { edge, plan, parts, .. } = @trip
  (entry, height, size) = (@trip.entry(@row), height_of(edge), plan.cell_size)
  height > 0
    and parts > 0
    and parts % own_parts(edge) == 0
    and 0 <= @remaining <= height
    and @reach >= 0
    and @reach == reach_to(edge, x_of(plan, @column + 1), @climbed())
    and @climbed() == min(max(entry, 0), height)
    and @climbed() + @rise == min(entry + size, height)
    and -size < entry < height + size
}

spec fn Walk.has_passed(self, cell: Cell) -> Bool {
  if cell.row == @row { cell.column < @column } else { (cell.row < @row) == is_rising(@trip.edge) }
}

// The part of the edge that has been walked.
spec fn Walk.fall_south_of(self, cell: Cell) -> Int {
  (edge, y) = (@trip.edge, y_of(@trip.plan, cell.row))
  here = if is_rising(edge) { west_end(edge).y + @climbed() } else { west_end(edge).y - @climbed() }
  fall = min(west_end(edge).y, y) - min(here, y)
  if edge.start.x <= edge.end.x { fall } else { -fall }
}

spec fn Walk.has_paid(self, fragments: [Fragment], cell: Cell) -> Bool {
  Trip { edge, plan, parts, before } = @trip
  given(fragments, cell, plan.cell_size, parts)
      == given(before, cell, plan.cell_size, parts)
        + (if @has_passed(cell) { portion(edge, plan, cell, parts) } else { 0 })
    and cover_south_of(fragments, cell) == cover_south_of(before, cell) + @fall_south_of(cell)
}

spec fn Walk.is_on_track(self, fragments: [Fragment]) -> Bool {
  opaque

  size = @trip.plan.cell_size
  @is_on_edge()
    and are_whole(fragments, @trip.parts)
    and (every cell: Cell { @has_paid(fragments, cell) })
    and (fragments.size - @trip.before.size - 2) * size
      <= x_of(@trip.plan, @column) - west_end(@trip.edge).x + @trip.entry(@row)
}

proof fn lines_are_in_order(plan: Grid, a: Int, b: Int) {
  claim if a <= b {
    x_of(plan, a) <= x_of(plan, b) and y_of(plan, a) <= y_of(plan, b)
  }

  claim if a > b { y_of(plan, a) >= y_of(plan, b) + plan.cell_size }
  claim if a < b { y_of(plan, b) >= y_of(plan, a) + plan.cell_size }
  claim y_of(plan, a + 1) == y_of(plan, a) + plan.cell_size
  claim x_of(plan, a + 1) == x_of(plan, a) + plan.cell_size
}

// What a cell in the walk's row is owed, if its east side is `reach` away.
proof fn owed_in_row(walk: Walk, cell: Cell, reach: Int) {
  spec edge = walk.trip.edge
  spec plan = walk.trip.plan

  require walk.is_on_edge(), cell.row == walk.row
  require reach == walk.reach + (cell.column - walk.column) * (plan.cell_size * height_of(edge))

  claim overlap.east_of(edge, plan, cell.block()) == signed(
    edge,
    shadow(reach, walk.rise, width_of(edge))
      - shadow(reach - plan.cell_size * height_of(edge), walk.rise, width_of(edge)),
  )

  overlap.as_shadows(edge, plan, cell.block(), walk.climbed(), walk.rise)
}

proof fn nothing_to_the_west(walk: Walk, cell: Cell) {
  require walk.is_on_edge(), walk.west_reach() <= 0, cell.row == walk.row, cell.column < walk.column
  claim portion(walk.trip.edge, walk.trip.plan, cell, walk.trip.parts) == 0

  spec stride = walk.trip.plan.cell_size * height_of(walk.trip.edge)
  owed_in_row(walk, cell, walk.reach + (cell.column - walk.column) * stride)
}

proof fn rectangle_to_the_east(walk: Walk, cell: Cell) {
  spec edge = walk.trip.edge
  spec size = walk.trip.plan.cell_size

  require walk.is_on_edge(),
    walk.reach >= walk.rise * width_of(edge),
    cell.row == walk.row,
    cell.column > walk.column

  claim portion(edge, walk.trip.plan, cell, walk.trip.parts)
    == signed(edge, walk.rise) * (2 * size * walk.trip.parts)

  spec stride = size * height_of(edge)
  spec reach = walk.reach + (cell.column - walk.column) * stride
  owed_in_row(walk, cell, reach)
  overlap.shadow_grows(edge, reach - stride, walk.rise, size)
}

// The fraction is what the edge owes the walk's cell.
spec fn Walk.is_owed(self, area: Fraction) -> Bool {
  @trip.parts % area.denominator == 0
    and in_parts(area, @trip.parts) == portion(@trip.edge, @trip.plan, @cell(), @trip.parts)
}

proof fn fraction_is_owed(walk: Walk, area: Fraction, factor: Int) {
  spec edge = walk.trip.edge

  require walk.is_on_edge(), factor > 0, area.denominator * factor == own_parts(edge)
  require area.numerator * factor == signed(
    edge,
    shadow(walk.reach, walk.rise, width_of(edge))
      - shadow(walk.west_reach(), walk.rise, width_of(edge)),
  )

  claim walk.is_owed(area)

  owed_in_row(walk, walk.cell(), walk.reach)
  spec times = walk.trip.parts / own_parts(edge)
  divides_exactly(walk.trip.parts, area.denominator, factor * times)
}

proof fn divides_exactly(number: Int, divisor: Int, quotient: Int) {
  require divisor > 0, number > 0, number == divisor * quotient
  claim number / divisor == quotient and number % divisor == 0
}

spec fn triangle_of(reach: Int) -> Int {
  if reach > 0 { reach * reach } else { 0 }
}

proof fn walk_starts(walk: Walk) {
  spec trip = walk.trip

  require walk.is_on_edge(), walk.climbed() == 0, are_whole(trip.before, trip.parts)
  require x_of(trip.plan, walk.column)
    <= west_end(trip.edge).x
    < x_of(trip.plan, walk.column) + trip.plan.cell_size

  claim walk.is_on_track(trip.before) and walk.west_reach() <= 0

  prove walk.west_reach()
    == (x_of(trip.plan, walk.column) - west_end(trip.edge).x) * height_of(trip.edge)
  prove every cell: Cell { walk.has_paid(trip.before, cell) } by {
    lines_are_in_order(trip.plan, cell.row, walk.row)
    if walk.has_passed(cell) {
      if cell.row == walk.row { nothing_to_the_west(walk, cell) }
    }
  }
}

proof fn walk_goes_east(walk: Walk, fragments: [Fragment], added: Fragment) {
  spec edge = walk.trip.edge

  require walk.is_on_track(fragments), walk.reach < walk.rise * width_of(edge)
  require added.row == walk.row, added.column == walk.column, added.cover == 0
  require added.area.numerator
    == signed(edge, walk.reach * walk.reach - triangle_of(walk.west_reach()))
  require added.area.denominator == width_of(edge) * height_of(edge)

  spec next = Walk {
    ..walk,
    column: walk.column + 1,
    reach: walk.reach + walk.trip.plan.cell_size * height_of(edge),
  }

  claim next.is_on_track(fragments + [added])

  prove walk.is_on_edge()
  prove next.is_on_edge()
  fraction_is_owed(walk, added.area, 1)
  prove every cell: Cell { next.has_paid(fragments + [added], cell) } by {
    prove walk.has_paid(fragments, cell)
  }
}

proof fn one_more(fragments: [Fragment], added: Fragment, cell: Cell, size: Int, parts: Int) {
  claim given(fragments + [added], cell, size, parts)
    == given(fragments, cell, size, parts) + added.gives(cell, size, parts)
  claim cover_south_of(fragments + [added], cell)
    == cover_south_of(fragments, cell) + (if added.row < cell.row { added.cover } else { 0 })
}

proof fn last_cell_is_owed(
  walk: Walk,
  fragments: [Fragment],
  area: Fraction,
  trapezoid: Int,
  triangle: Int,
  width: Int,
) {
  spec edge = walk.trip.edge

  require width == width_of(edge), triangle == triangle_of(walk.west_reach())
  require trapezoid == walk.rise * (2 * walk.reach - walk.rise * width)
  require walk.is_on_track(fragments), walk.west_reach() <= walk.rise * width <= walk.reach
  require if triangle == 0 {
    area.numerator == signed(edge, trapezoid) and area.denominator == height_of(edge)
  } else {
    area.numerator == signed(edge, trapezoid * width - triangle)
      and area.denominator == width * height_of(edge)
  }

  claim walk.is_owed(area)

  overlap.full_shadow(walk.reach, walk.rise, width)
  if triangle == 0 {
    fraction_is_owed(walk, area, max(width, 1))
  } else {
    fraction_is_owed(walk, area, 1)
  }
}

spec fn Walk.in_next_row(self) -> Walk {
  remaining = @remaining - @rise
  reach = @reach - @rise * width_of(@trip.edge)
  Walk { ..self, row: @row + @step(), rise: min(remaining, @trip.plan.cell_size), remaining, reach }
}

proof fn walk_leaves_row(walk: Walk, fragments: [Fragment], added: Fragment) {
  spec edge = walk.trip.edge

  require walk.is_on_track(fragments),
    walk.remaining > 0,
    walk.west_reach() <= walk.rise * width_of(edge) <= walk.reach
  require added.row == walk.row, added.column == walk.column, added.cover == signed(edge, walk.rise)
  require walk.is_owed(added.area)

  claim walk.in_next_row().is_on_track(fragments + [added])

  spec next = walk.in_next_row()
  prove walk.is_on_edge()
  prove walk.trip.entry(next.row) == walk.trip.entry(walk.row) + walk.trip.plan.cell_size
  prove next.is_on_edge()
  prove every cell: Cell { next.has_paid(fragments + [added], cell) } by {
    one_more(fragments, added, cell, walk.trip.plan.cell_size, walk.trip.parts)
    lines_are_in_order(walk.trip.plan, cell.row, walk.row)
    prove next.fall_south_of(cell)
      == walk.fall_south_of(cell) + (if added.row < cell.row { added.cover } else { 0 })
    if cell.row == walk.row and cell.column > walk.column { rectangle_to_the_east(walk, cell) }
    if cell.row == next.row and cell.column < walk.column { nothing_to_the_west(next, cell) }
  }
}

// The fragments that were added to `before` are all that the edge owes.
spec fn Trip.is_done(self, fragments: [Fragment]) -> Bool {
  are_whole(fragments, @parts)
    and fragments.size <= @before.size + cells_along(@edge, @plan)
    and every cell: Cell {
      given(fragments, cell, @plan.cell_size, @parts)
          == given(@before, cell, @plan.cell_size, @parts) + portion(@edge, @plan, cell, @parts)
        and cover_south_of(fragments, cell)
          == cover_south_of(@before, cell) + fall_south_of(@edge, @plan, cell)
    }
}

proof fn walk_ends(walk: Walk, fragments: [Fragment]) {
  require walk.is_on_track(fragments), walk.remaining <= 0, walk.west_reach() <= 0
  claim walk.trip.is_done(fragments)

  spec (edge, plan, parts, before) =
    (walk.trip.edge, walk.trip.plan, walk.trip.parts, walk.trip.before)
  prove walk.is_on_edge()
  prove walk.west_reach()
    == (x_of(plan, walk.column) - west_end(edge).x - width_of(edge)) * height_of(edge)
  prove fragments.size <= before.size + cells_along(edge, plan)
  prove every cell: Cell {
    walk.has_passed(cell) or portion(edge, plan, cell, parts) == 0
  } by {
    lines_are_in_order(plan, cell.row, walk.row)
  }

  prove every cell: Cell { walk.has_paid(fragments, cell) }
}
