// Why adding up the sorted fragments gives each cell its roof.
part of raster

spec fn Fragment.cell(self) -> Cell { Cell { column: @column, row: @row } }

spec fn is_before(a: Cell, b: Cell) -> Bool {
  a.row < b.row or (a.row == b.row and a.column < b.column)
}

spec fn are_in_order(fragments: [Fragment]) -> Bool {
  every j in 0..fragments.size {
    every i in 0..j { not is_before(fragments[j].cell(), fragments[i].cell()) }
  }
}

spec fn cover_of(fragments: [Fragment]) -> Int { fragments.sum(fragment => fragment.cover) }

spec fn area_of(fragments: [Fragment], parts: Int) -> Int {
  fragments.sum(fragment => in_parts(fragment.area, parts))
}

// The fragments of a whole outline, with the size of a cell.
spec data Sheet { fragments: List<Fragment>, size: Int, parts: Int }

spec fn Sheet.is_ready(self) -> Bool {
  opaque

  @parts > 0
    and are_whole(@fragments, @parts)
    and are_in_order(@fragments)
    and every cell: Cell { cover_south_of(@fragments, cell) == 0 }
}

spec fn Sheet.roof_in(self, cell: Cell) -> Int {
  fractions.rounded_up(given(@fragments, cell, @size, @parts), @parts)
}

// The fragments before `next` and those from there on are in different cells.
spec fn Sheet.breaks_at(self, next: Int) -> Bool {
  next == 0
    or next == @fragments.size
    or (0 < next < @fragments.size
      and is_before(@fragments[next - 1].cell(), @fragments[next].cell()))
}

spec fn Sheet.is_behind(self, next: Int, cell: Cell) -> Bool {
  not (0 <= next < @fragments.size) or is_before(cell, @fragments[next].cell())
}

spec fn Sheet.is_added_up_to(self, next: Int, runs: [Run]) -> Bool {
  opaque

  every cell: Cell {
    lists(runs, cell, if @is_behind(next, cell) { @roof_in(cell) } else { 0 })
  }
}

// The runs that `after` has and `before` hasn't give the cell this area, once or not at all.
spec fn grows_by(before: [Run], after: [Run], cell: Cell, area: Int) -> Bool {
  runs_at(after, cell) == runs_at(before, cell) + Int(area > 0)
    and area_at(after, cell) == area_at(before, cell) + area
}

// A cell gets its own fragments, which are those from `first` up to `end`, and the cover before
// them.
proof fn given_at(sheet: Sheet, first: Int, end: Int, cell: Cell) {
  spec all = sheet.fragments

  require sheet.is_ready(), 0 <= first <= end <= all.size
  require first == 0 or is_before(all[first - 1].cell(), cell), sheet.is_behind(end, cell)
  require every i in first..end { all[i].cell() == cell }

  claim given(all, cell, sheet.size, sheet.parts)
    == cover_of(all[..first]) * (2 * sheet.size * sheet.parts)
      + area_of(all[first..end], sheet.parts)

  spec (earlier, own, later) = (all[..first], all[first..end], all[end..])
  prove are_in_order(all) and cover_south_of(all, cell) == 0
  prove every fragment in earlier { is_before(fragment.cell(), cell) }
  prove every fragment in later { is_before(cell, fragment.cell()) }
  prove all == earlier + own + later
  prove cover_south_of(own, cell) == 0 and cover_south_of(later, cell) == 0
  prove cover_south_of(earlier, cell) == 0
  given_from_behind(earlier, cell, sheet.size, sheet.parts)
  prove given(own, cell, sheet.size, sheet.parts) == area_of(own, sheet.parts)
  prove given(later, cell, sheet.size, sheet.parts) == 0
}

proof fn given_from_behind(fragments: [Fragment], cell: Cell, size: Int, parts: Int) {
  require every fragment in fragments { is_before(fragment.cell(), cell) }
  claim given(fragments, cell, size, parts)
    == (cover_of(fragments) - cover_south_of(fragments, cell)) * (2 * size * parts)
}

// Between two rows, the cover is back at 0.
proof fn no_cover_between_rows(sheet: Sheet, next: Int, cell: Cell) {
  spec all = sheet.fragments

  require sheet.is_ready(), 0 < next <= all.size, all[next - 1].row < cell.row
  require next == all.size or all[next].row >= cell.row

  claim cover_of(all[..next]) == 0

  prove cover_south_of(all[next..], cell) == 0
}

proof fn adding_starts(sheet: Sheet) {
  require sheet.is_ready()
  claim sheet.is_added_up_to(0, [])

  prove every cell: Cell {
    if sheet.is_behind(0, cell) { sheet.roof_in(cell) == 0 }
  } by {
    given_at(sheet, 0, 0, cell)
  }
}

proof fn sum_in_parts(terms: [Fraction], parts: Int) {
  require parts > 0, every term in terms { parts % term.denominator == 0 }
  claim terms.sum(term => in_parts(term, parts)) * fractions.bottom_of(terms)
    == fractions.top_of(terms) * parts

  if terms.last() is some(last) {
    spec others = terms[..terms.size - 1]
    sum_in_parts(others, parts)
  }
}

// The fragments from `first` up to `next` are all those of one cell.
spec fn Sheet.is_one_cell(self, first: Int, next: Int) -> Bool {
  0 <= first < next <= @fragments.size
    and @breaks_at(first)
    and @is_behind(next, @fragments[first].cell())
    and every i in first..next { @fragments[i].cell() == @fragments[first].cell() }
}

// The terms are the cover before `first`, and the areas from there up to `next`.
spec fn Sheet.has_terms(self, first: Int, next: Int, terms: [Fraction]) -> Bool {
  0 <= first <= next <= @fragments.size
    and (every term in terms { @parts % term.denominator == 0 })
    and terms.sum(term => in_parts(term, @parts))
      == cover_of(@fragments[..first]) * (2 * @size * @parts)
        + area_of(@fragments[first..next], @parts)
}

proof fn terms_make_roof(sheet: Sheet, first: Int, next: Int, terms: [Fraction]) {
  require sheet.is_ready(), sheet.is_one_cell(first, next), sheet.has_terms(first, next, terms)

  spec cell = sheet.fragments[first].cell()
  claim fractions.rounded_up(fractions.top_of(terms), fractions.bottom_of(terms))
    == sheet.roof_in(cell)

  given_at(sheet, first, next, cell)
  sum_in_parts(terms, sheet.parts)
  fractions.equal_fractions_round_alike(
    given(sheet.fragments, cell, sheet.size, sheet.parts),
    sheet.parts,
    fractions.top_of(terms),
    fractions.bottom_of(terms),
  )
}

// What the cell of the fragment before `next`, and the gap that follows it, add to a cell.
spec fn Sheet.step_gives(self, next: Int, cell: Cell) -> Int {
  if not 0 < next <= @fragments.size { return 0 }
  last = @fragments[next - 1]
  if cell == last.cell() { return @roof_in(cell) }
  is_in_gap = next < @fragments.size
    and cell.row == last.row
    and last.column < cell.column < @fragments[next].column
  if is_in_gap { cover_of(@fragments[..next]) * @size * area_per_square_mm } else { 0 }
}

proof fn adding_goes_on(sheet: Sheet, first: Int, next: Int, before: [Run], after: [Run]) {
  require sheet.is_ready(), sheet.is_one_cell(first, next), sheet.is_added_up_to(first, before)
  require every cell: Cell { grows_by(before, after, cell, sheet.step_gives(next, cell)) }
  claim sheet.is_added_up_to(next, after)

  prove every cell: Cell {
    lists(after, cell, if sheet.is_behind(next, cell) { sheet.roof_in(cell) } else { 0 })
  } by {
    step_is_right(sheet, first, next, cell)
  }
}

proof fn step_is_right(sheet: Sheet, first: Int, next: Int, cell: Cell) {
  require sheet.is_ready(), sheet.is_one_cell(first, next)

  spec is_new = sheet.is_behind(next, cell) and not sheet.is_behind(first, cell)
  claim sheet.step_gives(next, cell) == if is_new { sheet.roof_in(cell) } else { 0 }

  spec last = sheet.fragments[next - 1]
  if next == sheet.fragments.size or sheet.fragments[next].row > last.row {
    no_cover_between_rows(sheet, next, Cell { column: 0, row: last.row + 1 })
  }

  if is_new and cell != last.cell() { given_at(sheet, next, next, cell) }
}

// The fragments of these edges, in any order.
spec fn are_from(fragments: [Fragment], edges: [Edge], plan: Grid, parts: Int) -> Bool {
  are_whole(fragments, parts)
    and fragments.size <= edges.sum(edge => cells_along(edge, plan))
    and every cell: Cell {
      given(fragments, cell, plan.cell_size, parts)
          == overlap.exact_roof(edges, plan, cell.block(), parts)
        and cover_south_of(fragments, cell) == edges.sum(edge => fall_south_of(edge, plan, cell))
    }
}

proof fn sheet_is_ready(sheet: Sheet, walked: [Fragment], edges: [Edge], plan: Grid) {
  require outline.is_closed(edges),
    sheet.size == plan.cell_size,
    sheet.parts == overlap.common_parts(edges)
  require are_from(walked, edges, plan, sheet.parts),
    is_permutation(sheet.fragments, walked),
    are_in_order(sheet.fragments)
  claim sheet.is_ready()
  claim every cell: Cell { sheet.roof_in(cell) == overlap.roof_in(edges, plan, cell) }

  prove every cell: Cell { cover_south_of(sheet.fragments, cell) == 0 } by {
    outline.closed_rings_balance(edges, point => min(point.y, y_of(plan, cell.row)))
    prove cover_south_of(walked, cell) == 0
  }

  prove every cell: Cell {
    given(sheet.fragments, cell, sheet.size, sheet.parts)
      == given(walked, cell, sheet.size, sheet.parts)
  }
}

proof fn one_cell_has_all(edges: [Edge], plan: Grid, home: Cell) {
  require outline.is_closed(edges), home.block().surrounds(plan, edges)
  claim every cell: Cell {
    overlap.roof_in(edges, plan, cell)
      == if cell == home { outline.enclosed(edges) * 500_000 } else { 0 }
  }

  overlap.all_is_inside(edges, plan, home.block())
  prove every cell: Cell {
    if cell != home { overlap.roof_in(edges, plan, cell) == 0 }
  } by {
    overlap.none_is_outside(edges, plan, home.block(), cell)
  }
}
