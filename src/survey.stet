// Counts buildings one at a time. Each is either added to the cells, or listed as left out.
// Each gets its own scratch space, so that a large one's isn't kept.
import ./faults { Fault }
import ./grid { Frame, Grid, Run }
import ./inspection { inspect }
import ./outline { Outline }
import ./overlap { Cell }
import ./raster { Rasterizer, area_at, area_in, covers, runs_at }
import ./shares { Residents }
import ./tally { Tally, Totals }
import ./tracing { Tracing }

// `line` is where the building is in the input.
pub data Building { id: Str, line: Int, residents: Residents }

pub data LeftOut { id: Text, line: Int, residents: Residents, fault: Fault }

spec fn LeftOut.describes(self, building: Building, fault: Fault) -> Bool {
  @id == building.id
    and @line == building.line
    and @residents == building.residents
    and @fault == fault
}

// With the building on this line, the counted outlines would span too many cells.
pub data TooWide { line: Int, span: Frame }

pub table Excess | message: Str {
  total          | "there are too many residents to add up"
}

// The building on this line would bring too many residents.
pub data TooMany { line: Int, excess: Excess }

pub type Survey {
  pub readonly grid: Grid,
  pub readonly max_width: Size,  // Of one outline, in millimetres.
  pub readonly cells: Tally,
  pub readonly counted: Totals = Totals {},
  pub readonly left_out: List<LeftOut> = [],
  span: Frame? = none,     // Around the outlines that were counted.
  max_span: Int?,          // In cells.
  all_residents: Int = 0,  // If this fits, then so does every total that's made from it.
}
  // The residents of all the cells are those of the buildings that were counted.
  claim @cells.residents() == @counted.residents
  claim @all_residents == @counted.residents + @left_out.sum(row => row.residents)

// Whether a cell that has `area` of a roof has gained just that, one building, and its share of the
// residents, rounded down or up. If it has none of the roof, it gains nothing.
spec fn has_its_share(before: Totals, after: Totals, area: Int, residents: Int, roof: Int) -> Bool {
  if area <= 0 { return after == before }
  has_gained(before, after, area, residents * area, roof)
}

spec fn has_gained(before: Totals, after: Totals, area: Int, due: Int, roof: Int) -> Bool {
  after.buildings == before.buildings + 1
    and after.area == before.area + area
    and shares.is_fair(after.residents - before.residents, 1, due, roof)
}

pub fn Survey.new(grid: Grid, max_span: Int? = none, max_width: Size = grid.max_width) -> Survey {
  claim result.max_width == max_width
  claim result.grid == grid and result.counted == Totals {} and result.left_out.is_empty()
  claim every cell: Cell { result.cells.at(cell) == Totals {} }

  Survey { grid, max_width, cells: Tally(), max_span }
}

// The residents of all the rows so far.
spec fn Survey.everyone(self) -> Int { @counted.residents + @left_out.sum(row => row.residents) }

// Takes a building whose outline may be unreadable, or outside the zone.
pub fn Survey.add_row(edit self, building: Building, traced: Tracing) {
  // Whatever was traced, the row is counted or listed once, unless it goes over a limit.
  claim if succeeds {
    @counted.buildings + @left_out.size == old @counted.buildings + old @left_out.size + 1
      and @everyone() == (old self).everyone() + building.residents
  } else {
    fails TooWide or (old self).everyone() + building.residents > Int.max_value()
  }

  claim if @left_out != old @left_out { identical(@cells, old @cells) and @counted == old @counted }

  @check_room(building.line, building.residents)
  match traced {
    :in_metres(outline) => @add(building, outline)
    :unusable(fault) => @leave_out(building, fault)
  }
}

pub fn Survey.add(edit self, building: Building, outline: Outline) {
  claim @grid == old @grid and @max_width == old @max_width

  spec verdict = inspect(outline, old @max_width)
  spec roof = if verdict is :bent(bent) { bent } else { outline }

  // A building with a fault is listed, and adds nothing to any cell or total.
  claim if verdict is :faulty(fault) {
    @left_out.size == old @left_out.size + 1
      and (old @left_out).is_prefix_of(@left_out)
      and @left_out[@left_out.size - 1].describes(building, fault)
      and identical(@cells, old @cells)
      and @counted == old @counted
  } else {
    @left_out == old @left_out
  }

  spec is_too_large = outline.spans_over(old @max_width)
  claim if is_too_large or faults.is_tangled(outline) { @left_out.size > old @left_out.size }
  claim if faults.is_ordinary(outline) and not is_too_large { @left_out == old @left_out }

  // Only a building that would be counted is refused, and only for going over the limit.
  claim if fails {
    verdict is not :faulty(_)
      and is_too_wide(roof.frame(@grid).join(old @span), old @max_span)
      and identical(@cells, old @cells)
      and @counted == old @counted
  }

  // Any other is counted once, with all of its residents and all of its roof.
  claim if succeeds and @left_out == old @left_out {
    @counted.buildings == old @counted.buildings + 1
      and @counted.residents == old @counted.residents + building.residents
      and @counted.area == old @counted.area + roof.twice_area * 500_000
  }

  // Its shares reach their own cells once, and a cell that it doesn't overlap gets nothing.
  claim if succeeds and @left_out == old @left_out {
    every cell: Cell {
      has_its_share(
        (old @cells).at(cell),
        @cells.at(cell),
        overlap.roof_in(roof.edges, @grid, cell),
        building.residents,
        overlap.whole_roof(roof.edges, @grid),
      )
    }
  }

  match inspect(outline, @max_width) {
    :sound => @count(building, outline)
    :bent(bent) => @count(building, bent)
    :faulty(fault) => @leave_out(building, fault)
  }
}

fn Survey.check_room(self, line: Int, residents: Residents) {
  if @all_residents > Int.max_value() - residents { fail TooMany { line, excess: :total } }
}

fn Survey.leave_out(edit self, building: Building, fault: Fault) {
  Building { id, line, residents } = building
  @left_out.push(LeftOut { id, line, residents, fault })
  @all_residents += residents
}

fn Survey.count(edit self, building: Building, roof: Outline) {
  proved require roof.twice_area > 0

  // This comes before the walk, which a stray corner could make fill the memory.
  span = roof.frame(@grid).join(@span)
  if is_too_wide(span, @max_span) { fail TooWide { line: building.line, span } }
  @span = span

  var rasterizer = Rasterizer(@grid)
  rasterizer.rasterize(roof)
  proof overlap.some_cell_has_roof(roof.edges, @grid)
  proof raster.runs_make_roof(rasterizer.runs, roof.edges, @grid)
  add_roof(edit @cells, rasterizer.runs, building.residents)
  @counted.add(Totals { buildings: 1, residents: building.residents, area: roof.area() })
  @all_residents += building.residents
}

fn is_too_wide(span: Frame, max_span: Int?) -> Bool {
  max_span is some(most) and i128(span.columns()) * span.rows() > most
}

fn add_roof(edit cells: Tally, runs: [Run], residents: Residents) {
  proved require any cell: Cell { area_at(runs, cell) > 0 }
  claim cells.residents() == (old cells).residents() + residents
  claim every cell: Cell {
    is_placed((old cells).at(cell), cells.at(cell), runs, cell, residents, area_in(runs))
  }

  people = shares.share_out(residents, runs)
  for i, run in runs {
    invariant every cell: Cell {
      is_placed((old cells).at(cell), cells.at(cell), runs[..i], cell, residents, area_in(runs))
    }

    add_run(
      edit cells,
      run,
      people[i],
      proof_only(Due { due: residents * run.area, roof: area_in(runs) }),
    )
  }
}

// Each of a run's cells is due `due / roof` people.
spec data Due { due: Int, roof: Int }

// A cell that's in no run is left alone, and one that's in a single run gains its share.
spec fn is_placed(
  before: Totals,
  after: Totals,
  runs: [Run],
  cell: Cell,
  residents: Int,
  roof: Int,
) -> Bool {
  if runs_at(runs, cell) == 0 { return after == before and area_at(runs, cell) == 0 }
  runs_at(runs, cell) > 1
    or has_gained(before, after, area_at(runs, cell), residents * area_at(runs, cell), roof)
}

fn add_run(edit cells: Tally, run: Run, people: Size, owed: ProofOnly<Due>) {
  proved require owed.due >= 0, shares.is_fair(people, run.length, owed.due, owed.roof)
  claim cells.residents() == (old cells).residents() + people
  claim every cell: Cell {
    if covers(run, cell) {
      has_gained((old cells).at(cell), cells.at(cell), run.area, owed.due, owed.roof)
    } else {
      cells.at(cell) == (old cells).at(cell)
    }
  }

  for position in 0..run.length {
    invariant cells.residents()
      == (old cells).residents()
        + (if run.length == 0 { 0 } else { shares.spaced(people, run.length, position) })
    invariant every cell: Cell {
      if covers(run, cell) and cell.column < run.column + position {
        has_gained((old cells).at(cell), cells.at(cell), run.area, owed.due, owed.roof)
      } else {
        cells.at(cell) == (old cells).at(cell)
      }
    }

    share = shares.cell_share(people, run.length, position)
    proof shares.cell_shares_are_fair(people, run.length, position, owed.due, owed.roof)
    totals = Totals { buildings: 1, residents: share, area: run.area }
    cells.add(run.column + position, run.row, totals)
  }
}
