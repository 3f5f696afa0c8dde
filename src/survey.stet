// Counts buildings one at a time. Each is either added to the cells, or listed as left out.
// Each gets its own scratch space, so that a large one's isn't kept.
import ./buildings { Building }
import ./eaves { weight }
import ./estimates { AreaPerPerson }
import ./faults { Fault }
import ./grid { CellArea, Frame, Grid, Run }
import ./inspection { inspect }
import ./outline { Outline }
import ./overlap { Cell }
import ./raster { area_at, covers, rasterize, runs_at }
import ./shares { Residents, Share }
import ./sweep
import ./tally { Tally, Totals }
import ./tracing { Tracing }

pub data LeftOut { id: Text, line: Int, residents: Residents?, fault: Fault }

spec fn LeftOut.describes(self, building: Building, fault: Fault) -> Bool {
  @id == building.id
    and @line == building.line
    and @residents == building.residents
    and @fault == fault
}

// With the building on this line, the counted outlines would span too many cells.
pub data TooWide { line: Int, span: Frame }

pub table Problem | message: Str {
  blank           | "residents are blank. Fill them in, or estimate them with --m2-per-person"
  large_estimate  | "the estimate is over 1,000,000,000,000 residents"
  large_total     | "there are too many residents to add up"
}

pub data BadResidents { line: Int, problem: Problem }

pub type Survey {
  pub readonly grid: Grid,
  pub readonly max_width: Size,  // Of one outline, in millimetres.
  pub readonly area_per_person: AreaPerPerson?,
  pub readonly eave_limit: CellArea?,  // Less roof than this in a cell is an eave.
  pub readonly cells: Tally,
  pub readonly counted: Totals = Totals {},
  pub readonly buildings_estimated: Int = 0,
  pub readonly eaves_passed_over: Int = 0,
  pub readonly left_out: List<LeftOut> = [],
  span: Frame? = none,     // Around the outlines that were counted.
  max_span: Int?,          // In cells.
  all_residents: Int = 0,  // If this fits, then so does every total that's made from it.
}
  // The residents of all the cells are those of the buildings that were counted.
  claim @cells.residents() == @counted.residents
  claim @cells.estimated() == @counted.estimated
  claim @all_residents == @counted.residents + @left_out.sum(row => row.residents else 0)

// So many residents are shared over so much roof, which leaves out the eaves under `limit`.
spec data Sharing { residents: Int, roof: Int, limit: Int }

spec fn Sharing.due(self, area: Int) -> Int { @residents * weight(area, @limit) }

// Whether a cell that has `area` of a roof has gained just that, one building, and its share of the
// residents, rounded down or up. If it has none of the roof, it gains nothing.
spec fn has_its_share(before: Totals, after: Totals, area: Int, sharing: Sharing) -> Bool {
  if area <= 0 { return after == before }
  has_gained(before, after, area, sharing.due(area), sharing.roof)
}

spec fn has_gained(before: Totals, after: Totals, area: Int, due: Int, roof: Int) -> Bool {
  after.buildings == before.buildings + 1
    and after.area == before.area + area
    and shares.is_fair(after.residents - before.residents, due, roof)
}

// In all the cells and in each one, new residents are marked as estimated just if they are.
spec fn marks_gains(before: Tally, after: Tally, is_estimate: Bool) -> Bool {
  after.estimated() - before.estimated()
      == marked(after.residents() - before.residents(), is_estimate)
    and every cell: Cell {
      after.at(cell).estimated - before.at(cell).estimated
        == marked(after.at(cell).residents - before.at(cell).residents, is_estimate)
    }
}

spec fn marked(count: Int, is_estimate: Bool) -> Int {
  if is_estimate { count } else { 0 }
}

pub fn Survey.new(
  grid: Grid,
  max_span: Int? = none,
  max_width: Size = grid.max_width,
  area_per_person: AreaPerPerson? = none,
  eave_limit: CellArea? = none,
) -> Survey {
  claim result.eave_limit == eave_limit and result.eaves_passed_over == 0
  claim result.max_width == max_width and result.area_per_person == area_per_person
  claim result.grid == grid and result.counted == Totals {} and result.left_out.is_empty()
  claim every cell: Cell { result.cells.at(cell) == Totals {} }

  Survey { grid, max_width, area_per_person, eave_limit, cells: Tally(), max_span }
}

// Whether some building was estimated, and no row gave a count, even one that was listed.
pub fn Survey.has_only_estimates(self) -> Bool {
  0 < @buildings_estimated == @counted.buildings and @left_out.all(row => row.residents is none)
}

// The residents of all the rows so far.
spec fn Survey.everyone(self) -> Int {
  @counted.residents + @left_out.sum(row => row.residents else 0)
}

// Takes a building whose outline may be unreadable, or outside the zone.
pub fn Survey.add_row(edit self, building: Building, traced: Tracing) {
  spec given = building.residents else 0
  spec is_unknown = building.residents is none and old @area_per_person is none

  // Whatever was traced, the row is counted or listed once, unless it's refused.
  claim if succeeds {
    @counted.buildings + @left_out.size == old @counted.buildings + old @left_out.size + 1
      and @everyone() == (old self).everyone() + given + @counted.estimated - old @counted.estimated
  }

  claim if is_unknown { fails BadResidents { problem: :blank, .. } }
  claim if fails {
    fails TooWide
      or is_unknown
      or (old self).is_too_many(given)
      or (traced is :in_metres(outline) and (old self).would_count_too_many(building, outline))
  }

  claim if @left_out != old @left_out { identical(@cells, old @cells) and @counted == old @counted }

  if building.residents is some(residents) {
    @check_limits(building.line, residents)
  } else if @area_per_person is none {
    fail BadResidents { line: building.line, problem: :blank }
  }

  match traced {
    :in_metres(outline) => @add(building, outline)
    :unusable(fault) => @leave_out(building, fault)
  }
}

pub fn Survey.add(edit self, building: Building, outline: Outline) {
  claim @grid == old @grid and @max_width == old @max_width
  claim @area_per_person == old @area_per_person and @eave_limit == old @eave_limit

  spec verdict = inspect(outline, old @max_width)
  spec roof = if verdict is :bent(bent) { bent } else { outline }
  spec is_estimate = building.residents is none

  // A building with a fault is listed, and adds nothing to any cell or total.
  claim if verdict is :faulty(fault) {
    @left_out.size == old @left_out.size + 1
      and (old @left_out).is_prefix_of(@left_out)
      and @left_out[@left_out.size - 1].describes(building, fault)
      and identical(@cells, old @cells)
      and @counted == old @counted
  } else {
    @left_out == old @left_out
  }

  spec is_too_large = outline.spans_over(old @max_width)
  claim if is_too_large or sweep.is_tangled(outline) { @left_out.size > old @left_out.size }
  claim if sweep.is_ordinary(outline) and not is_too_large { @left_out == old @left_out }

  // Only a building that would be counted is refused, and only for going over the limit.
  claim if fails {
    verdict is not :faulty(_)
      and ((old self).is_too_many((old self).residents_of(building, roof))
        or is_too_wide(roof.frame(@grid).join(old @span), old @max_span))
      and identical(@cells, old @cells)
      and @counted == old @counted
  }

  // Any other is counted once, with all of its roof.
  claim if succeeds and @left_out == old @left_out {
    @counted.buildings == old @counted.buildings + 1
      and @counted.area == old @counted.area + roof.twice_area * 500_000
  }

  // A given count is kept, and only a blank one is estimated.
  claim if succeeds and @left_out == old @left_out {
    match building.residents {
      some(given) => @counted.residents == old @counted.residents + given
      none => @area_per_person is some(per_person)
        and @counted.residents
          == old @counted.residents + estimates.residents_under(roof.twice_area, per_person)
    }
  }

  claim @counted.estimated
    == old @counted.estimated + marked(@counted.residents - old @counted.residents, is_estimate)
  claim @buildings_estimated
    == old @buildings_estimated + marked(@counted.buildings - old @counted.buildings, is_estimate)
  claim marks_gains(old @cells, @cells, is_estimate)

  spec asked = old @eave_limit else 0
  spec limit = eaves.limit_for(roof.edges, old @grid, asked)

  // Its shares reach their own cells once, and a cell that it doesn't overlap gets nothing.
  claim if succeeds and @left_out == old @left_out {
    every cell: Cell {
      has_its_share(
        (old @cells).at(cell),
        @cells.at(cell),
        overlap.roof_in(roof.edges, @grid, cell),
        Sharing {
          residents: @counted.residents - old @counted.residents,
          roof: eaves.shared_roof(roof.edges, @grid, limit),
          limit,
        },
      )
    }
  }

  // Nobody is put under an eave, if the building has any other cell.
  claim if any cell: Cell { overlap.roof_in(roof.edges, @grid, cell) >= asked } {
    every cell: Cell {
      overlap.roof_in(roof.edges, @grid, cell) >= asked
        or @cells.at(cell).residents == (old @cells).at(cell).residents
    }
  }

  // Each of a counted building's eaves is counted once, unless they have to hold its residents.
  claim @eaves_passed_over - old @eaves_passed_over
    == if succeeds and @left_out == old @left_out {
      eaves.eaves_of(roof.edges, @grid, if building.residents == 0 { asked } else { limit })
    } else {
      0
    }

  match inspect(outline, @max_width) {
    :sound => @count(building, outline)
    :bent(bent) => @count(building, bent)
    :faulty(fault) => @leave_out(building, fault)
  }
}

// The count that was given, even if it's 0, or else an estimate.
fn Survey.residents_of(self, building: Building, roof: Outline) -> i128 {
  if building.residents is some(given) { return given }
  per_person = @area_per_person else panic("add_row refuses blanks that can't be estimated")
  estimates.residents_under(roof.twice_area, per_person)
}

spec fn Survey.is_too_many(self, residents: Int) -> Bool {
  residents > shares.max_residents or @everyone() + residents > Int.max_value()
}

spec fn Survey.would_count_too_many(self, building: Building, outline: Outline) -> Bool {
  match inspect(outline, @max_width) {
    :sound => @is_too_many(@residents_of(building, outline))
    :bent(roof) => @is_too_many(@residents_of(building, roof))
    :faulty(_) => false
  }
}

fn Survey.check_limits(self, line: Int, residents: i128) {
  if residents > shares.max_residents { fail BadResidents { line, problem: :large_estimate } }
  if @all_residents + residents > Int.max_value() {
    fail BadResidents { line, problem: :large_total }
  }
}

fn Survey.leave_out(edit self, building: Building, fault: Fault) {
  Building { id, line, residents } = building
  @left_out.push(LeftOut { id, line, residents, fault })
  if residents is some(given) { @all_residents += given }
}

fn Survey.count(edit self, building: Building, roof: Outline) {
  proved require roof.twice_area > 0

  residents = @residents_of(building, roof)
  @check_limits(building.line, residents)

  // This comes before the walk, which a stray corner could make fill the memory.
  span = roof.frame(@grid).join(@span)
  if is_too_wide(span, @max_span) { fail TooWide { line: building.line, span } }
  @span = span

  runs = rasterize(roof, @grid)
  proof overlap.some_cell_has_roof(roof.edges, @grid)
  is_estimate = building.residents is none
  eave_limit = @eave_limit else 0
  proof eaves.limits_match(runs, roof.edges, @grid, eave_limit)
  proof eaves.runs_match_cells(runs, roof.edges, @grid, eave_limit)
  proof eaves.runs_match_cells(runs, roof.edges, @grid, 0)
  add_roof(edit @cells, runs, Int(residents), is_estimate, eave_limit)
  @eaves_passed_over += eaves.count_passed_over(Int(residents), runs, eave_limit)
  @counted.add(one_building(Int(residents), roof.area(), is_estimate))
  @buildings_estimated += Int(is_estimate)
  @all_residents += Int(residents)
}

fn one_building(residents: Int, area: i128, is_estimate: Bool) -> Totals {
  Totals { buildings: 1, residents, estimated: if is_estimate { residents } else { 0 }, area }
}

fn is_too_wide(span: Frame, max_span: Int?) -> Bool {
  max_span is some(most) and i128(span.columns()) * span.rows() > most
}

fn add_roof(
  edit cells: Tally,
  runs: [Run],
  residents: Residents,
  is_estimate: Bool,
  eave_limit: CellArea,
) {
  proved require any cell: Cell { area_at(runs, cell) > 0 }
  claim cells.residents() == (old cells).residents() + residents
  claim marks_gains(old cells, cells, is_estimate)

  spec limit = eaves.limit_in(runs, eave_limit)
  spec sharing = Sharing { residents, roof: eaves.weight_in(runs, limit), limit }
  claim every cell: Cell {
    is_placed((old cells).at(cell), cells.at(cell), runs, cell, sharing)
  }

  run_shares = eaves.share_out(residents, runs, eave_limit)
  for i, run in runs {
    invariant every cell: Cell {
      is_placed((old cells).at(cell), cells.at(cell), runs[..i], cell, sharing)
    }

    add_run(
      edit cells,
      run,
      run_shares[i],
      is_estimate,
      proof_only(Due { due: sharing.due(run.area), roof: sharing.roof }),
    )
  }
}

// Each of a run's cells is due `due / roof` people.
spec data Due { due: Int, roof: Int }

// A cell that's in no run is left alone, and one that's in a single run gains its share.
spec fn is_placed(
  before: Totals,
  after: Totals,
  runs: [Run],
  cell: Cell,
  sharing: Sharing,
) -> Bool {
  area = area_at(runs, cell)
  if runs_at(runs, cell) == 0 { return after == before and area == 0 }
  runs_at(runs, cell) > 1 or has_gained(before, after, area, sharing.due(area), sharing.roof)
}

fn add_run(edit cells: Tally, run: Run, share: Share, is_estimate: Bool, owed: ProofOnly<Due>) {
  proved require share.cells == run.length, share.is_fair(owed.due, owed.roof)
  claim cells.residents() == (old cells).residents() + share.people()
  claim marks_gains(old cells, cells, is_estimate)
  claim every cell: Cell {
    if covers(run, cell) {
      has_gained((old cells).at(cell), cells.at(cell), run.area, owed.due, owed.roof)
    } else {
      cells.at(cell) == (old cells).at(cell)
    }
  }

  for position in 0..run.length {
    invariant marks_gains(old cells, cells, is_estimate)

    // The cells so far have just their part of the run's people, so the whole run loses nobody.
    invariant cells.residents() == (old cells).residents() + share.placed(position)
    invariant every cell: Cell {
      if covers(run, cell) and cell.column < run.column + position {
        has_gained((old cells).at(cell), cells.at(cell), run.area, owed.due, owed.roof)
      } else {
        cells.at(cell) == (old cells).at(cell)
      }
    }

    people = share.at(position)
    cells.add(run.column + position, run.row, one_building(people, run.area, is_estimate))
  }
}
