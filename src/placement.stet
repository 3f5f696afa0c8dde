// Adds one building to the cells under it. Each gains its part of the roof, and its share of the
// residents.
import ./eaves { weight }
import ./grid { CellArea, Grid, Run }
import ./outline { Outline }
import ./overlap { Cell }
import ./raster { area_at, covers, rasterize, runs_at }
import ./shares { Residents, Share }
import ./tally { Tally, Totals, one_building }

// So many residents are shared over so much roof, which leaves out the eaves under `limit`.
pub spec data Sharing { residents: Int, roof: Int, limit: Int }

spec fn Sharing.due(self, area: Int) -> Int { @residents * weight(area, @limit) }

// Whether a cell that has `area` of a roof has gained just that, one building, and its share of the
// residents, rounded down or up. If it has none of the roof, it gains nothing.
pub spec fn has_its_share(before: Totals, after: Totals, area: Int, sharing: Sharing) -> Bool {
  if area <= 0 { return after == before }
  has_gained(before, after, area, sharing.due(area), sharing.roof)
}

spec fn has_gained(before: Totals, after: Totals, area: Int, due: Int, roof: Int) -> Bool {
  after.buildings == before.buildings + 1
    and after.area == before.area + area
    and shares.is_fair(after.residents - before.residents, due, roof)
}

// In all the cells and in each one, new residents are marked as estimated just if they are.
pub spec fn marks_gains(before: Tally, after: Tally, is_estimate: Bool) -> Bool {
  after.estimated() - before.estimated()
      == marked(after.residents() - before.residents(), is_estimate)
    and every cell: Cell {
      after.at(cell).estimated - before.at(cell).estimated
        == marked(after.at(cell).residents - before.at(cell).residents, is_estimate)
    }
}

pub spec fn marked(count: Int, is_estimate: Bool) -> Int {
  if is_estimate { count } else { 0 }
}

// Each of a run's cells is due `due / roof` people.
spec data Due { due: Int, roof: Int }

// A cell that's in no run is left alone, and one that's in a single run gains its share.
spec fn is_placed(
  before: Totals,
  after: Totals,
  runs: [Run],
  cell: Cell,
  sharing: Sharing,
) -> Bool {
  area = area_at(runs, cell)
  if runs_at(runs, cell) == 0 { return after == before and area == 0 }
  runs_at(runs, cell) > 1 or has_gained(before, after, area, sharing.due(area), sharing.roof)
}

// Returns how many eaves were passed over.
pub fn add_roof(
  edit cells: Tally,
  roof: Outline,
  plan: Grid,
  residents: Residents,
  is_estimate: Bool,
  eave_limit: CellArea,
) -> Int {
  proved require roof.twice_area > 0
  claim cells.residents() == (old cells).residents() + residents
  claim marks_gains(old cells, cells, is_estimate)

  spec limit = eaves.limit_for(roof.edges, plan, eave_limit)
  spec sharing = Sharing { residents, roof: eaves.shared_roof(roof.edges, plan, limit), limit }
  claim result == eaves.eaves_of(roof.edges, plan, if residents == 0 { eave_limit } else { limit })
  claim every cell: Cell {
    has_its_share(
      (old cells).at(cell),
      cells.at(cell),
      overlap.roof_in(roof.edges, plan, cell),
      sharing,
    )
  }

  runs = rasterize(roof, plan)
  proof overlap.some_cell_has_roof(roof.edges, plan)
  proof eaves.limits_match(runs, roof.edges, plan, eave_limit)
  proof eaves.runs_match_cells(runs, roof.edges, plan, eave_limit)
  proof eaves.runs_match_cells(runs, roof.edges, plan, eaves.no_limit)
  add_runs(edit cells, runs, residents, is_estimate, eave_limit)
  eaves.count_passed_over(residents, runs, eave_limit)
}

fn add_runs(
  edit cells: Tally,
  runs: [Run],
  residents: Residents,
  is_estimate: Bool,
  eave_limit: CellArea,
) {
  proved require any cell: Cell { area_at(runs, cell) > 0 }
  claim cells.residents() == (old cells).residents() + residents
  claim marks_gains(old cells, cells, is_estimate)

  spec limit = eaves.limit_in(runs, eave_limit)
  spec sharing = Sharing { residents, roof: eaves.weight_in(runs, limit), limit }
  claim every cell: Cell {
    is_placed((old cells).at(cell), cells.at(cell), runs, cell, sharing)
  }

  run_shares = eaves.share_out(residents, runs, eave_limit)
  for i, run in runs {
    invariant every cell: Cell {
      is_placed((old cells).at(cell), cells.at(cell), runs[..i], cell, sharing)
    }

    add_run(
      edit cells,
      run,
      run_shares[i],
      is_estimate,
      proof_only(Due { due: sharing.due(run.area), roof: sharing.roof }),
    )
  }
}

fn add_run(edit cells: Tally, run: Run, share: Share, is_estimate: Bool, owed: ProofOnly<Due>) {
  proved require share.cells == run.length, share.is_fair(owed.due, owed.roof)
  claim cells.residents() == (old cells).residents() + share.people()
  claim marks_gains(old cells, cells, is_estimate)
  claim every cell: Cell {
    if covers(run, cell) {
      has_gained((old cells).at(cell), cells.at(cell), run.area, owed.due, owed.roof)
    } else {
      cells.at(cell) == (old cells).at(cell)
    }
  }

  for position in 0..run.length {
    invariant marks_gains(old cells, cells, is_estimate)

    // The cells so far have just their part of the run's people, so the whole run loses nobody.
    invariant cells.residents() == (old cells).residents() + share.placed(position)
    invariant every cell: Cell {
      if covers(run, cell) and cell.column < run.column + position {
        has_gained((old cells).at(cell), cells.at(cell), run.area, owed.due, owed.roof)
      } else {
        cells.at(cell) == (old cells).at(cell)
      }
    }

    people = share.at(position)
    cells.add(run.column + position, run.row, one_building(people, run.area, is_estimate))
  }
}
