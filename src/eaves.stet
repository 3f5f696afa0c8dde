// Keeps a building's residents out of the cells that only its eaves reach.
//
// A building has an eave in a cell if it has some roof there, but less than a limit.
import ./grid { CellArea, Grid, Run }
import ./outline { Edge }
import ./overlap { Cell, roof_in }
import ./raster
import ./shares { Residents, Share }

// Under this limit, nothing is an eave.
pub const no_limit: CellArea = 0

pub spec fn is_eave(area: Int, limit: Int) -> Bool { 0 < area < limit }

// How much of a cell's roof counts toward its share.
pub spec fn weight(area: Int, limit: Int) -> Int {
  if is_eave(area, limit) { 0 } else { area }
}

// The limit that a roof's shares go by. If it has only eaves, it's shared as if it had none.
pub spec fn limit_for(edges: [Edge], plan: Grid, limit: Int) -> Int {
  if any cell: Cell { roof_in(edges, plan, cell) >= limit } { limit } else { 0 }
}

// The roof in the cells that aren't eaves, once each has been rounded.
pub spec fn shared_roof(edges: [Edge], plan: Grid, limit: Int) -> Int {
  opaque

  overlap.world().sum(cell => weight(roof_in(edges, plan, cell), limit))
}

pub spec fn eaves_of(edges: [Edge], plan: Grid, limit: Int) -> Int {
  opaque

  overlap.world().sum(cell => Int(is_eave(roof_in(edges, plan, cell), limit)))
}

// The same three, for a roof's runs.
pub spec fn limit_in(runs: [Run], limit: Int) -> Int {
  if runs.any(run => run.length > 0 and run.area >= limit) { limit } else { 0 }
}

pub spec fn weight_in(runs: [Run], limit: Int) -> Int {
  runs.sum(run => run.length * weight(run.area, limit))
}

pub spec fn eaves_in(runs: [Run], limit: Int) -> Int {
  runs.sum(run => run.length * Int(is_eave(run.area, limit)))
}

pub proof fn runs_match_cells(runs: [Run], edges: [Edge], plan: Grid, limit: CellArea) {
  require outline.is_closed(edges)
  require every cell: Cell { raster.lists(runs, cell, roof_in(edges, plan, cell)) }
  claim weight_in(runs, limit) == shared_roof(edges, plan, limit)
  claim eaves_in(runs, limit) == eaves_of(edges, plan, limit)

  raster.runs_make_roof(runs, edges, plan, area => weight(area, limit))
  raster.runs_make_roof(runs, edges, plan, area => Int(is_eave(area, limit)))
}

pub proof fn limits_match(runs: [Run], edges: [Edge], plan: Grid, limit: CellArea) {
  require every cell: Cell { raster.lists(runs, cell, roof_in(edges, plan, cell)) }
  claim limit_in(runs, limit) == limit_for(edges, plan, limit)

  prove every at, run in runs {
    run.length == 0 or roof_in(edges, plan, Cell { column: run.column, row: run.row }) == run.area
  } by {
    if run.length > 0 {
      raster.run_has_its_cells(runs, at, Cell { column: run.column, row: run.row })
    }
  }
}

// Returns each run's share, as `shares.share_out` does. Eaves get nobody, unless there's nowhere
// else to live.
pub fn share_out(residents: Residents, runs: [Run], limit: CellArea) -> List<Share> {
  proved require runs.any(run => run.length > 0 and run.area > 0)
  claim result.size == runs.size and result.sum(share => share.people()) == residents

  spec applied = limit_in(runs, limit)
  claim every i, run in runs {
    result[i].cells == run.length
      and result[i].is_fair(residents * weight(run.area, applied), weight_in(runs, applied))
  }

  // Without an eave, the limit changes nothing.
  claim if runs.all(run => not is_eave(run.area, limit)) {
    result == shares.share_out(residents, runs)
  }

  if limit == no_limit or are_all_eaves(runs, limit) { return shares.share_out(residents, runs) }
  weighed = runs.map(run => Run { ..run, area: if run.area < limit { 0 } else { run.area } })
  shares.share_out(residents, weighed)
}

// How many cells `share_out` passes over.
pub fn count_passed_over(residents: Residents, runs: [Run], limit: CellArea) -> Int {
  claim result == eaves_in(runs, if residents == 0 { limit } else { limit_in(runs, limit) })

  if limit == no_limit or (residents > 0 and are_all_eaves(runs, limit)) { return 0 }
  runs.sum(run => if 0 < run.area < limit { run.length } else { 0 })
}

fn are_all_eaves(runs: [Run], limit: CellArea) -> Bool {
  runs.all(run => run.length == 0 or run.area < limit)
}
