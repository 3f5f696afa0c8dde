// Keeps a building's residents out of the cells that only its eaves reach.
//
// A building has an eave in a cell if it has some roof there, but less than a limit. Under a limit
// of 0, nothing is an eave.
import ./grid { CellArea, Run }
import ./shares { Residents }

// Returns how many residents each run gets, as `shares.share_out` does. Eaves get nobody, unless
// there's nowhere else to live.
pub fn share_out(residents: Residents, runs: [Run], limit: CellArea) -> List<Int> {
  if limit == 0 or are_all_eaves(runs, limit) { return shares.share_out(residents, runs) }
  weighed = runs.map(run => Run { ..run, area: if run.area < limit { 0 } else { run.area } })
  shares.share_out(residents, weighed)
}

// How many cells `share_out` passes over.
pub fn count_passed_over(residents: Residents, runs: [Run], limit: CellArea) -> Int {
  if limit == 0 or (residents > 0 and are_all_eaves(runs, limit)) { return 0 }
  runs.sum(run => if 0 < run.area < limit { run.length } else { 0 })
}

fn are_all_eaves(runs: [Run], limit: CellArea) -> Bool {
  runs.all(run => run.length == 0 or run.area < limit)
}
