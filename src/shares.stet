// Shares a building's residents among its cells, by the method of largest remainders.
//
// Each cell first gets its proportion of the residents, rounded down. The people who are left over
// go to the cells that lost most by that rounding, and are spaced evenly among cells that tie.
import ./grid { Run }

// This limit keeps the product of residents and a cell's area within 128 bits.
pub const max_residents = 1_000_000_000_000
pub type Residents = Int where 0 <= it <= max_residents

// Each of `cells` cells is due `whole` people, and `remainder` parts in the roof's area of another.
data Quota { cells: Size, whole: Size, remainder: i128 }

// Cells whose remainder is above `high` all get one more person, and those at `low` or below get
// none. Those in between share whoever is still left.
data Cutoff { low: i128, high: i128 }

pub spec fn roof_area(runs: [Run]) -> Int { runs.sum(run => run.length * run.area) }

// Returns how many residents each run gets. `cell_share` divides that among the run's cells.
pub fn share_out(residents: Residents, runs: [Run]) -> List<Int> {
  require runs.any(run => run.length > 0 and run.area > 0)
  tested claim result.size == runs.size

  // Nobody is lost or made up.
  tested claim result.sum() == residents

  // Nobody lives where there's no roof.
  tested claim every i, run in runs {
    if run.area == 0 { result[i] == 0 }
  }

  total = runs.sum(run => run.length * run.area)
  var quotas = List<Quota>(), spare: Int = residents
  for run in runs {
    due = residents * run.area
    whole = Int(due / total)
    quotas.push(Quota { cells: run.length, whole, remainder: due - whole * total })
    spare -= run.length * whole
  }

  round_quotas(quotas, spare, find_cutoff(quotas, spare, total))
}

fn cells_above(quotas: [Quota], level: i128) -> Int {
  quotas.sum(quota => if quota.remainder > level { quota.cells } else { 0 })
}

// Bisects the remainders. Unless cells tie for the last person, it stops after a few passes.
fn find_cutoff(quotas: [Quota], spare: Int, total: i128) -> Cutoff {
  var low: i128 = 0, high = total, winners = 0
  while winners < spare and high - low > 1 {
    middle = low + (high - low) / 2
    above = cells_above(quotas, middle)
    if above > spare { low = middle } else { (high, winners) = (middle, above) }
  }

  Cutoff { low, high }
}

fn round_quotas(quotas: [Quota], spare: Int, cutoff: Cutoff) -> List<Int> {
  winners = cells_above(quotas, cutoff.high)
  tied = cells_above(quotas, cutoff.low) - winners
  var shares = List<Int>(), tied_so_far = 0, given = 0
  for quota in quotas {
    var extra = 0
    if quota.remainder > cutoff.high {
      extra = quota.cells
    } else if quota.remainder > cutoff.low {
      tied_so_far += quota.cells
      extra = people_before(spare - winners, tied, tied_so_far) - given
      given += extra
    }

    shares.push(quota.cells * quota.whole + extra)
  }

  shares
}

// When `people` are spaced evenly along `cells` cells, this many are in the first `position`.
fn people_before(people: Size, cells: Size, position: Size) -> Int {
  require position <= cells

  if position == cells { return people }
  Int((i128(people) * position + cells / 2) / cells)
}

// Returns how many of a run's `people` live in the cell at `position` along it.
pub fn cell_share(people: Size, cells: Size, position: Size) -> Int {
  require position < cells

  people_before(people, cells, position + 1) - people_before(people, cells, position)
}
