// Shares a building's residents among its cells, by the method of largest remainders.
//
// Each cell first gets its proportion of the residents, rounded down. The people who are left over
// go to the cells that lost most by that rounding, and are spaced evenly among cells that tie.
import ./grid { Run }

// This limit keeps the product of residents and a cell's area within 128 bits.
pub const max_residents = 1_000_000_000_000
pub type Residents = Int where 0 <= it <= max_residents

// Each of `cells` cells is due `whole` people, and `remainder` parts in the roof's area of another.
data Quota { cells: Size, whole: Size, remainder: i128 }

// Cells whose remainder is above `high` all get one more person, and those at `low` or below get
// none. Those in between share whoever is still left.
data Cutoff { low: i128, high: i128 }

// Whether `people` can be what `cells` cells get, if each has `due / total` rounded down or up.
pub spec fn is_fair(people: Int, cells: Int, due: Int, total: Int) -> Bool {
  total > 0 and is_rounded(people, cells, due / total, due % total)
}

spec fn is_rounded(people: Int, cells: Int, whole: Int, remainder: Int) -> Bool {
  0 <= people - cells * whole <= if remainder > 0 { cells } else { 0 }
}

spec fn count_above(quotas: [Quota], level: Int) -> Int {
  quotas.sum(quota => if quota.remainder > level { quota.cells } else { 0 })
}

spec fn Cutoff.fits(self, quotas: [Quota], spare: Int) -> Bool {
  0 <= @low < @high and count_above(quotas, @high) <= spare <= count_above(quotas, @low)
}

// Returns how many residents each run gets. `cell_share` divides that among the run's cells.
pub fn share_out(residents: Residents, runs: [Run]) -> List<Int> {
  require runs.any(run => run.length > 0 and run.area > 0)
  proved require runs.any(run => run.length > 0 and run.area > 0)
  claim result.size == runs.size

  // Nobody is lost or made up.
  claim result.sum() == residents

  // Nobody lives where there's no roof.
  claim every i, run in runs {
    if run.area == 0 { result[i] == 0 }
  }

  claim every i, run in runs {
    is_fair(result[i], run.length, residents * run.area, runs.sum(each => each.length * each.area))
  }

  total = runs.sum(run => run.length * run.area)
  var quotas = List<Quota>(), spare: Int = residents
  spec var parts = 0  // The remainders so far, of every cell.
  prove total > 0
  for at, run in runs {
    invariant quotas.size == at

    // Each quota is its run's proportion of the residents.
    invariant every i, quota in quotas {
      quota.cells == runs[i].length
        and quota.whole == residents * runs[i].area / total
        and quota.remainder == residents * runs[i].area % total
    }

    // A remainder is less than a person.
    invariant every quota in quotas { 0 <= quota.remainder < total }

    // Everyone is in a cell's whole share, or is still spare.
    invariant spare + quotas.sum(quota => quota.cells * quota.whole) == residents
    invariant (residents - spare) * total + parts
      == residents * runs[..at].sum(each => each.length * each.area)
    invariant 0 <= parts <= count_above(quotas, 0) * total

    due = residents * run.area
    whole = Int(due / total)
    quotas.push(Quota { cells: run.length, whole, remainder: due - whole * total })
    spare -= run.length * whole
    spec parts += run.length * (due - whole * total)
  }

  prove parts == spare * total  // The remainders make up just the spare people.
  round_quotas(quotas, spare, find_cutoff(quotas, spare, total))
}

fn cells_above(quotas: [Quota], level: i128) -> Int {
  claim result == count_above(quotas, level)

  quotas.sum(quota => if quota.remainder > level { quota.cells } else { 0 })
}

// Bisects the remainders. Unless cells tie for the last person, it stops after a few passes.
fn find_cutoff(quotas: [Quota], spare: Int, total: i128) -> Cutoff {
  proved require total > 0, every quota in quotas { quota.remainder < total }
  proved require 0 <= spare <= count_above(quotas, 0)
  claim result.fits(quotas, spare)

  var low: i128 = 0, high = total, winners = 0
  while winners < spare and high - low > 1 {
    invariant 0 <= low < high and winners == count_above(quotas, high)
    invariant winners <= spare <= count_above(quotas, low)

    middle = low + (high - low) / 2
    above = cells_above(quotas, middle)
    if above > spare { low = middle } else { (high, winners) = (middle, above) }
  }

  Cutoff { low, high }
}

fn round_quotas(quotas: [Quota], spare: Int, cutoff: Cutoff) -> List<Int> {
  proved require cutoff.fits(quotas, spare)
  claim result.size == quotas.size
  claim result.sum() == quotas.sum(quota => quota.cells * quota.whole) + spare
  claim every i, quota in quotas {
    is_rounded(result[i], quota.cells, quota.whole, quota.remainder)
  }

  winners = cells_above(quotas, cutoff.high)
  tied = cells_above(quotas, cutoff.low) - winners
  var shares = List<Int>(), tied_so_far = 0, given = 0
  for at, quota in quotas {
    invariant tied_so_far
      == count_above(quotas[..at], cutoff.low) - count_above(quotas[..at], cutoff.high)
    invariant tied_so_far >= 0 and given == spaced(spare - winners, tied, tied_so_far)
    invariant shares.sum()
      == quotas[..at].sum(each => each.cells * each.whole)
        + count_above(quotas[..at], cutoff.high)
        + given

    var extra = 0
    if quota.remainder > cutoff.high {
      extra = quota.cells
    } else if quota.remainder > cutoff.low {
      proof spacing_is_even(spare - winners, tied, tied_so_far, quota.cells, 0, 1)
      tied_so_far += quota.cells
      extra = people_before(spare - winners, tied, tied_so_far) - given
      given += extra
    }

    shares.push(quota.cells * quota.whole + extra)
  }

  shares
}

// When `people` are spaced evenly along `cells` cells, this many are in the first `position`.
pub spec fn spaced(people: Int, cells: Int, position: Int) -> Int {
  if cells <= 0 { people } else { (people * position + cells / 2) / cells }
}

// If the average is between two whole numbers, then it's between them along any stretch of cells.
proof fn spacing_is_even(people: Int, cells: Int, start: Int, length: Int, least: Int, most: Int) {
  require people >= 0, cells >= 0, start >= 0, length >= 0, most >= 0, cells > 0 or least == 0
  require least * cells <= people <= most * cells
  claim least * length
    <= spaced(people, cells, start + length) - spaced(people, cells, start)
    <= most * length
}

fn people_before(people: Size, cells: Size, position: Size) -> Int {
  require position <= cells
  claim result == spaced(people, cells, position)

  if position == cells { return people }
  Int((i128(people) * position + cells / 2) / cells)
}

// Returns how many of a run's `people` live in the cell at `position` along it.
pub fn cell_share(people: Size, cells: Size, position: Size) -> Int {
  require position < cells
  claim result == spaced(people, cells, position + 1) - spaced(people, cells, position)

  people_before(people, cells, position + 1) - people_before(people, cells, position)
}

// Dividing a run's people among its cells loses nobody either.
pub proof fn cell_shares_add_up(people: Size, cells: Size, count: Size) {
  require cells > 0, count <= cells

  spec placed = range_list(0, count).sum(position => cell_share(people, cells, position))
  claim placed == spaced(people, cells, count)
  claim if count == cells { placed == people }
}

// If a run's share is fair, then so is the share of each of its cells.
pub proof fn cell_shares_are_fair(people: Size, cells: Size, position: Size, due: Int, total: Int) {
  require position < cells, due >= 0, is_fair(people, cells, due, total)
  claim is_fair(cell_share(people, cells, position), 1, due, total)
}
