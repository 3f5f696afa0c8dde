// Shares a building's residents among its cells, by the method of largest remainders.
//
// Each cell first gets its proportion of the residents, rounded down. The people who are left over
// go to the cells that lost most by that rounding, and are spaced evenly among cells that tie.
import ./grid { Run }

part proofs/ties

// This limit keeps the product of residents and a cell's area within 128 bits.
pub const max_residents = 1_000_000_000_000
pub type Residents = Int where 0 <= it <= max_residents

// Each of `cells` cells is due `whole` people, and `remainder` parts in the roof's area of another.
data Quota { cells: Size, whole: Size, remainder: i128 }

// Cells whose remainder is above `high` all get one more person, and those at `low` or below get
// none. Those in between share whoever is still left.
data Cutoff { low: i128, high: i128 }

// Each of a run's `cells` cells gets `whole` people. If they tie for the last `extra` people, then
// `tied` cells do in all, and `start` of those are in earlier runs.
pub data Share { cells: Size, whole: Size, extra: Size = 0, tied: Size = 0, start: Size = 0 }
  where extra <= tied

// How many people the run's first `count` cells get.
pub spec fn Share.placed(self, count: Int) -> Int {
  @whole * count + spaced(@extra, @tied, @start + count) - spaced(@extra, @tied, @start)
}

pub spec fn Share.people(self) -> Int { @placed(@cells) }

// Whether `people` is `due / total`, rounded down or up.
pub spec fn is_fair(people: Int, due: Int, total: Int) -> Bool {
  total > 0 and 0 <= people - due / total <= Int(due % total > 0)
}

// Whether each of the run's cells gets `due / total`, rounded down or up.
pub spec fn Share.is_fair(self, due: Int, total: Int) -> Bool {
  total > 0 and @is_rounded(due / total, due % total)
}

spec fn Share.is_rounded(self, whole: Int, remainder: Int) -> Bool {
  whole <= @whole and @whole + Int(@extra > 0) <= whole + Int(remainder > 0)
}

spec fn count_above(quotas: [Quota], level: Int) -> Int {
  quotas.sum(quota => if quota.remainder > level { quota.cells } else { 0 })
}

spec fn Cutoff.fits(self, quotas: [Quota], spare: Int) -> Bool {
  0 <= @low < @high
    and count_above(quotas, @high) <= spare <= count_above(quotas, @low)
    and (@high == @low + 1 or count_above(quotas, @high) == spare)
}

// How many cells lose more than `level` parts by rounding down, if `residents` share `total` roof.
spec fn losing_over(runs: [Run], residents: Int, total: Int, level: Int) -> Int {
  runs.sum(run => if residents * run.area % total > level { run.length } else { 0 })
}

spec fn losing_just(runs: [Run], residents: Int, total: Int, level: Int) -> Int {
  runs.sum(run => if residents * run.area % total == level { run.length } else { 0 })
}

// Whether this is the share of the run at `at`. Cells that lose more than its cells do are served
// first. Whoever is left is spaced evenly along all that lose the same, one to a cell at most.
spec fn Share.takes_its_turn(self, runs: [Run], at: Int, residents: Int, total: Int) -> Bool {
  due = residents * runs[at].area
  spare = residents - runs.sum(run => run.length * (residents * run.area / total))
  left = spare - losing_over(runs, residents, total, due % total)
  tied = losing_just(runs, residents, total, due % total)
  @is_spaced(due / total, left, tied, losing_just(runs[..at], residents, total, due % total))
}

spec fn Share.is_spaced(self, whole: Int, left: Int, tied: Int, start: Int) -> Bool {
  people = min(max(left, 0), tied)
  every count in 0..=@cells {
    @placed(count) - whole * count
      == spaced(people, tied, start + count) - spaced(people, tied, start)
  }
}

// Returns each run's share. Cells that tie are taken in the order of the runs.
pub fn share_out(residents: Residents, runs: [Run]) -> List<Share> {
  require runs.any(run => run.length > 0 and run.area > 0)
  proved require runs.any(run => run.length > 0 and run.area > 0)
  claim result.size == runs.size

  // Nobody is lost or made up.
  claim result.sum(share => share.people()) == residents

  // Nobody lives where there's no roof.
  claim every i, run in runs {
    if run.area == 0 { result[i].people() == 0 }
  }

  claim every i, run in runs {
    result[i].cells == run.length
      and result[i].is_fair(residents * run.area, runs.sum(each => each.length * each.area))
  }

  // The largest remainders are rounded up, and ties are spaced evenly, wherever the runs divide.
  claim every i in 0..runs.size {
    result[i].takes_its_turn(runs, i, residents, runs.sum(each => each.length * each.area))
  }

  total = runs.sum(run => run.length * run.area)
  var quotas = List<Quota>(), spare: Int = residents
  spec var parts = 0  // The remainders so far, of every cell.
  prove total > 0
  for at, run in runs {
    // Each quota is its run's proportion of the residents.
    invariant every i, quota in quotas {
      quota.cells == runs[i].length
        and quota.whole == residents * runs[i].area / total
        and quota.remainder == residents * runs[i].area % total
    }

    // A remainder is less than a person.
    invariant every quota in quotas { 0 <= quota.remainder < total }

    // Everyone is in a cell's whole share, or is still spare.
    invariant spare + quotas.sum(quota => quota.cells * quota.whole) == residents
    invariant (residents - spare) * total + parts
      == residents * runs[..at].sum(each => each.length * each.area)
    invariant 0 <= parts <= count_above(quotas, 0) * total

    due = residents * run.area
    whole = Int(due / total)
    quotas.push(Quota { cells: run.length, whole, remainder: due - whole * total })
    spare -= run.length * whole
    spec parts += run.length * (due - whole * total)
  }

  prove parts == spare * total  // The remainders make up just the spare people.
  cutoff = find_cutoff(quotas, spare, total)
  shares = round_quotas(quotas, spare, cutoff)
  prove every i in 0..runs.size { shares[i].takes_its_turn(runs, i, residents, total) } by {
    cutoff_gives_turns(shares[i], runs, quotas, i, residents, total, spare, cutoff)
  }

  shares
}

fn cells_above(quotas: [Quota], level: i128) -> Int {
  claim result == count_above(quotas, level)

  quotas.sum(quota => if quota.remainder > level { quota.cells } else { 0 })
}

// Bisects the remainders. Unless cells tie for the last person, it stops after a few passes.
fn find_cutoff(quotas: [Quota], spare: Int, total: i128) -> Cutoff {
  proved require total > 0, every quota in quotas { quota.remainder < total }
  proved require 0 <= spare <= count_above(quotas, 0)
  claim result.fits(quotas, spare)

  var low: i128 = 0, high = total, winners = 0
  while winners < spare and high - low > 1 {
    invariant 0 <= low < high and winners == count_above(quotas, high)
    invariant winners <= spare <= count_above(quotas, low)

    middle = low + (high - low) / 2
    above = cells_above(quotas, middle)
    if above > spare { low = middle } else { (high, winners) = (middle, above) }
  }

  Cutoff { low, high }
}

fn round_quotas(quotas: [Quota], spare: Int, cutoff: Cutoff) -> List<Share> {
  proved require cutoff.fits(quotas, spare)
  claim result.size == quotas.size
  claim result.sum(share => share.people())
    == quotas.sum(quota => quota.cells * quota.whole) + spare
  claim every i, quota in quotas {
    result[i].cells == quota.cells and result[i].is_rounded(quota.whole, quota.remainder)
  }

  claim every i in 0..quotas.size { result[i].follows(cutoff, quotas, i, spare) }

  winners = cells_above(quotas, cutoff.high)
  tied = cells_above(quotas, cutoff.low) - winners
  var shares = List<Share>(), start = 0
  for at, quota in quotas {
    invariant start
      == count_above(quotas[..at], cutoff.low) - count_above(quotas[..at], cutoff.high)
    invariant shares.sum(share => share.people())
      == quotas[..at].sum(each => each.cells * each.whole)
        + count_above(quotas[..at], cutoff.high)
        + spaced(spare - winners, tied, start)

    Quota { cells, whole, remainder } = quota
    if remainder > cutoff.high {
      shares.push(Share { cells, whole: whole + 1 })
    } else if remainder > cutoff.low {
      shares.push(Share { cells, whole, extra: spare - winners, tied, start })
      start += cells
    } else {
      shares.push(Share { cells, whole })
    }
  }

  shares
}

// When `people` are spaced evenly along `cells` cells, this many are in the first `position`.
spec fn spaced(people: Int, cells: Int, position: Int) -> Int {
  // That's never more than half a person from `people * position / cells`, and halves go up.
  claim if cells > 0 and people >= 0 and position >= 0 {
    -cells < 2 * (result * cells - people * position) <= cells
  }

  if cells <= 0 { people } else { (people * position + cells / 2) / cells }
}

// Returns how many people live in the run's first `count` cells.
pub fn Share.in_first(self, count: Size) -> Int {
  claim result == @placed(count)

  if @extra == 0 { return @whole * count }
  @whole * count + @extra_before(@start + count) - @extra_before(@start)
}

fn Share.extra_before(self, position: Int) -> Int {
  Int((i128(@extra) * position + @tied / 2) / @tied)
}

// Returns how many people live in the cell at `position` along the run.
pub fn Share.at(self, position: Size) -> Int {
  require position < @cells
  claim result == @placed(position + 1) - @placed(position)
  claim @whole <= result <= @whole + Int(@extra > 0)

  @in_first(position + 1) - @in_first(position)
}
