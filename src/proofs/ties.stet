// Why rounding by a cutoff gives each run its turn, as if the cells had been ranked one by one.
part of shares

// Whether this is the share that `round_quotas` makes from the quota at `at`.
spec fn Share.follows(self, cutoff: Cutoff, quotas: [Quota], at: Int, spare: Int) -> Bool {
  Quota { cells, whole, remainder } = quotas[at]
  @cells == cells
    and @whole == whole + Int(remainder > cutoff.high)
    and if cutoff.low < remainder <= cutoff.high {
      @extra == spare - count_above(quotas, cutoff.high)
        and @tied == cutoff.count_between(quotas)
        and @start == cutoff.count_between(quotas[..at])
    } else {
      @extra == 0
    }
}

spec fn Cutoff.count_between(self, quotas: [Quota]) -> Int {
  count_above(quotas, @low) - count_above(quotas, @high)
}

spec fn are_quotas_of(quotas: [Quota], runs: [Run], residents: Int, total: Int) -> Bool {
  total > 0 and quotas.size == runs.size and every i, quota in quotas {
    quota.cells == runs[i].length
      and quota.whole == residents * runs[i].area / total
      and quota.remainder == residents * runs[i].area % total
  }
}

proof fn counts_match(quotas: [Quota], runs: [Run], residents: Int, total: Int, level: Int) {
  require are_quotas_of(quotas, runs, residents, total)
  claim losing_over(runs, residents, total, level) == count_above(quotas, level)
  claim losing_just(runs, residents, total, level)
    == count_above(quotas, level - 1) - count_above(quotas, level)
  claim runs.sum(run => run.length * (residents * run.area / total))
    == quotas.sum(quota => quota.cells * quota.whole)
}

proof fn fewer_are_higher(quotas: [Quota], low: Int, high: Int) {
  claim if low <= high { count_above(quotas, high) <= count_above(quotas, low) }
}

proof fn all_or_none(share: Share, whole: Int, left: Int, tied: Int, start: Int) {
  require share.extra == 0, share.cells <= tied, start >= 0
  require (share.whole == whole and left <= 0) or (share.whole == whole + 1 and left >= tied)
  claim share.is_spaced(whole, left, tied, start)
}

proof fn cutoff_gives_turns(
  share: Share,
  runs: [Run],
  quotas: [Quota],
  at: Int,
  residents: Int,
  total: Int,
  spare: Int,
  cutoff: Cutoff,
) {
  require are_quotas_of(quotas, runs, residents, total), 0 <= at < runs.size
  require spare == residents - quotas.sum(quota => quota.cells * quota.whole)
  require cutoff.fits(quotas, spare), share.follows(cutoff, quotas, at, spare)
  claim share.takes_its_turn(runs, at, residents, total)

  spec level = quotas[at].remainder
  spec left = spare - losing_over(runs, residents, total, level)
  spec tied = losing_just(runs, residents, total, level)
  spec start = losing_just(runs[..at], residents, total, level)
  counts_match(quotas, runs, residents, total, level)
  counts_match(quotas[..at], runs[..at], residents, total, level)
  fewer_are_higher(quotas, cutoff.high, level - 1)
  fewer_are_higher(quotas, level, cutoff.low)
  fewer_are_higher(quotas, level, cutoff.high)
  if share.extra == 0 { all_or_none(share, quotas[at].whole, left, tied, start) }
}
