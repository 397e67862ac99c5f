// Estimates how often an amount of rain recurs, by ranking a gauge's yearly maxima. Of n years, the
// one at rank m recurs every (n + 1) / m years, which is Weibull's plotting position.
import ./units { ReturnPeriod, TotalTenths }

// A ranked year's return period. Unlike a storm's, it needn't be a whole number of years.
pub type ObservedPeriod = Decimal(2)

// The wettest year has rank 1.
pub fn return_period_at(rank: Size, years: Size) -> ObservedPeriod {
  require 1 <= rank <= years

  ObservedPeriod.from_ratio(years + 1, rank, :half_even)
    else panic("a record has under 10,000 years")
}

// True if the year at this rank had this depth, in whichever order equal years are ranked.
pub spec fn is_at_rank(maxima: [TotalTenths], rank: Int, depth: Int) -> Bool {
  maxima.count(seen => seen > depth) < rank <= maxima.count(seen => seen >= depth)
}

// True if `depth` is `part / whole` of the way from `wetter` to `drier`, rounded up.
pub spec fn is_on_line(depth: Int, wetter: Int, drier: Int, part: Int, whole: Int) -> Bool {
  (depth - 1) * whole < wetter * (whole - part) + drier * part <= depth * whole
}

// True if `depth` is what README.md's method reads at rank (n + 1) / period.
pub spec fn recurs_every(maxima: [TotalTenths], period: ReturnPeriod, depth: Int) -> Bool {
  (rank, part) = ((maxima.size + 1) / period, (maxima.size + 1) % period)
  any wetter in maxima {
    any drier in maxima {
      is_at_rank(maxima, rank, wetter)
        and is_at_rank(maxima, rank + 1, drier)
        and is_on_line(depth, wetter, drier, part, period)
    }
  }
}

// Returns the depth that recurs every `period` years, or none if the record is too short to tell.
// A depth between two ranks lies on the straight line between them, and is rounded up.
pub fn estimate(maxima: [TotalTenths], period: ReturnPeriod) -> TotalTenths? {
  claim (result is none) == (period > maxima.size)
  claim if result is some(depth) { recurs_every(maxima, period, depth) }

  // Nobody designs for too little: the storm wasn't exceeded more often than its period says.
  claim if result is some(depth) {
    maxima.count(seen => seen > depth) * period <= maxima.size + 1
  }

  // Nothing is extrapolated: the gauge has seen a year with at least that much, and one with at
  // most that much.
  claim if result is some(depth) {
    maxima.any(seen => seen >= depth) and maxima.any(seen => seen <= depth)
  }

  if period > maxima.size { return none }

  ranked = wettest_first(maxima)
  proof position_gives_rank(ranked, (ranked.size + 1) / period - 1)
  proof position_gives_rank(ranked, (ranked.size + 1) / period)
  depth_at(ranked, period)
}

fn wettest_first(maxima: [TotalTenths]) -> List<TotalTenths> {
  claim is_permutation(result, maxima) and is_wettest_first(result)

  maxima.sorted_by(depth => -depth)
}

spec fn is_wettest_first(ranked: [TotalTenths]) -> Bool {
  every i in 0..ranked.size {
    every j in i..ranked.size { ranked[i] >= ranked[j] }
  }
}

// Returns the depth at rank (n + 1) / period.
fn depth_at(ranked: [TotalTenths], period: ReturnPeriod) -> TotalTenths {
  proved require period <= ranked.size and is_wettest_first(ranked)
  spec whole_rank = (ranked.size + 1) / period
  spec part = (ranked.size + 1) % period
  claim ranked[whole_rank] <= result <= ranked[whole_rank - 1]
  claim is_on_line(result, ranked[whole_rank - 1], ranked[whole_rank], part, period)

  (rank, remainder) = ((ranked.size + 1) / period, (ranked.size + 1) % period)
  (wetter, drier) = (ranked[rank - 1], ranked[rank])
  wetter - (wetter - drier) * remainder / period
}

// Designing for a rarer storm never gives less rain.
pub proof fn rarer_is_no_lighter(maxima: [TotalTenths], common: ReturnPeriod, rare: ReturnPeriod) {
  require common <= rare
  claim if estimate(maxima, rare) is some(rare_depth) {
    estimate(maxima, common) is some(common_depth) and common_depth <= rare_depth
  }
}

// True if both have the same years, and none has more rain in `drier`.
pub spec fn is_no_wetter(drier: [TotalTenths], wetter: [TotalTenths]) -> Bool {
  drier.size == wetter.size and every at in 0..drier.size { drier[at] <= wetter[at] }
}

// If each year has at least as much rain, so has the estimate, however the years' ranks change.
pub proof fn wetter_is_no_lighter(
  drier: [TotalTenths],
  wetter: [TotalTenths],
  period: ReturnPeriod,
) {
  require is_no_wetter(drier, wetter)
  claim if estimate(wetter, period) is some(wetter_depth) {
    estimate(drier, period) is some(drier_depth) and drier_depth <= wetter_depth
  }

  if period <= drier.size {
    (low, high) = (wettest_first(drier), wettest_first(wetter))
    (rank, remainder) = ((drier.size + 1) / period, (drier.size + 1) % period)
    rank_is_no_lighter(drier, wetter, rank - 1)
    rank_is_no_lighter(drier, wetter, rank)
    line_is_no_lower((low[rank - 1], low[rank]), (high[rank - 1], high[rank]), remainder, period)
  }
}

// Each pair has the depths at two neighboring ranks.
proof fn line_is_no_lower(low: (Int, Int), high: (Int, Int), remainder: Int, period: Int) {
  require 0 <= remainder < period and low.1 <= low.0 <= high.0 and low.1 <= high.1 <= high.0
  claim low.0 - (low.0 - low.1) * remainder / period
    <= high.0 - (high.0 - high.1) * remainder / period
}

proof fn rank_is_no_lighter(drier: [TotalTenths], wetter: [TotalTenths], at: Int) {
  require is_no_wetter(drier, wetter) and 0 <= at < drier.size
  claim wettest_first(drier)[at] <= wettest_first(wetter)[at]

  depth = wettest_first(drier)[at]
  more_years_reach(drier, wetter, depth)
  rank_reaches(wettest_first(wetter), at, depth)
}

proof fn more_years_reach(drier: [TotalTenths], wetter: [TotalTenths], depth: Int) {
  require is_no_wetter(drier, wetter)
  claim drier.count(seen => seen >= depth) <= wetter.count(seen => seen >= depth)

  if drier.size > 0 { more_years_reach(drier[1..], wetter[1..], depth) }
}

proof fn position_gives_rank(ranked: [TotalTenths], at: Int) {
  require is_wettest_first(ranked) and 0 <= at < ranked.size
  claim is_at_rank(ranked, at + 1, ranked[at])
}

proof fn rank_reaches(ranked: [TotalTenths], at: Int, depth: Int) {
  require is_wettest_first(ranked) and 0 <= at < ranked.size
  claim (ranked[at] >= depth) == (ranked.count(seen => seen >= depth) > at)

  if at > 0 { rank_reaches(ranked[1..], at - 1, depth) }
}
