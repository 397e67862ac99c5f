// Estimates how often an amount of rain recurs, by ranking a gauge's yearly maxima. Of n years, the
// one at rank m recurs every (n + 1) / m years, which is Weibull's plotting position.
import ./units { ReturnPeriod, TotalTenths }

pub type Years = Decimal(2)

// The wettest year has rank 1.
pub fn return_period_at(rank: Size, years: Size) -> Years {
  require 1 <= rank <= years

  Years.from_ratio(years + 1, rank, :half_even) else panic("a record has under 10,000 years")
}

// Returns the depth that recurs every `period` years, or none if the record is too short to tell.
// A depth between two ranks lies on the straight line between them, and is rounded up.
pub fn estimate(maxima: [TotalTenths], period: ReturnPeriod) -> TotalTenths? {
  claim (result is none) == (period > maxima.size)

  // Nothing is extrapolated: the gauge has seen a year with at least that much, and one with at
  // most that much.
  claim if result is some(depth) {
    maxima.any(seen => seen >= depth) and maxima.any(seen => seen <= depth)
  }

  if period > maxima.size { return none }

  ranked = maxima.sorted_by(depth => -depth)
  depth_at(ranked, period)
}

spec fn is_wettest_first(ranked: [TotalTenths]) -> Bool {
  every i in 0..ranked.size {
    every j in i..ranked.size { ranked[i] >= ranked[j] }
  }
}

// Returns the depth at rank (n + 1) / period.
fn depth_at(ranked: [TotalTenths], period: ReturnPeriod) -> TotalTenths {
  proved require period <= ranked.size and is_wettest_first(ranked)
  claim ranked[(ranked.size + 1) / period] <= result <= ranked[(ranked.size + 1) / period - 1]

  (rank, remainder) = ((ranked.size + 1) / period, (ranked.size + 1) % period)
  (wetter, drier) = (ranked[rank - 1], ranked[rank])
  wetter - (wetter - drier) * remainder / period
}

// Designing for a rarer storm never gives less rain.
pub proof fn rarer_is_no_lighter(maxima: [TotalTenths], common: ReturnPeriod, rare: ReturnPeriod) {
  require common <= rare
  claim if estimate(maxima, rare) is some(rare_depth) {
    estimate(maxima, common) is some(common_depth) and common_depth <= rare_depth
  }
}
