// Rates a culvert by trying it against each storm that its gauge's record supports, whatever return
// period it was designed for.
import json { Json }
import time { Year }
import ./flow { Demand, Design, Obstacle, overflows, storm_at }
import ./history { History, Maximum }
import ./storms
import ./units { Millimeters, Minutes, ReturnPeriod, Width }

pub data Rated {
  minutes: Minutes,
  years_of_record: Size,
  carries: Demand?,
  fails_at: Demand?,
  overflow_years: List<Year>,
  excluded_years: List<Year>,
  years_without_window: List<Year>,
}

pub Rated is Json { writes_null = true }

pub type Rating = rated(Rated) | unrated(Obstacle)
pub Rating is Json

// True if this is the culvert's demand in one of the storms that the record supports.
spec fn is_supported(demand: Demand, design: Design, record: History) -> Bool {
  demand.storm.return_period_years <= flow.years_for(design, record)
    and storm_at(design, record, demand.storm.return_period_years) == demand.storm
    and demand.is_for(design)
    and demand.at_least == flow.is_under_one_reading(design, record)
}

spec fn is_as_rare(shown: Demand?, period: Int) -> Bool {
  shown is some(demand) and demand.storm.return_period_years >= period
}

spec fn is_no_rarer(shown: Demand?, period: Int) -> Bool {
  shown is some(demand) and demand.storm.return_period_years <= period
}

spec fn Rating.carries(self, period: Int) -> Bool {
  self is :rated(rated) and is_as_rare(rated.carries, period)
}

spec fn Rating.fails_by(self, period: Int) -> Bool {
  self is :rated(rated) and is_no_rarer(rated.fails_at, period)
}

pub fn rate(design: Design, record: History) -> Rating {
  spec readings = flow.readings_for(design, record)
  spec years = flow.years_for(design, record)
  spec is_quick = flow.is_under_one_reading(design, record)

  claim (result is :rated(_)) == (years >= 2 and (not is_quick or result.fails_by(years)))
  claim if result is :rated(rated) {
    rated.minutes == readings * record.interval
      and rated.years_of_record == record.maxima(readings).size
      and rated.excluded_years == record.excluded_years()
      and rated.years_without_window == record.years_without_window(readings)
  }

  claim if result is :rated(rated) and rated.carries is some(demand) {
    is_supported(demand, design, record)
      and not overflows(design, demand.storm)
      and record.counts_every_usable_year(readings)
      and not is_quick
  }

  claim if result is :rated(rated) and rated.fails_at is some(demand) {
    is_supported(demand, design, record) and overflows(design, demand.storm)
  }

  // No commoner storm than `fails_at` overflows it, and it passes no rarer one than `carries`.
  claim every tried: ReturnPeriod {
    if storm_at(design, record, tried) is some(storm) {
      if overflows(design, storm) {
        result.fails_by(tried)
      } else {
        result.carries(tried) or is_quick or not record.counts_every_usable_year(readings)
      }
    }
  }

  claim if result is :rated(rated) {
    rated.overflow_years == overflow_years(design, record.maxima(readings), rated.minutes)
  }

  width = flow.width_for(design, record) else return :unrated(:longer_than_a_day)
  rated = try_each_storm(design, record, width)
  if flow.is_quicker_than_gauge(design, record) { return rate_quick(rated) }
  if rated.years_of_record < 2 { return :unrated(:record_too_short) }
  :rated(rated)
}

// A storm that outlasts the culvert understates its flow, so it can only show that it fails.
fn rate_quick(take rated: Rated) -> Rating {
  demand = rated.fails_at else return :unrated(:gauge_too_coarse)
  :rated(Rated { ..rated, carries: none, fails_at: Demand { ..demand, at_least: true } })
}

fn try_each_storm(design: Design, record: History, width: Width) -> Rated {
  proved require flow.width_for(design, record) == width

  minutes = width * record.interval
  maxima = record.maxima(width)
  var carries: Demand? = none, fails_at: Demand? = none
  for period in 2..maxima.size + 1 {
    invariant every tried: ReturnPeriod {
      if tried < period and storm_at(design, record, tried) is some(storm) {
        if overflows(design, storm) {
          is_no_rarer(fails_at, tried)
        } else {
          is_as_rare(carries, tried)
        }
      }
    }

    invariant fails_at is none or is_no_rarer(fails_at, period)

    storm = storms.design_storm(record, minutes, period) else panic("the record has enough years")
    demand = flow.demand_of(design, storm)
    if demand.excess_m3s <= 0 { carries = demand } else if fails_at is none { fails_at = demand }
  }

  // Nothing passes on a part of the record, since the rest may have been wetter.
  years_without_window = record.years_without_window(width)
  if not years_without_window.is_empty() { carries = none }

  Rated {
    minutes,
    years_of_record: maxima.size,
    carries,
    fails_at,
    overflow_years: overflow_years(design, maxima, minutes),
    excluded_years: record.excluded_years(),
    years_without_window,
  }
}

fn overflow_years(design: Design, maxima: [Maximum], minutes: Minutes) -> List<Year> {
  claim result
    == maxima
      .filter(maximum => flow.is_too_much(design, Millimeters.units(maximum.burst.tenths), minutes))
      .map(maximum => maximum.year)

  maxima.filter(maximum => would_overflow(design, maximum, minutes)).map(maximum => maximum.year)
}

// The depth is spread over the full duration, as a storm's is, even if its run was shorter.
fn would_overflow(design: Design, maximum: Maximum, minutes: Minutes) -> Bool {
  claim result == flow.is_too_much(design, Millimeters.units(maximum.burst.tenths), minutes)

  flow.peak_flow(design, Millimeters.units(maximum.burst.tenths), minutes) > design.capacity_m3s
}

pub proof fn agrees_with_assessment(design: Design, record: History) {
  claim (flow.assess(design, record) is :adequate(_))
    == rate(design, record).carries(design.return_period_years)
  claim (flow.assess(design, record) is :undersized(_))
    == rate(design, record).fails_by(design.return_period_years)

  no_carried_storm_overflows(design, record, design.return_period_years)
}

// A designer who reads that a culvert carries a storm can count on it for every commoner one too.
pub proof fn no_carried_storm_overflows(design: Design, record: History, period: ReturnPeriod) {
  claim if rate(design, record).carries(period)
      and storm_at(design, record, period) is some(storm) {
    not overflows(design, storm)
  }

  if rate(design, record) is :rated(rated) and rated.carries is some(demand) {
    flow.rarer_overflows_too(design, record, period, demand.storm.return_period_years)
  }
}
