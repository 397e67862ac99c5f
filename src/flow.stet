// Compares a culvert's capacity with its design flow, by the rational method: the flow is the
// runoff fraction of the rain that falls on the drainage area, in a storm that lasts as long as
// water takes to reach the culvert.
import json { Json }
import sql { Row }
import ./frequency
import ./history { History }
import ./storms { Storm }
import ./units { Millimeters, Minutes, ReturnPeriod, Width, minutes_per_day }

// In cubic meters a second, so its `units` are liters a second.
pub type Flow = Decimal(3)

// These upper limits are far beyond any culvert's, and keep the arithmetic within an Int.
pub type Capacity = Flow where 0 < it <= 1_000_000
pub type Hectares = Decimal(2) where 0 < it <= 1_000_000
pub type Fraction = Decimal(3) where 0 <= it <= 1
pub type TravelMinutes = Int where it >= 1

pub data Design is Json, Row {
  capacity_m3s: Capacity,
  drainage_area_ha: Hectares,
  runoff_fraction: Fraction,
  concentration_minutes: TravelMinutes,
  return_period_years: ReturnPeriod,
}

// A tenth of a millimeter on a hundredth of a hectare is 10 liters, and a thousandth of that is a
// centiliter.
spec fn runoff_centiliters(design: Design, depth_mm: Millimeters) -> Int {
  depth_mm.units * design.drainage_area_ha.units * design.runoff_fraction.units
}

spec fn carried_centiliters(liters_per_second: Int, minutes: Int) -> Int {
  liters_per_second * 100 * minutes * 60
}

// True if more of this rain runs off than the culvert can carry in this time.
pub spec fn is_too_much(design: Design, depth_mm: Millimeters, minutes: Int) -> Bool {
  runoff_centiliters(design, depth_mm) > carried_centiliters(design.capacity_m3s.units, minutes)
}

pub spec fn overflows(design: Design, storm: Storm) -> Bool {
  is_too_much(design, storm.depth_mm, storm.minutes)
}

// Q = C i A / 360, rounded up to a liter a second.
pub fn peak_flow(design: Design, depth_mm: Millimeters, minutes: Minutes) -> Flow {
  claim carried_centiliters(result.units - 1, minutes) < runoff_centiliters(design, depth_mm)
  claim runoff_centiliters(design, depth_mm) <= carried_centiliters(result.units, minutes)

  product = design.runoff_fraction.units * depth_mm.units * design.drainage_area_ha.units
  Flow.units(product.ceil_div(6000 * minutes))
}

pub data Demand {
  storm: Storm,
  flow_m3s: Flow,
  excess_m3s: Flow,  // This is negative if there's capacity to spare.
  percent_of_capacity: Int,
  at_least: Bool = false,  // This is true if the storm stands in for a rarer or shorter one.
}

// Writing `"at_least": false` would put older builds' reports out of date.
pub Demand is Json { omits_defaults = true }

// True if the demand's flow and excess are those of its storm at this culvert.
pub spec fn Demand.is_for(self, design: Design) -> Bool {
  @flow_m3s == peak_flow(design, @storm.depth_mm, @storm.minutes)
    and @excess_m3s.units == @flow_m3s.units - design.capacity_m3s.units
}

pub fn demand_of(design: Design, storm: Storm) -> Demand {
  claim result.storm == storm and result.is_for(design) and not result.at_least
  claim (result.excess_m3s > 0) == overflows(design, storm)

  flow_m3s = peak_flow(design, storm.depth_mm, storm.minutes)
  Demand {
    storm,
    flow_m3s,
    excess_m3s: flow_m3s - design.capacity_m3s,
    percent_of_capacity: (flow_m3s.units * 100).ceil_div(design.capacity_m3s.units),
  }
}

pub type Obstacle = gauge_too_coarse | longer_than_a_day | record_too_short | gaps_too_frequent

pub fn is_quicker_than_gauge(design: Design, record: History) -> Bool {
  design.concentration_minutes < record.interval
}

// A longer window than the culvert's own spreads a burst out, and understates the flow. So the time
// is rounded down to whole readings, unless it's under one. Returns none if it's over a day.
pub fn width_for(design: Design, record: History) -> Width? {
  if design.concentration_minutes > minutes_per_day { return none }
  max(design.concentration_minutes / record.interval, 1)
}

pub type Assessment = adequate(Demand) | undersized(Demand) | unassessed(Obstacle)
pub Assessment is Json

pub spec fn is_under_one_reading(design: Design, record: History) -> Bool {
  design.concentration_minutes < record.interval
}

// The culvert's duration, in readings.
pub spec fn readings_for(design: Design, record: History) -> Int {
  if is_under_one_reading(design, record) { return 1 }

  design.concentration_minutes / record.interval
}

// The storm of this period that lasts for the culvert's duration, if its gauge can give one.
pub spec fn storm_at(design: Design, record: History, period: ReturnPeriod) -> Storm? {
  if design.concentration_minutes > 24 * 60 { return none }

  storms.design_storm(record, readings_for(design, record) * record.interval, period)
}

// The storm that a culvert has to carry, though that isn't enough if it's under one reading.
spec fn storm_for(design: Design, record: History) -> Storm? {
  storm_at(design, record, design.return_period_years)
}

pub spec fn years_for(design: Design, record: History) -> Int {
  if design.concentration_minutes > 24 * 60 { return 0 }

  record.maxima(readings_for(design, record)).size
}

pub proof fn rarer_overflows_too(
  design: Design,
  record: History,
  common: ReturnPeriod,
  rare: ReturnPeriod,
) {
  claim if common <= rare
      and storm_at(design, record, common) is some(commoner)
      and storm_at(design, record, rare) is some(rarer) {
    overflows(design, rarer) or not overflows(design, commoner)
  }

  if common <= rare and years_for(design, record) > 0 {
    maxima = record.maxima(readings_for(design, record))
    frequency.rarer_is_no_lighter(maxima.map(maximum => maximum.burst.tenths), common, rare)
  }
}

spec fn rests_on_every_usable_year(storm: Storm, record: History) -> Bool {
  record.counts_every_usable_year(storm.minutes / record.interval)
}

// True if this is the culvert's demand in the nearest storm to its own that the gauge can give.
spec fn Demand.is_for_nearest_storm(self, design: Design, record: History) -> Bool {
  design.concentration_minutes - record.interval < @storm.minutes
    and @storm.minutes <= max(design.concentration_minutes, record.interval)
    and @storm.minutes % record.interval == 0
    and @storm.return_period_years == min(design.return_period_years, years_for(design, record))
    and storm_at(design, record, @storm.return_period_years) == @storm
    and @is_for(design)
}

pub fn assess(design: Design, record: History) -> Assessment {
  spec years = years_for(design, record)
  spec is_quick = is_under_one_reading(design, record)
  spec has_own_storm = not is_quick and design.return_period_years <= years

  // It passes only on its own storm, and never on a part of the record, since the rest may have
  // been wetter.
  claim if result is :adequate(demand) {
    has_own_storm
      and demand.is_for_nearest_storm(design, record)
      and storm_for(design, record) == demand.storm
      and rests_on_every_usable_year(demand.storm, record)
      and not overflows(design, demand.storm)
      and not demand.at_least
  }

  // It fails only in a storm that overflows it, which is marked just if that isn't its own.
  claim if result is :undersized(demand) {
    demand.is_for_nearest_storm(design, record)
      and overflows(design, demand.storm)
      and demand.at_least == (not has_own_storm)
  }

  // If the gauge gives its own storm, only a usable year that's left out can stop a verdict.
  claim if result is :unassessed(obstacle) {
    if has_own_storm {
      obstacle is :gaps_too_frequent
        and storm_for(design, record) is some(storm)
        and not rests_on_every_usable_year(storm, record)
    } else if is_quick {
      obstacle is :gauge_too_coarse
    } else {
      obstacle is :longer_than_a_day | :record_too_short
    }
  }

  // Nothing hides a culvert that fails in a storm that it's meant to carry: not a short record, a
  // coarse gauge or gaps.
  claim every period: ReturnPeriod {
    if period <= design.return_period_years and storm_at(design, record, period) is some(storm) {
      result is :undersized(_) or not overflows(design, storm)
    }
  } by {
    if years >= 2 {
      rarer_overflows_too(design, record, period, min(design.return_period_years, years))
    }
  }

  width = width_for(design, record) else return :unassessed(:longer_than_a_day)
  minutes = width * record.interval
  if is_quicker_than_gauge(design, record) {
    return assess_by_stand_in(design, record, minutes, :gauge_too_coarse)
  }

  storm = storms.design_storm(record, minutes, design.return_period_years)
    else return assess_by_stand_in(design, record, minutes, :record_too_short)
  demand = demand_of(design, storm)
  if demand.excess_m3s > 0 { return :undersized(demand) }
  if not record.years_without_window(width).is_empty() { return :unassessed(:gaps_too_frequent) }
  :adequate(demand)
}

// The culvert's own storm is too rare or too short to estimate, but it's taken to be at least as
// intense as a commoner or a longer one. So that one can fail the culvert, and can never pass it.
fn assess_by_stand_in(
  design: Design,
  record: History,
  minutes: Minutes,
  obstacle: Obstacle,
) -> Assessment {
  storm = storms.rarest_storm(record, minutes, design.return_period_years)
    else return :unassessed(obstacle)
  demand = demand_of(design, storm)
  if demand.excess_m3s <= 0 { return :unassessed(obstacle) }
  :undersized(Demand { ..demand, at_least: true })
}
