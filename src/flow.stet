// Compares a culvert's capacity with its design flow, by the rational method: the flow is the
// runoff fraction of the rain that falls on the drainage area, in a storm that lasts as long as
// water takes to reach the culvert.
import json { Json }
import sql { Row }
import ./history { History }
import ./storms { Storm }
import ./units { ReturnPeriod, minutes_per_day }

// In cubic meters a second, so its `units` are liters a second.
pub type Flow = Decimal(3)

// These upper limits are far beyond any culvert's, and keep the arithmetic within an Int.
pub type Capacity = Flow where 0 < it <= 1_000_000
pub type Hectares = Decimal(2) where 0 < it <= 1_000_000
pub type Fraction = Decimal(3) where 0 <= it <= 1
pub type TravelMinutes = Int where it >= 1

pub data Design is Json, Row {
  capacity_m3s: Capacity,
  drainage_area_ha: Hectares,
  runoff_fraction: Fraction,
  concentration_minutes: TravelMinutes,
  return_period_years: ReturnPeriod,
}

// A tenth of a millimeter on a hundredth of a hectare is 10 liters, and a thousandth of that is a
// centiliter.
spec fn runoff_centiliters(design: Design, storm: Storm) -> Int {
  storm.depth_mm.units * design.drainage_area_ha.units * design.runoff_fraction.units
}

spec fn carried_centiliters(liters_per_second: Int, storm: Storm) -> Int {
  liters_per_second * 100 * storm.minutes * 60
}

// True if more water runs off during the storm than the culvert can carry in that time.
pub spec fn overflows(design: Design, storm: Storm) -> Bool {
  runoff_centiliters(design, storm) > carried_centiliters(design.capacity_m3s.units, storm)
}

// Q = C i A / 360, rounded up to a liter a second.
fn peak_flow(design: Design, storm: Storm) -> Flow {
  claim carried_centiliters(result.units - 1, storm) < runoff_centiliters(design, storm)
  claim runoff_centiliters(design, storm) <= carried_centiliters(result.units, storm)

  product = design.runoff_fraction.units * storm.depth_mm.units * design.drainage_area_ha.units
  Flow.units(product.ceil_div(6000 * storm.minutes))
}

// The excess is negative if there's capacity to spare.
pub data Demand { storm: Storm, flow_m3s: Flow, excess_m3s: Flow, percent_of_capacity: Int }

pub type Obstacle = gauge_too_coarse | longer_than_a_day | record_too_short | gaps_too_frequent

pub type Assessment = adequate(Demand) | undersized(Demand) | unassessed(Obstacle)
pub Assessment is Json

// The storm that a culvert has to carry, if its gauge can give one.
spec fn storm_for(design: Design, record: History) -> Storm? {
  if not (record.interval <= design.concentration_minutes <= 24 * 60) { return none }

  width = design.concentration_minutes / record.interval
  storms.design_storm(record, width * record.interval, design.return_period_years)
}

spec fn rests_on_every_usable_year(storm: Storm, record: History) -> Bool {
  record.counts_every_usable_year(storm.minutes / record.interval)
}

pub fn assess(design: Design, record: History) -> Assessment {
  // Rounding never passes a culvert that overflows, or fails one that doesn't.
  claim if result is :adequate(demand) { not overflows(design, demand.storm) }
  claim if result is :undersized(demand) { overflows(design, demand.storm) }

  // A culvert never passes on a part of the record, since the rest may have been wetter.
  claim if result is :adequate(demand) { rests_on_every_usable_year(demand.storm, record) }

  // One that overflows is undersized, whichever years its storm rests on.
  claim if storm_for(design, record) is some(storm) and overflows(design, storm) {
    result is :undersized(_)
  }

  claim if result is :adequate(demand) | :undersized(demand) {
    design.concentration_minutes - record.interval < demand.storm.minutes
      and demand.storm.minutes <= design.concentration_minutes
      and demand.storm.minutes % record.interval == 0
      and storms.design_storm(record, demand.storm.minutes, design.return_period_years)
        == demand.storm
      and demand.flow_m3s == peak_flow(design, demand.storm)
      and demand.excess_m3s.units == demand.flow_m3s.units - design.capacity_m3s.units
  }

  // Gaps only stop a culvert from passing if they leave out a usable year.
  claim if result is :unassessed(:gaps_too_frequent) {
    storm_for(design, record) is some(storm) and not rests_on_every_usable_year(storm, record)
  }

  claim (result is :adequate(_) | :undersized(_) | :unassessed(:gaps_too_frequent))
    == (record.interval <= design.concentration_minutes <= 24 * 60
      and design.return_period_years
        <= record.maxima(design.concentration_minutes / record.interval).size)

  // A longer window than the culvert's own would spread a burst out, and understate the flow. So
  // the time is rounded down to whole readings, and never up.
  if design.concentration_minutes < record.interval { return :unassessed(:gauge_too_coarse) }
  if design.concentration_minutes > minutes_per_day { return :unassessed(:longer_than_a_day) }
  width = design.concentration_minutes / record.interval

  storm = storms.design_storm(record, width * record.interval, design.return_period_years)
    else return :unassessed(:record_too_short)
  flow_m3s = peak_flow(design, storm)
  demand = Demand {
    storm,
    flow_m3s,
    excess_m3s: flow_m3s - design.capacity_m3s,
    percent_of_capacity: (flow_m3s.units * 100).ceil_div(design.capacity_m3s.units),
  }

  if flow_m3s > design.capacity_m3s { return :undersized(demand) }
  if not record.years_without_window(width).is_empty() { return :unassessed(:gaps_too_frequent) }
  :adequate(demand)
}
