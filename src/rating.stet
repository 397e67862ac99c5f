// Rates a culvert by trying it against each storm that its gauge's record supports, whatever return
// period it was designed for.
import json { Json }
import time { Year }
import ./flow { Demand, Design, Obstacle }
import ./history { History }
import ./storms
import ./units { Millimeters, Minutes }

pub data Rated {
  minutes: Minutes,
  years_of_record: Size,
  carries: Demand?,
  fails_at: Demand?,
  overflow_years: List<Year>,
  excluded_years: List<Year>,
  years_without_window: List<Year>,
}

pub Rated is Json { writes_null = true }

pub type Rating = rated(Rated) | unrated(Obstacle)
pub Rating is Json

pub fn rate(design: Design, record: History) -> Rating {
  if flow.duration_obstacle(design, record) is some(obstacle) { return :unrated(obstacle) }
  width = flow.width_for(design, record)
  minutes = width * record.interval
  maxima = record.maxima(width)
  if maxima.size < 2 { return :unrated(:record_too_short) }

  var carries: Demand? = none, fails_at: Demand? = none
  for period in 2..maxima.size + 1 {
    storm = storms.design_storm(record, minutes, period) else panic("the record has enough years")
    demand = flow.demand_of(design, storm)
    if demand.excess_m3s <= 0 { carries = demand } else if fails_at is none { fails_at = demand }
  }

  // Nothing passes on a part of the record, since the rest may have been wetter.
  years_without_window = record.years_without_window(width)
  if not years_without_window.is_empty() { carries = none }

  overflowing = maxima.filter(maximum => {
    flow.peak_flow(design, Millimeters.units(maximum.burst.tenths), minutes) > design.capacity_m3s
  })

  :rated(Rated {
    minutes,
    years_of_record: maxima.size,
    carries,
    fails_at,
    overflow_years: overflowing.map(maximum => maximum.year),
    excluded_years: record.excluded_years().map(coverage => coverage.year),
    years_without_window,
  })
}
