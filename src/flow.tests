import ./history { YearSummary }
import ./units { Interval, TotalTenths }
import ./windows { Burst }

// Two complete years, whose heaviest bursts of one reading, two readings and so on are the same.
fn two_years(interval: Interval, totals: [TotalTenths]) -> History {
  bursts = List.filled_by(totals.size, at => Burst { start: 0, size: at + 1, tenths: totals[at] })
  readings = 365 * 1440 / interval
  History(interval, List.filled_by(2, i => YearSummary { year: 2021 + i, readings, bursts }))
}

// At 36 mm an hour, Q = 0.5 × 36 × 20 / 360 = 1 m³/s.
const pipe = Design {
  capacity_m3s: 1,
  drainage_area_ha: 20,
  runoff_fraction: 0.5,
  concentration_minutes: 60,
  return_period_years: 2,
}

fn verdict(design: Design) -> Text {
  match assess(design, two_years(60, [360, 400])) {
    :adequate(demand) => "adequate {demand.flow_m3s} {demand.percent_of_capacity}%"
    :undersized(demand) => "undersized {demand.flow_m3s} {demand.percent_of_capacity}%"
    :unassessed(obstacle) => "{obstacle.name}"
  }
}

test "a culvert that's exactly full is adequate, and the least excess makes it undersized" {
  expect verdict(pipe) == "adequate 1.000 100%"
  expect verdict(Design { ..pipe, drainage_area_ha: 20.01 }) == "undersized 1.001 101%"
  expect verdict(Design { ..pipe, capacity_m3s: 0.4 }) == "undersized 1.000 250%"
  expect verdict(Design { ..pipe, runoff_fraction: 0 }) == "adequate 0.000 0%"
}

test "the storm lasts for the whole readings in the time of concentration" {
  expect verdict(Design { ..pipe, concentration_minutes: 119 }) == "adequate 1.000 100%"
  expect verdict(Design { ..pipe, concentration_minutes: 120 }) == "adequate 0.556 56%"
}

test "a culvert that can't be assessed says why" {
  expect verdict(Design { ..pipe, concentration_minutes: 59 }) == "gauge_too_coarse"
  expect verdict(Design { ..pipe, concentration_minutes: 1441 }) == "longer_than_a_day"
  expect verdict(Design { ..pipe, return_period_years: 3 }) == "record_too_short"
}

test "it takes two years to know that a culvert fails" {
  period = each(3, Int.max_value())
  small = Design { ..pipe, capacity_m3s: 0.999, return_period_years: period }
  record = two_years(60, [360])
  expect assess(small, record) is :undersized(demand)
    and demand.storm.return_period_years == 2
    and demand.at_least
  expect assess(small, History(60, record.years[..each(0, 1)])) is :unassessed(:record_too_short)
}

test "it takes two usable years to know that a quick culvert fails" {
  period = each(2, 3, Int.max_value())
  quick = Design {
    ..pipe,
    capacity_m3s: 0.999,
    concentration_minutes: 1,
    return_period_years: period,
  }

  record = two_years(60, [360])
  expect assess(quick, record) is :undersized(demand)
    and demand.storm.return_period_years == 2
    and demand.at_least
  expect assess(quick, History(60, record.years[..each(0, 1)])) is :unassessed(:gauge_too_coarse)

  excluded = YearSummary { ..record.years[1], readings: 7883 }
  expect assess(quick, History(60, [record.years[0], excluded])) is :unassessed(:gauge_too_coarse)
}

test "a year with no whole window stops a culvert from passing just if it's usable" {
  whole = two_years(60, [360, 400]).years
  year = each(1700, 2020, 2023, 9999)
  fewest_usable = (9 * history.readings_per_year(year, 60)).ceil_div(10)
  readings = each(fewest_usable - 1, fewest_usable)
  broken = YearSummary { year, readings, bursts: whole[0].bursts[..1] }
  record = History(60, (whole + [broken]).sorted_by(summary => summary.year))

  expect assess(pipe, record) is :adequate(_)
  slower = assess(Design { ..pipe, concentration_minutes: 120 }, record)
  if readings == fewest_usable {
    expect slower is :unassessed(:gaps_too_frequent)
  } else {
    expect slower is :adequate(_)
  }
}

test "the largest storm on the largest area doesn't overflow the arithmetic" {
  record = two_years(1, List.filled_by(1440, i => TotalTenths(20_000 * (i + 1))))
  design = Design {
    ..pipe,
    capacity_m3s: 0.001,
    drainage_area_ha: 1_000_000,
    runoff_fraction: 1,
    concentration_minutes: each(1, 1440),
  }

  expect assess(design, record) is :undersized(demand) and demand.flow_m3s == 333_333_333.334
}
