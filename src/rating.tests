import ./history { YearSummary }
import ./units { TotalTenths }
import ./windows { Burst }

// It's exactly full at 50 mm an hour.
const pipe = Design {
  capacity_m3s: 2.5,
  drainage_area_ha: 36,
  runoff_fraction: 0.5,
  concentration_minutes: 60,
  return_period_years: 50,
}

// Rates the pipe at an hourly gauge that has these maxima from 2001 on.
fn rate_pipe(maxima: [TotalTenths]) -> Rated {
  years = List.filled_by(maxima.size, at => {
    burst = Burst { start: 0, size: 1, tenths: maxima[at] }
    YearSummary { year: 2001 + at, readings: 8760, bursts: [burst] }
  })

  :rated(rated) = rate(pipe, History(60, years)) else panic("it takes two years")
  rated
}

test "if every year is the same, a culvert carries every storm or none" {
  years = each(2, 3, 327)
  full = rate_pipe(List.filled(years, TotalTenths(500)))
  expect full.carries?.storm.return_period_years == years
  expect full.fails_at is none and full.overflow_years == []

  over = rate_pipe(List.filled(years, TotalTenths(501)))
  expect over.fails_at?.storm.return_period_years == 2
  expect over.carries is none and over.overflow_years.size == years
}

test "an excluded year is never an overflow year" {
  years = List.filled_by(3, at => {
    burst = Burst { start: 0, size: 1, tenths: 900 }
    YearSummary { year: 2001 + at, readings: if at == 1 { 7883 } else { 7884 }, bursts: [burst] }
  })

  expect rate(pipe, History(60, years)) is :rated(rated)
    and rated.overflow_years == [2001, 2003]
    and rated.excluded_years == [2002]
}

test "a gauge with no readings rates nothing, but a duration's reason comes first" {
  unread = History(60, [])
  expect rate(pipe, unread) is :unrated(:record_too_short)
  expect rate(Design { ..pipe, concentration_minutes: 59 }, unread) is :unrated(:gauge_too_coarse)
  expect rate(Design { ..pipe, concentration_minutes: 1441 }, unread)
    is :unrated(:longer_than_a_day)
}

test "a year's maximum is spread over the full duration, even if its run was shorter" {
  years = List.filled_by(2, at => {
    burst = Burst { start: 0, size: 1, tenths: 1000 + at }
    YearSummary { year: 2001 + at, readings: 8758, bursts: [burst, burst] }
  })

  expect rate(Design { ..pipe, concentration_minutes: 120 }, History(60, years)) is :rated(rated)
    and rated.overflow_years == [2002]
}
