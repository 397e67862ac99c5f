fn daily_year(year: Year, readings: Size, wettest_day: TotalTenths) -> YearSummary {
  YearSummary { year, readings, bursts: [Burst { start: 0, size: 1, tenths: wettest_day }] }
}

expect readings_per_year(2023, 5) == 105_120
expect readings_per_year(2000, 1440) == 366 and readings_per_year(1900, 1440) == 365

test "a year may miss exactly a tenth of its readings, and no more" {
  history = History(60, [
    YearSummary { year: 2021, readings: 8760 - 876 },
    YearSummary { year: 2022, readings: 8760 - 877 },
  ])
  expect history.usable_coverages().map(coverage => coverage.year) == [2021]
  expect history.excluded_coverages()
    == [Coverage { year: 2022, expected_readings: 8760, missing_readings: 877 }]
}

test "years with no readings at all are listed as excluded" {
  history = History(1440, [daily_year(2018, 365, 10), daily_year(2021, 365, 20)])
  expect history.excluded_coverages().map(coverage => (coverage.year, coverage.missing_readings))
    == [(2019, 365), (2020, 366)]
  expect History(1440, []).excluded_coverages() == []
}

test "a history can span every year that a reading may have" {
  history = History(1440, [daily_year(1700, 365, 10), daily_year(9999, 365, 20)])
  expect history.usable_coverages().map(coverage => coverage.year) == [1700, 9999]
  expect history.excluded_coverages().size == 9999 - 1701
}

test "an excluded year neither feeds an estimate nor lengthens the record" {
  history = History(1440, [
    daily_year(2021, 365, 100),
    daily_year(2022, 300, 9000),
    daily_year(2023, 365, 200),
  ])
  expect history.design_depth(1, 2) == 150
  expect history.design_depth(1, 3) is none
}

test "a year with no whole window of some width doesn't count for that width" {
  (short, long) = (Burst { start: 0, size: 1, tenths: 10 }, Burst { start: 0, size: 2, tenths: 15 })
  history = History(60, [
    YearSummary { year: 2021, readings: 8760, bursts: [short, long] },
    YearSummary { year: 2022, readings: 8000, bursts: [short] },
  ])
  expect history.design_depth(1, 2) == 10
  expect history.design_depth(2, 2) is none
  expect history.years_without_window(1) == [] and history.years_without_window(2) == [2022]
}

fn hourly_year(year: Year, totals: [TotalTenths]) -> YearSummary {
  bursts = List.filled_by(totals.size, at => Burst { start: 0, size: at + 1, tenths: totals[at] })
  YearSummary { year, readings: 8000, bursts }
}

test "a longer storm is lighter only if it rests on other years" {
  history = History(60, [
    hourly_year(2021, [10, 40, 40]),
    hourly_year(2022, [20, 20, 20]),
    hourly_year(2023, [90, 90]),
  ])
  expect history.design_depth(1, 2) == 20 and history.design_depth(2, 2) == 40
  expect history.design_depth(3, 2) == 30 and history.years_without_window(3) == [2023]
}
