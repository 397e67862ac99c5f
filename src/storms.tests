import ./history { YearSummary }
import ./windows { Burst }

test "a table has only the durations that a gauge can measure" {
  expect rainfall_table(History(20, [])).rows.map(row => row.minutes)
    == [20, 60, 120, 180, 360, 720, 1440]
  expect rainfall_table(History(1440, [])).rows.map(row => row.minutes) == [1440]
}

test "a table lists the periods that it refuses" {
  years = List.filled_by(5, i => {
    YearSummary {
      year: 2000 + i,
      readings: 730,
      bursts: [Burst { start: 0, size: 1, tenths: 100 * (i + 1) }],
    }
  })

  [half_day, day] = rainfall_table(History(720, years)).rows else panic("it has two rows")

  expect half_day.storms.map(storm => "{storm.depth_mm} {storm.intensity_mm_per_hour}")
    == ["30.0 2.5", "48.0 4.0"]
  expect half_day.refused_return_periods == [10, 25, 50, 100]
  expect day.storms == [] and day.years_of_record == 0 and day.years_without_window.size == 5
}
