// Design storms, one at a time or as a gauge's rainfall table.
import json { Json }
import time { Year }
import ./history { History }
import ./units { Millimeters, Minutes, ReturnPeriod }

const table_minutes: List<Minutes> = [5, 10, 15, 30, 60, 120, 180, 360, 720, 1440]
const table_periods: List<ReturnPeriod> = [2, 5, 10, 25, 50, 100]

pub data Storm is Json {
  minutes: Minutes,
  return_period_years: ReturnPeriod,
  depth_mm: Millimeters,
  intensity_mm_per_hour: Millimeters,  // This is rounded, so flows are worked out from the depth.
}

// Returns none if the storm is rarer than the record can support.
pub fn design_storm(record: History, minutes: Minutes, period: ReturnPeriod) -> Storm? {
  require minutes % record.interval == 0

  claim (result is none) == (period > record.maxima(minutes / record.interval).size)
  claim if result is some(storm) {
    storm.minutes == minutes
      and storm.return_period_years == period
      and record.design_depth(minutes / record.interval, period) is some(tenths)
      and storm.depth_mm.units == tenths
  }

  depth_mm = Millimeters.units(try record.design_depth(minutes / record.interval, period))
  Storm {
    minutes,
    return_period_years: period,
    depth_mm,
    intensity_mm_per_hour: (depth_mm * 60).div(minutes, :half_even),
  }
}

// Returns the rarest storm up to this period that the record supports, or none if it's too short
// for any.
pub fn rarest_storm(record: History, minutes: Minutes, up_to: ReturnPeriod) -> Storm? {
  require minutes % record.interval == 0

  years = record.maxima(minutes / record.interval).size
  design_storm(record, minutes, try ReturnPeriod.of(min(up_to, years)))
}

pub data TableRow {
  minutes: Minutes,
  years_of_record: Size,
  years_without_window: List<Year>,
  storms: List<Storm> = [],
  refused_return_periods: List<ReturnPeriod> = [],
}

pub data RainfallTable is Json { excluded_years: List<Year>, rows: List<TableRow> }

// True if the row has the storm of each usual period that the record supports, and refuses the
// rest.
pub spec fn TableRow.is_drawn_from(self, record: History) -> Bool {
  if @minutes % record.interval != 0 { return false }

  width = @minutes / record.interval
  @years_of_record == record.maxima(width).size
    and @years_without_window == record.years_without_window(width)
    and @refused_return_periods == table_periods.filter(period => period > @years_of_record)
    and @storms.map(storm => storm.return_period_years)
      == table_periods.filter(period => period <= @years_of_record)
    and every storm in @storms {
      design_storm(record, @minutes, storm.return_period_years) == storm
    }
}

// Has a row for the gauge's own interval, and for each usual duration that's a multiple of it.
pub fn rainfall_table(record: History) -> RainfallTable {
  claim every row in result.rows { row.is_drawn_from(record) }
  claim result.excluded_years == record.excluded_years()

  var rows: List<TableRow> = [table_row(record, record.interval)]
  for minutes in table_minutes {
    if minutes > record.interval and minutes % record.interval == 0 {
      rows.push(table_row(record, minutes))
    }
  }

  RainfallTable { excluded_years: record.excluded_years(), rows }
}

fn table_row(record: History, minutes: Minutes) -> TableRow {
  require minutes % record.interval == 0

  claim result.minutes == minutes and result.is_drawn_from(record)

  width = minutes / record.interval
  var row = TableRow {
    minutes,
    years_of_record: record.maxima(width).size,
    years_without_window: record.years_without_window(width),
  }

  for period in table_periods {
    match design_storm(record, minutes, period) {
      some(storm) => row.storms.push(storm)
      none => row.refused_return_periods.push(period)
    }
  }

  row
}
