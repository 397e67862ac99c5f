// The routes that show what a gauge's record says about storms.
import error
import json { Json }
import time { Date, Year }
import server/db { Tx }
import server/http { SignedIn }
import server/row_ids { Id }
import server/verbs { Verbs }
import ./access { Bearer, Gauges }
import ./frequency
import ./history { Coverage, History }
import ./storms { RainfallTable, Storm }
import ./summaries
import ./units { Millimeters, Minutes, ReturnPeriod, Width }

pub fn add_routes(edit router: http.Router<Bearer>) {
  router.query("GET /gauges/:id/years", show_years)
  router.query("GET /gauges/:id/maxima", show_maxima)
  router.query("GET /gauges/:id/table", show_table)
  router.query("GET /gauges/:id/storm", show_storm)
}

data YearList is Json { usable: List<Coverage>, excluded: List<Coverage> }

fn show_years(_: SignedIn<Bearer>, edit tx: Tx, id: Id<Gauges>) -> YearList {
  (_, record) = summaries.find_record(edit tx, id)
  YearList { usable: record.usable_coverages(), excluded: record.excluded_coverages() }
}

data Window is http.Query { minutes: Minutes }

fn Window.width(self, record: History) -> Width {
  if @minutes % record.interval != 0 {
    fail error.new(
      422,
      "A window at this gauge has to be a multiple of {record.interval} minutes.",
      code: "not_whole_readings",
    )
  }

  @minutes / record.interval
}

data RankedYear {
  rank: Size,
  year: Year,
  starts_at: Moment,
  covered_minutes: Minutes,
  depth_mm: Millimeters,
  return_period_years: frequency.ObservedPeriod,
}

data Maxima is Json {
  minutes: Minutes,
  maxima: List<RankedYear>,
  excluded_years: List<Year>,
  years_without_window: List<Year>,
}

fn show_maxima(_: SignedIn<Bearer>, edit tx: Tx, id: Id<Gauges>, window: Window) -> Maxima {
  (_, record) = summaries.find_record(edit tx, id)
  width = window.width(record)
  ranked = record.maxima(width).sorted_by(maximum => -maximum.burst.tenths)
  maxima = List.filled_by(ranked.size, at => {
    (year, burst) = (ranked[at].year, ranked[at].burst)
    new_year = Date { year, month: 1, day: 1 }.start_of_day()
    RankedYear {
      rank: at + 1,
      year,
      starts_at: new_year + 1m * (burst.start * record.interval),
      covered_minutes: burst.size * record.interval,
      depth_mm: Millimeters.units(burst.tenths),
      return_period_years: frequency.return_period_at(at + 1, ranked.size),
    }
  })

  Maxima {
    minutes: window.minutes,
    maxima,
    excluded_years: record.excluded_years(),
    years_without_window: record.years_without_window(width),
  }
}

fn show_table(_: SignedIn<Bearer>, edit tx: Tx, id: Id<Gauges>) -> RainfallTable {
  (_, record) = summaries.find_record(edit tx, id)
  storms.rainfall_table(record)
}

data Rarity is http.Query { return_period_years: ReturnPeriod }

fn show_storm(
  _: SignedIn<Bearer>,
  edit tx: Tx,
  id: Id<Gauges>,
  window: Window,
  rarity: Rarity,
) -> Storm {
  (_, record) = summaries.find_record(edit tx, id)
  (width, period) = (window.width(record), rarity.return_period_years)
  storms.design_storm(record, window.minutes, period) else fail too_rare(record, width, period)
}

// Says whether the gauge needs more years, or fewer gaps.
fn too_rare(record: History, width: Width, period: ReturnPeriod) -> error.Error {
  (usable, with_window) = (record.usable_coverages().size, record.maxima(width).size)
  if with_window == usable {
    return error.new(
      422,
      "A {period}-year storm takes {period} usable years of record, and this gauge has {usable}.",
      code: "record_too_short",
    )
  }

  minutes = width * record.interval
  error.new(
    422,
    "A {period}-year storm takes {period} usable years with a whole {minutes}-minute window, and this gauge has one in {with_window} of its {usable} usable years.",
    code: "record_too_short",
  )
}
