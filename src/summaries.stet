// Keeps a summary of each of a gauge's years beside its readings, so that an estimate needn't read
// decades of them. A summary is saved in the same transaction as the readings that change it.
import cores
import error
import sql { Row }
import time { Date, Year }
import server/db { Tx }
import server/row_ids { Id }
import ./access { Gauges, Technician, Years }
import ./database
import ./gauges { Gauge }
import ./history { History, YearSummary }
import ./stored_day { StoredDay }
import ./units { Interval, Tenths, TotalTenths, Width, minutes_per_day }
import ./windows { Burst }

data StoredSummary is Row {
  year: Year,
  readings: Size,
  burst_starts: List<Size>,
  burst_sizes: List<Width>,
  burst_tenths: List<TotalTenths>,
}

fn StoredSummary.summary(self) -> YearSummary {
  bursts = List.filled_by(@burst_starts.size, at => {
    Burst { start: @burst_starts[at], size: @burst_sizes[at], tenths: @burst_tenths[at] }
  })

  // allow(slow-guard): it's one more pass over the bursts that were just read.
  YearSummary { year: @year, readings: @readings, bursts }
}

// Returns the gauge and its record, or fails with 404.
pub fn find_record(edit tx: Tx, id: Id<Gauges>) -> (Gauge, History) {
  gauge = gauges.find(edit tx, id)
  record = history_of(edit tx, gauge)
  (gauge, record)
}

pub fn history_of(edit tx: Tx, gauge: Gauge) -> History {
  stored = tx.all<StoredSummary>(
    "select * from {access.years()} where gauge_id = {gauge.id} order by year"
  )
  History(gauge.interval_minutes, stored.map(row => row.summary()))
}

// True if a window that starts in this year can reach this day.
spec fn reaches(year: Int, day: Date) -> Bool {
  day.year == year or (day.year == year + 1 and day.month == 1 and day.day == 1)
}

fn years_reaching(days: Set<Date>) -> Set<Year> {
  claim every year: Year {
    result.has(year) == any day in days { reaches(year, day) }
  }

  var years = Set<Year>()
  for day in days {
    if day.day_of_year() == 1 { years.add(day.year - 1) }
    years.add(day.year)
  }

  years
}

// Summarizes again each year with a window that can reach one of these days.
pub fn refresh(technician: Technician, edit tx: Tx, gauge: Gauge, changed_days: Set<Date>) {
  claim every stale: Year {
    if succeeds and any day in changed_days { reaches(stale, day) } {
      refresh_year(gauge: gauge, year: stale) returned _
    }
  }

  for year in years_reaching(changed_days) {
    refresh_year(technician.years(), edit tx, gauge, year)
  }
}

data GaugeYear is Row { gauge_id: Id<Gauges>, year: Year }

// Summarizes again each year whose summary is outdated. Each has its own transaction, so if this
// is cut short, calling it again carries on from there.
pub fn refresh_outdated() {
  outdated = access.outdated_years()
  for row in db.all<GaugeYear>("select gauge_id, year from {outdated} order by gauge_id, year") {
    db.bulk_transaction(tx => {
      database.limit_idle_time(edit tx)

      // Another copy of the server may have got here first.
      year = tx.one<Year>("""
        select year from {outdated} where gauge_id = {row.gauge_id} and year = {row.year} for update
        """)
        else return

      gauge = gauges.find(edit tx, row.gauge_id)
      refresh_year(outdated, edit tx, gauge, year)
    })
  }
}

fn refresh_year(rows: sql.Writable<Years, sql.Everyone>, edit tx: Tx, gauge: Gauge, year: Year) {
  summary = summarize_on_helper(year, gauge.interval_minutes, read_year(edit tx, gauge, year))
  tx.execute("delete from {rows} where gauge_id = {gauge.id} and year = {year}")
  if summary.readings == 0 { return }

  starts = summary.bursts.map(burst => burst.start)
  sizes = summary.bursts.map(burst => burst.size)
  totals = summary.bursts.map(burst => burst.tenths)
  tx.execute("""
    insert into {rows} (gauge_id, year, readings, burst_starts, burst_sizes, burst_tenths)
    values ({gauge.id}, {year}, {summary.readings},
      {starts}::integer[], {sizes}::integer[], {totals}::integer[])
    """)
}

fn read_year(edit tx: Tx, gauge: Gauge, year: Year) -> List<Tenths?> {
  claim if succeeds {
    result.size == readings_with_next_day(year, gauge.interval_minutes)
  }

  claim if succeeds {
    any lay_out(from, _, _, _) returned laid_out {
      from.year == year and from.month == 1 and from.day == 1 and laid_out == result
    }
  }

  (first, last) = (Date { year, month: 1, day: 1 }, Date { year: year + 1, month: 1, day: 1 })
  stored = tx.all<StoredDay>("""
    select * from {access.days()}
    where gauge_id = {gauge.id} and day between {first} and {last} order by day
    """)
  lay_out(first, last, history.readings_per_day(gauge.interval_minutes), stored)
}

spec fn holds_day(readings: [Tenths?], start: Int, row: StoredDay) -> Bool {
  every slot, reading in row.tenths { readings.get(start + slot) == some(reading) }
}

// Returns an item for each interval from `first` through `last`, so that a day with no row is a gap
// like any other.
fn lay_out(first: Date, last: Date, per_day: Width, stored: [StoredDay]) -> List<Tenths?> {
  // A row of another size would run into the next day, or leave a false gap.
  require every row in stored { row.tenths.size == per_day }
  require every at in 1..stored.size {
    stored[at - 1].day.day_number() < stored[at].day.day_number()
  }

  claim result.size == (time.days_between(first, last) + 1) * per_day

  // Each stored reading is at its own time, and all other times are gaps.
  claim every row in stored {
    holds_day(result, time.days_between(first, row.day) * per_day, row)
  }

  claim every at, reading in result {
    reading is none or any row in stored { time.days_between(first, row.day) == at / per_day }
  }

  missing: Tenths? = none
  var readings = List.filled((time.days_between(first, last) + 1) * per_day, missing)
  for done, row in stored {
    invariant every earlier in stored[..done] {
      holds_day(readings, time.days_between(first, earlier.day) * per_day, earlier)
    }

    start = time.days_between(first, row.day) * per_day
    prove every earlier in stored[..done] { earlier.day.day_number() < row.day.day_number() }
    prove every earlier in stored[..done] {
      time.days_between(first, earlier.day) * per_day + per_day <= start
    }

    spec before = readings
    for slot, reading in row.tenths {
      // Earlier days stay as they were.
      invariant every at in 0..start { readings.get(at) == before.get(at) }
      invariant every at in 0..slot { readings.get(start + at) == some(row.tenths[at]) }

      readings[start + slot] = reading
    }
  }

  readings
}

spec fn readings_with_next_day(year: Year, interval: Interval) -> Int {
  history.readings_per_year(year, interval) + minutes_per_day / interval
}

spec fn is_summary_of(
  summary: YearSummary,
  year: Year,
  interval: Interval,
  readings: [Tenths?],
) -> Bool {
  year_size = history.readings_per_year(year, interval)
  summary.year == year
    and year_size <= readings.size
    and summary.readings == year_size - readings[..year_size].count(reading => reading is none)
    and every width in 1..=minutes_per_day / interval {
      summary.burst(width) == windows.heaviest(readings, year_size, width)
    }
}

// A year of 1-minute readings takes a second or two, which would hold up the core's other requests.
fn summarize_on_helper(year: Year, interval: Interval, readings: [Tenths?]) -> YearSummary {
  proved require readings.size == readings_with_next_day(year, interval)

  cores.compute(() => summarize(year, interval, readings)) else fail error.unavailable(code: "busy")
}

// `readings` has all of the year's, and then the next day's. A burst belongs to the year that it
// starts in, so a storm on New Year's Eve isn't cut in two.
fn summarize(year: Year, interval: Interval, readings: [Tenths?]) -> YearSummary {
  require readings.size == history.readings_per_year(year, interval) + minutes_per_day / interval

  claim is_summary_of(result, year, interval, readings)

  // This covers YearSummary's test that the bursts never fall.
  claim never panics

  year_size = history.readings_per_year(year, interval)
  var bursts = List<Burst>()
  for width in 1..=history.readings_per_day(interval) {
    invariant bursts.size == width - 1
    invariant every at, burst in bursts { windows.heaviest(readings, year_size, at + 1) == burst }

    proof windows.longer_is_no_lighter(readings, year_size, max(width - 1, 1), width)

    // If every window of this width has a gap, so does every wider one.
    bursts.push(windows.heaviest(readings, year_size, width) else break)
  }

  present = readings[..year_size].count(reading => reading is not none)

  // allow(slow-guard): it costs far less than finding one burst.
  YearSummary { year, readings: present, bursts }
}
