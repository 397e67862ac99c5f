// Technicians load and correct a gauge's readings.
import error
import json { Json }
import sha256
import time { Date }
import server/db { Tx }
import server/http { SignedIn }
import server/repeats
import server/row_ids { Id }
import server/verbs { Verbs }
import ./access { Bearer, Gauges, Technician }
import ./database
import ./gauges { Gauge }
import ./locks
import ./reading_file { Reading }
import ./stored_day { StoredDay }
import ./summaries
import ./units { Millimeters }

const load_limits = http.Options {
  max_body: 40 << 20,
  cpu: 60s,
  time_limit: locks.approval_time + 2m,
}

pub fn add_routes(edit router: http.Router<Bearer>) {
  router.with(load_limits, group => { group.write("POST /gauges/:id/readings", load_once) })

  router.query("GET /gauges/:id/readings/:day", show_day)
}

data LoadOptions is http.Query { replace: Bool = false }

data Loaded { added: Int = 0, replaced: Int = 0, unchanged: Int = 0 }
Loaded is Json { is_saved = true }

// This isn't a `change`, since long loads could then take all of the database's connections. Bulk
// transactions get half of them.
fn load_once(
  technician: Technician,
  request: http.Request,
  id: Id<Gauges>,
  options: LoadOptions,
  file: http.Body,
) -> Loaded {
  key = key_sent(technician, request, options, file)
  outcome = db.bulk_transaction(tx => {
    database.limit_idle_time(edit tx)
    tx.once(key, same => load(technician, edit same, id, options, file))
  })

  match outcome {
    :first(loaded) | :repeat(loaded) => loaded
    :different => fail error.conflict("That key was for another request.", code: "key_reused")
    :running => fail repeats.still_running()
  }
}

fn key_sent(
  technician: Technician,
  request: http.Request,
  options: LoadOptions,
  file: http.Body,
) -> repeats.Key? {
  text = try request.header("idempotency-key")
  if text.is_empty() {
    fail error.bad_request("idempotency-key: can't be empty", code: "odd_key")
  }

  compared = (options.replace, sha256.sha256(file.bytes))
  repeats.key(request, whose: "{technician.id}", text, compared)
}

fn load(
  technician: Technician,
  edit tx: Tx,
  id: Id<Gauges>,
  options: LoadOptions,
  file: http.Body,
) -> Loaded {
  // A reading is replaced only at the technician's word, and one refusal stops the whole file.
  claim before StoredDay.put(_, _, may_replace) { may_replace == options.replace }
  claim before save_days(_, _, _, _) { not StoredDay.put returned :refused }
  claim if succeeds { save_days returned _ }

  // The stored days are read under the lock, so no other load's readings are overwritten.
  claim before read_days(_, read_from, _) {
    any locks.hold_gauge(_, _, _) returned locked { locked == read_from }
  }

  gauge = locks.hold_gauge(technician, edit tx, id)
  readings = reading_file.parse(file.bytes, gauge.interval_minutes, Clock.now())

  var dates = readings.map(reading => reading.day)
  dates.dedup()
  stored = read_days(edit tx, gauge, dates)

  var days = Map.of(stored, day => (day.day, day)), changed = Set<Date>(), loaded = Loaded {}
  for reading in readings {
    edit day = days.get_or_insert_by(reading.day, () => StoredDay.empty(gauge, reading.day))
    change = day.put(reading, options.replace)
    match change {
      :added => loaded.added += 1
      :replaced => loaded.replaced += 1
      :unchanged => loaded.unchanged += 1
      :refused => fail differs(reading.starts_at(gauge.interval_minutes))
    }

    if change is not :unchanged { changed.add(reading.day) }
  }

  save_days(technician, edit tx, gauge, days.values().filter(day => changed.has(day.day)))
  loaded
}

fn read_days(edit tx: Tx, gauge: Gauge, dates: [Date]) -> List<StoredDay> {
  tx.all<StoredDay>(
    "select * from {access.days()} where gauge_id = {gauge.id} and day = any({dates}::date[])"
  )
}

// A claim in main.stet keeps this the only way to write readings.
fn save_days(technician: Technician, edit tx: Tx, gauge: Gauge, days: [StoredDay]) {
  claim if succeeds {
    any summaries.refresh(_, _, refreshed, dates) returned _ {
      refreshed == gauge and every day in days { dates.has(day.day) }
    }
  }

  // Summaries are made from the new readings.
  claim before summaries.refresh(_, _, _, _) { Tx.insert_all returned _ }

  // They aren't committed while an approval is running.
  claim if succeeds { locks.exclude_approvals called }

  _ = tx.insert_all(
    technician.days(),
    days,
    on_conflict: "(gauge_id, day) do update set tenths = excluded.tenths",
  )
  summaries.refresh(technician, edit tx, gauge, Set.of(days.map(day => day.day)))

  // This comes last, so that nobody waits while a long file is summarized.
  locks.exclude_approvals(edit tx)
}

fn differs(starts_at: Moment) -> error.Error {
  error.conflict(
    "A different reading is stored for {starts_at}. To correct it, add ?replace=true.",
    code: "reading_differs",
  )
}

data ShownReading { starts_at: Moment, depth_mm: Millimeters? }
ShownReading is Json { writes_null = true }

fn show_day(_: SignedIn<Bearer>, edit tx: Tx, id: Id<Gauges>, day: Date) -> List<ShownReading> {
  gauge = gauges.find(edit tx, id)
  stored = tx.one<StoredDay>("select * from {access.days()} where gauge_id = {id} and day = {day}")
    else StoredDay.empty(gauge, day)

  List.filled_by(stored.tenths.size, slot => {
    reading = Reading { day, slot, tenths: stored.tenths[slot] }
    ShownReading {
      starts_at: reading.starts_at(gauge.interval_minutes),
      depth_mm: reading.tenths.map(tenths => Millimeters.units(tenths)),
    }
  })
}
