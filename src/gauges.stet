// Technicians register rain gauges.
import error
import json { Json }
import sql { Row }
import server/db { Page, Tx }
import server/http { Created, SignedIn }
import server/owned
import server/row
import server/row_ids { Id }
import server/verbs { Verbs }
import ./access { Bearer, Gauges, Technician }
import ./locks
import ./names { Name }
import ./units { Interval }

pub fn add_routes(edit router: http.Router<Bearer>) {
  router.read("GET /gauges", list_gauges)
  router.with(locks.write_limits, group => { group.change("POST /gauges", add_gauge) })
}

pub data Gauge is Json, Row { id: Id<Gauges>, name: Text, interval_minutes: Interval }

pub fn find(edit tx: Tx, id: Id<Gauges>) -> Gauge {
  error.found(tx.find<Gauge>(access.gauges(), id))
}

fn list_gauges(_: SignedIn<Bearer>, paging: owned.Wanted<100>) -> Page<Gauge> {
  db.page<Gauge>(access.gauges(), "id", paging.page())
}

data NewGauge is Json { name: Name, interval_minutes: Interval }

fn add_gauge(technician: Technician, edit tx: Tx, new: NewGauge) -> Created<Gauge> {
  rows = locks.for_new_gauge(technician, edit tx)
  if names.is_among(new.name, tx.all<Text>("select name from {rows}")) {
    fail error.conflict("Another gauge has that name.", code: "name_taken")
  }

  Created(row.required(tx.execute_one<Gauge>("""
    insert into {rows} (name, interval_minutes)
    values ({new.name}, {new.interval_minutes})
    returning *
    """)))
}
