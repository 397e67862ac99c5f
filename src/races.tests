// Saves and approves long reports while colleagues work. Each trip to the database takes some of
// the test's time, so several short requests fit inside one long one.
import json
import keys
import sql
import tasks
import server/scenarios { Reply, TestClient, set_peer, wait }
import ./scene { Office, approve, daily_pipe, test_keys, upload, with_server }

with scenarios
with Keys, keys.KeyChecks = test_keys()

const trip = 10ms

// Culverts 1 and 2 are undersized, and on road 1. They use gauges 1 and 30, which have the same
// readings. Road 2 has a culvert at each gauge in between, and gauge 31 has none. Report 1 is for
// all roads, so its findings take about 60 trips.
fn set_up() -> Office {
  office = scene.set_up_two_roads()
  for name in ["km 4", "km 5"] { scene.add_culvert(office.designer, 1, name, daily_pipe(0.5)) }
  statements: List<Sql> = [
    "insert into gauge (name, interval_minutes) select n, 1440 from generate_series(2, 31) n",
    "insert into gauge_day select 30, day, tenths from gauge_day",
    """
      insert into gauge_year
      select 30, year, readings, burst_starts, burst_tenths, burst_sizes from gauge_year
      """,
    "update culvert set gauge_id = 30 where id = 2",
    """
      insert into culvert (road_id, gauge_id, name, capacity_m3s, drainage_area_ha, runoff_fraction,
        concentration_minutes, return_period_years)
      select 2, n, n, 1, 1, 1, 1440, 2 from generate_series(2, 29) n
      """,
  ]
  for statement in statements { _ = scene.run_sql(statement) }

  expect office.designer.post("/reports", `{}`).status() == 201
  set_peer("sql", :slow(trip), optional: true)
  office
}

fn correct(office: Office, gauge_id: Int, depth_mm: Int) -> Reply {
  upload(office.technician, gauge_id, "2021-07-01T00:00:00Z,{depth_mm}", replaces: true)
}

// ## A change during an approval

test "a report that's been shown as out of date isn't approved by a request that began before" {
  with_server(() => {
    office = set_up()
    (approval, shown) = tasks.all(
      () => approve(office.reviewer, 1),
      () => {
        wait(trip * 30)
        expect correct(office, 1, 150).status() == 200
        office.designer.get("/reports/1")
      },
    )

    expect shown.json_at("is_current") == "false"
    outcome = (shown.text_at("report.status"), approval.status())
    expect outcome is ("approved", 200) | ("pending", 409)
  })
}

table Edit        | changes_findings: Bool {
  first_reading   | true
  last_reading    | true
  new_year        | true
  capacity        | true
  new_culvert     | true
  removed_culvert | true
  new_road        | true
  drizzle         | false
  unused_gauge    | false
  same_capacity   | false
  new_gauge       | false
  new_account     | false
  other_report    | false
}

// Each turn of an edit that changes the findings changes them again.
fn Edit.make(self, office: Office, turn: Int = 0) {
  (tess, dana) = (office.technician, office.designer)
  reply = match self {
    :first_reading => correct(office, 1, 150 + turn)
    :last_reading => correct(office, 30, 150 + turn)
    :new_year => upload(tess, 1, "{2019 - turn}-07-01T00:00:00Z,0")
    :capacity => dana.patch("/culverts/1", "\{\"design\":\{\"capacity_m3s\":0.{499 - turn}}}")
    :new_culvert => dana.post("/culverts", scene.culvert_json(1, "km {6 + turn}", daily_pipe(0.5)))
    :removed_culvert => dana.delete("/culverts/{4 + turn}")
    :new_road => scene.add_road(dana, "Lane {turn}")
    :drizzle => upload(tess, 1, "2020-07-01T00:00:00Z,1", replaces: true)
    :unused_gauge => correct(office, 31, 150 + turn)
    :same_capacity => dana.patch("/culverts/3", `{"design":{"capacity_m3s":1}}`)
    :new_gauge => scene.add_gauge(tess, "Ridge {turn}", 5)
    :new_account => scene.admin().post("/accounts", `{"name":"rita","role":"reviewer"}`)
    :other_report => approve(office.reviewer, dana.post("/reports", `{"road_id":1}`).int_at("id"))
  }

  expect reply.status() is 200 | 201 | 204
}

// From well before an approval begins until it has ended.
type TripsLater = Int where -30 <= it <= 130

fn race_with_approval(change: Edit, later: TripsLater) {
  with_server(() => {
    office = set_up()
    (approval, shown) = tasks.all(
      () => {
        wait(trip * max(-later, 0))
        approve(office.reviewer, 1)
      },
      () => {
        wait(trip * max(later, 0))
        change.make(office)
        office.designer.get("/reports/1")
      },
    )

    expect shown.json_at("is_current") == "{not change.changes_findings}"
    if change.changes_findings and shown.text_at("report.status") == "pending" {
      expect approval.status() == 409 and approval.text_at("code") == "out_of_date"
    } else {
      expect approval.status() == 200
    }
  })
}

test "whenever a change comes, it's either seen by an approval or saved after it" (
  change: Edit,
  later: TripsLater,
) {
  set_time_limit(5m)
  race_with_approval(change, later)
}

test "each kind of change is tried in the middle of an approval" {
  race_with_approval(each(Edit.all), 30)
}

// ## Busy colleagues

fn with_key(office: Office, key: Str?) -> Office {
  text = key else return office
  Office {
    technician: office.technician.with_header("idempotency-key", text),
    designer: office.designer.with_header("idempotency-key", text),
    reviewer: office.reviewer.with_header("idempotency-key", text),
  }
}

type Chores = List<Edit> where 1 <= it.size <= 3

// It's about twice what a report takes on a quiet server.
const busy_time = trip * 200

// Sends the request while a colleague goes round the chores. It has to end before they stop.
fn beside(office: Office, chores: Chores, sends_keys: Bool, request: fn(Office) -> Reply) -> Reply {
  began = Clock.monotonic()
  (reply, _) = tasks.all(
    () => {
      answer = request(with_key(office, if sends_keys { "long" } else { none }))
      expect Clock.monotonic() - began < busy_time
      answer
    },
    () => {
      for turn in 0..25 {
        if Clock.monotonic() - began >= busy_time { break }
        key = "turn {turn}"
        chores[turn % chores.size].make(with_key(office, if sends_keys { key } else { none }), turn)
      }
    },
  )

  reply
}

test "whatever colleagues do, a report is saved without starting over" (
  chores: Chores,
  sends_keys: Bool,
) {
  set_time_limit(5m)
  with_server(() => {
    reply = beside(set_up(), chores, sends_keys, office => office.designer.post("/reports", `{}`))
    expect reply.status() == 201
  })
}

test "whatever colleagues do, an approval is decided without starting over" (
  chores: Chores,
  sends_keys: Bool,
) {
  set_time_limit(5m)
  with_server(() => {
    reply = beside(set_up(), chores, sends_keys, office => approve(office.reviewer, 1))
    if reply.status() != 200 {
      expect reply.text_at("code") == "out_of_date" and chores.any(chore => chore.changes_findings)
    }
  })
}

fn race_with_save(earlier: Edit, later: TripsLater) {
  with_server(() => {
    office = set_up()
    dana = office.designer
    (saved, _) = tasks.all(
      () => {
        wait(trip * max(-later, 0))
        dana.post("/reports", `{}`)
      },
      () => {
        wait(trip * max(later, 0))
        earlier.make(office)

        // This gauge is the last thing that a report reads.
        expect correct(office, 30, 200).status() == 200
      },
    )

    shown = dana.get("/reports/{saved.int_at("id")}")
    last = shown.int_at("findings.gauges.size") - 1
    has_last = shown.json_at("findings.gauges.{last}.rainfall.rows.0.storms.0.depth_mm") == "140.0"
    expect shown.json_at("is_current") == "{has_last}"
  })
}

test "a report that has a change has every earlier one" (earlier: Edit, later: TripsLater) {
  set_time_limit(5m)
  race_with_save(earlier, later)
}

test "each kind of change is tried in the middle of a save" { race_with_save(each(Edit.all), 25) }

test "a report or a review is made once for its key, and a key is for one request" {
  with_server(() => {
    office = with_key(set_up(), "once")
    (dana, rex) = (office.designer, office.reviewer)

    // A request that's refused doesn't use its key up.
    expect dana.post("/reports", `{"road_id":9}`).status() == 404
      and approve(rex, 9).status() == 404

    saves = tasks.map_index(3, _ => dana.post("/reports", `{}`))
    expect saves.all(reply => reply.status() == 201 and reply.body == saves[0].body)
    approvals = tasks.map_index(3, _ => approve(rex, 1))
    expect approvals.all(reply => reply.status() == 200 and reply.body == approvals[0].body)

    for other in [
      dana.post("/reports", `{"road_id":1}`),
      scene.add_road(dana, "Mill Road"),
      approve(rex, saves[0].int_at("id")),
    ] {
      expect other.text_at("code") == "key_reused" and other.contains("x-key-conflict")
    }

    expect dana.get("/reports").int_at("items.size") == 2
  })
}

// ## Waiting for an approval

// Approves report 1, which takes longer than a request is usually given. `meanwhile` is called once
// the check has begun.
fn during_slow_approval(office: Office, meanwhile: concurrent fn()) {
  set_peer("sql", :slow(750ms))
  _ = tasks.all(
    () => {
      began = Clock.monotonic()
      expect approve(office.reviewer.with_timeout(2m), 1).status() == 200
      expect Clock.monotonic() - began > 55s
      set_peer("sql", :ok)
    },
    () => {
      wait(20s)
      meanwhile()
    },
  )
}

test "no write is refused for waiting, even if those that wait have every connection" {
  with_server(() => {
    office = set_up()
    during_slow_approval(office, () => {
      tasks.each_index(20 + Edit.all.size, turn => {
        if turn >= Edit.all.size { return Edit.new_culvert.make(office, turn) }
        wait(3s)
        if Edit.all[turn] is not :other_report { return Edit.all[turn].make(office) }

        // The other edits may put this one out of date, so it's rejected.
        id = office.designer.post("/reports", `{}`).int_at("id")
        expect office.reviewer.post("/reports/{id}/review", `{"decision":"reject"}`).status() == 200
      })
    })
  })
}

test "a report is saved once for its key, even if waiting writes take the connections meanwhile" {
  with_server(() => {
    office = set_up()
    dana = with_key(office, "once").designer
    during_slow_approval(office, () => {
      tasks.each_index(21, turn => {
        if turn == 0 {
          expect dana.post("/reports", `{}`).status() == 201
        } else {
          wait(20s)
          Edit.new_culvert.make(office, turn)
        }
      })
    })

    expect dana.post("/reports", `{}`).int_at("id") == 2
  })
}

test "a change isn't saved if its token is revoked while it waits" {
  with_server(() => {
    office = set_up()
    during_slow_approval(office, () => {
      (removal, revoked) = tasks.all(
        () => office.designer.delete("/culverts/1"),
        () => {
          wait(10s)
          scene.admin().delete("/accounts/3/token")
        },
      )

      expect revoked.status() == 204 and removal.status() == 401
    })
  })
}

// ## Short writes at the same time

// Sends the requests at once, on database connections that are already open.
fn at_once(calls: [scenarios.Call]) -> List<Reply> {
  tasks.each_index(12, _ => { _ = scene.admin().get("/gauges/1/years") })
  tasks.map_index(calls.size, at => calls[at].send())
}

test "patches of one culvert all succeed, and none is lost" {
  with_server(() => {
    dana = set_up().designer
    bodies = [`{"design":{"capacity_m3s":2}}`, `{"design":{"capacity_m3s":3}}`, `{"name":"km 3"}`]
    replies = at_once(bodies.map(body => dana.new_request("PATCH", "/culverts/1", body)))
    expect replies.all(reply => reply.status() == 200)

    stored = dana.get("/culverts/1")
    expect stored.text_at("name") == "km 3" and stored.json_at("design.capacity_m3s") != "0.500"
    expect replies.any(reply => reply.body == stored.body)
  })
}

test "of gauges that are added at once under one name, one gets it" {
  with_server(() => {
    tess = set_up().technician
    bodies = ["Old Mill", "Old  Mill"].map(
      name => json.object().put("name", name).put("interval_minutes", 5).finish()
    )
    replies = at_once(bodies.map(body => tess.new_request("POST", "/gauges", body)))
    expect replies.map(reply => reply.status()).sorted() == [201, 409]
  })
}

test "of namesakes that are added, renamed and moved onto one road, one gets in" {
  with_server(() => {
    dana = set_up().designer
    replies = at_once([
      dana.new_request("POST", "/culverts", scene.culvert_json(1, "km 9", daily_pipe(1))),
      dana.new_request("PATCH", "/culverts/1", `{"name":"km  9"}`),
      dana.new_request("PATCH", "/culverts/3", `{"name":"km\t9","road_id":1}`),
    ])
    expect replies.map(reply => reply.status()).sorted() is [200 | 201, 409, 409]
  })
}
