// Saves and approves long reports while colleagues work. Each trip to the database takes some of
// the test's time, so several short requests fit inside one long one.
import keys
import sql
import tasks
import server/db
import server/scenarios { Reply, TestClient, set_peer, wait }
import server/test_db
import ./scene { Office, test_keys, upload, with_server }

with scenarios
with Keys, keys.KeyChecks = test_keys()

const trip = 10ms

// Culverts 1 and 2 are undersized, and on road 1. They use gauges 1 and 30, which have the same
// readings. Road 2 has a culvert at each gauge in between, and gauge 31 has none. Report 1 is for
// all roads, so its findings take about 60 trips.
fn set_up() -> Office {
  office = scene.set_up_office()
  for name in ["km 4", "km 5"] { scene.add_culvert(office.designer, 1, name, "0.5") }
  statements: List<Sql> = [
    "insert into gauge (name, interval_minutes) select n, 1440 from generate_series(2, 31) n",
    "insert into gauge_day select 30, day, tenths from gauge_day",
    """
      insert into gauge_year
      select 30, year, readings, burst_starts, burst_tenths, burst_sizes from gauge_year
      """,
    "update culvert set gauge_id = 30 where id = 2",
    """
      insert into culvert (road_id, gauge_id, name, capacity_m3s, drainage_area_ha, runoff_fraction,
        concentration_minutes, return_period_years)
      select 2, n, n, 1, 1, 1, 1440, 2 from generate_series(2, 29) n
      """,
  ]
  with db.Pool = db.new_pool(), db.Db = test_db.of_scene() {
    for statement in statements { _ = db.execute(db.unchecked(statement)) }
  }

  expect office.designer.post("/reports", `{}`).status() == 201
  set_peer("sql", :slow(trip))
  office
}

fn approve(reviewer: TestClient, report_id: Int) -> Reply {
  reviewer.post("/reports/{report_id}/review", `{"decision":"approve"}`)
}

fn correct(office: Office, gauge_id: Int, depth_mm: Int) -> Reply {
  upload(office.technician, gauge_id, "2021-07-01T00:00:00Z,{depth_mm}", replaces: true)
}

// ## A change during an approval

test "a report that's been shown as out of date isn't approved by a request that began before" {
  with_server(() => {
    office = set_up()
    (approval, shown) = tasks.all(
      () => approve(office.reviewer, 1),
      () => {
        wait(trip * 30)
        expect correct(office, 1, 150).status() == 200
        office.designer.get("/reports/1")
      },
    )

    expect shown.json_at("is_current") == "false"
    outcome = (shown.text_at("report.status"), approval.status())
    expect outcome is ("approved", 200) | ("pending", 409)
  })
}
