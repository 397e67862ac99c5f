// Helpers for tests that run the real server beside an empty database, on a simulated network and
// clock. The clock starts on 2027-03-01, just after 09:00 UTC.
import json
import keys { FakeKeys }
import sql
import time { Date, Year }
import server/db { Schema }
import server/scenarios { Reply, TestClient, as_user }
import server/test_db
import ./access { Role }
import ./database
import ./findings { Findings }
import ./flow { Capacity, Design }
import ./main as service

const admin_token: Str = "the admin's token for tests"

// The test database accepts any client, so its password is empty.
pub fn test_keys() -> FakeKeys {
  FakeKeys.with_keys([("DATABASE_URL", "".bytes), ("ADMIN_TOKEN", admin_token.bytes)])
}

pub fn with_server(scene: fn()) { test_db.run(service.main, database.Migrations.steps, scene) }

// Goes straight to the server's database, and returns the number of rows that changed.
pub fn run_sql(statement: Sql) -> Int {
  with db.Pool = db.new_pool(), db.Db = test_db.of_scene() { db.execute(db.unchecked(statement)) }
}

// ## Requests

fn with_token(name: Str, token: Str) -> TestClient {
  as_user(name).with_header("authorization", "Bearer {token}")
}

pub fn admin() -> TestClient { with_token("admin", admin_token) }

pub fn add_account(name: Str, role: Role) -> TestClient {
  body = json.object().put("name", name).put("role", role.name).finish()
  id = admin().post("/accounts", body).int_at("id")
  with_token(name, admin().post("/accounts/{id}/token", "").text_at("token"))
}

pub fn add_gauge(client: TestClient, name: Str, interval_minutes: Int) -> Reply {
  body = json.object().put("name", name).put("interval_minutes", interval_minutes).finish()
  client.post("/gauges", body)
}

// Loads a file that has a header, and then these lines.
pub fn upload(client: TestClient, gauge_id: Int, lines: Str, replaces: Bool = false) -> Reply {
  query = if replaces { "?replace=true" } else { "" }
  client.post("/gauges/{gauge_id}/readings{query}", "starts_at,depth_mm\n{lines}", :text)
}

pub fn add_road(client: TestClient, name: Str) -> Reply {
  client.post("/roads", json.object().put("name", name).finish())
}

pub fn approve(client: TestClient, report_id: Int) -> Reply {
  client.post("/reports/{report_id}/review", `{"decision":"approve"}`)
}

// ## Readings

// Returns a line with no rain for every interval of these years.
pub fn dry_years(first: Year, last: Year, interval_minutes: Int) -> List<Text> {
  var lines = List<Text>(), at = Date { year: first, month: 1, day: 1 }.start_of_day()
  while time.date(at).year <= last {
    lines.push("{at},0")
    at += 1m * interval_minutes
  }

  lines
}

// Returns the lines of a year for each depth, from `first` on. A year's only rain is in the reading
// that covers noon on June 1.
pub fn june_storms(first: Year, interval_minutes: Int, depths_mm: [Int]) -> List<Text> {
  var lines = dry_years(first, first + depths_mm.size - 1, interval_minutes)
  for at, depth_mm in depths_mm {
    midnight = Date { year: first + at, month: 6, day: 1 }.start_of_day()
    starts_at = midnight + 1m * (12 * 60 / interval_minutes * interval_minutes)
    wet = lines.find("{starts_at},0") else panic("every interval has a line")
    lines[wet] = "{starts_at},{depth_mm}"
  }

  lines
}

// Leaves out one line in every `gap_every`, beginning with the first.
pub fn with_gaps(lines: [Text], gap_every: Int) -> List<Text> {
  var kept = List<Text>()
  for at, line in lines {
    if at % gap_every != 0 { kept.push(line) }
  }

  kept
}

// Returns the hourly readings of 2015 to 2020. Their storms of 2 to 6 years have 35.0, 46.7, 52.5,
// 56.0 and 58.4 mm.
pub fn six_years() -> List<Text> { june_storms(2015, 60, [30, 60, 10, 50, 20, 40]) }

// The same, but 2020 has no whole window of 11 hours.
pub fn six_years_with_gaps() -> List<Text> {
  june_storms(2015, 60, [30, 60, 10, 50, 20]) + with_gaps(june_storms(2020, 60, [40]), 11)
}

// ## Setting up

// Adds gauge 1 with these readings, and returns its technician, who is account 2.
pub fn set_up_gauge(interval_minutes: Int, lines: [Text] = []) -> TestClient {
  technician = add_account("tess", :technician)
  expect add_gauge(technician, "Mill Creek", interval_minutes).status() == 201
  if not lines.is_empty() {
    expect upload(technician, 1, lines.join("\n")).status() == 200
  }

  technician
}

pub data Office { technician: TestClient, designer: TestClient, reviewer: TestClient }

// Sets up that gauge, a designer and a reviewer as accounts 3 and 4, and Route 9 as road 1.
pub fn set_up_office(interval_minutes: Int, lines: [Text] = []) -> Office {
  technician = set_up_gauge(interval_minutes, lines)
  designer = add_account("dana", :designer)
  reviewer = add_account("rex", :reviewer)
  expect add_road(designer, "Route 9").body == `{"id":1,"name":"Route 9"}`
  Office { technician, designer, reviewer }
}

// Sets up an office with Valley Road as road 2, and a daily gauge whose 2-year storm is 100 mm.
pub fn set_up_two_roads() -> Office {
  office = set_up_office(1440, june_storms(2020, 1440, [80, 120]))
  expect add_road(office.designer, "Valley Road").status() == 201
  office
}

// ## Culverts

// It's designed for the 2-year storm of a whole day, and its flow is 1 m³/s for each 100 mm.
pub fn daily_pipe(capacity_m3s: Capacity) -> Design {
  Design {
    capacity_m3s,
    drainage_area_ha: 216,
    runoff_fraction: 0.4,
    concentration_minutes: 1440,
    return_period_years: 2,
  }
}

// It's exactly full at 50 mm an hour.
pub const fifty_year_pipe = Design {
  capacity_m3s: 2.5,
  drainage_area_ha: 36,
  runoff_fraction: 0.5,
  concentration_minutes: 60,
  return_period_years: 50,
}

// On `six_years`, it's undersized by 0.125 m³/s.
pub const four_year_pipe = Design { ..fifty_year_pipe, return_period_years: 4 }

// It drains in a third of an hourly reading.
pub const quick_pipe = Design { ..four_year_pipe, concentration_minutes: 20 }

// Its storm lasts 11 hours, and fills it exactly with 50 mm.
pub const slow_pipe = Design {
  ..fifty_year_pipe,
  concentration_minutes: 690,
  drainage_area_ha: 396,
}

// The body that adds a culvert on gauge 1.
pub fn culvert_json(road_id: Int, name: Str, design: Design) -> Text {
  place = json.object().put("road_id", road_id).put("gauge_id", 1)
  place.put("name", name).put("design", design).finish()
}

pub fn add_culvert(designer: TestClient, road_id: Int, name: Str, design: Design) {
  expect designer.post("/culverts", culvert_json(road_id, name, design)).status() == 201
}

// Adds a culvert on road 1 and gauge 1, and returns its assessment.
pub fn assess_new(designer: TestClient, name: Str, design: Design) -> Reply {
  id = designer.post("/culverts", culvert_json(1, name, design)).int_at("id")
  designer.get("/culverts/{id}/assessment")
}

// Returns each undersized culvert's road, rank, name and excess, in the reply's order.
pub fn listed(reply: Reply) -> List<Text> {
  json.decode<Findings>(reply.body).roads.flat_map(list => {
    list.undersized.map(
      row => "{list.road.name}: #{row.rank} {row.culvert.name} {row.demand.excess_m3s}"
    )
  })
}

// Adds culverts 1 to 7. Each is named for the way that it differs from `fifty_year_pipe`.
pub fn add_seven_pipes(designer: TestClient) {
  capacities: List<Capacity> = [2.5, 2.92, 2.919, 1]
  for capacity_m3s in capacities {
    add_culvert(designer, 1, "{capacity_m3s}", Design { ..fifty_year_pipe, capacity_m3s })
  }

  for years in [3, 4, 6] {
    design = Design { ..fifty_year_pipe, return_period_years: years }
    add_culvert(designer, 1, "{years}-year", design)
  }
}
