// Helpers for tests that run the real server beside an empty database, on a simulated network and
// clock. The clock starts on 2027-03-01, just after 09:00 UTC.
import json
import keys { FakeKeys }
import time { Date, Year }
import server/db { Schema }
import server/scenarios { Reply, TestClient, as_user }
import server/test_db
import ./access { Role }
import ./database
import ./flow { Design }
import ./main as service

const admin_token: Str = "the admin's token for tests"

// The test database accepts any client, so its password is empty.
pub fn test_keys() -> FakeKeys {
  FakeKeys.with_keys([("DATABASE_URL", "".bytes), ("ADMIN_TOKEN", admin_token.bytes)])
}

pub fn with_server(scene: fn()) { test_db.run(service.main, database.Migrations.steps, scene) }

fn with_token(name: Str, token: Str) -> TestClient {
  as_user(name).with_header("authorization", "Bearer {token}")
}

pub fn admin() -> TestClient { with_token("admin", admin_token) }

pub fn add_account(name: Str, role: Role) -> TestClient {
  body = json.object().put("name", name).put("role", role.name).finish()
  id = admin().post("/accounts", body).int_at("id")
  with_token(name, admin().post("/accounts/{id}/token", "").text_at("token"))
}

pub fn add_gauge(client: TestClient, name: Str, interval_minutes: Int) -> Reply {
  body = json.object().put("name", name).put("interval_minutes", interval_minutes).finish()
  client.post("/gauges", body)
}

// Loads a file that has a header, and then these lines.
pub fn upload(client: TestClient, gauge_id: Int, lines: Str, replaces: Bool = false) -> Reply {
  query = if replaces { "?replace=true" } else { "" }
  client.post("/gauges/{gauge_id}/readings{query}", "starts_at,depth_mm\n{lines}", :text)
}

// Returns a line with no rain for every interval of these years.
pub fn dry_years(first: Year, last: Year, interval_minutes: Int) -> Text {
  var lines = "", at = Date { year: first, month: 1, day: 1 }.start_of_day()
  while time.date(at).year <= last {
    lines.add("{at},0\n")
    at += 1m * interval_minutes
  }

  lines
}

// A culvert on gauge 1, whose flow is 1 m³/s for each 100 mm in the 2-year storm of a whole day.
pub fn culvert_json(road_id: Int, name: Str, capacity_m3s: Str) -> Text {
  """
    \{"road_id": {road_id}, "gauge_id": 1, "name": {json.quote(name)}, "design": \{
      "capacity_m3s": {capacity_m3s}, "drainage_area_ha": 216, "runoff_fraction": 0.4,
      "concentration_minutes": 1440, "return_period_years": 2}}
    """
}

pub fn add_culvert(designer: TestClient, road_id: Int, name: Str, capacity_m3s: Str) {
  expect designer.post("/culverts", culvert_json(road_id, name, capacity_m3s)).status() == 201
}

pub data Office { technician: TestClient, designer: TestClient, reviewer: TestClient }

// Adds accounts 2 to 4.
pub fn add_staff() -> Office {
  technician = add_account("tess", :technician)
  designer = add_account("dana", :designer)
  reviewer = add_account("rex", :reviewer)
  Office { technician, designer, reviewer }
}

// Adds the staff, roads 1 and 2, and the daily gauge 1, whose 2-year storm is 100 mm.
pub fn set_up_office() -> Office {
  office = add_staff()
  (technician, designer) = (office.technician, office.designer)

  expect add_gauge(technician, "Mill Creek", 1440).status() == 201
  expect upload(technician, 1, dry_years(2020, 2021, 1440)).status() == 200
  storms = "2020-06-01T00:00:00Z,80\n2021-06-01T00:00:00Z,120"
  expect upload(technician, 1, storms, replaces: true).status() == 200

  expect designer.post("/roads", `{"name":"Route 9"}`).status() == 201
  expect designer.post("/roads", `{"name":"Valley Road"}`).status() == 201
  office
}

// ## A record that's shorter than its culverts' return periods

// Returns the hourly readings of 2015 to 2020, which have one wet hour a year. Their storms of 2 to
// 6 years have 35.0, 46.7, 52.5, 56.0 and 58.4 mm.
pub fn six_years() -> List<Text> {
  var lines = dry_years(2015, 2020, 60)
  for at, depth_mm in [30, 60, 10, 50, 20, 40] {
    noon = "{2015 + at}-06-01T12:00:00.000Z"
    lines = lines.replace("{noon},0", "{noon},{depth_mm}")
  }

  lines.lines().map(line => "{line}")
}

// The same, without the first reading of 2020 or every eleventh after it.
pub fn six_years_with_gaps() -> List<Text> {
  var lines = six_years()
  for at, line in lines.split_off(lines.size - 366 * 24) {
    if at % 11 != 0 { lines.push(line) }
  }

  lines
}

// Adds the staff, road 1, and the hourly gauge 1 with these readings.
pub fn set_up_hourly(lines: [Text]) -> Office {
  office = add_staff()
  expect add_gauge(office.technician, "Mill Creek", 60).status() == 201
  expect upload(office.technician, 1, lines.join("\n")).status() == 200
  expect office.designer.post("/roads", `{"name":"Route 9"}`).status() == 201
  office
}

// It's exactly full at 50 mm an hour.
pub const fifty_year_pipe = Design {
  capacity_m3s: 2.5,
  drainage_area_ha: 36,
  runoff_fraction: 0.5,
  concentration_minutes: 60,
  return_period_years: 50,
}

// It drains in a third of an hourly reading.
pub const quick_pipe = Design {
  ..fifty_year_pipe,
  concentration_minutes: 20,
  return_period_years: 4,
}

// Adds a culvert on road 1 and gauge 1, and returns its id.
pub fn add_design(designer: TestClient, name: Str, design: Design) -> Int {
  body = json.object().put("road_id", 1).put("gauge_id", 1).put("name", name).put("design", design)
  designer.post("/culverts", body.finish()).int_at("id")
}

// Adds culverts 1 to 7. Each is named for the way that it differs from `fifty_year_pipe`.
pub fn add_seven_pipes(designer: TestClient) {
  capacities: List<flow.Capacity> = [2.5, 2.92, 2.919, 1]
  for capacity_m3s in capacities {
    _ = add_design(designer, "{capacity_m3s}", Design { ..fifty_year_pipe, capacity_m3s })
  }

  for years in [3, 4, 6] {
    design = Design { ..fifty_year_pipe, return_period_years: years }
    _ = add_design(designer, "{years}-year", design)
  }
}
