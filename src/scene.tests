// Helpers for tests that run the real server beside an empty database, on a simulated network and
// clock. The clock starts on 2027-03-01, just after 09:00 UTC.
import json
import keys { FakeKeys }
import time { Date, Year }
import server/db { Schema }
import server/scenarios { Reply, TestClient, as_user }
import server/test_db
import ./access { Role }
import ./database
import ./main as service

const admin_token: Str = "the admin's token for tests"

// The test database accepts any client, so its password is empty.
pub fn test_keys() -> FakeKeys {
  FakeKeys.with_keys([("DATABASE_URL", "".bytes), ("ADMIN_TOKEN", admin_token.bytes)])
}

pub fn with_server(scene: fn()) { test_db.run(service.main, database.Migrations.steps, scene) }

fn with_token(name: Str, token: Str) -> TestClient {
  as_user(name).with_header("authorization", "Bearer {token}")
}

pub fn admin() -> TestClient { with_token("admin", admin_token) }

pub fn add_account(name: Str, role: Role) -> TestClient {
  body = json.object().put("name", name).put("role", role.name).finish()
  id = admin().post("/accounts", body).int_at("id")
  with_token(name, admin().post("/accounts/{id}/token", "").text_at("token"))
}

pub fn add_gauge(client: TestClient, name: Str, interval_minutes: Int) -> Reply {
  body = json.object().put("name", name).put("interval_minutes", interval_minutes).finish()
  client.post("/gauges", body)
}

// Loads a file that has a header, and then these lines.
pub fn upload(client: TestClient, gauge_id: Int, lines: Str, replaces: Bool = false) -> Reply {
  query = if replaces { "?replace=true" } else { "" }
  client.post("/gauges/{gauge_id}/readings{query}", "starts_at,depth_mm\n{lines}", :text)
}

// Returns a line with no rain for every interval of these years.
pub fn dry_years(first: Year, last: Year, interval_minutes: Int) -> Text {
  var lines = "", at = Date { year: first, month: 1, day: 1 }.start_of_day()
  while time.date(at).year <= last {
    lines.add("{at},0\n")
    at += 1m * interval_minutes
  }

  lines
}

// A culvert on gauge 1, whose flow is 1 m³/s for each 100 mm in the 2-year storm of a whole day.
pub fn culvert_json(road_id: Int, name: Str, capacity_m3s: Str) -> Text {
  """
    \{"road_id": {road_id}, "gauge_id": 1, "name": {json.quote(name)}, "design": \{
      "capacity_m3s": {capacity_m3s}, "drainage_area_ha": 216, "runoff_fraction": 0.4,
      "concentration_minutes": 1440, "return_period_years": 2}}
    """
}

pub fn add_culvert(designer: TestClient, road_id: Int, name: Str, capacity_m3s: Str) {
  expect designer.post("/culverts", culvert_json(road_id, name, capacity_m3s)).status() == 201
}

pub data Office { technician: TestClient, designer: TestClient, reviewer: TestClient }

// Adds accounts 2 to 4.
pub fn add_staff() -> Office {
  technician = add_account("tess", :technician)
  designer = add_account("dana", :designer)
  reviewer = add_account("rex", :reviewer)
  Office { technician, designer, reviewer }
}

// Adds the staff, roads 1 and 2, and the daily gauge 1, whose 2-year storm is 100 mm.
pub fn set_up_office() -> Office {
  office = add_staff()
  (technician, designer) = (office.technician, office.designer)

  expect add_gauge(technician, "Mill Creek", 1440).status() == 201
  expect upload(technician, 1, dry_years(2020, 2021, 1440)).status() == 200
  storms = "2020-06-01T00:00:00Z,80\n2021-06-01T00:00:00Z,120"
  expect upload(technician, 1, storms, replaces: true).status() == 200

  expect designer.post("/roads", `{"name":"Route 9"}`).status() == 201
  expect designer.post("/roads", `{"name":"Valley Road"}`).status() == 201
  office
}
