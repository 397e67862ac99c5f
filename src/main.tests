// Tests of every route at once.
import keys
import server/access_test { Customer }
import server/scenarios
import ./scene { daily_pipe, test_keys, with_server }

with scenarios
with Keys, keys.KeyChecks = test_keys()

// Sends a working request to the routes whose inputs the access test can't make up.
fn set_up_team(name: Str) -> Customer {
  technician = scene.add_account("{name} technician", :technician)
  designer = scene.add_account("{name} designer", :designer)
  reviewer = scene.add_account("{name} reviewer", :reviewer)

  gauge = scene.add_gauge(technician, "{name} gauge", 1440).int_at("id")
  lines = scene.dry_years(2020, 2021, 1440).join("\n")
  expect scene.upload(technician, gauge, lines, replaces: true).status() == 200
  for path in [
    "readings/2020-06-01", "maxima?minutes=1440", "storm?minutes=1440&return_period_years=2",
  ] {
    expect designer.get("/gauges/{gauge}/{path}").status() == 200
  }

  road = scene.add_road(designer, "{name} road").int_at("id")
  scene.add_culvert(designer, road, "{name} culvert", daily_pipe(1))
  report = designer.post("/reports", `{}`).int_at("id")
  expect scene.approve(reviewer, report).status() == 200

  Customer {
    people: [reviewer, designer, technician],
    staff: [scene.admin()],
    staff_only: ["POST /accounts", "/accounts/:id/token"],
    refused: [
      (technician, "POST PATCH DELETE /* except /gauges/*"),
      (designer, "POST PATCH DELETE /* except /roads/* /culverts/* /reports"),
      (reviewer, "POST PATCH DELETE /* except /reports/:id/review"),
    ],
  }
}

// This finds each route by itself, including any that are added later.
test "each role changes only what its job calls for" {
  set_time_limit(5m)
  access_test.run(with_server, set_up_team, [:shared("/*")])
}
