import error
import keys
import tasks
import server/db { Schema }
import server/scenarios { anonymous, becomes_true, checkpoint, start, wait }
import server/test_db
import ./database
import ./main as service
import ./scene { test_keys }

with scenarios
with Keys, keys.KeyChecks = test_keys()

test "days are laid out across a leap day, and one with no row is a gap" {
  (first, last) = (Date { year: 2020, month: 2, day: 28 }, Date { year: 2020, month: 3, day: 1 })
  gauge_id = Id<Gauges>(1)
  stored = [
    StoredDay { gauge_id, day: first, tenths: [1, none] },
    StoredDay { gauge_id, day: last, tenths: [0, 4] },
  ]
  expect lay_out(first, last, 2, stored) == [1, none, none, none, 0, 4]
}

// ## Upgrading

const outdated_rows: Sql = embed "summaries_outdated.sql"

// The database has the migrations before add_gauge_year_burst_sizes. The scene starts the server.
fn with_outdated_database(play: fn()) {
  steps = database.Migrations.steps[..11]
  test_db.run(service.main, steps, autostart: false, inserts: [outdated_rows], play)
}

fn wait_until_serving() {
  expect becomes_true(1m, () => anonymous().get("/healthz").end is :status(200))
}

fn expect_new_maxima() {
  reply = scene.admin().get("/gauges/1/maxima?minutes=180")
  for at, year in [2020, 2021] {
    expect reply.json_at("maxima.{at}.depth_mm") == "80.0"
    expect reply.text_at("maxima.{at}.starts_at") == "{year}-06-01T04:00:00.000Z"
    expect reply.int_at("maxima.{at}.covered_minutes") == 120
  }
}

test "gauges with outdated summaries give the new answers without another load" {
  with_outdated_database(() => {
    start([])
    wait_until_serving()
    expect_new_maxima()
    expect scene.admin().get("/gauges/2/maxima?minutes=180").int_at("maxima.0.covered_minutes")
      == 180
    expect scene.admin().get("/gauges/1/storm?minutes=180&return_period_years=2").body
      == `{"minutes":180,"return_period_years":2,"depth_mm":80.0,"intensity_mm_per_hour":26.7}`

    assessment = scene.admin().get("/culverts/1/assessment")
    expect assessment.json_at("undersized.flow_m3s") == "3.704"
    expect assessment.json_at("undersized.excess_m3s") == "2.704"
    expect assessment.int_at("undersized.percent_of_capacity") == 371
  })
}

test "reports keep their findings, and stay current only if the new summaries agree" {
  with_outdated_database(() => {
    saved = test_db.rows("select findings from report order by id")
    start([])
    wait_until_serving()
    rex = scene.add_account("rex", :reviewer)
    for id in [1, 2] {
      expect saved[id - 1][0] == rex.get("/reports/{id}").json_at("findings")
    }

    expect rex.get("/reports/1").json_at("is_current") == "false"
    expect scene.approve(rex, 1).text_at("code") == "out_of_date"
    expect rex.get("/reports/2").json_at("is_current") == "true"
    expect scene.approve(rex, 2).text_at("status") == "approved"

    expect scene.add_account("dan", :designer).post("/reports", `{"road_id":1}`).status() == 201
    expect rex.get("/reports/3").json_at("findings.roads.0.undersized.0.demand.flow_m3s") == "3.704"
  })
}

test "whatever fails as the server starts, it serves no outdated summary" {
  set_time_limit(5m)
  with_outdated_database(() => {
    since = checkpoint()
    simulate(() => {
      start([])
      wait(1s)
    })

    // A server that's refused its port rightly exits. It has to get past every other fault.
    if since.was_logged("can't listen on port") { start([]) }
    wait_until_serving()
    expect_new_maxima()
    expect test_db.rows("select year from gauge_year where burst_sizes is not null").size == 4
  })
}

test "servers that start together can all refresh the summaries" {
  with_outdated_database(() => {
    var opened = test_db.of_scene()
    with db.Pool = db.new_pool() {
      opened.migrate<database.Migrations>()
      with db.Db = opened { tasks.each_index(3, _ => refresh_outdated()) }
    }

    expect test_db.rows("select year from gauge_year where burst_sizes is not null").size == 4
    start([])
    wait_until_serving()
    expect_new_maxima()
  })
}

test "an older build that's still serving can't save an outdated summary" {
  with_outdated_database(() => {
    start([])
    wait_until_serving()
    statement: Sql = """
      insert into gauge_year (gauge_id, year, readings, burst_starts, burst_tenths)
      values (1, 2022, 1, array[0], array[0])
      """
    expect scene.run_sql(statement) fails error.Error { status: 400, .. }
  })
}
