import keys
import tasks
import server/scenarios { TestClient, wait }
import ./flow { Design }
import ./scene { Office, dry_years, set_up_gauge, set_up_office, test_keys, upload, with_server }

with scenarios
with Keys, keys.KeyChecks = test_keys()

// Gauge 1 is read every six hours, and has had no rain in these years.
fn set_up(first: Year, last: Year) -> TestClient { set_up_gauge(360, dry_years(first, last, 360)) }

// Each reading is like "2021-06-01T06,2.5".
fn correct(tess: TestClient, readings: [Str]) {
  lines = readings.map(reading => reading.replace(",", ":00:00Z,")).join("\n")
  expect upload(tess, 1, lines, replaces: true).status() == 200
}

fn ranked(client: TestClient, minutes: Int) -> List<Text> {
  reply = client.get("/gauges/1/maxima?minutes={minutes}")
  List.filled_by(reply.int_at("maxima.size"), at => {
    "{reply.int_at("maxima.{at}.year")} {reply.json_at("maxima.{at}.depth_mm")}"
  })
}

test "windows slide across midnight, and the years are ranked" {
  with_server(() => {
    tess = set_up(2020, 2021)
    correct(tess, ["2020-12-31T06,0.2", "2021-06-01T18,0.1", "2021-06-02T00,0.2"])
    expect ranked(tess, 720) == ["2021 0.3", "2020 0.2"]

    reply = tess.get("/gauges/1/maxima?minutes=720")
    expect reply.text_at("maxima.0.starts_at").starts_with("2021-06-01T18:00:00")
    expect reply.json_at("maxima.0.return_period_years") == "3.00"
    expect reply.json_at("maxima.1.return_period_years") == "1.50"

    expect tess.get("/gauges/1/maxima?minutes=60").text_at("code") == "not_whole_readings"
    expect tess.get("/gauges/1/maxima?minutes=1800").status() == 400
  })
}

test "a window bridges neither a withdrawn reading nor a day that was never loaded" {
  with_server(() => {
    tess = set_up(2020, 2020)
    correct(tess, ["2020-06-01T00,30", "2020-06-01T06,", "2020-06-01T12,40"])

    lines = dry_years(2021, 2021, 360)
    _ = upload(tess, 1, lines.filter(line => not line.starts_with("2021-06-02")).join("\n"))
    correct(tess, ["2021-06-01T18,20", "2021-06-03T00,25"])
    expect ranked(tess, 1440) == ["2020 40.0", "2021 25.0"]
  })
}

test "a later file completes a storm that began on New Year's Eve" {
  with_server(() => {
    tess = set_up(2020, 2020)
    correct(tess, ["2020-12-31T18,30"])
    expect ranked(tess, 720) == ["2020 30.0"]
    correct(tess, ["2021-01-01T00,45"])
    expect ranked(tess, 720) == ["2020 75.0"] and ranked(tess, 360) == ["2020 30.0"]

    correct(tess, ["2021-01-01T00,"])
    expect ranked(tess, 720) == ["2020 30.0"]
    expect tess.get("/gauges/1/years").json_at("excluded") == "[]"
  })
}

test "years that miss too many readings are excluded and listed" {
  with_server(() => {
    tess = set_up(2020, 2020)
    correct(tess, ["2022-06-01T00,99"])
    expect ranked(tess, 360) == ["2020 0.0"]
    expect tess.get("/gauges/1/maxima?minutes=360").json_at("excluded_years") == "[2021,2022]"

    years = tess.get("/gauges/1/years")
    expect years.json_at("usable")
      == `[{"year":2020,"expected_readings":1464,"missing_readings":0}]`
    expect years.int_at("excluded.0.missing_readings") == 1460
    expect years.int_at("excluded.1.missing_readings") == 1459
  })
}

test "a storm is estimated only while the record supports it" {
  with_server(() => {
    tess = set_up(2020, 2022)
    correct(tess, ["2020-06-01T00,10", "2021-06-01T00,50", "2022-06-01T00,20"])
    storm = "/gauges/1/storm?minutes=360&return_period_years="
    expect tess.get("{storm}3").body
      == `{"minutes":360,"return_period_years":3,"depth_mm":40.0,"intensity_mm_per_hour":6.7}`
    expect tess.get("{storm}1").status() == 400

    refusal = tess.get("{storm}4")
    expect refusal.status() == 422 and refusal.text_at("code") == "record_too_short"

    shown = tess.get("/gauges/1/table")
    expect shown.json_at("rows.0.storms.0.depth_mm") == "20.0"
    expect shown.json_at("rows.0.refused_return_periods") == "[5,10,25,50,100]"

    // Withdrawing 147 of a year's 1460 readings excludes it.
    withdrawn = dry_years(2021, 2021, 360).first_items(147).join("\n").replace(",0", ",")
    expect upload(tess, 1, withdrawn, replaces: true).int_at("replaced") == 147
    expect tess.get("{storm}3").status() == 422
    expect tess.get("{storm}2").json_at("depth_mm") == "15.0"
    expect tess.get("/gauges/1/table").json_at("excluded_years") == "[2021]"
  })
}

test "a year's summary has every file that was loaded at the same time" {
  with_server(() => {
    tess = set_up(2020, 2020)
    readings = ["2020-12-31T12,1", "2020-12-31T18,2", "2021-01-01T00,4"]
    tasks.each_index(3, i => correct(tess, [readings[i]]))
    expect ranked(tess, 1080) == ["2020 7.0"]
  })
}

// For the summary, each of the two days and the summary again, says whether it has the new storm.
fn has_new_storm(tess: TestClient) -> List<Bool> {
  summary = ("maxima?minutes=720", "maxima.0.depth_mm", "3.0")
  first = ("readings/2020-06-01", "3.depth_mm", "1.0")
  second = ("readings/2020-06-02", "0.depth_mm", "2.0")
  [summary, first, second, summary].map(((path, field, new)) => {
    depth = tess.get("/gauges/1/{path}").json_at(field)
    expect depth == new or depth == "0.0"
    depth == new
  })
}

// Tries many faults, or only those in `replay`, which have to cut the client off.
fn load_with_faults(replay: Str = "") {
  with_server(() => {
    tess = set_up(2020, 2020)
    lines = "2020-06-01T18:00:00Z,1\n2020-06-02T00:00:00Z,2"
    reply = simulate(replay: replay, () => upload(tess, 1, lines, replaces: true))

    // After any change to the set-up, the same replay may give other faults.
    if not replay.is_empty() { expect reply.end is :truncated }

    // A load whose client was cut off goes on, and may be saved between two of these reads.
    at_once = has_new_storm(tess)
    expect at_once.is_sorted() and (at_once[0] or reply.end is not :status(200))

    wait(2m)
    later = has_new_storm(tess)
    expect later.all(is_new => is_new) or not (at_once + later).has(true)

    // Nothing has left the gauge locked.
    expect upload(tess, 1, lines, replaces: true).status() == 200
    expect ranked(tess, 720) == ["2020 3.0"]
  })
}

test "whatever fails during a load, the summary agrees with the readings" {
  set_time_limit(5m)
  load_with_faults()
}

test "a load that outlasts its connection is saved whole" {
  load_with_faults("random_fault(step, 1), random_fault(step, 5), order(4254377472), dice(258288)")
}

// ## Storms beside gaps

// Gauge 1 is read every hour, and has had no rain in 2020 or 2021 but these readings.
fn set_up_showers(readings: [Str]) -> Office {
  office = set_up_office(60, dry_years(2020, 2021, 60))
  correct(office.technician, readings)
  office
}

// Returns a line for each year, with the wettest first.
fn runs(client: TestClient, minutes: Int) -> List<Text> {
  reply = client.get("/gauges/1/maxima?minutes={minutes}")
  List.filled_by(reply.int_at("maxima.size"), at => {
    depth = reply.json_at("maxima.{at}.depth_mm")
    hour = reply.text_at("maxima.{at}.starts_at").replace(":00:00.000Z", "")
    "{depth} from {hour} for {reply.int_at("maxima.{at}.covered_minutes")}"
  })
}

const storms_between_gaps: [Str] = [
  "2020-06-01T03,", "2020-06-01T04,40", "2020-06-01T05,40", "2020-06-01T06,",
  "2021-06-01T03,", "2021-06-01T04,40", "2021-06-01T05,40", "2021-06-01T06,",
]

const three_hour_storm: Str = "/gauges/1/storm?minutes=180&return_period_years=2"

test "a storm between two gaps counts for the longer durations too" {
  with_server(() => {
    tess = set_up_showers(storms_between_gaps).technician
    for minutes in [120, 180, 1440] { expect ranked(tess, minutes) == ["2020 80.0", "2021 80.0"] }
    expect runs(tess, 180) == ["80.0 from 2020-06-01T04 for 120", "80.0 from 2021-06-01T04 for 120"]

    storm = `{"minutes":180,"return_period_years":2,"depth_mm":80.0,"intensity_mm_per_hour":26.7}`
    expect tess.get(three_hour_storm).body == storm
    expect tess.get("/gauges/1/table").json_at("rows.2.storms.0") == storm
  })
}

test "a culvert that a storm between two gaps overflows is undersized" {
  with_server(() => {
    dana = set_up_showers(storms_between_gaps).designer
    scene.add_culvert(dana, 1, "km 4", Design {
      capacity_m3s: 1,
      drainage_area_ha: 100,
      runoff_fraction: 0.5,
      concentration_minutes: 180,
      return_period_years: 2,
    })

    assessment = dana.get("/culverts/1/assessment")
    expect assessment.json_at("undersized.flow_m3s") == "3.704"
    expect assessment.json_at("undersized.excess_m3s") == "2.704"
    expect assessment.int_at("undersized.percent_of_capacity") == 371
  })
}

test "filling a gap lengthens the run" {
  with_server(() => {
    tess = set_up_showers(storms_between_gaps).technician
    expect upload(tess, 1, "2021-06-01T06:00:00Z,5.0").status() == 200
    expect runs(tess, 180) == ["85.0 from 2021-06-01T04 for 180", "80.0 from 2020-06-01T04 for 120"]
    expect tess.get(three_hour_storm).json_at("depth_mm") == "82.5"
  })
}

test "two runs aren't joined across a gap" {
  with_server(() => {
    tess = set_up_showers([
      "2021-06-01T04,30", "2021-06-01T05,", "2021-06-01T06,40", "2021-06-01T07,",
    ]).technician
    expect runs(tess, 180)[0] == "40.0 from 2021-06-01T06 for 60"
  })
}

test "a whole window wins a tie with an earlier, shorter run" {
  with_server(() => {
    tess = set_up_showers([
      "2021-06-01T03,", "2021-06-01T04,40", "2021-06-01T05,", "2021-09-01T12,40",
    ]).technician
    expect runs(tess, 180)[0] == "40.0 from 2021-09-01T10 for 180"
  })
}

test "a run takes in the dry readings between its gaps" {
  with_server(() => {
    tess = set_up_showers(["2021-06-01T03,", "2021-06-01T05,25", "2021-06-01T08,"]).technician
    expect runs(tess, 360)[0] == "25.0 from 2021-06-01T04 for 240"
  })
}

test "short runs don't make a year count for a duration that it has no whole window of" {
  with_server(() => {
    tess = set_up_gauge(60, dry_years(2020, 2021, 60))
    gaps = dry_years(2020, 2021, 11 * 60).join("\n").replace(",0", ",")
    expect upload(tess, 1, gaps, replaces: true).status() == 200
    expect runs(tess, 600).size == 2 and runs(tess, 660) == []
    expect tess.get("/gauges/1/maxima?minutes=660").json_at("years_without_window") == "[2020,2021]"
    expect tess.get("/gauges/1/storm?minutes=660&return_period_years=2").text_at("code")
      == "record_too_short"
  })
}

// ## The words of a refusal

fn refusal(tess: TestClient, minutes: Int, period: Int) -> Text {
  reply = tess.get("/gauges/1/storm?minutes={minutes}&return_period_years={period}")
  expect reply.status() == 422 and reply.text_at("code") == "record_too_short"
  reply.text_at("error")
}

// Adds gauge 1, with six years of hourly readings. These years have none at 23:00.
fn set_up_without_last_hours(years: [Str]) -> TestClient {
  lines =
    scene.six_years().filter(line => not (line.contains("T23") and years.has(line.first_bytes(4))))
  set_up_gauge(60, lines)
}

test "a refusal says so if no usable year has a whole window" {
  with_server(() => {
    tess = set_up_without_last_hours(["2015", "2016", "2017", "2018", "2019", "2020"])
    expect refusal(tess, 1440, 2)
      == "A 2-year storm takes 2 usable years with a whole 1440-minute window, "
        + "and this gauge has one in 0 of its 6 usable years."
  })
}

test "a refusal mentions windows only for a duration that a usable year lacks" {
  with_server(() => {
    tess = set_up_without_last_hours(["2016", "2018"])
    expect refusal(tess, 1440, 5)
      == "A 5-year storm takes 5 usable years with a whole 1440-minute window, "
        + "and this gauge has one in 4 of its 6 usable years."
    expect refusal(tess, 60, 7)
      == "A 7-year storm takes 7 usable years of record, and this gauge has 6."
  })
}
