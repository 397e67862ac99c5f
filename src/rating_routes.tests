import keys
import server/scenarios { TestClient, anonymous }
import ./flow { Demand, Design }
import ./scene {
  add_culvert, assess_new, daily_pipe, fifty_year_pipe, quick_pipe, set_up_office, six_years,
  slow_pipe, test_keys, with_server,
}

with scenarios
with Keys, keys.KeyChecks = test_keys()

// ## One culvert's rating

fn describe(demand: Demand?) -> Text {
  Demand { storm, flow_m3s, .. } = demand else return "none"
  "{storm.return_period_years} ({storm.depth_mm} mm, {flow_m3s})"
}

// Returns the period, depth and flow of the rating's two storms, and its overflow years.
fn rating_of(client: TestClient, id: Int) -> Text {
  match json.decode<Rating>(client.get("/culverts/{id}/rating").body) {
    :rated(rated) => "carries {describe(rated.carries)}, fails at {describe(rated.fails_at)}, {rated.overflow_years}"
    :unrated(reason) => "{reason.name}"
  }
}

test "a rating has the rarest storm that's carried and the commonest that isn't" {
  with_server(() => {
    dana = set_up_office(60, six_years()).designer
    scene.add_seven_pipes(dana)

    // These only differ in their return periods.
    for id in [1, 5, 6, 7] {
      expect dana.get("/culverts/{id}/rating").body
        == `{"rated":{"minutes":60,"years_of_record":6,`
          + `"carries":{"storm":{"minutes":60,"return_period_years":3,"depth_mm":46.7,`
          + `"intensity_mm_per_hour":46.7},`
          + `"flow_m3s":2.335,"excess_m3s":-0.165,"percent_of_capacity":94},`
          + `"fails_at":{"storm":{"minutes":60,"return_period_years":4,"depth_mm":52.5,`
          + `"intensity_mm_per_hour":52.5},`
          + `"flow_m3s":2.625,"excess_m3s":0.125,"percent_of_capacity":105},`
          + `"overflow_years":[2016],"excluded_years":[],"years_without_window":[]}}`
    }

    expect rating_of(dana, 2) == "carries 6 (58.4 mm, 2.920), fails at none, [2016]"
    full = dana.get("/culverts/2/rating")
    expect full.json_at("rated.carries.excess_m3s") == "0.000"
    expect full.json_at("rated.fails_at") == "null"

    expect rating_of(dana, 3) == "carries 5 (56.0 mm, 2.800), fails at 6 (58.4 mm, 2.920), [2016]"
    expect rating_of(dana, 4)
      == "carries none, fails at 2 (35.0 mm, 1.750), [2015, 2016, 2018, 2020]"

    expect dana.get("/culverts/8/rating").status() == 404
    expect anonymous().get("/culverts/1/rating").status() == 401
  })
}

test "a culvert carries nothing on a part of the record, but can fail on it" {
  with_server(() => {
    dana = set_up_office(60, scene.six_years_with_gaps()).designer
    add_culvert(dana, 1, "small", slow_pipe)
    expect rating_of(dana, 1) == "carries none, fails at 4 (55.0 mm, 2.750), [2016]"

    add_culvert(dana, 1, "large", Design { ..slow_pipe, capacity_m3s: 3 })
    expect dana.get("/culverts/2/rating").body
      == `{"rated":{"minutes":660,"years_of_record":5,"carries":null,"fails_at":null,`
        + `"overflow_years":[],"excluded_years":[],"years_without_window":[2020]}}`
  })
}

test "a culvert can carry a storm that leaves out an excluded year" {
  with_server(() => {
    dana = set_up_office(60, six_years().filter(line => not line.starts_with("2016"))).designer
    expect assess_new(dana, "km 4", fifty_year_pipe).body == `{"unassessed":"record_too_short"}`
    expect rating_of(dana, 1) == "carries 5 (48.0 mm, 2.400), fails at none, []"
    reply = dana.get("/culverts/1/rating")
    expect reply.int_at("rated.years_of_record") == 5
    expect reply.json_at("rated.excluded_years") == "[2016]"
  })
}

test "a culvert with no storm to try is unrated, and says why" {
  with_server(() => {
    office = set_up_office(60, six_years().filter(line => line.starts_with("2016")))
    dana = office.designer
    expect assess_new(dana, "km 4", fifty_year_pipe).body == `{"unassessed":"record_too_short"}`
    reply = dana.get("/culverts/1/rating")
    expect reply.status() == 200 and reply.body == `{"unrated":"record_too_short"}`

    expect scene.upload(office.technician, 1, six_years().join("\n")).status() == 200
    quick = `{"design":{"concentration_minutes":59,"capacity_m3s":2.92}}`
    expect dana.patch("/culverts/1", quick).status() == 200
    expect rating_of(dana, 1) == "gauge_too_coarse"
    expect dana.patch("/culverts/1", `{"design":{"concentration_minutes":1441}}`).status() == 200
    expect rating_of(dana, 1) == "longer_than_a_day"
  })
}

test "a quick culvert's rating says where it's known to fail, and never what it carries" {
  with_server(() => {
    dana = set_up_office(60, six_years()).designer

    // The 3-year culvert is unassessed, and the others are undersized.
    for at, years in [3, 4, 50] {
      add_culvert(dana, 1, "{years}-year", Design { ..quick_pipe, return_period_years: years })
      expect dana.get("/culverts/{at + 1}/rating").body
        == `{"rated":{"minutes":60,"years_of_record":6,"carries":null,`
          + `"fails_at":{"storm":{"minutes":60,"return_period_years":4,"depth_mm":52.5,`
          + `"intensity_mm_per_hour":52.5},`
          + `"flow_m3s":2.625,"excess_m3s":0.125,"percent_of_capacity":105,"at_least":true},`
          + `"overflow_years":[2016],"excluded_years":[],"years_without_window":[]}}`
    }

    expect checked_ratings(dana, "").items.size == 3
  })
}

test "a rating follows a corrected reading" {
  with_server(() => {
    office = set_up_office(60, six_years())
    (tess, dana) = (office.technician, office.designer)
    add_culvert(dana, 1, "km 4", fifty_year_pipe)
    expect rating_of(tess, 1) == "carries 3 (46.7 mm, 2.335), fails at 4 (52.5 mm, 2.625), [2016]"
    expect scene.upload(tess, 1, "2016-06-01T12:00:00Z,6.0", replaces: true).status() == 200
    expect rating_of(tess, 1) == "carries 6 (48.4 mm, 2.420), fails at none, []"
  })
}

// ## The list of ratings

// Checks a page of ratings against the same page of culverts and each one's own rating.
fn checked_ratings(client: TestClient, query: Str) -> Page<RatedCulvert> {
  page = json.decode<Page<RatedCulvert>>(client.get("/ratings{query}").body)
  plain = json.decode<Page<Culvert>>(client.get("/culverts{query}").body)
  expect page.items.map(item => item.culvert) == plain.items and page.next == plain.next
  for item in page.items {
    expect json.encode(item.rating) == client.get("/culverts/{item.culvert.id}/rating").body
  }

  page
}

test "ratings are listed by road, a page at a time" {
  with_server(() => {
    dana = set_up_office(60, six_years()).designer
    scene.add_seven_pipes(dana)
    expect scene.add_road(dana, "Valley Road").status() == 201
    add_culvert(dana, 2, "elsewhere", daily_pipe(1))
    expect checked_ratings(dana, "?road_id=1").items.size == 7
    expect checked_ratings(dana, "").items.size == 8
    expect checked_ratings(dana, "?road_id=9").items.size == 0

    for number in 0..94 { add_culvert(dana, 1, "km {number}", daily_pipe(1)) }
    first = checked_ratings(dana, "?road_id=1")
    expect first.items.size == 100
    next = first.next else panic("there's one more")
    last = checked_ratings(dana, "?road_id=1&after={next}")
    expect last.items.map(item => item.culvert.name) == ["km 93"] and last.next is none

    expect anonymous().get("/ratings").status() == 401
  })
}

test "ratings keep their culverts' order when their gauges alternate" {
  with_server(() => {
    office = scene.set_up_two_roads()
    dana = office.designer
    expect scene.add_gauge(office.technician, "Unread", 60).status() == 201
    for name in ["c", "b", "a"] { add_culvert(dana, 1, name, daily_pipe(1)) }
    expect dana.patch("/culverts/2", `{"gauge_id":2}`).status() == 200

    page = checked_ratings(office.reviewer, "")
    expect page.items.map(item => item.rating is :rated(_)) == [true, false, true]
  })
}
