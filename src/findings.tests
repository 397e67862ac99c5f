// Tests the list of undersized culverts. verdicts.tests covers each culvert's own assessment.
import keys
import server/scenarios { Reply }
import ./flow { Design }
import ./scene {
  add_culvert, daily_pipe, listed, quick_pipe, set_up_office, six_years, test_keys, with_server,
}

with scenarios
with Keys, keys.KeyChecks = test_keys()

// ## What's listed

test "undersized culverts are listed by road, with the worst first" {
  with_server(() => {
    dana = scene.set_up_two_roads().designer
    add_culvert(dana, 1, "slight", daily_pipe(0.999))
    add_culvert(dana, 1, "full", daily_pipe(1))
    add_culvert(dana, 1, "half", daily_pipe(0.5))
    add_culvert(dana, 2, "tied", daily_pipe(0.5))
    add_culvert(dana, 2, "worst", daily_pipe(0.1))
    _ = scene.add_road(dana, "Airport Road")

    all = dana.get("/undersized")
    expect listed(all) == [
      "Valley Road: #1 worst 0.900",
      "Valley Road: #2 tied 0.500",
      "Route 9: #2 half 0.500",
      "Route 9: #4 slight 0.001",
    ]
    expect all.int_at("roads.1.adequate_count") == 1
    expect all.text_at("roads.2.road.name") == "Airport Road"
    expect all.json_at("gauges.0.rainfall") == dana.get("/gauges/1/table").body

    expect listed(dana.get("/undersized?road_id=1"))
      == ["Route 9: #1 half 0.500", "Route 9: #2 slight 0.001"]
    expect dana.get("/undersized?road_id=9").status() == 404
    expect dana.get("/culverts/2/assessment").json_at("adequate.flow_m3s") == "1.000"
  })
}

test "each culvert is assessed by its own gauge, or listed with the reason that it can't be" {
  with_server(() => {
    office = scene.set_up_two_roads()
    dana = office.designer
    _ = scene.add_gauge(office.technician, "Unread", 60)
    for name in ["known", "quick", "rare", "elsewhere"] {
      add_culvert(dana, 1, name, daily_pipe(0.5))
    }

    _ = dana.patch("/culverts/2", `{"design":{"concentration_minutes":30,"capacity_m3s":1}}`)
    _ = dana.patch("/culverts/3", `{"design":{"return_period_years":50,"capacity_m3s":1}}`)
    _ = dana.patch("/culverts/4", `{"gauge_id":2}`)

    reply = dana.get("/undersized")
    expect listed(reply) == ["Route 9: #1 known 0.500"]
    expect List.filled_by(3, i => reply.text_at("roads.0.unassessed.{i}.reason"))
      == ["gauge_too_coarse", "record_too_short", "record_too_short"]
    expect reply.int_at("roads.0.adequate_count") == 0 and reply.int_at("gauges.size") == 2
    expect dana.get("/culverts/3/assessment").body == `{"unassessed":"record_too_short"}`
  })
}

test "a culvert that gaps leave unassessed isn't counted as adequate, in the list or a report" {
  with_server(() => {
    dana = set_up_office(60, scene.six_years_with_gaps()).designer
    add_culvert(dana, 1, "km 4", Design { ..scene.slow_pipe, return_period_years: 3 })

    list = dana.get("/undersized?road_id=1")
    expect list.text_at("roads.0.unassessed.0.culvert.name") == "km 4"
    expect list.text_at("roads.0.unassessed.0.reason") == "gaps_too_frequent"
    expect listed(list) == [] and list.int_at("roads.0.adequate_count") == 0

    expect dana.post("/reports", `{"road_id":1}`).status() == 201
    expect dana.get("/reports/1").json_at("findings") == list.body
  })
}

test "the list follows a corrected reading" {
  with_server(() => {
    office = scene.set_up_two_roads()
    add_culvert(office.designer, 1, "km 4", daily_pipe(1))
    expect listed(office.designer.get("/undersized")) == []
    _ = scene.upload(office.technician, 1, "2021-06-01T00:00:00Z,140", replaces: true)
    expect listed(office.designer.get("/undersized")) == ["Route 9: #1 km 4 0.100"]
  })
}

// ## Ranks

test "ranks run across gauges, and roads that tie are in the order of their names" {
  with_server(() => {
    office = scene.set_up_two_roads()
    (tess, dana) = (office.technician, office.designer)

    // Gauge 2 has the same years as gauge 1, and twice its storm.
    expect scene.add_gauge(tess, "High Moor", 1440).status() == 201
    lines = scene.dry_years(2020, 2021, 1440).join("\n").replace(",0", ",200")
    expect scene.upload(tess, 2, lines).int_at("added") == 731

    expect scene.add_road(dana, "Airport Road").status() == 201
    add_culvert(dana, 1, "moor", daily_pipe(1.5))
    add_culvert(dana, 1, "creek", daily_pipe(0.6))
    add_culvert(dana, 2, "moor", daily_pipe(1.6))
    add_culvert(dana, 3, "creek", daily_pipe(0.5))
    for id in [1, 3] {
      expect dana.patch("/culverts/{id}", `{"gauge_id":2}`).status() == 200
    }

    reply = dana.get("/undersized")
    expect listed(reply) == [
      "Airport Road: #1 creek 0.500",
      "Route 9: #1 moor 0.500",
      "Route 9: #3 creek 0.400",
      "Valley Road: #3 moor 0.400",
    ]
    for id in [1, 2] {
      expect reply.json_at("gauges.{id - 1}.rainfall") == dana.get("/gauges/{id}/table").body
    }
  })
}

test "a culvert that the record's rarest storm overflows is ranked by that excess" {
  with_server(() => {
    dana = set_up_office(60, six_years()).designer
    scene.add_seven_pipes(dana)

    reply = dana.get("/undersized?road_id=1")
    expect listed(reply) == [
      "Route 9: #1 1.000 1.920",
      "Route 9: #2 2.500 0.420",
      "Route 9: #2 6-year 0.420",
      "Route 9: #4 4-year 0.125",
      "Route 9: #5 2.919 0.001",
    ]
    list = json.decode<Findings>(reply.body).roads[0]
    expect list.undersized.map(row => row.demand.at_least) == [true, true, false, false, true]
    expect list.unassessed.map(row => row.culvert.name) == ["2.920"] and list.adequate_count == 1
  })
}

test "quick culverts are ranked among the others, in the list and in a new report" {
  with_server(() => {
    dana = set_up_office(60, six_years()).designer
    add_culvert(dana, 1, "quick", quick_pipe)
    add_culvert(dana, 1, "60 minutes", Design { ..quick_pipe, concentration_minutes: 60 })
    add_culvert(dana, 1, "50-year", Design { ..quick_pipe, return_period_years: 50 })
    add_culvert(dana, 1, "2.624", Design { ..quick_pipe, capacity_m3s: 2.624 })
    add_culvert(dana, 1, "2.625", Design { ..quick_pipe, capacity_m3s: 2.625 })

    reply = dana.get("/undersized?road_id=1")
    expect listed(reply) == [
      "Route 9: #1 50-year 0.420",
      "Route 9: #2 quick 0.125",
      "Route 9: #2 60 minutes 0.125",
      "Route 9: #4 2.624 0.001",
    ]
    list = json.decode<Findings>(reply.body).roads[0]
    expect list.undersized.map(row => row.demand.at_least) == [true, true, false, true]
    expect list.unassessed.map(row => "{row.culvert.name} {row.reason}")
      == ["2.625 gauge_too_coarse"]
    expect list.adequate_count == 0

    expect dana.post("/reports", `{"road_id":1}`).status() == 201
    expect dana.get("/reports/1").json_at("findings") == reply.body
  })
}

// ## The order of roads

test "a known failure counts toward its road's place" {
  with_server(() => {
    dana = scene.set_up_two_roads().designer
    add_culvert(dana, 1, "common", daily_pipe(0.6))
    add_culvert(dana, 2, "rare", daily_pipe(0.5))
    expect dana.patch("/culverts/2", `{"design":{"return_period_years":50}}`).status() == 200
    expect listed(dana.get("/undersized"))
      == ["Valley Road: #1 rare 0.500", "Route 9: #2 common 0.400"]
  })
}

test "a quick culvert counts toward its road's place" {
  with_server(() => {
    dana = scene.set_up_two_roads().designer
    add_culvert(dana, 1, "slow", daily_pipe(0.6))
    add_culvert(dana, 2, "quick", daily_pipe(0.5))
    expect dana.patch("/culverts/2", `{"design":{"concentration_minutes":1439}}`).status() == 200
    expect listed(dana.get("/undersized"))
      == ["Valley Road: #1 quick 0.500", "Route 9: #2 slow 0.400"]
  })
}

test "roads with no culverts are listed by the code points of their names" {
  with_server(() => {
    dana = scene.add_account("dana", :designer)
    for name in ["airport Road", "Zinc Lane", "Route 9", "Route 10"] {
      expect scene.add_road(dana, name).status() == 201
    }

    shown = json.decode<Findings>(dana.get("/undersized").body)
    expect shown.roads.map(list => list.road.name)
      == ["Route 10", "Route 9", "Zinc Lane", "airport Road"]
    for list in shown.roads {
      expect list.undersized == [] and list.unassessed == [] and list.adequate_count == 0
    }

    expect shown.gauges == []
  })
}
