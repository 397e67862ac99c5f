import keys
import server/scenarios { Reply }
import ./scene { add_culvert, test_keys, with_server }

with scenarios
with Keys, keys.KeyChecks = test_keys()

// Returns each undersized culvert's road, rank, name and excess, in the reply's order.
fn listed(reply: Reply) -> List<Text> {
  json.decode<Findings>(reply.body).roads.flat_map(list => {
    list.undersized.map(
      row => "{list.road.name}: #{row.rank} {row.culvert.name} {row.demand.excess_m3s}"
    )
  })
}

test "undersized culverts are listed by road, with the worst first" {
  with_server(() => {
    dana = scene.set_up_office().designer
    add_culvert(dana, 1, "slight", "0.999")
    add_culvert(dana, 1, "full", "1")
    add_culvert(dana, 1, "half", "0.5")
    add_culvert(dana, 2, "tied", "0.5")
    add_culvert(dana, 2, "worst", "0.1")
    _ = dana.post("/roads", `{"name":"Airport Road"}`)

    all = dana.get("/undersized")
    expect listed(all) == [
      "Valley Road: #1 worst 0.900",
      "Valley Road: #2 tied 0.500",
      "Route 9: #2 half 0.500",
      "Route 9: #4 slight 0.001",
    ]
    expect all.int_at("roads.1.adequate_count") == 1
    expect all.text_at("roads.2.road.name") == "Airport Road"
    expect all.json_at("gauges.0.rainfall") == dana.get("/gauges/1/table").body

    expect listed(dana.get("/undersized?road_id=1"))
      == ["Route 9: #1 half 0.500", "Route 9: #2 slight 0.001"]
    expect dana.get("/undersized?road_id=9").status() == 404
    expect dana.get("/culverts/2/assessment").json_at("adequate.flow_m3s") == "1.000"
  })
}

test "each culvert is assessed by its own gauge, or listed with the reason that it can't be" {
  with_server(() => {
    office = scene.set_up_office()
    dana = office.designer
    _ = scene.add_gauge(office.technician, "Unread", 60)
    for name in ["known", "quick", "rare", "elsewhere"] { add_culvert(dana, 1, name, "0.5") }
    _ = dana.patch("/culverts/2", `{"design":{"concentration_minutes":30}}`)
    _ = dana.patch("/culverts/3", `{"design":{"return_period_years":50}}`)
    _ = dana.patch("/culverts/4", `{"gauge_id":2}`)

    reply = dana.get("/undersized")
    expect listed(reply) == ["Route 9: #1 known 0.500"]
    expect List.filled_by(3, i => reply.text_at("roads.0.unassessed.{i}.reason"))
      == ["gauge_too_coarse", "record_too_short", "record_too_short"]
    expect reply.int_at("roads.0.adequate_count") == 0 and reply.int_at("gauges.size") == 2
    expect dana.get("/culverts/3/assessment").body == `{"unassessed":"record_too_short"}`
  })
}

test "the list follows a corrected reading" {
  with_server(() => {
    office = scene.set_up_office()
    add_culvert(office.designer, 1, "km 4", "1")
    expect listed(office.designer.get("/undersized")) == []
    _ = scene.upload(office.technician, 1, "2021-06-01T00:00:00Z,140", replaces: true)
    expect listed(office.designer.get("/undersized")) == ["Route 9: #1 km 4 0.100"]
  })
}

test "ranks run across gauges, and roads that tie are in the order of their names" {
  with_server(() => {
    office = scene.set_up_office()
    (tess, dana) = (office.technician, office.designer)

    // Gauge 2 has the same years as gauge 1, and twice its storm.
    expect scene.add_gauge(tess, "High Moor", 1440).status() == 201
    lines = scene.dry_years(2020, 2021, 1440).replace(",0", ",200")
    expect scene.upload(tess, 2, lines).int_at("added") == 731

    expect dana.post("/roads", `{"name":"Airport Road"}`).status() == 201
    add_culvert(dana, 1, "moor", "1.5")
    add_culvert(dana, 1, "creek", "0.6")
    add_culvert(dana, 2, "moor", "1.6")
    add_culvert(dana, 3, "creek", "0.5")
    for id in [1, 3] {
      expect dana.patch("/culverts/{id}", `{"gauge_id":2}`).status() == 200
    }

    reply = dana.get("/undersized")
    expect listed(reply) == [
      "Airport Road: #1 creek 0.500",
      "Route 9: #1 moor 0.500",
      "Route 9: #3 creek 0.400",
      "Valley Road: #3 moor 0.400",
    ]
    for id in [1, 2] {
      expect reply.json_at("gauges.{id - 1}.rainfall") == dana.get("/gauges/{id}/table").body
    }
  })
}
