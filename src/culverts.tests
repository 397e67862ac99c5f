import keys
import server/scenarios
import ./scene { culvert_json, daily_pipe, test_keys, with_server }

with scenarios
with Keys, keys.KeyChecks = test_keys()

test "a designer records, changes and removes a culvert" {
  with_server(() => {
    dana = scene.set_up_two_roads().designer
    added = dana.post("/culverts", culvert_json(1, "km 4", daily_pipe(0.5)))
    expect added.status() == 201 and dana.get("/culverts/1").body == added.body

    changed = dana.patch("/culverts/1", `{"design":{"capacity_m3s":1.25}}`)
    expect changed.body == added.body.replace(`"capacity_m3s":0.500`, `"capacity_m3s":1.250`)
    expect dana.get("/culverts/1").body == changed.body

    expect dana.patch("/culverts/1", `{"road_id":2}`).status() == 200
    expect dana.get("/culverts?road_id=1").int_at("items.size") == 0
    expect dana.get("/culverts?road_id=2").int_at("items.size") == 1

    expect dana.delete("/culverts/1").status() == 204
    expect dana.get("/culverts/1").status() == 404 and dana.delete("/culverts/1").status() == 404
  })
}

test "a road's name is unique, and so is a culvert's on its road" {
  with_server(() => {
    dana = scene.set_up_two_roads().designer
    expect scene.add_road(dana, "ROUTE 9").text_at("code") == "name_taken"
    expect dana.get("/roads").int_at("items.size") == 2

    expect dana.post("/culverts", culvert_json(1, "km 4", daily_pipe(1))).status() == 201
    expect dana.post("/culverts", culvert_json(2, "km 4", daily_pipe(1))).status() == 201
    expect dana.post("/culverts", culvert_json(1, "KM 4", daily_pipe(1))).text_at("code")
      == "name_taken"
    expect dana.patch("/culverts/2", `{"road_id":1}`).text_at("code") == "name_taken"
  })
}

test "a value that makes no sense is refused, and named" {
  with_server(() => {
    dana = scene.set_up_two_roads().designer
    expect dana.post("/culverts", culvert_json(3, "km 4", daily_pipe(1))).text_at("field")
      == "road_id"
    expect dana.post("/culverts", culvert_json(1, "km 4", daily_pipe(1))).status() == 201
    expect dana.patch("/culverts/1", `{"gauge_id":2}`).text_at("field") == "gauge_id"

    bad_values = [
      ("capacity_m3s", "0"),
      ("capacity_m3s", "1.0001"),
      ("drainage_area_ha", "-1"),
      ("drainage_area_ha", "1000000.01"),
      ("runoff_fraction", "1.001"),
      ("concentration_minutes", "0"),
      ("return_period_years", "1"),
    ]
    for (field, value) in bad_values {
      reply = dana.patch("/culverts/1", "\{\"design\":\{\"{field}\":{value}}}")
      expect reply.status() == 400 and reply.text_at("field") == "design.{field}"
    }
  })
}
