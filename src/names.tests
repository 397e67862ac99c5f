import json
import keys
import tasks
import server/db
import server/scenarios
import server/test_db
import ./scene { culvert_json, test_keys, with_server }

with scenarios
with Keys, keys.KeyChecks = test_keys()

fn named(name: Str) -> Text { json.object().put("name", name).finish() }

test "a name is taken in any case, and however its accents are encoded" {
  (first, second) = each(
    ("Bergstraße", "BERGSTRASSE"),
    ("ΟΔΟΣ 1", "Οδος 1"),
    ("İzmir", "izmir"),
    ("Évora", "e\u{301}vora"),
  )
  with_server(() => {
    office = scene.set_up_office()
    (tess, dana) = (office.technician, office.designer)
    expect scene.add_gauge(tess, first, 5).status() == 201
    expect scene.add_gauge(tess, second, 5).status() == 409

    expect dana.post("/roads", named(first)).status() == 201
    expect dana.post("/roads", named(second)).text_at("code") == "name_taken"

    for name in [first, "km 4"] { scene.add_culvert(dana, 1, name, "1") }
    expect dana.post("/culverts", culvert_json(1, second, "1")).text_at("code") == "name_taken"
    expect dana.patch("/culverts/2", named(second)).text_at("code") == "name_taken"
    expect dana.patch("/culverts/1", named(second)).text_at("name") == second
  })
}

test "of those who add a name at the same time, one gets it" {
  with_server(() => {
    office = scene.set_up_office()
    spellings = ["Straße", "Straße", "STRASSE"]
    statuses = tasks.map_index(9, i => {
      name = spellings[i % 3]
      match i / 3 {
        0 => scene.add_gauge(office.technician, name, 5).status()
        1 => office.designer.post("/roads", named(name)).status()
        else => office.designer.post("/culverts", culvert_json(1, name, "1")).status()
      }
    })

    for of_one_kind in statuses.chunks(3) { expect of_one_kind.sorted() == [201, 409, 409] }
  })
}

test "a culvert that already shares its name can still be changed" {
  with_server(() => {
    dana = scene.set_up_office().designer
    for name in ["Straße", "km 4"] { scene.add_culvert(dana, 1, name, "1") }
    with db.Pool = db.new_pool(), db.Db = test_db.of_scene() {
      expect db.execute(db.unchecked("update culvert set name = 'STRASSE' where id = 2")) == 1
    }

    expect dana.patch("/culverts/2", `{"design":{"capacity_m3s":2}}`).status() == 200
  })
}
