import json
import keys
import server/scenarios
import ./scene { culvert_json, test_keys, with_server }

with scenarios
with Keys, keys.KeyChecks = test_keys()

fn named(name: Str) -> Text { json.object().put("name", name).finish() }

test "a name is taken in any case, and however its accents are encoded" {
  (first, second) =
    each(("Bergstraße", "BERGSTRASSE"), ("ΟΔΟΣ 1", "Οδος 1"), ("Évora", "e\u{301}vora"))
  with_server(() => {
    office = scene.set_up_office()
    (tess, dana) = (office.technician, office.designer)
    expect scene.add_gauge(tess, first, 5).status() == 201
    expect scene.add_gauge(tess, second, 5).status() == 409

    expect dana.post("/roads", named(first)).status() == 201
    expect dana.post("/roads", named(second)).text_at("code") == "name_taken"

    for name in [first, "km 4"] { scene.add_culvert(dana, 1, name, "1") }
    expect dana.post("/culverts", culvert_json(1, second, "1")).text_at("code") == "name_taken"
    expect dana.patch("/culverts/2", named(second)).text_at("code") == "name_taken"
    expect dana.patch("/culverts/1", named(second)).text_at("name") == second
  })
}
