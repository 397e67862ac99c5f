import json
import keys
import tasks
import server/scenarios { Reply }
import ./scene { Office, culvert_json, daily_pipe, test_keys, with_server }

with scenarios
with Keys, keys.KeyChecks = test_keys()

fn named(name: Str) -> Text { json.object().put("name", name).finish() }

test "a name is taken in any case, with any spaces, and however its accents are encoded" {
  (first, second) = each(
    ("Bergstraße", "BERGSTRASSE"),
    ("ΟΔΟΣ 1", "Οδος 1"),
    ("İzmir", "izmir"),
    ("Évora", "e\u{301}vora"),
    ("Kırıkkale", each("KIRIKKALE", "Kirikkale")),
    ("Route 7", each("Route  7", "Route\u{a0}7", "Route\t7", "Route\n7")),
  )
  with_server(() => {
    office = scene.set_up_two_roads()
    (tess, dana) = (office.technician, office.designer)
    expect scene.add_gauge(tess, first, 5).status() == 201
    expect scene.add_gauge(tess, second, 5).status() == 409

    expect scene.add_road(dana, first).status() == 201
    expect scene.add_road(dana, second).text_at("code") == "name_taken"

    for name in [first, "km 4"] { scene.add_culvert(dana, 1, name, daily_pipe(1)) }
    expect dana.post("/culverts", culvert_json(1, second, daily_pipe(1))).text_at("code")
      == "name_taken"
    expect dana.patch("/culverts/2", named(second)).text_at("code") == "name_taken"
    expect dana.patch("/culverts/1", named(second)).text_at("name") == second
  })
}

test "a name is kept as it was sent, and a space still counts" {
  with_server(() => {
    dana = scene.set_up_two_roads().designer
    for name in ["Route9", "Mill  Road"] { expect scene.add_road(dana, name).status() == 201 }
    expect dana.get("/roads").text_at("items.3.name") == "Mill  Road"
  })
}

table Owner | taken: Str {
  gauge     | "Another gauge has that name."
  road      | "Another road has that name."
  culvert   | "Another culvert on that road has that name."
}

fn Owner.add(self, office: Office, name: Str) -> Reply {
  match self {
    :gauge => scene.add_gauge(office.technician, name, 5)
    :road => scene.add_road(office.designer, name)
    :culvert => office.designer.post("/culverts", culvert_json(1, name, daily_pipe(1)))
  }
}

test "a name may have 100 characters, however many bytes they take" {
  owner = each(Owner.all)
  with_server(() => {
    office = scene.set_up_office(60)
    too_long = owner.add(office, "路".repeat(101))
    expect too_long.status() == 400 and too_long.text_at("field") == "name"

    expect owner.add(office, "路".repeat(100)).status() == 201
    again = owner.add(office, "路".repeat(100))
    expect again.status() == 409 and again.text_at("code") == "name_taken"
    expect again.text_at("error") == owner.taken
  })
}

test "of those who add a name at the same time, one gets it" {
  with_server(() => {
    office = scene.set_up_two_roads()
    spellings = ["Straße", "Straße", "STRASSE"]
    statuses = tasks.map_index(9, i => Owner.all[i / 3].add(office, spellings[i % 3]).status())
    for of_one_kind in statuses.chunks(3) { expect of_one_kind.sorted() == [201, 409, 409] }
  })
}

test "a culvert that already shares its name can still be changed" {
  with_server(() => {
    dana = scene.set_up_two_roads().designer
    for name in ["Straße", "km 4"] { scene.add_culvert(dana, 1, name, daily_pipe(1)) }
    expect scene.run_sql("update culvert set name = 'STRASSE' where id = 2") == 1
    expect dana.patch("/culverts/2", `{"design":{"capacity_m3s":2}}`).status() == 200
  })
}

test "namesakes that an older build stored stay, and so does their report" {
  with_server(() => {
    office = scene.set_up_two_roads()
    dana = office.designer
    for name in ["km 4", "km 5"] { scene.add_culvert(dana, 1, name, daily_pipe(0.5)) }
    _ = scene.run_sql("update road set name = (array['Kırıkkale', 'KIRIKKALE'])[id]")
    _ = scene.run_sql("update culvert set name = 'km  4' where id = 2")

    expect dana.post("/reports", `{"road_id":1}`).status() == 201
    scenarios.kill()
    scenarios.start([])

    expect dana.get("/roads").json_at("items")
      == `[{"id":1,"name":"Kırıkkale"},{"id":2,"name":"KIRIKKALE"}]`
    expect dana.get("/culverts").int_at("items.size") == 2
    expect dana.get("/reports/1").json_at("is_current") == "true"
    expect scene.approve(office.reviewer, 1).status() == 200
    for at, name in ["km 4", "km  4"] {
      expect dana.patch("/culverts/{at + 1}", `{"design":{"capacity_m3s":2}}`).text_at("name")
        == name
    }
  })
}

// ## Spellings

// Each row has some ways to write one thing, and no two rows are the same thing.
const ways_to_write: List<List<Text>> = [
  ["i", "I", "ı", "İ", "I\u{307}", "i\u{307}", "ı\u{307}"],
  ["î", "Î", "i\u{302}", "ı\u{302}", "İ\u{302}"],
  ["į", "Į", "ı\u{328}", "İ\u{328}", "į\u{307}"],
  ["z", "Z"],
  ["ż", "Ż", "z\u{307}"],
  ["ß", "ss", "SS"],
  ["σ", "ς", "Σ"],
  ["l", "L"],
  ["\u{456}", "\u{406}"],  // Cyrillic
  ["km4"],
  ["km\u{200b}4"],  // A zero-width space isn't white space.
  ["km 4", "km  4", "km\t4", "km\r\n4", "km\u{85}4", "km\u{a0} 4", "km\u{202f}4", "km\u{3000}4"],
]

type Thing = Int where 0 <= it < 12
data Part { thing: Thing, first_way: u8, second_way: u8 }
type Parts = List<Part> where 1 <= it.size <= 3

fn written(thing: Thing, way: u8) -> Text {
  ways_to_write[thing][Int(way) % ways_to_write[thing].size]
}

test "names are the same just if they spell the same things" (parts: Parts) {
  name = parts.map(part => written(part.thing, part.first_way)).join("")
  for at, part in parts {
    var other = parts.map(same => written(same.thing, same.second_way))
    for thing, ways in ways_to_write {
      for way in ways {
        other[at] = way
        expect is_among(name, [other.join("")]) == (thing == part.thing)
      }
    }
  }
}

test "every letter is the same in capitals and in lower case, and every space is a space" {
  for code in 0..0x2_0000 {
    c = Char.of(u32(code)) else continue
    name = "a{c}b"
    expect is_among(unicode.upper(name), [name]) and is_among(unicode.lower(name), [name])
    expect is_among(name, ["a b"]) == c.is_space()
  }
}
