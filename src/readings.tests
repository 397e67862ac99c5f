import keys
import tasks
import server/scenarios { TestClient }
import ./scene { test_keys, upload, with_server }

with scenarios
with Keys, keys.KeyChecks = test_keys()

// Gauge 1 is read every six hours, and has no readings yet.
fn set_up() -> TestClient { scene.set_up_gauge(360) }

fn depths(client: TestClient) -> Text {
  reply = client.get("/gauges/1/readings/2020-06-01")
  List.filled_by(4, slot => reply.json_at("{slot}.depth_mm")).join(" ")
}

test "files fill in a day, and sending one again changes nothing" {
  with_server(() => {
    tess = set_up()
    expect depths(tess) == "null null null null"

    lines = "2020-06-01T00:00:00Z,0\n2020-06-01T12:00:00Z,4.1\n"
    expect upload(tess, 1, lines).body == `{"added":2,"replaced":0,"unchanged":0}`
    expect upload(tess, 1, lines).body == `{"added":0,"replaced":0,"unchanged":2}`
    expect upload(tess, 1, "2020-06-01T18:00:00Z,0.2").int_at("added") == 1
    expect depths(tess) == "0.0 null 4.1 0.2"

    expect upload(tess, 2, lines).status() == 404
    expect tess.get("/gauges/2/readings/2020-06-01").status() == 404
  })
}

test "a file with a bad or a conflicting line saves nothing" {
  with_server(() => {
    tess = set_up()
    expect upload(tess, 1, "2020-06-01T12:00:00Z,4.1").status() == 200

    good = "2020-06-01T00:00:00Z,1\n"
    expect upload(tess, 1, "{good}2020-06-01T06:00:00Z,-1").status() == 400
    expect upload(tess, 1, "{good}2020-06-01T12:00:00Z,4.2").text_at("code") == "reading_differs"
    expect upload(tess, 1, "{good}2020-06-01T12:00:00Z,").text_at("code") == "reading_differs"
    expect depths(tess) == "null null 4.1 null"
  })
}

test "a technician who asks can correct or withdraw a reading" {
  with_server(() => {
    tess = set_up()
    _ = upload(tess, 1, "2020-06-01T00:00:00Z,1\n2020-06-01T06:00:00Z,2\n2020-06-01T12:00:00Z,3")
    reply = upload(tess, 1, "2020-06-01T00:00:00Z,\n2020-06-01T06:00:00Z,2.5", replaces: true)
    expect reply.body == `{"added":0,"replaced":2,"unchanged":0}`
    expect depths(tess) == "null 2.5 3.0 null"
  })
}

test "files that are loaded at once don't lose each other's readings" {
  with_server(() => {
    tess = set_up()
    statuses = tasks.map_index(4, i => {
      upload(tess, 1, "2020-06-01T{(i * 6).zero_pad(2)}:00:00Z,{i}").status()
    })

    expect statuses == [200, 200, 200, 200]
    expect depths(tess) == "0.0 1.0 2.0 3.0"
  })
}

// The access test in main.tests can't get a request with `replace` to work, so this covers it.
test "no other role can replace a reading" {
  with_server(() => {
    tess = set_up()
    _ = upload(tess, 1, "2020-06-01T00:00:00Z,1")
    for role in access.Role.all.filter(role => role is not :technician) {
      other = scene.add_account(role.name, role)
      expect upload(other, 1, "2020-06-01T00:00:00Z,2", replaces: true).status() == 403
    }

    expect depths(tess) == "1.0 null null null"
  })
}

test "a load that's repeated under its key doesn't undo a later correction" {
  with_server(() => {
    tess = set_up()
    keyed = tess.with_header("idempotency-key", "june")
    line = "2020-06-01T00:00:00Z,1"
    first = upload(keyed, 1, line, replaces: true)
    expect first.int_at("added") == 1
    expect upload(tess, 1, "2020-06-01T00:00:00Z,2", replaces: true).int_at("replaced") == 1
    expect upload(keyed, 1, line, replaces: true).body == first.body

    expect scene.add_gauge(tess, "Ridge", 360).status() == 201
    for other in [
      upload(keyed, 1, "2020-06-01T00:00:00Z,3", replaces: true),
      upload(keyed, 1, line, replaces: false),
      upload(keyed, 2, line, replaces: true),
    ] {
      expect other.status() == 409 and other.text_at("code") == "key_reused"
    }

    expect upload(tess.with_header("idempotency-key", " "), 1, line).text_at("code") == "odd_key"
    expect depths(tess) == "2.0 null null null"
  })
}

// The six years, with these notes at 11:00 and 12:00 on June 1, 2016. The first is on line 12421.
fn file_with_notes(at_eleven: Str, at_noon: Str, ending: Str) -> Text {
  notes = Map.of_pairs([("2016-06-01T11", at_eleven), ("2016-06-01T12", at_noon)])
  lines = scene.six_years().map(line => "{line},{notes.get(line.first_bytes(13)) else ""}")
  "starts_at,depth_mm,note{ending}{lines.join(ending)}"
}

test "a note can't swallow a reading, or take two lines" {
  ending = each("\n", "\r\n")
  file = each(
    file_with_notes(`"`, `"`, ending),
    file_with_notes("\"funnel{ending}blocked\"", "", ending),
  )
  with_server(() => {
    tess = scene.set_up_gauge(60)
    reply = tess.post("/gauges/1/readings", file, :text)
    expect reply.status() == 400 and reply.text_at("error").starts_with("Line 12421 ")
    expect tess.get("/gauges/1/years").body == `{"usable":[],"excluded":[]}`
  })
}

test "a quoted note of one line loses no reading" {
  ending = each("\n", "\r\n")
  file = file_with_notes(`"8"" funnel, cleared"`, "", ending) + each("", ending)
  with_server(() => {
    office = scene.set_up_office(60)
    (tess, dana) = (office.technician, office.designer)
    expect tess.post("/gauges/1/readings", file, :text).int_at("added") == 52_608

    scene.add_culvert(dana, 1, "km 4", scene.four_year_pipe)
    expect dana.get("/culverts/1/assessment").json_at("undersized.excess_m3s") == "0.125"
  })
}
