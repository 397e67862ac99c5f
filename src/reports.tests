import keys
import tasks
import server/scenarios { Reply, TestClient, kill, start }
import ./scene { Office, approve, daily_pipe, test_keys, upload, with_server }

with scenarios
with Keys, keys.KeyChecks = test_keys()

// Saves report 1, on road 1, whose one culvert is undersized.
fn set_up() -> Office {
  office = scene.set_up_two_roads()
  scene.add_culvert(office.designer, 1, "km 4", daily_pipe(0.5))
  expect office.designer.post("/reports", `{"road_id":1}`).text_at("status") == "pending"
  office
}

// Reviews report 1 with a comment.
fn decide(client: TestClient, decision: Decision, comment: Str = "Checked on site.") -> Reply {
  body = json.object().put("decision", decision.name).put("comment", comment).finish()
  client.post("/reports/1/review", body)
}

test "an approved report stays as it was, and says when the data has moved on" {
  with_server(() => {
    office = set_up()
    rex = office.reviewer
    shown = rex.get("/undersized?road_id=1").body
    expect approve(office.designer, 1).status() == 403

    approved = decide(rex, :approve)
    expect approved.text_at("status") == "approved"
      and approved.text_at("comment") == "Checked on site."
    expect approved.int_at("created_by") == 3 and approved.int_at("reviewed_by") == 4
    expect rex.get("/reports/1").json_at("is_current") == "true"
    expect decide(rex, :reject).text_at("code") == "already_reviewed"

    expect office.designer.delete("/culverts/1").status() == 204
    kill()
    start([])
    later = rex.get("/reports/1")
    expect later.json_at("findings") == shown and later.json_at("report") == approved.body
    expect later.json_at("is_current") == "false"
    expect rex.get("/reports?status=approved").int_at("items.size") == 1
    expect rex.get("/reports?status=pending").int_at("items.size") == 0
  })
}

type Edit = reading | capacity | new_culvert

test "a report that's out of date can be rejected, but not approved" {
  change = each(Edit.all)
  with_server(() => {
    office = set_up()
    match change {
      :reading => _ = upload(office.technician, 1, "2021-07-01T00:00:00Z,150", replaces: true)
      :capacity => _ = office.designer.patch("/culverts/1", `{"design":{"capacity_m3s":0.6}}`)
      :new_culvert => scene.add_culvert(office.designer, 1, "km 5", daily_pipe(0.2))
    }

    expect approve(office.reviewer, 1).text_at("code") == "out_of_date"
    expect decide(office.reviewer, :reject).text_at("status") == "rejected"
  })
}

test "a report is current again once a correction is undone" {
  with_server(() => {
    office = scene.set_up_office(60, scene.six_years())
    (tess, rex) = (office.technician, office.reviewer)
    scene.add_culvert(office.designer, 1, "km 4", scene.four_year_pipe)
    expect office.designer.post("/reports", `{"road_id":1}`).status() == 201

    expect upload(tess, 1, "2016-06-01T12:00:00Z,90", replaces: true).status() == 200
    expect rex.get("/reports/1").json_at("is_current") == "false"
    refusal = approve(rex, 1)
    expect refusal.status() == 409 and refusal.text_at("code") == "out_of_date"

    expect upload(tess, 1, "2016-06-01T12:00:00Z,60", replaces: true).status() == 200
    expect rex.get("/reports/1").json_at("is_current") == "true"
    expect approve(rex, 1).status() == 200
  })
}

test "a rejection may have a comment of 1 to 10,000 characters, and is final" {
  with_server(() => {
    rex = set_up().reviewer
    for size in [0, 10_001] {
      refusal = decide(rex, :reject, "\u{e9}".repeat(size))
      expect refusal.status() == 400 and refusal.text_at("field") == "comment"
    }

    expect decide(rex, :reject, "\u{e9}".repeat(10_000)).status() == 200
    expect rex.get("/reports?status=rejected").int_at("items.0.id") == 1
    expect rex.get("/reports/1").json_at("is_current") == "true"

    late = approve(rex, 1)
    expect late.status() == 409 and late.text_at("code") == "already_reviewed"
  })
}

test "a report of nothing can be approved, and stays so once there's a road" {
  with_server(() => {
    (dana, rex) = (scene.add_account("dana", :designer), scene.add_account("rex", :reviewer))
    nothing = `{"roads":[],"gauges":[]}`
    expect dana.get("/undersized").body == nothing
    expect dana.post("/reports", `{}`).status() == 201 and approve(rex, 1).status() == 200

    expect scene.add_road(dana, "Route 9").status() == 201
    later = rex.get("/reports/1")
    expect later.text_at("report.status") == "approved" and later.json_at("findings") == nothing
    expect later.json_at("is_current") == "false"
  })
}

test "drizzle, or work on another road, doesn't hold up an approval" {
  with_server(() => {
    office = set_up()
    expect upload(office.technician, 1, "2021-07-01T00:00:00Z,1", replaces: true).status() == 200
    scene.add_culvert(office.designer, 2, "km 1", daily_pipe(0.1))
    expect approve(office.reviewer, 1).status() == 200
  })
}

test "when two reviewers decide at once, one decision stands" {
  with_server(() => {
    reviewers = [set_up().reviewer, scene.add_account("rita", :reviewer)]
    replies = tasks
      .map_index(2, i => decide(reviewers[i], Decision.all[i]))
      .sorted_by(reply => reply.status())
    expect replies.map(reply => reply.status()) == [200, 409]
    expect reviewers[0].get("/reports/1").json_at("report") == replies[0].body
  })
}

test "a retry doesn't save a report twice, even if a reply is lost" {
  with_server(() => {
    dana = set_up().designer.with_header("idempotency-key", "all roads")
    _ = simulate(only: [:lost_reply], () => dana.post("/reports", `{}`))
    expect dana.post("/reports", `{}`).status() == 201
    expect dana.get("/reports").int_at("items.size") == 2
  })
}

fn is_accepted(statement: Sql) -> Bool {
  changed = scene.run_sql(statement) catch _ { return false }
  changed == 1
}

fn approval_by(account: Int) -> Sql {
  "update report set status = 'approved', reviewed_by = {account}, reviewed_at = now()"
}

test "the database itself refuses to change findings, or to take anyone else's approval" {
  with_server(() => {
    _ = set_up()
    expect not is_accepted("update report set findings = '[]'")
    for account in [1, 2, 3] { expect not is_accepted(approval_by(account)) }

    // Its author can't approve it, even after becoming a reviewer.
    expect is_accepted("update account set role = 'reviewer' where id = 3")
    expect not is_accepted(approval_by(3))

    expect is_accepted(approval_by(4))
    expect not is_accepted("update report set status = 'rejected'")
    expect not is_accepted("delete from report")
  })
}

test "a report keeps its known failure after a correction takes that away" {
  with_server(() => {
    office = scene.set_up_office(60, scene.six_years())
    dana = office.designer
    scene.add_culvert(dana, 1, "km 4", scene.fifty_year_pipe)
    demand = dana.get("/culverts/1/assessment").json_at("undersized")
    expect dana.post("/reports", `{"road_id":1}`).status() == 201

    expect upload(office.technician, 1, "2016-06-01T12:00:00Z,6.0", replaces: true).status() == 200
    expect dana.get("/culverts/1/assessment").text_at("unassessed") == "record_too_short"

    saved = dana.get("/reports/1").json_at("findings.roads.0.undersized.0.demand")
    expect saved == demand and saved.contains(`"at_least":true`)
    expect approve(office.reviewer, 1).text_at("code") == "out_of_date"
  })
}
