import keys
import tasks
import server/scenarios { wait }
import ./scene { add_gauge, admin, test_keys, with_server }

with scenarios
with Keys, keys.KeyChecks = test_keys()

test "only an admin hands out tokens, and a new token ends the last one" {
  with_server(() => {
    tess = scene.add_account("tess", :technician)
    expect add_gauge(tess, "Mill Creek", 5).status() == 201
    expect tess.post("/accounts/2/token", "").status() == 403
    expect admin().post("/accounts/2/token", "").status() == 201
    expect add_gauge(tess, "Ridge", 5).status() == 401
  })
}

test "someone whose token is revoked can read nothing, and is still listed" {
  with_server(() => {
    rex = scene.add_account("rex", :reviewer)
    expect rex.get("/accounts").status() == 200
    expect admin().delete("/accounts/2/token").status() == 204
    expect rex.get("/accounts").status() == 401
    expect admin().get("/accounts").json_at("items.1") == `{"id":2,"name":"rex","role":"reviewer"}`
  })
}

test "an admin can't undo their own revocation with a request that they began before it" {
  with_server(() => {
    ada = scene.add_account("ada", :admin)
    replies = tasks.map_index(2, i => {
      if i == 0 {
        return ada.with_slow_body(2s).post("/accounts/2/token", "        ")
      }

      wait(1s)
      admin().delete("/accounts/2/token")
    })

    expect replies.map(reply => reply.status()) == [401, 204]
  })
}
