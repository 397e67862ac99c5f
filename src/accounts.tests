import keys
import tasks
import server/scenarios { TestClient, set_peer, wait }
import server/test_db
import ./access
import ./scene { add_gauge, admin, test_keys, with_server }

with scenarios
with Keys, keys.KeyChecks = test_keys()

test "only an admin hands out tokens, and a new token ends the last one" {
  with_server(() => {
    tess = scene.add_account("tess", :technician)
    expect add_gauge(tess, "Mill Creek", 5).status() == 201
    expect tess.post("/accounts/2/token", "").status() == 403
    expect admin().post("/accounts/2/token", "").status() == 201
    expect add_gauge(tess, "Ridge", 5).status() == 401
  })
}

test "someone whose token is revoked can read nothing, and is still listed" {
  with_server(() => {
    rex = scene.add_account("rex", :reviewer)
    expect rex.get("/accounts").status() == 200
    expect admin().delete("/accounts/2/token").status() == 204
    expect rex.get("/accounts").status() == 401
    expect admin().get("/accounts").json_at("items.1") == `{"id":2,"name":"rex","role":"reviewer"}`
  })
}

// Begins a request, has the admin end its token, and then finishes it. Returns its status.
fn status_if_overtaken(
  client: TestClient,
  method: Str,
  path: Str,
  end_token: scenarios.Call,
) -> Int {
  replies = tasks.map_index(2, i => {
    if i == 0 {
      return client.with_slow_body(2s).call(method, path, `{      }`)
    }

    wait(1s)
    end_token.send()
  })

  expect replies[1].status() is 201 | 204
  replies[0].status()
}

test "an admin can't undo their own revocation with a request that they began before it" {
  with_server(() => {
    ada = scene.add_account("ada", :admin)
    expect status_if_overtaken(
      ada,
      "POST",
      "/accounts/2/token",
      admin().new_request("DELETE", "/accounts/2/token", ""),
    ) == 401
  })
}

test "an admin who replaces their own token as it's revoked is left with none" {
  later = 10ms * each(0..4)
  with_server(() => {
    ada = scene.add_account("ada", :admin)
    set_peer("sql", :slow(10ms))
    (_, revoked) = tasks.all(
      () => ada.post("/accounts/2/token", ""),
      () => {
        wait(later)
        admin().delete("/accounts/2/token")
      },
    )

    expect revoked.status() == 204
    expect test_db.rows("select id from account where token_hash is not null").is_empty()
  })
}

test "of two admins who revoke each other at once, one is left" {
  with_server(() => {
    admins = ["ada", "abe"].map(name => scene.add_account(name, :admin))
    set_peer("sql", :slow(10ms))
    tasks.each_index(2, i => { _ = admins[i].get("/gauges/1/years") })  // Each gets a connection.
    statuses = tasks.map_index(2, i => admins[i].delete("/accounts/{3 - i}/token").status())
    expect statuses.sorted() == [204, 401]
  })
}

// This finds each route by itself, including any that are added later.
test "no write is let in once its token has been revoked or replaced" {
  ending = each("DELETE", "POST")
  with_server(() => {
    writes = scenarios.served_routes().filter(route => route.0 != "GET")
    expect not writes.is_empty()

    var id = 1
    for (method, pattern) in writes {
      var statuses = List<Int>()
      for role in access.Role.all {
        client = scene.add_account(role.name, role)
        id += 1
        end_token = admin().new_request(ending, "/accounts/{id}/token", "")
        statuses.push(status_if_overtaken(client, method, pattern.replace(":id", "1"), end_token))
      }

      // The three roles that may not use the route are refused at once.
      expect (method, pattern, statuses.sorted()) == (method, pattern, [401, 403, 403, 403])
    }
  })
}
