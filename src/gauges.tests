import keys
import server/scenarios { anonymous }
import ./scene { add_account, admin, test_keys, with_server }

with scenarios
with Keys, keys.KeyChecks = test_keys()

test "a technician adds a gauge, whose interval divides a day" {
  with_server(() => {
    tess = add_account("tess", :technician)
    expect scene.add_gauge(tess, "Mill Creek", 5).body
      == `{"id":1,"name":"Mill Creek","interval_minutes":5}`
    expect scene.add_gauge(tess, "mill creek", 60).text_at("code") == "name_taken"
    for name in ["", "Ridge "] { expect scene.add_gauge(tess, name, 5).status() == 400 }
    for minutes in [-5, 0, 7, 2880] {
      expect scene.add_gauge(tess, "Ridge", minutes).status() == 400
    }

    expect scene.add_gauge(admin(), "Ridge", 5).status() == 403
    expect scene.add_gauge(anonymous(), "Ridge", 5).status() == 401
    expect tess.get("/gauges").int_at("items.size") == 1
  })
}
