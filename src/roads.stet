// Designers register the roads that culverts are listed by.
import error
import json { Json }
import sql { Row }
import server/db { Page, Tx }
import server/http { Created, SignedIn }
import server/owned
import server/row
import server/row_ids { Id }
import server/verbs { Verbs }
import ./access { Bearer, Designer, Roads }
import ./locks
import ./names { Name }

pub fn add_routes(edit router: http.Router<Bearer>) {
  router.read("GET /roads", list_roads)
  router.with(locks.write_limits, group => { group.change("POST /roads", add_road) })
}

pub data Road is Json, Row { id: Id<Roads>, name: Text }

fn list_roads(_: SignedIn<Bearer>, paging: owned.Wanted<100>) -> Page<Road> {
  db.page<Road>(access.roads(), "id", paging.page())
}

data NewRoad is Json { name: Name }

fn add_road(designer: Designer, edit tx: Tx, new: NewRoad) -> Created<Road> {
  rows = locks.for_new_road(designer, edit tx)
  if names.is_among(new.name, tx.all<Text>("select name from {rows}")) {
    fail error.conflict("Another road has that name.", code: "name_taken")
  }

  Created(
    row.required(tx.execute_one<Road>("insert into {rows} (name) values ({new.name}) returning *"))
  )
}
