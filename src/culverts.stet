// Designers keep the inventory of culverts.
import error
import json { Json }
import sql { Row }
import server/db { Page, Tx }
import server/http { Created, SignedIn }
import server/owned
import server/row
import server/row_ids { Id }
import server/verbs { Verbs }
import ./access { Bearer, Culverts, Designer, Gauges, Roads }
import ./flow { Design }
import ./gauges { Gauge }
import ./locks
import ./names { Name }

pub fn add_routes(edit router: http.Router<Bearer>) {
  router.read("GET /culverts", list_culverts)
  router.read("GET /culverts/:id", show_culvert)
  router.with(locks.write_limits, group => {
    group.change("POST /culverts", add_culvert)
    group.change("PATCH /culverts/:id", change_culvert)
    group.change("DELETE /culverts/:id", remove_culvert)
  })
}

pub data Culvert is Json, Row {
  id: Id<Culverts>,
  road_id: Id<Roads>,
  gauge_id: Id<Gauges>,
  name: Name,
  design: Design,
}

// What a designer may set.
data Details is Json { road_id: Id<Roads>, gauge_id: Id<Gauges>, name: Name, design: Design }

pub data RoadFilter is http.Query { road_id: Id<Roads>? = none }

// Returns every road's culverts if `road_id` is none.
pub fn on_road(road_id: Id<Roads>?) -> sql.Rows<Culverts> {
  id = road_id else return access.culverts()
  access.culverts().where("road_id = {id}")
}

pub fn group_by_gauge(chosen: [Culvert]) -> List<(Id<Gauges>, List<Culvert>)> {
  claim result.sum(group => group.1.size) == chosen.size
  claim every culvert in chosen { result.any(group => group.1.has(culvert)) }
  claim every group in result { group.1.all(culvert => culvert.gauge_id == group.0) }

  groups = chosen.group_by(culvert => culvert.gauge_id)
  proof sum_by_groups(chosen, culvert => culvert.gauge_id, groups, _ => 1)
  groups.map((gauge_id, at_gauge) => (gauge_id, at_gauge))
}

fn list_culverts(
  _: SignedIn<Bearer>,
  filter: RoadFilter,
  paging: owned.Wanted<100>,
) -> Page<Culvert> {
  db.page<Culvert>(on_road(filter.road_id), "id", paging.page())
}

fn show_culvert(_: SignedIn<Bearer>, id: Id<Culverts>) -> Culvert {
  error.found(db.find<Culvert>(access.culverts(), id))
}

// The table's constraints refuse most of these too, but can't tell the designer what to mend.
fn Details.hold_road_and_check(self, designer: Designer, edit tx: Tx, before: Culvert?) {
  _ = error.check_field("road_id", locks.hold_road(designer, edit tx, @road_id), "names no road")
  _ = error.check_field("gauge_id", tx.find<Gauge>(access.gauges(), @gauge_id), "names no gauge")

  // A culvert may always keep its name, even one that an older build let two of them have.
  if before is some(own) and own.road_id == @road_id and own.name == @name { return }

  others =
    tx.all<Text>("select name from {on_road(@road_id)} where id is distinct from {before?.id}")
  if names.is_among(@name, others) {
    fail error.conflict("Another culvert on that road has that name.", code: "name_taken")
  }
}

fn add_culvert(designer: Designer, edit tx: Tx, new: Details) -> Created<Culvert> {
  rows = locks.for_culvert_change(designer, edit tx)
  new.hold_road_and_check(designer, edit tx, none)
  design = new.design
  Created(row.required(tx.execute_one<Culvert>("""
    insert into {rows} (road_id, gauge_id, name, capacity_m3s, drainage_area_ha,
      runoff_fraction, concentration_minutes, return_period_years)
    values ({new.road_id}, {new.gauge_id}, {new.name}, {design.capacity_m3s},
      {design.drainage_area_ha}, {design.runoff_fraction}, {design.concentration_minutes},
      {design.return_period_years})
    returning *
    """)))
}

fn change_culvert(
  designer: Designer,
  edit tx: Tx,
  id: Id<Culverts>,
  patch: http.Patch<Details>,
) -> Culvert {
  rows = locks.for_culvert_change(designer, edit tx)
  before = error.found(tx.find_for_update<Culvert>(rows, id))
  details = patch.applied_to(Details {
    road_id: before.road_id,
    gauge_id: before.gauge_id,
    name: before.name,
    design: before.design,
  })

  details.hold_road_and_check(designer, edit tx, before)

  Details { road_id, gauge_id, name, design } = take details
  after = Culvert { id, road_id, gauge_id, name, design }
  tx.save(rows, before, after)
  after
}

fn remove_culvert(designer: Designer, edit tx: Tx, id: Id<Culverts>) {
  rows = locks.for_culvert_change(designer, edit tx)
  tx.must_change("delete from {rows} where id = {id}")
}
