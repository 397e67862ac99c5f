// The routes that rate culverts against the readings as they're stored now.
import error
import json { Json }
import server/db { Page, Tx }
import server/http { SignedIn }
import server/owned
import server/row_ids { Id }
import server/verbs { Verbs }
import ./access { Bearer, Culverts }
import ./culverts { Culvert, RoadFilter }
import ./findings
import ./rating { Rating }
import ./summaries

pub fn add_routes(edit router: http.Router<Bearer>) {
  router.query("GET /culverts/:id/rating", show_rating)
  router.with(findings.limits, group => { group.query("GET /ratings", list_ratings) })
}

fn show_rating(_: SignedIn<Bearer>, edit tx: Tx, id: Id<Culverts>) -> Rating {
  culvert = error.found(tx.find<Culvert>(access.culverts(), id))
  (_, record) = summaries.find_record(edit tx, culvert.gauge_id)
  rating.rate(culvert.design, record)
}

data RatedCulvert is Json { culvert: Culvert, rating: Rating }

fn list_ratings(
  _: SignedIn<Bearer>,
  edit tx: Tx,
  filter: RoadFilter,
  paging: owned.Wanted<100>,
) -> Page<RatedCulvert> {
  page = tx.page<Culvert>(culverts.on_road(filter.road_id), "id", paging.page())

  // A hundred gauges' records may not fit in memory, so this holds one at a time.
  var items = List<RatedCulvert>()
  for (gauge_id, at_gauge) in culverts.group_by_gauge(page.items) {
    (_, record) = summaries.find_record(edit tx, gauge_id)
    items.append(at_gauge.map(culvert => RatedCulvert {
      culvert,
      rating: rating.rate(culvert.design, record),
    }))
  }

  items.sort_by(item => item.culvert.id)
  Page { items, next: page.next }
}
