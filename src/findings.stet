// Assesses culverts against the readings as they're stored now.
import error
import json { Json }
import server/db { Tx }
import server/http { SignedIn }
import server/row_ids { Id }
import server/verbs { Verbs }
import ./access { Culverts, Gauges, Roads }
import ./culverts { Culvert, RoadFilter }
import ./flow { Assessment }
import ./gauges { Gauge }
import ./history { History }
import ./ranking { Assessed, RoadList }
import ./roads { Road }
import ./storms { RainfallTable }
import ./summaries

// For a route that may assess every culvert.
pub const limits = http.Options { cpu: 20s }

pub fn add_routes(edit router: http.Router<Text>) {
  router.query("GET /culverts/:id/assessment", show_assessment)
  router.with(limits, group => group.query("GET /undersized", show_findings))
}

pub data GaugeTable { gauge: Gauge, rainfall: RainfallTable }

// The list of undersized culverts, and the rainfall table of each gauge that it rests on.
pub data Findings is Json { roads: List<RoadList>, gauges: List<GaugeTable> }

// Covers every road if `road_id` is none. The same data always gives the same findings, in the same
// order, which is how a report is known to be current.
pub fn current(edit tx: Tx, road_id: Id<Roads>?) -> Findings {
  chosen_roads: List<Road> = match road_id {
    some(id) => [error.found(tx.find<Road>(access.roads(), id))]
    none => tx.all<Road>("select * from {access.roads()} order by id")
  }

  chosen = tx.all<Culvert>("select * from {culverts.on_road(road_id)} order by gauge_id, id")
  var assessed = List<Assessed>(), tables = List<GaugeTable>()
  for gauge_id, at_gauge in chosen.group_by(culvert => culvert.gauge_id) {
    gauge = gauges.find(edit tx, gauge_id)
    record = summaries.history_of(edit tx, gauge)
    for culvert in at_gauge {
      assessed.push(Assessed { culvert, assessment: flow.assess(culvert.design, record) })
    }

    tables.push(GaugeTable { gauge, rainfall: storms.rainfall_table(record) })
  }

  Findings { roads: ranking.by_road(chosen_roads, assessed), gauges: tables }
}

fn show_findings(_: SignedIn<Text>, edit tx: Tx, filter: RoadFilter) -> Findings {
  current(edit tx, filter.road_id)
}

fn show_assessment(_: SignedIn<Text>, edit tx: Tx, id: Id<Culverts>) -> Assessment {
  culvert = error.found(tx.find<Culvert>(access.culverts(), id))
  gauge = gauges.find(edit tx, culvert.gauge_id)
  flow.assess(culvert.design, summaries.history_of(edit tx, gauge))
}
