// Assesses culverts against the readings as they're stored now.
import error
import json { Json }
import server/db { Tx }
import server/http { SignedIn }
import server/row_ids { Id }
import server/verbs { Verbs }
import ./access { Bearer, Culverts, Gauges, Roads }
import ./culverts { Culvert, RoadFilter }
import ./flow { Assessment }
import ./gauges { Gauge }
import ./history { History }
import ./ranking { Assessed, RoadList }
import ./roads { Road }
import ./storms { RainfallTable }
import ./summaries

// For a route that may assess every culvert, or read many gauges' records.
pub const limits = http.Options { cpu: 20s }

pub fn add_routes(edit router: http.Router<Bearer>) {
  router.query("GET /culverts/:id/assessment", show_assessment)
  router.with(limits, group => { group.query("GET /undersized", show_findings) })
}

pub data GaugeTable { gauge: Gauge, rainfall: RainfallTable }

// The list of undersized culverts, and the rainfall table of each gauge that it rests on.
pub data Findings is Json { roads: List<RoadList>, gauges: List<GaugeTable> }

// True if looking up this id gave this gauge.
spec fn was_read(gauge_id: Id<Gauges>, gauge: Gauge) -> Bool {
  any gauges.find(_, asked) returned found { asked == gauge_id and found == gauge }
}

// True if the culvert was assessed by its own design, on the record of its own gauge.
spec fn has_own_assessment(item: Assessed) -> Bool {
  any summaries.history_of(_, gauge) returned record {
    was_read(item.culvert.gauge_id, gauge)
      and item.assessment == flow.assess(item.culvert.design, record)
  }
}

spec fn has_own_rainfall(shown: GaugeTable) -> Bool {
  any summaries.history_of(_, gauge) returned record {
    gauge == shown.gauge and shown.rainfall == storms.rainfall_table(record)
  }
}

spec fn has_all(assessed: [Assessed], chosen: [Culvert]) -> Bool {
  every culvert in chosen { assessed.any(item => item.culvert == culvert) }
}

// Covers every road if `road_id` is none. The same data always gives the same findings, in the same
// order, which is how a report is known to be current.
pub fn current(edit tx: Tx, road_id: Id<Roads>?) -> Findings {
  // Every road and culvert that's read is ranked, once, and the ranking is what's shown.
  claim before ranking.by_road(ranked_roads, _) {
    any read_roads(_, asked) returned found { asked == road_id and found == ranked_roads }
  }

  claim before ranking.by_road(_, ranked) {
    any read_culverts(_, asked) returned found {
      asked == road_id and ranked.size == found.size and has_all(ranked, found)
    }
  }

  claim before ranking.by_road(_, ranked) {
    every item in ranked { has_own_assessment(item) }
  }

  claim if succeeds {
    any ranking.by_road(_, _) returned lists { lists == result.roads }
  }

  claim if succeeds {
    every shown in result.gauges { has_own_rainfall(shown) }
  }

  chosen_roads = read_roads(edit tx, road_id)
  chosen = read_culverts(edit tx, road_id)
  var assessed = List<Assessed>(), tables = List<GaugeTable>()
  by_gauge = culverts.group_by_gauge(chosen)
  for done, (gauge_id, at_gauge) in by_gauge {
    invariant assessed.size == by_gauge[..done].sum(group => group.1.size)
    invariant every group in by_gauge[..done] { has_all(assessed, group.1) }

    (gauge, record) = summaries.find_record(edit tx, gauge_id)
    assessed.append(at_gauge.map(culvert => Assessed {
      culvert,
      assessment: flow.assess(culvert.design, record),
    }))

    tables.push(GaugeTable { gauge, rainfall: storms.rainfall_table(record) })
  }

  Findings { roads: ranking.by_road(chosen_roads, assessed), gauges: tables }
}

fn read_roads(edit tx: Tx, road_id: Id<Roads>?) -> List<Road> {
  match road_id {
    some(id) => [error.found(tx.find<Road>(access.roads(), id))]
    none => tx.all<Road>("select * from {access.roads()} order by id")
  }
}

fn read_culverts(edit tx: Tx, road_id: Id<Roads>?) -> List<Culvert> {
  tx.all<Culvert>("select * from {culverts.on_road(road_id)} order by gauge_id, id")
}

fn show_findings(_: SignedIn<Bearer>, edit tx: Tx, filter: RoadFilter) -> Findings {
  current(edit tx, filter.road_id)
}

fn show_assessment(_: SignedIn<Bearer>, edit tx: Tx, id: Id<Culverts>) -> Assessment {
  culvert = error.found(tx.find<Culvert>(access.culverts(), id))
  (_, record) = summaries.find_record(edit tx, culvert.gauge_id)
  flow.assess(culvert.design, record)
}
