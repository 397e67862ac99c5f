// Turns assessed culverts into the list of undersized ones by road.
import json { Json }
import ./culverts { Culvert }
import ./flow { Assessment, Demand, Flow, Obstacle }
import ./roads { Road }

pub data Assessed { culvert: Culvert, assessment: Assessment }

// `rank` is among all of the list's roads. It's 1 for the greatest excess, and ties share one.
pub data Undersized { rank: Size, culvert: Culvert, demand: Demand }
pub data Unassessed { culvert: Culvert, reason: Obstacle }

pub data RoadList is Json {
  road: Road,
  undersized: List<Undersized>,
  unassessed: List<Unassessed>,
  adequate_count: Size,
}

// Returns a list for each road. The road with the worst culvert comes first.
pub fn by_road(roads: [Road], culverts: [Assessed]) -> List<RoadList> {
  excesses = culverts.filter_map(item => item.excess()).sorted().reversed()
  groups = culverts.group_by(item => item.culvert.road_id)
  var lists = roads.map(road => list_for(road, groups.get(road.id) else [], excesses))
  lists.sort_by(list => (-list.worst_excess().units, list.road.name[..]))
  lists
}

fn RoadList.worst_excess(self) -> Flow { @undersized.first()?.demand.excess_m3s else 0 }

fn Assessed.excess(self) -> Flow? {
  if @assessment is :undersized(demand) { demand.excess_m3s } else { none }
}

// `excesses` has every road's, with the greatest first.
fn list_for(road: Road, culverts: [Assessed], excesses: [Flow]) -> RoadList {
  // No undersized culvert is left off, and nor is one that couldn't be assessed.
  claim every item in culverts {
    match item.assessment {
      :undersized(demand) =>
        result.undersized.any(row => row.culvert == item.culvert and row.demand == demand)
      :unassessed(reason) =>
        result.unassessed.any(row => row.culvert == item.culvert and row.reason == reason)
      :adequate(_) => true
    }
  }

  // Nothing else is listed, and only adequate culverts count as adequate.
  claim result.adequate_count == culverts.count(item => item.assessment is :adequate(_))
  claim result.undersized.size + result.unassessed.size + result.adequate_count == culverts.size

  // The worst comes first.
  claim every i in 1..result.undersized.size {
    result.undersized[i - 1].demand.excess_m3s >= result.undersized[i].demand.excess_m3s
  }

  var undersized = List<Undersized>(), unassessed = List<Unassessed>(), adequate_count = 0
  for item in culverts {
    match item.assessment {
      :undersized(demand) => {
        rank = 1 + excesses.partition_point(excess => excess > demand.excess_m3s)
        undersized.push(Undersized { rank, culvert: item.culvert, demand })
      }
      :unassessed(reason) => unassessed.push(Unassessed { culvert: item.culvert, reason })
      :adequate(_) => adequate_count += 1
    }
  }

  undersized.sort_by(row => -row.demand.excess_m3s.units)
  RoadList { road, undersized, unassessed, adequate_count }
}
