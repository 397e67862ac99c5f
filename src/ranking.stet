// Turns assessed culverts into the list of undersized ones by road.
import json { Json }
import ./culverts { Culvert }
import ./flow { Assessment, Demand, Flow, Obstacle }
import ./roads { Road }

pub data Assessed { culvert: Culvert, assessment: Assessment }

// `rank` is among all of the list's roads. It's 1 for the greatest excess, and ties share one.
pub data Undersized { rank: Size, culvert: Culvert, demand: Demand }
pub data Unassessed { culvert: Culvert, reason: Obstacle }

pub data RoadList is Json {
  road: Road,
  undersized: List<Undersized>,
  unassessed: List<Unassessed>,
  adequate_count: Size,
}

// True if the list has the culvert under its verdict, or it's adequate.
pub spec fn RoadList.shows(self, item: Assessed) -> Bool {
  match item.assessment {
    :undersized(demand) =>
      @undersized.any(row => row.culvert == item.culvert and row.demand == demand)
    :unassessed(reason) =>
      @unassessed.any(row => row.culvert == item.culvert and row.reason == reason)
    :adequate(_) => true
  }
}

// True if the list shows these culverts and no others, and counts just the adequate ones as that.
pub spec fn RoadList.accounts_for(self, culverts: [Assessed]) -> Bool {
  every item in culverts { @shows(item) }
    and @adequate_count == culverts.count(item => item.assessment is :adequate(_))
    and @undersized.size + @unassessed.size + @adequate_count == culverts.size
}

pub spec fn RoadList.is_worst_first(self) -> Bool {
  every i in 1..@undersized.size {
    @undersized[i - 1].demand.excess_m3s >= @undersized[i].demand.excess_m3s
  }
}

pub spec fn count_worse(culverts: [Assessed], excess: Flow) -> Int {
  culverts.count(item => item.assessment is :undersized(demand) and demand.excess_m3s > excess)
}

// Roads are in the order of their worst culverts, and then of their names.
spec fn RoadList.may_precede(self, next: RoadList) -> Bool {
  @worst_excess() > next.worst_excess()
    or (@worst_excess() == next.worst_excess() and @road.name <= next.road.name)
}

// True if the list is right for its road. `culverts` has every road's, since ranks count them all.
pub spec fn RoadList.is_drawn_from(self, culverts: [Assessed]) -> Bool {
  opaque
  @accounts_for(culverts.filter(item => item.culvert.road_id == @road.id))
    and @is_worst_first()
    and every row in @undersized { row.rank == 1 + count_worse(culverts, row.demand.excess_m3s) }
}

// Returns a list for each road. The road with the worst culvert comes first.
pub fn by_road(roads: [Road], culverts: [Assessed]) -> List<RoadList> {
  // A culvert on any other road would be left off.
  require are_on_roads(culverts, roads)

  claim is_permutation(result.map(list => list.road), roads)
  claim every list in result { list.is_drawn_from(culverts) }
  claim every i in 1..result.size { result[i - 1].may_precede(result[i]) }

  // No undersized culvert is left off, and nor is one that couldn't be assessed.
  claim every item in culverts {
    any list in result { list.road.id == item.culvert.road_id and list.shows(item) }
  }

  // Someone who reads only the first road has seen the greatest excess.
  claim every list in result {
    every row in list.undersized { row.demand.excess_m3s <= result[0].worst_excess() }
  }

  excesses = sorted_excesses(culverts)
  groups = culverts.group_by(item => item.culvert.road_id)
  lists = roads.map(road => list_for(road, groups.get(road.id) else [], excesses))
  prove lists.map(list => list.road) == roads

  // A road's group has just its culverts. Without this step, the proof takes a long search.
  prove every list in lists {
    list.accounts_for(culverts.filter(item => item.culvert.road_id == list.road.id))
  }

  prove every list in lists { list.is_drawn_from(culverts) }
  prove every item in culverts {
    any list in lists { list.road.id == item.culvert.road_id }
  }

  worst_road_first(lists)
}

fn are_on_roads(culverts: [Assessed], roads: [Road]) -> Bool {
  claim result == every item in culverts { roads.any(road => road.id == item.culvert.road_id) }

  ids = Set.of(roads.map(road => road.id))
  culverts.all(item => ids.has(item.culvert.road_id))
}

fn sorted_excesses(culverts: [Assessed]) -> List<Flow> {
  claim is_greatest_first(result)
  claim every than: Flow {
    result.count(excess => excess > than) == count_worse(culverts, than)
  } by {
    excesses_count_worse(culverts, than)
  }

  culverts.filter_map(item => item.excess()).sorted().reversed()
}

spec fn is_greatest_first(excesses: [Flow]) -> Bool {
  every i in 0..excesses.size {
    every j in 0..i { excesses[j] >= excesses[i] }
  }
}

fn worst_road_first(take lists: List<RoadList>) -> List<RoadList> {
  claim is_permutation(result, old lists)
  claim every i in 1..result.size { result[i - 1].may_precede(result[i]) }
  claim every list in result { list.worst_excess() <= result[0].worst_excess() }

  lists.sort_by(list => (-list.worst_excess().units, list.road.name[..]))
  lists
}

proof fn excesses_count_worse(culverts: [Assessed], than: Flow) {
  claim culverts.filter_map(item => item.excess()).count(excess => excess > than)
    == count_worse(culverts, than)
}

fn RoadList.worst_excess(self) -> Flow {
  claim if @undersized.is_empty() {
    result == 0
  } else {
    @undersized.any(row => row.demand.excess_m3s == result)
  }

  claim if @is_worst_first() {
    every row in @undersized { row.demand.excess_m3s <= result }
  }

  @undersized.first()?.demand.excess_m3s else 0
}

fn Assessed.excess(self) -> Flow? {
  if @assessment is :undersized(demand) { demand.excess_m3s } else { none }
}

// `excesses` has every road's, with the greatest first.
fn list_for(road: Road, culverts: [Assessed], excesses: [Flow]) -> RoadList {
  proved require is_greatest_first(excesses)

  claim result.road == road and result.accounts_for(culverts) and result.is_worst_first()
  claim every row in result.undersized {
    row.rank == 1 + excesses.count(excess => excess > row.demand.excess_m3s)
  }

  var undersized = List<Undersized>(), unassessed = List<Unassessed>(), adequate_count = 0
  for item in culverts {
    match item.assessment {
      :undersized(demand) => {
        rank = 1 + excesses.partition_point(excess => excess > demand.excess_m3s)
        undersized.push(Undersized { rank, culvert: item.culvert, demand })
      }
      :unassessed(reason) => unassessed.push(Unassessed { culvert: item.culvert, reason })
      :adequate(_) => adequate_count += 1
    }
  }

  undersized.sort_by(row => -row.demand.excess_m3s.units)
  RoadList { road, undersized, unassessed, adequate_count }
}
