// Adds the stations up into districts, regions and the nation.
import json { Json }
import ./election { District, Plan, Region, Station }
import ./sheets { Return }

// A station that has sent no valid sheet has no `latest`.
pub data StationResult { id: Text, name: Text, latest: Return? = none }

pub data Totals {
  stations: Int = 0,
  counted: Int = 0,
  annulled: Int = 0,
  ballots_issued: Int = 0,
  spoiled: Int = 0,
  votes: Map<Text, Int> = Map(),
}

pub StationResult is Json
pub Totals is Json

// ## What a total means

// Any one number in a Totals.
pub type Figure = stations | counted | annulled | ballots_issued | spoiled | votes(Text)

pub spec fn shown(totals: Totals, figure: Figure) -> Int {
  match figure {
    :stations => totals.stations
    :counted => totals.counted
    :annulled => totals.annulled
    :ballots_issued => totals.ballots_issued
    :spoiled => totals.spoiled
    :votes(candidate) => totals.votes.get(candidate) else 0
  }
}

// What one station adds to a figure.
pub spec fn share(station: StationResult, figure: Figure) -> Int {
  if figure is :stations { return 1 }
  latest = station.latest else return 0
  count = latest.count else return if figure is :annulled { 1 } else { 0 }
  match figure {
    :stations | :counted => 1
    :annulled => 0
    :ballots_issued => count.ballots_issued
    :spoiled => count.spoiled
    :votes(candidate) => count.votes.get(candidate) else 0
  }
}

pub spec fn district_sum(district: DistrictResult, figure: Figure) -> Int {
  district.stations.sum(station => share(station, figure))
}

pub spec fn region_sum(region: RegionResult, figure: Figure) -> Int {
  region.districts.sum(district => district_sum(district, figure))
}

// ## The results
// At each level, every figure is the exact sum over the stations beneath it.

pub type DistrictResult {
  pub readonly name: Text,
  pub readonly totals: Totals,
  pub readonly stations: List<StationResult>,
}
  claim every figure: Figure {
    shown(@totals, figure) == @stations.sum(station => share(station, figure))
  }

pub type RegionResult {
  pub readonly name: Text,
  pub readonly totals: Totals,
  pub readonly districts: List<DistrictResult>,
}
  claim every figure: Figure {
    shown(@totals, figure) == @districts.sum(district => district_sum(district, figure))
  }

pub type NationResult { pub readonly totals: Totals, pub readonly regions: List<RegionResult> }
  claim every figure: Figure {
    shown(@totals, figure) == @regions.sum(region => region_sum(region, figure))
  }

// Every candidate is shown from the start, in the election's order.
fn Totals.zero(candidates: [election.Name]) -> Totals {
  claim every figure: Figure { shown(result, figure) == 0 }

  var totals = Totals {}
  for candidate in candidates { totals.votes[candidate] = 0 }
  totals
}

fn Totals.add(edit self, part: Totals) {
  claim every figure: Figure {
    shown(self, figure) == shown(old self, figure) + shown(part, figure)
  }

  @stations += part.stations
  @counted += part.counted
  @annulled += part.annulled
  @ballots_issued += part.ballots_issued
  @spoiled += part.spoiled
  add_votes(edit @votes, part.votes)
}

fn add_votes(edit sums: Map<Text, Int>, part: Map<Text, Int>) {
  claim every name: Text {
    (sums.get(name) else 0) == ((old sums).get(name) else 0) + (part.get(name) else 0)
  }

  for candidate, votes in part {
    invariant every name: Text {
      (sums.get(name) else 0)
        == ((old sums).get(name) else 0) + if _rest.has(name) { 0 } else { part.get(name) else 0 }
    }

    sums.get_or_insert(candidate, 0) += votes
  }
}

fn StationResult.totals(self) -> Totals {
  claim every figure: Figure { shown(result, figure) == share(self, figure) }

  latest = @latest else return Totals { stations: 1 }
  count = latest.count else return Totals { stations: 1, annulled: 1 }
  var votes = Map<Text, Int>()
  for candidate, number in count.votes {
    invariant every name: Text {
      (votes.get(name) else 0)
        == if _rest.has(name) { 0 } else { Int(count.votes.get(name) else 0) }
    }

    votes[candidate] = number
  }

  Totals {
    stations: 1,
    counted: 1,
    ballots_issued: count.ballots_issued,
    spoiled: count.spoiled,
    votes,
  }
}

// ## Each station appears once, in its own place, with its own return

pub spec fn is_station(
  found: StationResult,
  planned: Station,
  by_station: Map<Text, Return>,
) -> Bool {
  found.id == planned.id
    and found.name == planned.name
    and identical(found.latest, by_station.get(planned.id))
}

pub spec fn is_district(
  found: DistrictResult,
  planned: District,
  by_station: Map<Text, Return>,
) -> Bool {
  found.name == planned.name
    and found.stations.size == planned.stations.size
    and every at, station in planned.stations {
      is_station(found.stations[at], station, by_station)
    }
}

pub spec fn is_region(found: RegionResult, planned: Region, by_station: Map<Text, Return>) -> Bool {
  found.name == planned.name
    and found.districts.size == planned.districts.size
    and every at, district in planned.districts {
      is_district(found.districts[at], district, by_station)
    }
}

pub spec fn is_nation(found: NationResult, plan: Plan, by_station: Map<Text, Return>) -> Bool {
  found.regions.size == plan.regions.size
    and every at, region in plan.regions { is_region(found.regions[at], region, by_station) }
}

fn add_up_district(
  plan: Plan,
  district: District,
  by_station: Map<Text, Return>,
) -> DistrictResult {
  claim is_district(result, district, by_station)

  stations = district.stations.map(station => {
    StationResult { id: station.id, name: station.name, latest: by_station.get(station.id) }
  })

  var totals = Totals.zero(plan.candidates)
  for station in stations { totals.add(station.totals()) }

  DistrictResult { name: district.name, totals, stations }
}

fn add_up_region(plan: Plan, region: Region, by_station: Map<Text, Return>) -> RegionResult {
  claim is_region(result, region, by_station)

  districts = region.districts.map(district => add_up_district(plan, district, by_station))
  var totals = Totals.zero(plan.candidates)
  for district in districts { totals.add(district.totals) }

  RegionResult { name: region.name, totals, districts }
}

// Totals are always made from the stations, and never by adjusting an earlier total.
pub fn add_up(plan: Plan, by_station: Map<Text, Return>) -> NationResult {
  claim is_nation(result, plan, by_station)

  regions = plan.regions.map(region => add_up_region(plan, region, by_station))
  var totals = Totals.zero(plan.candidates)
  for region in regions { totals.add(region.totals) }

  NationResult { totals, regions }
}
