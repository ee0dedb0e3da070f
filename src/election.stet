// Who is standing, and which polling stations make up each district and region.
import json { Json }

pub type Name = Text where not it.is_blank(), "can't be blank"

pub data Station { id: Name, name: Name }
pub data District { name: Name, stations: List<Station> }
pub data Region { name: Name, districts: List<District> }

// The election file, as it's written.
pub data Plan { name: Name, candidates: List<Name>, regions: List<Region> }

pub Plan is Json

// A plan that has been checked.
pub type Election { pub readonly plan: Plan, station_ids: Set<Text> }
  // No station is listed twice, whether in one district or in two.
  claim are_distinct(listed_ids(@plan))
  claim every id: Name {
    times_listed(@plan, id) == if @station_ids.has(id) { 1 } else { 0 }
  }

pub type Mistake = no_candidates | repeated_candidate(Text) | repeated_station(Text)

pub Mistake is Shown {
  fn text(self) -> Text {
    match self {
      :no_candidates => "there are no candidates"
      :repeated_candidate(name) => "the candidate {name} is listed twice"
      :repeated_station(id) => "the station {id} is listed twice"
    }
  }
}

pub spec fn are_distinct(names: [Name]) -> Bool {
  every later in 0..names.size { not names[..later].has(names[later]) }
}

// How many times the election file lists this station.
pub spec fn times_listed(plan: Plan, id: Str) -> Int {
  plan.regions.sum(region => {
    region.districts.sum(district => district.stations.count(station => station.id == id))
  })
}

pub fn listed_ids(plan: Plan) -> List<Name> {
  claim every id: Name { result.count_of(id) == times_listed(plan, id) }

  plan.regions.flat_map(region => {
    region.districts.flat_map(district => district.stations.map(station => station.id))
  })
}

fn first_repeat(names: [Name]) -> Text? {
  claim (result is none) == are_distinct(names)

  var seen = Set<Text>()
  for name in names {
    if not seen.add(name) { return name }
  }

  none
}

pub fn Election.new(take plan: Plan) -> Election {
  if plan.candidates.is_empty() { fail Mistake.no_candidates }
  if first_repeat(plan.candidates) is some(name) { fail Mistake.repeated_candidate(name) }

  ids = listed_ids(plan)
  if first_repeat(ids) is some(id) { fail Mistake.repeated_station(id) }

  Election { station_ids: Set.of(ids), plan }
}

pub fn parse(contents: [u8]) -> Election {
  // What's proved of the plan is true of the file, since nothing is dropped or changed on the way.
  claim if succeeds {
    json.decode_strict<Plan>(contents) returns written and identical(result.plan, written)
  }

  Election(json.decode_strict<Plan>(contents))
}

pub fn Election.has_station(self, id: Str) -> Bool {
  claim every listed: Name {
    if listed == id { result == (times_listed(@plan, listed) == 1) }
  }

  @station_ids.has(id)
}
