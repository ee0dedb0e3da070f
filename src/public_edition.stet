// Reads the public edition back from the server, so that a run can build on it.
import json { Json }
import tasks
import ./election { Plan }
import ./ledger { Ledger }
import ./pages { CorrectionsPage, DistrictPage, FrontPage, Link, RegionPage }
import ./sheets { Return }
import ./site { Pointer, Site, Trouble, calls_at_once }

// The election file isn't the one that the public edition was made from.
pub data OtherElection { name: Text }

// What an edition says, and a link to each of its pages.
pub data Public { record: Ledger, links: List<Link> }

// An edition that has been public. A desk saves the last one that it saw, because a server that has
// lost its pointer, or been restored from a backup, looks just like one from earlier in the night.
pub data Snapshot { front: Link, record: Ledger }

pub Snapshot is Json { is_saved = true }

// The server has gone back on the edition that begins at `front`.
pub data SetBack { front: Link }

// Whether the edition at `front`, which says what `record` does, is this one or carries it on.
pub fn Snapshot.leads_to(self, front: Link, record: Ledger) -> Bool {
  (front == @front or front.edition > @front.edition) and record.keeps_all_of(@record)
}

// The server has given this run each of these pages, with the right hash.
pub spec fn are_on_server(links: [Link]) -> Bool {
  every link in links { Site.fetch(_, link) returned _ }
}

spec fn has_returns_of(district: DistrictPage, by_station: Map<Text, Return>) -> Bool {
  every station in district.stations { station.latest is none or by_station.has(station.id) }
}

spec fn shows(district: DistrictPage, id: Str, latest: Return) -> Bool {
  any station in district.stations { station.id == id and identical(station.latest, some(latest)) }
}

fn returns_in(districts: [DistrictPage]) -> Map<Text, Return> {
  claim every district in districts { has_returns_of(district, result) }
  claim every id, latest in result {
    any district in districts { shows(district, id, latest) }
  }

  var by_station = Map<Text, Return>()
  for district in districts {
    for station in district.stations {
      if station.latest is some(latest) { by_station[station.id] = latest }
    }
  }

  by_station
}

spec fn has_read_district(link: Link, record: Ledger) -> Bool {
  any Site.read_page<DistrictPage>(_, read_from) returned district {
    read_from == link and has_returns_of(district, record.returns)
  }
}

spec fn has_read_region(link: Link, record: Ledger) -> Bool {
  any Site.read_page<RegionPage>(_, read_from) returned region {
    read_from == link and every row in region.districts { has_read_district(row.page, record) }
  }
}

spec fn has_read_log(link: Link, record: Ledger) -> Bool {
  any Site.read_page<CorrectionsPage>(_, read_from) returned log {
    read_from == link and identical(log.corrections, record.corrections)
  }
}

pub fn read_back(server: Site, plan: Plan, pointer: Pointer?) -> Public {
  claim if succeeds { are_on_server(result.links) }

  // The public edition is of this election, and none of its results or corrections is forgotten.
  claim if succeeds and pointer is some(seen) {
    any Site.read_page<FrontPage>(_, read_from) returned front {
      read_from == seen.front
        and pages.stands_for(front.election_sha256, plan)
        and has_read_log(front.corrections, result.record)
        and every row in front.regions { has_read_region(row.page, result.record) }
    }
  }

  // Nor is any result or correction made up.
  claim if succeeds and pointer is none { result.record.corrections.is_empty() }
  claim if succeeds {
    every id, latest in result.record.returns {
      any Site.read_page<DistrictPage>(_, _) returned district { shows(district, id, latest) }
    }
  }

  seen = pointer else return Public { record: Ledger.empty(), links: [] }
  front = server.read_page<FrontPage>(seen.front)
  if front.election_sha256 != pages.election_digest(plan) {
    fail OtherElection { name: front.name }
  }

  region_links = front.regions.map(row => row.page)
  regions = read_pages<RegionPage>(server, region_links)
  district_links = regions.flat_map(region => region.districts.map(row => row.page))
  by_station = returns_in(read_pages<DistrictPage>(server, district_links))

  log = server.read_page<CorrectionsPage>(front.corrections)
  record = Ledger.restore(by_station, log.corrections)
    else fail Trouble { message: "the public corrections log isn't numbered in order" }

  // The proof goes up a level at a time. Without these steps it's near the prover's limit.
  prove every link in district_links { has_read_district(link, record) }
  prove every region in regions {
    every row in region.districts {
      district_links.has(row.page) and has_read_district(row.page, record)
    }
  }

  Public { record, links: region_links + district_links + [front.corrections, seen.front] }
}

fn read_pages<T: Json + Owned>(server: Site, links: [Link]) -> List<T> {
  claim if succeeds { are_on_server(links) }
  claim if succeeds {
    result.size == links.size and every at, link in links {
      any Site.read_page<T>(_, read_from) returned page {
        read_from == link and identical(page, result[at])
      }
    }
  }

  tasks.map(links, max_tasks: calls_at_once, link => server.read_page<T>(link))
}
