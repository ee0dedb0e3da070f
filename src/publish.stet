// Brings the public up to date. A run keeps nothing for the next one: it reads the public edition
// back from the server and builds on that, so it can be stopped at any point and run again.
import json
import tasks
import ./election { Plan }
import ./ledger { EditionNumber, Ledger }
import ./pages { CorrectionsPage, DistrictPage, Edition, FrontPage, Link, Page, RegionPage }
import ./sheets { Return }
import ./site { Pointer, Site, Trouble }

const calls_at_once = 8

// The election file isn't the one that the public edition was made from.
pub data OtherElection { name: Text }

// What an edition says, and a link to each of its pages.
data Public { record: Ledger, links: List<Link> }

// The server has given this run each of these pages, with the right hash.
spec fn are_on_server(links: [Link]) -> Bool {
  every link in links { Site.fetch(_, link) returned _ }
}

// The server has all of an edition that begins at `front` and says just what `record` does.
spec fn is_whole(front: Link, plan: Plan, record: Ledger) -> Bool {
  any public: List<Link> {
    any new_pages: List<Page> {
      pages.is_edition(front, plan, record, pages.links_after(public, new_pages))
        and are_on_server(pages.links_after(public, new_pages))
    }
  }
}

spec fn has_returns_of(district: DistrictPage, by_station: Map<Text, Return>) -> Bool {
  every station in district.stations { station.latest is none or by_station.has(station.id) }
}

spec fn shows(district: DistrictPage, id: Str, latest: Return) -> Bool {
  any station in district.stations { station.id == id and identical(station.latest, some(latest)) }
}

fn returns_in(districts: [DistrictPage]) -> Map<Text, Return> {
  claim every district in districts { has_returns_of(district, result) }
  claim every id, latest in result {
    any district in districts { shows(district, id, latest) }
  }

  var by_station = Map<Text, Return>()
  for district in districts {
    for station in district.stations {
      if station.latest is some(latest) { by_station[station.id] = latest }
    }
  }

  by_station
}

spec fn has_read_district(link: Link, record: Ledger) -> Bool {
  any Site.read_page<DistrictPage>(_, read_from) returned district {
    read_from == link and has_returns_of(district, record.returns)
  }
}

spec fn has_read_region(link: Link, record: Ledger) -> Bool {
  any Site.read_page<RegionPage>(_, read_from) returned region {
    read_from == link and every row in region.districts { has_read_district(row.page, record) }
  }
}

spec fn has_read_log(link: Link, record: Ledger) -> Bool {
  any Site.read_page<CorrectionsPage>(_, read_from) returned log {
    read_from == link and identical(log.corrections, record.corrections)
  }
}

fn read_back(server: Site, plan: Plan, pointer: Pointer?) -> Public {
  claim if succeeds { are_on_server(result.links) }

  // The public edition is of this election, and none of its results or corrections is forgotten.
  claim if succeeds and pointer is some(seen) {
    any Site.read_page<FrontPage>(_, read_from) returned front {
      read_from == seen.front
        and pages.stands_for(front.election_sha256, plan)
        and has_read_log(front.corrections, result.record)
        and every row in front.regions { has_read_region(row.page, result.record) }
    }
  }

  // Nor is any result made up.
  claim if succeeds {
    every id, latest in result.record.returns {
      any Site.read_page<DistrictPage>(_, _) returned district { shows(district, id, latest) }
    }
  }

  seen = pointer else return Public { record: Ledger.empty(), links: [] }
  front = server.read_page<FrontPage>(seen.front)
  if front.election_sha256 != pages.election_digest(plan) {
    fail OtherElection { name: front.name }
  }

  region_links = front.regions.map(row => row.page)
  regions = read_pages<RegionPage>(server, region_links)
  district_links = regions.flat_map(region => region.districts.map(row => row.page))

  by_station = returns_in(read_pages<DistrictPage>(server, district_links))

  log = server.read_page<CorrectionsPage>(front.corrections)
  record = Ledger.restore(by_station, log.corrections)
    else fail Trouble { message: "the public corrections log isn't numbered in order" }
  Public { record, links: region_links + district_links + [front.corrections, seen.front] }
}

fn read_pages<T: json.Json + Owned>(server: Site, links: [Link]) -> List<T> {
  claim if succeeds { are_on_server(links) }
  claim if succeeds {
    result.size == links.size and every at, link in links {
      any Site.read_page<T>(_, read_from) returned page {
        read_from == link and identical(page, result[at])
      }
    }
  }

  tasks.map(links, max_tasks: calls_at_once, link => server.read_page<T>(link))
}

fn number_after(base: Pointer?) -> EditionNumber {
  seen = base else return 1
  seen.front.edition.checked_add(1) else fail Trouble { message: "there's no next edition number" }
}

fn upload_all(server: Site, new_pages: [Page]) {
  claim if succeeds {
    every page in new_pages {
      any Site.upload(_, sent) returned _ { sent == page }
    }
  }

  _ = tasks.map(new_pages, max_tasks: calls_at_once, page => server.upload(page))
}

// A server can accept a page and not keep it, as after a 202, so each one is read back.
fn confirm_all(server: Site, new_pages: [Page]) {
  claim if succeeds {
    every page in new_pages { Site.fetch(_, page.link) returned _ }
  }

  _ = tasks.map(new_pages, max_tasks: calls_at_once, page => { _ = server.fetch(page.link) })
}

fn release(server: Site, base: Pointer?, edition: Edition) {
  proved require if base is some(seen) { edition.front.edition > seen.front.edition }
  claim before Site.switch(_, replaced, front) {
    replaced == base
      and front == edition.front
      and upload_all(_, edition.new_pages) returned _
      and every page in edition.new_pages { Site.fetch(_, page.link) returned _ }
  }

  claim if succeeds {
    last Site.read_pointer returned some(now) and now.front == edition.front
  }

  upload_all(server, edition.new_pages)
  confirm_all(server, edition.new_pages)
  server.test_conditions(edition.new_pages.last() else panic("an edition has a front page"), base)
  server.switch(base, edition.front)
  if server.read_pointer()?.front != edition.front {
    accepted = "the server accepted the switch to edition {edition.front.edition}"
    fail Trouble { message: "{accepted}, but the pointer doesn't show it" }
  }
}

// The edition that's public, what it says, and how many pages it took to make it so.
pub data Outcome { edition: EditionNumber, record: Ledger, uploaded: Int }

fn edition_of(pointer: Pointer?) -> Int { pointer?.front.edition else 0 }

pub fn publish(server: Site, plan: Plan, newest: Map<Text, Return>) -> Outcome {
  // The claims of `release` cover every switch.
  claim never uses Site.switch except [release]

  // The public never sees part of an edition, or one that doesn't add up. And an edition is built
  // on the very one that it replaces, so no station goes back.
  claim before Site.switch(_, replaced, front) {
    any read_back(_, _, pointer) returned public {
      pointer == replaced and any record: Ledger {
        ledger.follows(record, public.record, newest, front.edition)
          and is_whole(front, plan, record)
      }
    }
  }

  // A run only succeeds once it has seen the pointer at the edition that it reports.
  claim if succeeds {
    last Site.read_pointer returned some(now)
      and now.front.edition == result.edition
      and (every station, offered in newest {
        result.record.returns.get(station) is some(shown) and shown.revision >= offered.revision
      })
      and any pages.lay_out(planned, record, _, _) returned edition {
        edition.front == now.front and identical(planned, plan) and identical(record, result.record)
      }
  }

  var base = server.read_pointer()
  loop {
    invariant last Site.read_pointer returned seen and seen == base

    number = number_after(base)
    Public { record: earlier, links } = read_back(server, plan, base)
    var record = earlier
    record.enter_all(newest, number)

    edition = pages.lay_out(plan, record, number, links)
    outcome = Outcome { edition: edition.front.edition, record, uploaded: edition.new_pages.size }
    if base?.front == edition.front { return outcome }
    if edition.front.edition != number { panic("the front page has another page's hash") }

    release(server, base, edition) catch trouble {
      // A reply may have been lost, or another run may have got in first. The pointer says which.
      now = server.read_pointer() catch _ { fail trouble }
      if now?.front == edition.front { return outcome }
      if edition_of(now) <= edition_of(base) { fail trouble }

      base = now
      continue
    }

    return outcome
  }
}
