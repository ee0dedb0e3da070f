// Lays an edition out as JSON pages. The front page links to the regions, and they link to their
// districts. A link holds its page's hash, so one link fixes every figure beneath it.
import codec
import json { Json }
import sha256
import ./election { Plan }
import ./ledger { Correction, EditionNumber, Ledger }
import ./totals { DistrictResult, Figure, NationResult, RegionResult, StationResult, Totals }

pub type Digest = Text where it.size == 64 and it.bytes.all(c => c is '0'..='9' | 'a'..='f')

// `edition` is the one that the page was uploaded for. Later editions share it until it changes.
pub data Link { edition: EditionNumber, sha256: Digest }

// A line on a page, for a region or a district beneath it.
pub data Row { name: Text, totals: Totals, page: Link }

pub data FrontPage {
  name: Text,
  election_sha256: Digest,
  totals: Totals,
  regions: List<Row>,
  corrections: Link,
}

pub data RegionPage { name: Text, totals: Totals, districts: List<Row> }
pub data DistrictPage { name: Text, totals: Totals, stations: List<StationResult> }
pub data CorrectionsPage { corrections: List<Correction> }

pub Link is Json { is_saved = true }
pub FrontPage is Json { is_saved = true }
pub RegionPage is Json { is_saved = true }
pub DistrictPage is Json { is_saved = true }
pub CorrectionsPage is Json { is_saved = true }

pub spec fn is_hash_of(hash: Str, contents: [u8]) -> Bool {
  codec.hex_decoded(hash) == some(sha256.sha256_of(contents))
}

// Whoever has a text with this hash reads `value` in it, unless they've found a SHA-256 collision.
pub spec fn stands_for<T: Json>(hash: Str, value: T) -> Bool {
  any text: Text { is_hash_of(hash, text) and json.spells(text, value) }
}

pub fn digest(contents: [u8]) -> Digest {
  claim is_hash_of(result, contents)

  codec.hex(sha256.sha256(contents))
}

// The spacing of the election file doesn't affect this.
pub fn election_digest(plan: Plan) -> Digest {
  claim stands_for(result, plan)

  digest(json.encode(plan))
}

// ## The text of each page
// The claims are about what a reader gets by parsing that text.

spec fn is_sum_of_rows(total: Totals, rows: [Row]) -> Bool {
  every figure: Figure {
    totals.shown(total, figure) == rows.sum(row => totals.shown(row.totals, figure))
  }
}

spec fn is_district_page(page: DistrictPage, district: DistrictResult) -> Bool {
  page.name == district.name
    and identical(page.totals, district.totals)
    and identical(page.stations, district.stations)
}

spec fn is_region_page(page: RegionPage, region: RegionResult) -> Bool {
  page.name == region.name
    and identical(page.totals, region.totals)
    and page.districts.size == region.districts.size
    and every at, district in region.districts {
      page.districts[at].name == district.name
        and identical(page.districts[at].totals, district.totals)
    }
}

spec fn is_front_page(page: FrontPage, plan: Plan, nation: NationResult) -> Bool {
  page.name == plan.name
    and stands_for(page.election_sha256, plan)
    and identical(page.totals, nation.totals)
    and page.regions.size == nation.regions.size
    and every at, region in nation.regions {
      page.regions[at].name == region.name and identical(page.regions[at].totals, region.totals)
    }
}

fn district_text(district: DistrictResult) -> Text {
  claim any page: DistrictPage {
    json.spells(result, page) and is_district_page(page, district)
  }

  claim json.try_decode<DistrictPage>(result) is some(page) and every figure: Figure {
    totals.shown(page.totals, figure) == page.stations.sum(station => totals.share(station, figure))
  }

  json.encode(DistrictPage {
    name: district.name,
    totals: district.totals,
    stations: district.stations,
  })
}

fn region_text(region: RegionResult, links: [Link]) -> Text {
  require links.size == region.districts.size
  claim any page: RegionPage {
    json.spells(result, page)
      and is_region_page(page, region)
      and every at, link in links { page.districts[at].page == link }
  }

  claim json.try_decode<RegionPage>(result) is some(page)
    and is_sum_of_rows(page.totals, page.districts)

  var districts = List<Row>()
  for at, district in region.districts {
    invariant every figure: Figure {
      districts.sum(row => totals.shown(row.totals, figure))
        == region.districts[..at].sum(done => totals.district_sum(done, figure))
    }

    districts.push(Row { name: district.name, totals: district.totals, page: links[at] })
  }

  json.encode(RegionPage { name: region.name, totals: region.totals, districts })
}

fn front_text(plan: Plan, nation: NationResult, links: [Link], corrections: Link) -> Text {
  require links.size == nation.regions.size
  claim any page: FrontPage {
    json.spells(result, page)
      and is_front_page(page, plan, nation)
      and page.corrections == corrections
      and every at, link in links { page.regions[at].page == link }
  }

  claim json.try_decode<FrontPage>(result) is some(page)
    and is_sum_of_rows(page.totals, page.regions)

  var regions = List<Row>()
  for at, region in nation.regions {
    invariant every figure: Figure {
      regions.sum(row => totals.shown(row.totals, figure))
        == nation.regions[..at].sum(done => totals.region_sum(done, figure))
    }

    regions.push(Row { name: region.name, totals: region.totals, page: links[at] })
  }

  election_sha256 = election_digest(plan)
  json.encode(FrontPage {
    name: plan.name,
    election_sha256,
    totals: nation.totals,
    regions,
    corrections,
  })
}

// ## What a reader finds by following links
// `stored` has a link to each page that's on the server.

spec fn leads_to<T: Json>(link: Link, page: T, stored: [Link]) -> Bool {
  stored.has(link) and stands_for(link.sha256, page)
}

spec fn leads_to_district(link: Link, district: DistrictResult, stored: [Link]) -> Bool {
  any page: DistrictPage {
    leads_to(link, page, stored) and is_district_page(page, district)
  }
}

spec fn leads_to_region(link: Link, region: RegionResult, stored: [Link]) -> Bool {
  any page: RegionPage {
    leads_to(link, page, stored)
      and is_region_page(page, region)
      and every at, district in region.districts {
        leads_to_district(page.districts[at].page, district, stored)
      }
  }
}

spec fn leads_to_log(link: Link, record: Ledger, stored: [Link]) -> Bool {
  any page: CorrectionsPage {
    leads_to(link, page, stored) and identical(page.corrections, record.corrections)
  }
}

spec fn leads_to_nation(
  link: Link,
  plan: Plan,
  nation: NationResult,
  record: Ledger,
  stored: [Link],
) -> Bool {
  any page: FrontPage {
    leads_to(link, page, stored)
      and is_front_page(page, plan, nation)
      and leads_to_log(page.corrections, record, stored)
      and every at, region in nation.regions {
        leads_to_region(page.regions[at].page, region, stored)
      }
  }
}

// A reader who starts at `front` finds the whole of `record`, and no link that leads nowhere. Each
// row agrees with the page behind it, and the claims of NationResult say that all of them add up.
pub spec fn is_edition(front: Link, plan: Plan, record: Ledger, stored: [Link]) -> Bool {
  any nation: NationResult {
    totals.is_nation(nation, plan, record.returns)
      and leads_to_nation(front, plan, nation, record, stored)
  }
}

// ## An edition

// A page is named by its hash, so no upload, however late, can change what's at an address.
pub type Page { pub readonly link: Link, pub readonly text: Text }
  claim is_hash_of(@link.sha256, @text)

// `new_pages` is empty if the public has all of this already, and otherwise ends with the front
// page.
pub data Edition { front: Link, new_pages: List<Page> }

// What the server has once the new pages have arrived.
pub spec fn links_after(public: [Link], new_pages: [Page]) -> [Link] {
  public + new_pages.map(page => page.link)
}

spec fn is_new(page: Page, number: EditionNumber, public: [Link]) -> Bool {
  page.link.edition == number and every link in public { link.sha256 != page.link.sha256 }
}

type Layout {
  number: EditionNumber,
  public: ProofOnly<List<Link>>,
  placed: Map<Digest, Link>,
  new_pages: List<Page> = [],
}
  claim every hash, link in @placed {
    link.sha256 == hash and links_after(@public, @new_pages).has(link)
  }

  claim every link in @public { @placed.has(link.sha256) }
  claim every page in @new_pages { is_new(page, @number, @public) }
  claim every method {
    @number == old @number
      and @public == old @public
      and every link in (old self).stored() { @stored().has(link) }
  }

spec fn Layout.stored(self) -> [Link] { links_after(@public, @new_pages) }

fn Layout.place(edit self, take text: Text) -> Link {
  claim is_hash_of(result.sha256, text) and @stored().has(result)

  hash = digest(text)
  if @placed.get(hash) is some(unchanged) { return unchanged }

  link = Link { edition: @number, sha256: hash }
  @placed[hash] = link
  @new_pages.push(Page { link, text })
  link
}

fn Layout.place_district(edit self, district: DistrictResult) -> Link {
  claim leads_to_district(result, district, @stored())

  @place(district_text(district))
}

fn Layout.place_region(edit self, region: RegionResult) -> Link {
  claim leads_to_region(result, region, @stored())

  var links = List<Link>()
  for at, district in region.districts {
    invariant links.size == at
    invariant every done in 0..at {
      leads_to_district(links[done], region.districts[done], @stored())
    }

    links.push(@place_district(district))
  }

  @place(region_text(region, links))
}

fn Layout.place_log(edit self, record: Ledger) -> Link {
  claim leads_to_log(result, record, @stored())

  @place(json.encode(CorrectionsPage { corrections: record.corrections }))
}

fn Layout.place_nation(edit self, plan: Plan, nation: NationResult, record: Ledger) -> Link {
  claim leads_to_nation(result, plan, nation, record, @stored())

  var links = List<Link>()
  for at, region in nation.regions {
    invariant links.size == at
    invariant every done in 0..at {
      leads_to_region(links[done], nation.regions[done], @stored())
    }

    links.push(@place_region(region))
  }

  log = @place_log(record)
  prove every at, region in nation.regions { leads_to_region(links[at], region, @stored()) }
  front = @place(front_text(plan, nation, links, log))
  prove every at, region in nation.regions { leads_to_region(links[at], region, @stored()) }
  front
}

// `public` has a link to each page of the edition that this one follows.
pub fn lay_out(plan: Plan, record: Ledger, number: EditionNumber, public: [Link]) -> Edition {
  claim is_edition(result.front, plan, record, links_after(public, result.new_pages))
  claim every page in result.new_pages { is_new(page, number, public) }

  placed = Map.of(public, link => (link.sha256, link))
  var layout = Layout { number, public: proof_only(public), placed }
  front = layout.place_nation(plan, totals.add_up(plan, record.returns), record)
  Edition { front, new_pages: layout.new_pages }
}
