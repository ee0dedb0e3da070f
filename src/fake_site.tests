// A results server for the tests. Whenever its pointer moves, it reads the whole edition as the
// public would, and checks the rules in NOTES.md. It uses none of the program's code or types.
import codec
import json { Json }
import sha256
import server/scenarios { FakeResponse, PeerRequest, Peers }

// ## The pages, as a reader sees them

data Link { edition: Int, sha256: Text }
data Count { ballots_issued: Int, spoiled: Int, votes: Map<Text, Int> }
data Return { revision: Int, kind: Text, reason: Text? = none, count: Count? = none }
data Station { id: Text, name: Text, latest: Return? = none }
data Correction { number: Int, edition: Int, station: Text, was: Return, now: Return }
data Row { name: Text, totals: Totals, page: Link }

data Totals {
  stations: Int,
  counted: Int,
  annulled: Int,
  ballots_issued: Int,
  spoiled: Int,
  votes: Map<Text, Int>,
}

data Front { name: Text, totals: Totals, regions: List<Row>, corrections: Link }
data Region { name: Text, totals: Totals, districts: List<Row> }
data District { name: Text, totals: Totals, stations: List<Station> }
data Log { corrections: List<Correction> }

Link is Json
Front is Json
Region is Json
District is Json
Log is Json

fn sum_of(stations: [Station]) -> Totals {
  counts = stations.filter_map(station => (try station.latest).count)
  Totals {
    stations: stations.size,
    counted: counts.size,
    annulled: stations.count(station => station.latest?.kind == "annulment"),
    ballots_issued: counts.sum(count => count.ballots_issued),
    spoiled: counts.sum(count => count.spoiled),
    votes: Map.of_pairs([("Ash", votes_for("Ash", counts)), ("Birch", votes_for("Birch", counts))]),
  }
}

fn votes_for(candidate: Str, counts: [Count]) -> Int {
  counts.sum(count => count.votes.get(candidate) else panic("a count lacks {candidate}"))
}

// ## The server

// A write that's answered with `status` and isn't kept as it was sent. It's the next one that has
// `text` in its path or its body.
pub data Loss { text: Text, status: Int, keeps_half: Bool = false }

pub shared type FakeSite {
  pub files: Map<Text, Text> = Map(),
  pub obeys_conditions: Bool = true,
  pub stuck_etag: Text? = none,  // the pointer's ETag, whatever it holds
  pub is_delaying_switches: Bool = false,
  pub switch_replies_to_drop: Int = 0,
  pub edition: Int = 0,
  pub loss: Loss? = none,
  delayed: List<PeerRequest> = [],
  stations: List<Station> = [],
  corrections: List<Correction> = [],
}

pub fn FakeSite.new() -> FakeSite { FakeSite {} }

pub FakeSite is Peers {
  fn respond(edit self, request: PeerRequest) -> FakeResponse {
    if request.route != ["PUT", "current.json"] { return @serve(request) }
    if @is_delaying_switches {
      @delayed.push(request)
      return FakeResponse { status: 504 }
    }

    response = @serve(request)
    if @switch_replies_to_drop == 0 { return response }

    @switch_replies_to_drop -= 1
    FakeResponse { status: 0 }
  }
}

// Carries out the switches that were held up on their way, and returns the status of each.
pub fn FakeSite.deliver_delayed(edit self) -> List<Int> {
  delayed = replace(edit @delayed, [])
  delayed.map(request => @serve(request).status)
}

// Makes the server hold just these files, as when it's restored from a backup.
pub fn FakeSite.restore(edit self, take backup: Map<Text, Text>) {
  @files = backup
  @edition = 0
  @stations = []
  @corrections = []
  pointer = json.decode<Link>(@files.get("current.json") else return) catch e { panic("{e}") }
  front = @page<Front>(pointer)
  @edition = pointer.edition
  @stations = @stations_under(front)
  @corrections = @page<Log>(front.corrections).corrections
}

// The pages stay, but nothing is public any more.
pub fn FakeSite.lose_pointer(edit self) {
  _ = @files.swap_remove("current.json")
  @restore(@files)
}

fn FakeSite.serve(edit self, request: PeerRequest) -> FakeResponse {
  if request.header("authorization") != "Bearer test-token" { return FakeResponse { status: 401 } }

  path = request.route[1..].join("/")
  etag = if path == "current.json" { (@stuck_etag else "\"{@edition}\"") } else { `"page"` }
  if request.route[0] == "GET" {
    body = @files.get(path) else return FakeResponse { status: 404 }
    return FakeResponse { headers: [("etag", etag)], body }
  }

  expect request.route[0] == "PUT"
  is_unmet = (request.header("if-none-match") == "*" and @files.has(path))
    or (request.header("if-match") is some(wanted) and (wanted != etag or not @files.has(path)))
  if is_unmet and @obeys_conditions { return FakeResponse { status: 412 } }

  if copy @loss is some(loss) and (path + request.body).contains(loss.text) {
    @loss = none
    if loss.keeps_half {
      @files[path] = request.body.first_bytes(request.body.size / 2)
    }

    return FakeResponse { status: loss.status }
  }

  if path == "current.json" {
    // Under a stuck ETag, the retry of a switch goes through as well, and moves nothing.
    is_retry = @stuck_etag is not none and @files.get(path) == request.body
    if not is_retry {
      @audit(json.decode<Link>(request.body) catch e { panic("{e}") })
    }
  } else {
    // A page is named by its hash, so it never changes.
    expect path.ends_with("/{codec.hex(sha256.sha256(request.body))}.json")
  }

  @files[path] = request.body
  FakeResponse { status: 204 }
}

fn FakeSite.page<T: Json + Owned>(self, link: Link) -> T {
  text = @files.get("editions/{link.edition}/{link.sha256}.json")
    else panic("the public can see part of an edition")
  json.decode<T>(text) catch e { panic("{e}") }
}

fn FakeSite.stations_under(self, front: Front) -> List<Station> {
  var nation = List<Station>(), places = List<Text>()
  for region_row in front.regions {
    region = @page<Region>(region_row.page)
    expect region_row.name == region.name
    var beneath = List<Station>()
    for row in region.districts {
      district = @page<District>(row.page)
      expect district.totals == sum_of(district.stations) and row.totals == district.totals
      expect row.name == district.name
      for station in district.stations {
        places.push("{region.name} / {district.name} / {station.id} {station.name}")
      }

      beneath.append(district.stations)
    }

    expect region.totals == sum_of(beneath) and region_row.totals == region.totals
    nation.append(beneath)
  }

  expect front.totals == sum_of(nation)
  expect front.name == "Presidency of Veldmark"
  expect places == [
    "Coast / Harbor / H1 Fish Market",
    "Coast / Harbor / H2 Ferry Hall",
    "Coast / Dunes / D1 Lighthouse School",
    "Uplands / Moor / M1 Wool Exchange",
  ]

  nation
}

fn FakeSite.audit(edit self, pointer: Link) {
  expect pointer.edition == @edition + 1
  front = @page<Front>(pointer)
  stations = @stations_under(front)
  for count in stations.filter_map(station => (try station.latest).count) {
    expect count.votes.values().sum() + count.spoiled <= count.ballots_issued
  }

  // The log keeps what it had, and gains one entry for each published result that has changed.
  log = @page<Log>(front.corrections).corrections
  expect log.first_items(@corrections.size) == @corrections
  for at, entry in log { expect entry.number == at + 1 }

  var changes = Set<Text>()
  for at, before in @stations {
    was = before.latest else continue
    now = stations[at].latest else panic("a result has been withdrawn")
    if now == was { continue }

    expect now.revision > was.revision
    changes.add("{pointer.edition} {before.id} {was} {now}")
  }

  added = log[@corrections.size..].map(c => "{c.edition} {c.station} {c.was} {c.now}")
  expect added.size == changes.size and Set.of(added) == changes

  @edition = pointer.edition
  @stations = stations
  @corrections = log
}

// What the public sees of each station that has a result, as in "H1 recount 2: 40-30".
pub fn FakeSite.results(self) -> List<Text> {
  @stations.filter_map(station => {
    latest = try station.latest
    heading = "{station.id} {latest.kind} {latest.revision}"
    count = latest.count else return some(heading)
    some("{heading}: {votes_for("Ash", [count])}-{votes_for("Birch", [count])}")
  })
}

// The public corrections log, as in "#1 in edition 2: H1 1 to 2".
pub fn FakeSite.log(self) -> List<Text> {
  @corrections.map(c => {
    "#{c.number} in edition {c.edition}: {c.station} {c.was.revision} to {c.now.revision}"
  })
}

// The reason that the public is given for each correction.
pub fn FakeSite.reasons(self) -> List<Text> { @corrections.map(c => c.now.reason else "") }

// All that the public could see at one time.
pub type View {
  pointer: Text? = none,
  edition: Int = 0,
  stations: List<Station> = [],
  corrections: List<Correction> = [],
}

pub fn View.blank() -> View { View {} }

pub fn FakeSite.view(self) -> View {
  pointer = @files.get("current.json")
  View { pointer, edition: @edition, stations: @stations, corrections: @corrections }
}

// Whether someone who saw `earlier` would find that the night has only gone forward since.
pub fn View.goes_on_from(self, earlier: View) -> Bool {
  if @edition <= earlier.edition { return @pointer == earlier.pointer }

  @corrections.first_items(earlier.corrections.size) == earlier.corrections
    and earlier.stations.all(before => {
      was = before.latest else return true
      now = @stations.first_where(station => station.id == before.id)?.latest else return false
      now == was or now.revision > was.revision
    })
}
