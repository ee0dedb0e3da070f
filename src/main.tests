// These tests run the real main on a simulated machine, against the server in fake_site.tests.
import csv
import tasks
import server/scenarios {
  Behavior, CommandResult, PeerResponse, Peers, checkpoint, main_host, peer_address, read_file,
  remove_file, run_command, set_disk_fault, set_peer, set_peer_behavior, start_command, wait,
  wait_for, write_file,
}
import ./fake_site { FakeSite, Loss, View }
import ./samples { annulment, election_json, sheet, with_reason }

with scenarios
with Peers = FakeSite()

// The night begins with one tally in sheets/.
fn at_the_center(story: fn()) {
  settings: [Str] = ["RESULTS_URL={peer_address("results")}", "RESULTS_TOKEN=test-token"]
  tally = sheet("H1", 1, 40, 30)
  scenarios.run(
    main,
    autostart: false,
    settings: settings,
    files: [("election.json", election_json), ("sheets/h1", tally)],
    story,
  )
}

fn run_tool() -> CommandResult { run_command("election.json sheets reports") }

// The rows of a report, without its heading.
fn report_rows(name: Str) -> List<Text> {
  text = read_file("reports/{name}") else panic("there's no {name}")
  csv.rows(text, ',')[1..].map(row => row.join(" | "))
}

// ## A good night

test "tallies, recounts and annulments are published as they arrive" {
  at_the_center(() => {
    expect run_tool() == CommandResult { stdout: "Published edition 1, with 7 new pages.\n" }
    expect Peers.results() == ["H1 tally 1: 40-30"]

    write_file("sheets/m1", sheet("M1", 1, 5, 60))
    expect run_tool().stdout == "Published edition 2, with 3 new pages.\n"

    write_file("sheets/h1-recount", sheet("H1", 2, 39, 31))
    write_file("sheets/m1-annulled", annulment("M1", 2))
    expect run_tool().stdout == "Published edition 3, with 6 new pages.\n"
    expect Peers.results() == ["H1 recount 2: 39-31", "M1 annulment 2"]
    expect Peers.log() == ["#1 in edition 3: H1 1 to 2", "#2 in edition 3: M1 1 to 2"]
  })
}

test "only the changed pages are sent, and nothing is sent if there's no news" {
  at_the_center(() => {
    _ = run_tool()
    write_file("sheets/d1", sheet("D1", 1, 5, 60))
    _ = run_tool()
    expect Peers.files.keys().count(path => path.starts_with("editions/2/")) == 3

    since = checkpoint()
    expect run_tool() == CommandResult { stdout: "Edition 2 is up to date.\n" }
    expect since.outgoing_calls("PUT").is_empty()
  })
}

test "removing a sheet doesn't bring back the one before it" {
  at_the_center(() => {
    write_file("sheets/h1-recount", sheet("H1", 2, 39, 31))
    _ = run_tool()
    remove_file("sheets/h1-recount")
    write_file("sheets/d1", sheet("D1", 1, 5, 60))
    _ = run_tool()
    expect Peers.results() == ["H1 recount 2: 39-31", "D1 tally 1: 5-60"]
  })
}

test "an annulment stands without its sheet, until a later recount" {
  at_the_center(() => {
    write_file("sheets/h1-annulled", annulment("H1", 2))
    _ = run_tool()
    remove_file("sheets/h1-annulled")
    expect run_tool().exit_code == 0 and Peers.results() == ["H1 annulment 2"]

    write_file("sheets/h1-recount", sheet("H1", 3, 39, 31))
    expect run_tool().exit_code == 0 and Peers.results() == ["H1 recount 3: 39-31"]
    expect Peers.log() == ["#1 in edition 2: H1 2 to 3"]
  })
}

// ## The reports

test "a sheet with more votes than ballots is held, and the others go out" {
  at_the_center(() => {
    write_file("sheets/m1", sheet("M1", 1, 60, 40))
    expect run_tool() == CommandResult {
      exit_code: 1,
      stdout: "Published edition 1, with 7 new pages.\nHeld 1 sheet for inspection: see held.csv.\n",
    }

    expect Peers.results() == ["H1 tally 1: 40-30"]
    expect report_rows("held.csv") == ["m1 | it has 101 votes but only 100 ballots were issued"]

    write_file("sheets/m1", sheet("M1", 1, 60, 39))
    expect run_tool().exit_code == 0 and report_rows("held.csv").is_empty()
    expect Peers.results() == ["H1 tally 1: 40-30", "M1 tally 1: 60-39"]
  })
}

test "a published sheet that's edited in place is held" {
  at_the_center(() => {
    _ = run_tool()
    write_file("sheets/h1", sheet("H1", 1, 30, 40))
    expect run_tool().exit_code == 1 and Peers.results() == ["H1 tally 1: 40-30"]
    expect report_rows("held.csv") == ["h1 | a different revision 1 of H1 is already public"]
  })
}

test "held sheets are listed even while the server is down" {
  at_the_center(() => {
    set_peer("results", :down)
    write_file("sheets/m1", sheet("M9", 1, 4, 3))
    expect run_tool().exit_code == 3
    expect report_rows("held.csv") == ["m1 | there is no station M9"]
  })
}

test "a run that can't publish leaves the held list as it should be" {
  at_the_center(() => {
    _ = run_tool()
    write_file("sheets/h1", sheet("H1", 1, 30, 40))
    write_file("sheets/m1", sheet("M1", 1, 60, 40))
    _ = run_tool()

    is_server_down = each(true, false)
    if is_server_down {
      set_peer("results", :down)
    } else {
      write_file("election.json", election_json.replace("Birch", "Beech"))
    }

    expect run_tool().exit_code == if is_server_down { 3 } else { 2 }
    expect report_rows("held.csv") == [
      "h1 | a different revision 1 of H1 is already public",
      "m1 | it has 101 votes but only 100 ballots were issued",
    ]
  })
}

test "the public and the center are told why each correction was made, in later editions too" {
  at_the_center(() => {
    _ = run_tool()
    write_file("sheets/h1", with_reason(sheet("H1", 2, 39, 31), "a bundle was in the wrong pile"))
    _ = run_tool()
    write_file("sheets/h1", annulment("H1", 3))
    expect run_tool().exit_code == 0
    expect Peers.reasons() == ["a bundle was in the wrong pile", "broken seal"]

    tally = "revision 1, tally: Ash 40, Birch 30, spoiled 1, issued 100"
    recount = "revision 2, recount: Ash 39, Birch 31, spoiled 1, issued 100"
    expect report_rows("corrections.csv") == [
      "1 | 2 | H1 | {tally} | {recount} | a bundle was in the wrong pile",
      "2 | 3 | H1 | {recount} | revision 3, annulment | broken seal",
    ]
  })
}

test "a recount is logged even if its figures are the same" {
  at_the_center(() => {
    _ = run_tool()
    write_file("sheets/h1-recount", sheet("H1", 2, 40, 30))
    expect run_tool().exit_code == 0 and Peers.log() == ["#1 in edition 2: H1 1 to 2"]
  })
}

test "sheets that disagree about a public revision are held, and it stays public" {
  at_the_center(() => {
    _ = run_tool()
    write_file("sheets/h1-again", sheet("H1", 1, 30, 40))
    expect run_tool().exit_code == 1 and Peers.results() == ["H1 tally 1: 40-30"]
    expect report_rows("held.csv") == [
      "h1 | another sheet gives a different revision 1 of H1",
      "h1-again | another sheet gives a different revision 1 of H1",
    ]
  })
}

test "a corrections log that's lost is made again from the public one" {
  at_the_center(() => {
    _ = run_tool()
    write_file("sheets/h1-annulled", annulment("H1", 2))
    _ = run_tool()
    logged = report_rows("corrections.csv")
    expect logged.size == 1 and logged[0].starts_with("1 | 2 | H1 | revision 1, tally: Ash 40")

    remove_file("reports/corrections.csv")
    expect run_tool().exit_code == 0 and report_rows("corrections.csv") == logged
  })
}

test "a report that can't be saved is an error, though the edition is out" {
  at_the_center(() => {
    write_file("reports/{each("held", "corrections")}.csv/in-the-way", "")
    run = run_tool()
    expect run.exit_code == 4 and run.stderr.contains("can't save the reports")
    expect run.stdout == "Published edition 1, with 7 new pages.\n"
  })
}

test "if both the server and the reports fail, the user is told of both" {
  at_the_center(() => {
    set_peer("results", :status(403))
    write_file("reports/held.csv/in-the-way", "")
    run = run_tool()
    expect run.exit_code == 3
    expect run.stderr.contains("can't save the reports") and run.stderr.contains("403")
  })
}

test "the reports can't go among the sheets" {
  at_the_center(() => {
    expect run_command("election.json sheets {each("sheets", "sheets/out")}")
      == CommandResult { exit_code: 2, stderr: "publish-results: REPORTS can't be inside SHEETS\n" }
  })
}

// ## Bad input

test "an election file that's missing or wrong is refused" {
  at_the_center(() => {
    expect run_command("absent.json sheets reports") == CommandResult {
      exit_code: 2,
      stderr: "publish-results: \"absent.json\": no such file or folder\n",
    }

    write_file("election.json", election_json.replace("M1", "H1"))
    expect run_tool() == CommandResult {
      exit_code: 2,
      stderr: "publish-results: the election file is wrong: the station H1 is listed twice\n",
    }
  })
}

test "the token isn't sent in the clear to another machine" {
  settings: [Str] = ["RESULTS_URL=http://results.example", "RESULTS_TOKEN=test-token"]
  scenarios.run(main, autostart: false, settings: settings, () => {
    run = run_tool()
    expect run.exit_code == 2 and run.stderr.contains("can only be sent to an https address")
  })
}

test "a missing folder isn't taken for an empty one" {
  at_the_center(() => {
    expect run_command("election.json absent reports").exit_code == 2 and Peers.edition == 0
  })
}

test "the election can't change once it's public, apart from its spacing" {
  at_the_center(() => {
    _ = run_tool()
    write_file("election.json", election_json.replace("\n", "\n\n"))
    expect run_tool().exit_code == 0

    // The last two split a district and add an empty one, and leave every station as it was.
    (was, now) = each(
      ("M1", "M9"),
      ("Presidency", "Senate"),
      ("Birch", "Beech"),
      (`"Ash", "Birch"`, `"Birch", "Ash"`),
      ("Uplands", "Highlands"),
      ("Dunes", "Sands"),
      ("Ferry Hall", "Ferry House"),
      (`, {"id": "H2"`, `]}, {"name": "Ferry", "stations": [{"id": "H2"`),
      (`{"name": "Dunes"`, `{"name": "Cliffs", "stations": []}, {"name": "Dunes"`),
    )
    write_file("election.json", election_json.replace(was, now))
    since = checkpoint()
    expect run_tool() == CommandResult {
      exit_code: 2,
      stderr: "publish-results: the election file isn't the one that's public as "
        + "Presidency of Veldmark\n",
    }

    expect since.outgoing_calls("PUT").is_empty()
  })
}

// ## A bad server

test "the pointer stays where it is if a page can't be uploaded" {
  at_the_center(() => {
    set_peer_behavior("results", Behavior { path: "/editions", response: :status(507) })
    run = run_tool()
    expect run.exit_code == 3 and run.stderr.contains("can't upload a page of edition 1")
    expect Peers.edition == 0
  })
}

test "the pointer stays where it is if a page is accepted but not kept" {
  at_the_center(() => {
    _ = run_tool()
    write_file("sheets/h1-recount", sheet("H1", 2, 39, 31))

    // These are in the pages of the district, the region, the log and the nation.
    text = each("Fish Market", `"districts"`, `"was"`, `"regions"`)
    (status, keeps_half) = each((202, false), (204, false), (201, true))
    Peers.loss = Loss { text, status, keeps_half }
    run = run_tool()
    expect run.exit_code == 3 and run.stderr.contains("can't read the page") and Peers.edition == 1

    expect run_tool().exit_code == 0 and Peers.results() == ["H1 recount 2: 39-31"]
  })
}

test "a switch that's accepted but not made isn't reported as published" {
  at_the_center(() => {
    editions = each(0, 1)
    if editions == 1 { _ = run_tool() }

    logged = read_file("reports/corrections.csv")
    write_file("sheets/h1-recount", sheet("H1", 2, 39, 31))
    Peers.loss = Loss { text: "current.json", status: each(202, 204) }
    expect run_tool() == CommandResult {
      exit_code: 3,
      stderr: "publish-results: the server accepted the switch to edition {editions + 1}, "
        + "but the pointer doesn't show it\n",
    }

    expect Peers.edition == editions and read_file("reports/corrections.csv") == logged
    expect run_tool().exit_code == 0 and Peers.results() == ["H1 recount 2: 39-31"]
  })
}

test "nothing is switched on a server that ignores conditions" {
  at_the_center(() => {
    editions = each(0, 1)
    if editions == 1 { _ = run_tool() }

    Peers.obeys_conditions = false
    write_file("sheets/d1", sheet("D1", 1, 5, 60))
    run = run_tool()
    expect run.exit_code == 3 and run.stderr.contains("the server ignores if-")
    expect Peers.edition == editions
  })
}

test "a switch that leaves the pointer's ETag as it was isn't reported as safe" {
  at_the_center(() => {
    Peers.stuck_etag = `"one second, 89 bytes"`
    _ = run_tool()
    write_file("sheets/h1-recount", sheet("H1", 2, 39, 31))
    Peers.switch_replies_to_drop = each(0, 1)
    expect run_tool() == CommandResult {
      exit_code: 3,
      stderr: "publish-results: the server kept the pointer's ETag when the pointer moved to "
        + "edition 2, so a late switch could undo that edition\n",
    }
  })
}

test "nothing is built on a public page that's been altered or lost" {
  at_the_center(() => {
    _ = run_tool()
    path = Peers.files.keys().filter(key => key.starts_with("editions/"))[each(0..7)]
    if each(true, false) { Peers.files[path] = "\{\}" } else { _ = Peers.files.swap_remove(path) }

    write_file("sheets/d1", sheet("D1", 1, 5, 60))
    run = run_tool()
    expect run.exit_code == 3 and run.stderr.contains("can't read the page") and Peers.edition == 1
  })
}

test "nothing is built on a server that has lost its pointer or gone back, until it's mended" {
  at_the_center(() => {
    _ = run_tool()
    backup = copy Peers.files
    write_file("sheets/h1-annulled", annulment("H1", 2))
    _ = run_tool()
    remove_file("sheets/h1-annulled")
    (intact, logged) = (copy Peers.files, report_rows("corrections.csv"))

    if each(true, false) { Peers.lose_pointer() } else { Peers.restore(backup) }
    if each(true, false) { write_file("sheets/d1", sheet("D1", 1, 5, 60)) }
    since = checkpoint()
    expect run_tool().exit_code == 3 and since.outgoing_calls("PUT").is_empty()
    expect report_rows("corrections.csv") == logged

    Peers.restore(intact)
    expect run_tool().exit_code == 0 and Peers.results()[0] == "H1 annulment 2"
  })
}

test "a desk is told what the server has lost, and can choose to begin again" {
  at_the_center(() => {
    _ = run_tool()
    front = Peers.files.get("current.json") else panic("there's no pointer")
    Peers.restore(Map())
    expect run_tool() == CommandResult {
      exit_code: 3,
      stderr: "publish-results: the server has gone back on edition 1, whose front page is "
        + "{json.parse(front).at("sha256").text()}: put it back, or move published.json out of "
        + "REPORTS to go on without it\n",
    }

    remove_file("reports/published.json")
    expect run_tool() == CommandResult { stdout: "Published edition 1, with 7 new pages.\n" }
  })
}

test "a damaged copy of the last edition isn't taken for a missing one" {
  at_the_center(() => {
    write_file("reports/published.json", each("", "\{\}"))
    run = run_tool()
    expect run.exit_code == 2 and run.stderr.contains("published.json is damaged")
    expect Peers.edition == 0
  })
}

test "a request has 30 seconds, and is tried four times" {
  at_the_center(() => {
    set_peer("results", :slow(29s))
    expect start_command("election.json sheets reports").wait_for_exit(10m) == 0

    set_peer("results", each(:slow(31s), :status(500), :status(429)))
    since = checkpoint()
    expect start_command("election.json sheets reports").wait_for_exit(10m) == 3
    expect since.outgoing_calls("GET").size == 4
  })
}

test "the token is never shown" {
  at_the_center(() => {
    set_peer("results", :status(401))
    run = run_tool()
    expect run.exit_code == 3 and run.stderr.contains("401")
    expect not run.stderr.contains("test-token")
  })
}

// ## Lost replies, late calls and rival runs

test "a switch whose reply is lost is confirmed from the pointer" {
  at_the_center(() => {
    Peers.switch_replies_to_drop = 1
    expect run_tool() == CommandResult { stdout: "Published edition 1, with 7 new pages.\n" }
  })
}

test "a switch that arrives after later editions does nothing" {
  at_the_center(() => {
    if each(true, false) { _ = run_tool() }

    Peers.is_delaying_switches = true
    write_file("sheets/h1-recount", sheet("H1", 2, 39, 31))
    run = run_tool()
    expect run.exit_code == 3 and run.stderr.contains("can't confirm the switch to edition")

    Peers.is_delaying_switches = false
    for revision in [3, 4] {
      write_file("sheets/h1-recount", sheet("H1", revision, 38, 32))
      expect run_tool().exit_code == 0
    }

    expect Set.of(Peers.deliver_delayed()) == Set.of([412])
    expect Peers.results() == ["H1 recount 4: 38-32"]
  })
}

test "two desks can publish at once, and neither loses the other's sheets" {
  at_the_center(() => {
    if each(true, false) { _ = run_tool() }

    write_file("desk0/h1", sheet("H1", 3, 38, 32))
    write_file("desk0/d1", sheet("D1", 1, 5, 60))
    write_file("desk1/h1", sheet("H1", 2, 39, 31))
    write_file("desk1/m1", sheet("M1", 1, 7, 8))
    runs = simulate(only: [], () => {
      tasks.map_index(2, desk => run_command("election.json desk{desk} reports{desk}"))
    })

    expect runs.all(run => run.exit_code == 0)
    expect Peers.results() == ["H1 recount 3: 38-32", "D1 tally 1: 5-60", "M1 tally 1: 7-8"]
  })
}

test "a run waits for the one that has its reports folder, and then reads the sheets" {
  at_the_center(() => {
    set_peer("results", :slow(20s))
    slow = start_command("election.json sheets reports")
    wait(1s)

    set_peer("results", :ok)
    since = checkpoint()
    waiting = start_command("election.json sheets reports")
    wait(5s)
    expect waiting.exit_code() is none and since.outgoing_calls("GET").is_empty()

    write_file("sheets/h1-recount", sheet("H1", 2, 39, 31))
    expect slow.wait_for_exit(1m) == 0 and waiting.wait_for_exit(1m) == 0
    expect Peers.log() == ["#1 in edition 2: H1 1 to 2"]
  })
}

test "a run keeps its turn until its reports are saved, even if the server has failed" {
  at_the_center(() => {
    _ = run_tool()
    (server, exit_code): (PeerResponse, Int) = each((:ok, 0), (:status(403), 3))
    set_peer("results", server)
    set_disk_fault(:slow(5s))
    write_file("sheets/h1-recount", sheet("H1", 2, 39, 31))
    since = checkpoint()
    slow = start_command("election.json sheets reports")
    wait_for(1m, () => not since.outgoing_calls("GET").is_empty())

    main_host().run_function(() => {
      _lock = io.lock("reports/", wait: 5m)
      wait(1s)  // This is less than one sync of a report takes.
      expect slow.exit_code() == exit_code
    })
  })
}

test "whatever fails, the next run publishes each correction once" {
  at_the_center(() => {
    _ = run_tool()
    write_file("sheets/h1-recount", sheet("H1", 2, 39, 31))
    run = simulate(() => run_tool())
    if run.exit_code == 0 { expect Peers.results() == ["H1 recount 2: 39-31"] }

    write_file("sheets/d1", sheet("D1", 1, 5, 60))
    expect run_tool().exit_code == 0
    expect Peers.results() == ["H1 recount 2: 39-31", "D1 tally 1: 5-60"]
    expect Peers.log() == ["#1 in edition 2: H1 1 to 2"]
    expect report_rows("corrections.csv").size == 1
  })
}

test "a flaky server's late work never undoes a later run" {
  at_the_center(() => {
    set_peer("results", :flaky(30))
    simulate(only: [], () => {
      for revision in 2..=4 {
        write_file("sheets/h1-recount", sheet("H1", revision, revision, 31))
        _ = run_tool()
      }
    })

    set_peer("results", :ok)
    expect run_tool().exit_code == 0
    wait(1m)
    expect Peers.results() == ["H1 recount 4: 4-31"]
  })
}

// ## Any night, against a model

type Place = h1 | h2 | d1 | m1
type FewRevisions = Int where 1 <= it <= 4
type Votes = Int where 0 <= it <= 70

// With 100 ballots issued and one spoiled, a count is valid if it has at most 99 other votes.
data Paper { place: Place, revision: FewRevisions, is_annulment: Bool, ash: Votes, birch: Votes }

type Event = arrives(Paper) | publish
type Night = List<Event> where it.size <= 16

fn Paper.station(self) -> Text { @place.name.upper_ascii() }
fn Paper.adds_up(self) -> Bool { @is_annulment or @ash + @birch < 100 }

fn Paper.contents(self) -> Text {
  if @is_annulment { return annulment(@station(), @revision) }
  sheet(@station(), @revision, @ash, @birch)
}

fn Paper.as_shown(self) -> Text {
  if @is_annulment { return "{@station()} annulment {@revision}" }
  "{@station()} {if @revision == 1 { "tally" } else { "recount" }} {@revision}: {@ash}-{@birch}"
}

fn Paper.is_held(self, papers: [Paper]) -> Bool {
  not @adds_up() or papers.any(other => {
    other.adds_up()
      and (other.place, other.revision) == (@place, @revision)
      and other.as_shown() != @as_shown()
  })
}

test "the public has each station's newest valid sheet, and the rest are listed" (night: Night) {
  at_the_center(() => {
    remove_file("sheets/h1")
    var papers = List<Paper>(), public = Map<Place, Paper>()
    for event in night + [Event.publish] {
      if event is :arrives(paper) {
        write_file("sheets/{papers.size.zero_pad(2)}", paper.contents())
        papers.push(paper)
        continue
      }

      var held = List<Text>()
      for at, paper in papers {
        if paper.is_held(papers) {
          held.push(at.zero_pad(2))
        } else if paper.revision > (public.get(paper.place)?.revision else 0) {
          public[paper.place] = paper
        }
      }

      expect run_tool().exit_code == if held.is_empty() { 0 } else { 1 }
      expect Peers.results() == Place.all.filter_map(place => public.get(place)?.as_shown())
      expect report_rows("held.csv").map(row => copy row.first_bytes(2)) == held
      expect report_rows("corrections.csv").size == Peers.log().size
    }
  })
}

// ## Any night on a server that forgets

type Desk = Int where 0 <= it <= 1
type Backup = Int where 0 <= it <= 11

type Turn = sends(Desk, Place, FewRevisions, is_annulment: Bool) | restored(Backup) | pointer_lost
type Turns = List<Turn> where it.size <= 12

fn play(turns: [Turn]) {
  at_the_center(() => {
    var seen = [View.blank(), View.blank()], backups: List<Map<Text, Text>> = [Map()]
    for turn in turns {
      match turn {
        :pointer_lost => Peers.lose_pointer()
        :restored(backup) => Peers.restore(backups[backup % backups.size])
        :sends(desk, place, revision, is_annulment) => {
          paper = Paper { place, revision, is_annulment, ash: 4, birch: 3 }
          write_file("desk{desk}/sheet", paper.contents())
          (files, logged) = (copy Peers.files, read_file("reports{desk}/corrections.csv"))
          is_intact = Peers.view().goes_on_from(seen[desk])

          run = run_command("election.json desk{desk} reports{desk}")
          if is_intact {
            expect run.exit_code is 0 | 1 and Peers.view().goes_on_from(seen[desk])
            seen[desk] = Peers.view()
            backups.push(Peers.files)

            // Whatever is held stays listed while the server is away.
            listed = read_file("reports{desk}/held.csv")
            set_peer("results", :status(403))
            expect run_command("election.json desk{desk} reports{desk}").exit_code == 3
            expect read_file("reports{desk}/held.csv") == listed
            set_peer("results", :ok)
          } else {
            expect run.exit_code == 3 and Peers.files == files
            expect read_file("reports{desk}/corrections.csv") == logged
          }
        }
      }
    }
  })
}

test "a desk publishes if and only if the public still has all that it has seen" (turns: Turns) {
  play(turns)
}

test "a higher edition number doesn't hide that another desk began again" {
  lost: List<Turn> = each(
    [:sends(0, :h1, 1, false)],                           // a result
    [:sends(0, :m1, 2, false)],                           // a recount's figures
    [:sends(0, :d1, 3, false)],                           // a revision
    [:sends(0, :m1, 1, false), :sends(0, :m1, 2, true)],  // a correction
  )
  again: List<Turn> = [:sends(1, :m1, 2, true), :sends(1, :d1, 1, false), :sends(1, :h2, 1, false)]
  play(lost + [Turn.pointer_lost] + again + [Turn.sends(0, :h2, 2, false)])
}
