// publish-results ELECTION SHEETS REPORTS
//
// Publishes the valid sheets in the folder SHEETS, and saves held.csv and corrections.csv in the
// folder REPORTS, with a copy of the edition in published.json. RESULTS_URL says where the results
// server is, and RESULTS_TOKEN is its token.
import cli
import client
import io
import json
import system
import web
import ./election { Election }
import ./inbox
import ./public_edition { OtherElection, SetBack, Snapshot }
import ./publish { Outcome }
import ./reports
import ./site { Site, Trouble }

// So the claims of `publish` cover every switch that the program makes.
claim never uses Site.switch except [publish.publish]

// Publishes polling station results to the server at RESULTS_URL, with the token RESULTS_TOKEN.
data Options {
  election: cli.File,  // the candidates and the polling stations
  sheets: cli.File,    // the folder of tallies, recounts and annulments, one to a file
  reports: cli.File,   // the folder for held.csv and corrections.csv
}

Options is cli.Cli {
  election as "ELECTION", sheets as "SHEETS", reports as "REPORTS"
}

// The ways that a run can fail. Each one holds the message for the user.
type Failure = bad_input(Text) | server(Text) | no_reports(Text)

fn read_election(file: Path) -> Election {
  contents = io.read(file) catch e { fail Failure.bad_input("{e}") }
  election.parse(contents) catch e { fail Failure.bad_input("the election file is wrong: {e}") }
}

fn connect() -> Site {
  Site(web.from_env(url: "RESULTS_URL", bearer: "RESULTS_TOKEN")) catch e {
    fail Failure.bad_input("{e}")
  }
}

// Only a missing file means that this desk has seen no edition.
fn read_last_seen(file: Path) -> Snapshot? {
  contents = io.read(file) catch e {
    if e.reason is :missing { return none }
    fail Failure.bad_input("{e}")
  }

  json.decode<Snapshot>(contents) catch e { fail Failure.bad_input("{file} is damaged: {e}") }
}

fn send(server: Site, chosen: Election, arrived: inbox.Inbox, last_seen: Snapshot?) -> Outcome {
  newest = inbox.newest_by_station(arrived.valid)
  with Http = client.new_pool(quiet: true) {
    publish.publish(server, chosen.plan, newest, last_seen) catch e {
      match e {
        Trouble(trouble) => fail Failure.server(trouble.message)
        SetBack(lost) => fail Failure.server(
          "the server has gone back on edition {lost.front.edition}, whose front page is "
            + "{lost.front.sha256}: put it back, or move published.json out of REPORTS to go on "
            + "without it"
        )
        OtherElection(public) =>
          fail Failure.bad_input("the election file isn't the one that's public as {public.name}")
      }
    }
  }
}

fn summary(outcome: Outcome) -> Text {
  edition = outcome.public.front.edition
  if outcome.uploaded == 0 { return "Edition {edition} is up to date." }
  "Published edition {edition}, with {outcome.uploaded} new pages."
}

// Runs that share this folder take turns, so a slow one can't replace newer reports with its own.
fn lock_reports(folder: Path, sheets_folder: Path) -> io.Lock {
  is_among_sheets = io.is_within(folder, sheets_folder) catch e { fail Failure.bad_input("{e}") }
  if is_among_sheets { fail Failure.bad_input("REPORTS can't be inside SHEETS") }

  io.make_folders(folder) catch e { fail Failure.no_reports("{e}") }
  io.lock("{folder}/") catch e { fail Failure.no_reports("{e}") }
}

fn save_report(file: Path, text: Str) {
  io.save(file, text) catch e { fail Failure.no_reports("{e}") }
}

fn save_reports(folder: Path, held: [inbox.Held], public: Snapshot, last_seen: Snapshot?) {
  if last_seen?.front != public.front {
    save_report("{folder}/published.json", json.encode(public))
  }

  save_report("{folder}/held.csv", reports.held_list(held))
  save_report("{folder}/corrections.csv", reports.corrections_log(public.record.corrections))
}

fn run(options: Options) -> u8 {
  // A run whose input is refused has nothing to say about the sheets.
  claim if fails Failure(failure) and failure is :bad_input(_) { save_report never called }

  // Printing to a closed pipe ends the program, so the reports come first.
  claim before save_report(_, _) { Console.print never called }

  server = connect()
  chosen = read_election(options.election.path())
  folder = options.reports.path()
  _lock = lock_reports(folder, options.sheets.path())
  last_seen = read_last_seen("{folder}/published.json")
  arrived = inbox.read_folder(chosen, options.sheets.path()) catch e {
    fail Failure.bad_input("{e}")
  }

  outcome = send(server, chosen, arrived, last_seen) catch failure {
    // The inspectors needn't wait for the server to come back.
    if failure is :server(_) {
      held = if last_seen is some(known) { arrived.held_given(known.record) } else { arrived.held }
      save_report("{folder}/held.csv", reports.held_list(held)) catch e { _ = report(e) }
    }

    fail failure
  }

  held = arrived.held_given(outcome.public.record)
  save_reports(folder, held, outcome.public, last_seen) catch failure {
    Console.print(summary(outcome))
    fail failure
  }

  Console.print(summary(outcome))
  if held.is_empty() { return 0 }

  Console.print("Held {held.size.with_noun("sheet", "sheets")} for inspection: see held.csv.")
  1
}

fn report(failure: Failure) -> u8 {
  (exit_code, message): (u8, Text) = match failure {
    :bad_input(why) => (2, why)
    :server(why) => (3, why)
    :no_reports(why) => (4, "can't save the reports: {why}")
  }

  io.report(exit_code, "publish-results: {system.unquoted_line(message)}")
}

fn main() -> u8 {
  options = cli.read<Options>("publish-results") catch e { return cli.report(e) }
  run(options) catch failure { report(failure) }
}
