// publish-results ELECTION SHEETS
//
// Publishes the valid sheets in the folder SHEETS. RESULTS_URL says where the results server is,
// and RESULTS_TOKEN is its token.
import cli
import client
import io
import system
import web
import ./election { Election }
import ./inbox
import ./publish { OtherElection, Outcome }
import ./site { Site, Trouble }

// Publishes polling station results to the server at RESULTS_URL, with the token RESULTS_TOKEN.
data Options {
  election: cli.File,  // the candidates and the polling stations
  sheets: cli.File,    // the tally sheets, recounts and annulments, one to a file
}

Options is cli.Cli { election as "ELECTION", sheets as "SHEETS" }

// The ways that a run can fail. Each one holds the message for the user.
type Failure = bad_input(Text) | server(Text)

fn read_election(file: Path) -> Election {
  contents = io.read(file) catch e { fail Failure.bad_input("{e}") }
  election.parse(contents) catch e { fail Failure.bad_input("the election file is wrong: {e}") }
}

fn connect() -> Site {
  Site(web.from_env(url: "RESULTS_URL", bearer: "RESULTS_TOKEN")) catch e {
    fail Failure.bad_input("{e}")
  }
}

fn send(server: Site, chosen: Election, arrived: inbox.Inbox) -> Outcome {
  newest = inbox.newest_by_station(arrived.valid)
  with Http = client.new_pool(quiet: true) {
    publish.publish(server, chosen.plan, newest) catch e {
      match e {
        Trouble(trouble) => fail Failure.server(trouble.message)
        OtherElection(public) =>
          fail Failure.bad_input("the election file isn't the one that's public as {public.name}")
      }
    }
  }
}

fn summary(outcome: Outcome) -> Text {
  if outcome.uploaded == 0 { return "Edition {outcome.edition} is up to date." }
  "Published edition {outcome.edition}, with {outcome.uploaded} new pages."
}

fn run(options: Options) -> u8 {
  server = connect()
  chosen = read_election(options.election.path())
  arrived = inbox.read_folder(chosen, options.sheets.path()) catch e {
    fail Failure.bad_input("{e}")
  }

  Console.print(summary(send(server, chosen, arrived)))
  if arrived.held.is_empty() { return 0 }

  Console.print("Held {arrived.held.size.with_noun("sheet", "sheets")} for inspection.")
  1
}

fn report(exit_code: u8, message: Str) -> u8 {
  io.report(exit_code, "publish-results: {system.unquoted_line(message)}")
}

fn main() -> u8 {
  options = cli.read<Options>("publish-results") catch e { return cli.report(e) }
  run(options) catch failure {
    match failure {
      :bad_input(message) => report(2, message)
      :server(message) => report(3, message)
    }
  }
}
