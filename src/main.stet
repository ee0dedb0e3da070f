// publish-results ELECTION
import cli
import io
import system
import ./election { Election }

// Publishes the results of an election.
data Options {
  election: cli.File,  // the candidates and the polling stations
}

Options is cli.Cli { election as "ELECTION" }

// The ways that a run can fail. Each one holds the message for the user.
type Failure = bad_input(Text)

fn read_election(file: Path) -> Election {
  contents = io.read(file) catch e { fail Failure.bad_input("{e}") }
  election.parse(contents) catch e { fail Failure.bad_input("the election file is wrong: {e}") }
}

fn run(options: Options) -> u8 {
  _ = read_election(options.election.path())
  0
}

fn report(exit_code: u8, message: Str) -> u8 {
  io.report(exit_code, "publish-results: {system.unquoted_line(message)}")
}

fn main() -> u8 {
  options = cli.read<Options>("publish-results") catch e { return cli.report(e) }
  run(options) catch failure {
    match failure {
      :bad_input(message) => report(2, message)
    }
  }
}
