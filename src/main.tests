// These tests run the real main on a simulated machine.
import server/scenarios { CommandResult, run_command, write_file }
import ./samples { election_json }

with scenarios

fn at_the_center(story: fn()) {
  scenarios.run(main, autostart: false, files: [("election.json", election_json)], story)
}

test "an election file that's missing or wrong is refused" {
  at_the_center(() => {
    expect run_command("election.json") == CommandResult {}
    expect run_command("absent.json") == CommandResult {
      exit_code: 2,
      stderr: "publish-results: \"absent.json\": no such file or folder\n",
    }

    write_file("election.json", election_json.replace("M1", "H1"))
    expect run_command("election.json") == CommandResult {
      exit_code: 2,
      stderr: "publish-results: the election file is wrong: the station H1 is listed twice\n",
    }
  })
}
