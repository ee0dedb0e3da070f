import ./samples { annulment, returns_of, sheet }
import ./ledger { Ledger }

fn lines_of(report: Str) -> List<Text> { csv.rows(report, ',').map(row => row.join(" | ")) }

test "held sheets are listed by file, with what's wrong" {
  held = [
    Held { file: "m1, late", problem: :unsigned },
    Held { file: "h2", problem: :more_votes_than_ballots(104, 100) },
  ]
  expect lines_of(held_list(held)) == [
    "file | problem",
    "h2 | it has 104 votes but only 100 ballots were issued",
    "m1, late | it isn't signed off",
  ]
}

test "a sheet can't put a formula in the list" {
  held = [Held { file: "=1+1", problem: :unknown_candidate("@SUM(A1)") }]
  expect lines_of(held_list(held))[1] == "'=1+1 | '@SUM(A1) isn't a candidate"
}

test "each correction shows the figures before and after" {
  var record = Ledger.empty()
  for at, contents in [sheet("H1", 1, 40, 30), sheet("H1", 2, 39, 31), annulment("H1", 3)] {
    for station, offered in returns_of([contents]) { record.enter(station, offered, at + 1) }
  }

  tally = "revision 1, tally: Ash 40, Birch 30, spoiled 1, issued 100"
  recount = "revision 2, recount: Ash 39, Birch 31, spoiled 1, issued 100"
  expect lines_of(corrections_log(record.corrections)) == [
    "number | edition | station | was | now | reason",
    "1 | 2 | H1 | {tally} | {recount} | ",
    "2 | 3 | H1 | {recount} | revision 3, annulment | broken seal",
  ]
}
