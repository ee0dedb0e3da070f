// The two lists that the results center reads, as CSV for a spreadsheet.
import csv
import ./inbox { Held }
import ./ledger { Correction }
import ./sheets { Return }

// Sheets come from outside, so this uses the writer that keeps a cell from being run as a formula.
fn table_of(heading: [Text], rows: [List<Text>]) -> Text {
  var writer = csv.Writer.for_people(',')
  writer.write_row(heading)
  for row in rows { writer.write_row(row) }
  "\u{feff}{writer.take_text()}"  // The mark tells a spreadsheet that this is UTF-8.
}

pub fn held_list(held: [Held]) -> Text {
  rows = held.sorted_by(sheet => sheet.file[..]).map(sheet => {
    cells: List<Text> = [sheet.file, "{sheet.problem}"]
    cells
  })

  table_of(["file", "problem"], rows)
}

fn describe(result: Return) -> Text {
  heading = "revision {result.revision}, {result.kind}"
  count = result.count else return heading
  votes = count.votes.map((candidate, number) => "{candidate} {number}").join(", ")
  "{heading}: {votes}, spoiled {count.spoiled}, issued {count.ballots_issued}"
}

fn correction_row(entry: Correction) -> List<Text> {
  [
    "{entry.number}",
    "{entry.edition}",
    entry.station,
    describe(entry.was),
    describe(entry.now),
    entry.now.reason else "",
  ]
}

pub fn corrections_log(corrections: [Correction]) -> Text {
  table_of(
    ["number", "edition", "station", "was", "now", "reason"],
    corrections.map(correction_row),
  )
}
