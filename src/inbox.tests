import system { FakeDisk }
import ./samples { annulment, sheet, veldmark }

fn inbox_of(files: [(Str, Text)]) -> Inbox {
  var disk = FakeDisk.new()
  for (name, contents) in files { disk.files["sheets/{name}"] = copy contents.bytes }
  with Fs, Disk, FileInfo, FileControl = take disk { read_folder(veldmark(), "sheets") }
}

fn Inbox.chosen(self) -> List<Text> {
  newest_by_station(@valid).map((station, newest) => "{station} {newest.kind} {newest.revision}")
}

fn Inbox.reasons(self) -> List<Text> { @held.map(held => "{held.file}: {held.problem}") }

test "the highest revision wins, whatever the order of the files" {
  (a, b, c) = each(("a", "b", "c"), ("c", "b", "a"), ("b", "a", "c"), ("b", "c", "a"))
  inbox = inbox_of([(a, sheet("H1", 1, 4, 3)), (b, annulment("H1", 2)), (c, sheet("H1", 10, 5, 3))])
  expect inbox.chosen() == ["H1 recount 10"] and inbox.held.is_empty()
}

test "a recount that's held leaves the tally standing" {
  inbox = inbox_of([("a", sheet("H1", 1, 4, 3)), ("b", sheet("H1", 2, 400, 3))])
  expect inbox.chosen() == ["H1 tally 1"]
  expect inbox.reasons() == ["b: it has 404 votes but only 100 ballots were issued"]
}

test "a held sheet can be sent again, mended, under the same revision" {
  inbox = inbox_of([("a", sheet("H1", 1, 400, 3)), ("b", sheet("H1", 1, 4, 3))])
  expect inbox.chosen() == ["H1 tally 1"] and inbox.held.size == 1
}

test "copies of a sheet agree, even with the candidates in another order" {
  original = sheet("H1", 1, 4, 3)
  reordered = original.replace(`"Ash": 4, "Birch": 3`, `"Birch": 3, "Ash": 4`)
  inbox = inbox_of([("a", original), ("b", original), ("c", reordered)])
  expect inbox.chosen() == ["H1 tally 1"] and inbox.held.is_empty()
}

test "sheets that disagree about a revision are both held" {
  inbox = inbox_of([
    ("a", sheet("H1", 1, 4, 3)),
    ("b", sheet("H1", 2, 5, 3)),
    ("c", each(sheet("H1", 2, 3, 5), annulment("H1", 2))),
  ])
  expect inbox.chosen() == ["H1 tally 1"]
  expect inbox.reasons() == [
    "b: another sheet gives a different revision 2 of H1",
    "c: another sheet gives a different revision 2 of H1",
  ]
}

test "a file of more than 10 MB is held for its size, whatever is in it" {
  good = sheet("H1", 1, 4, 3)
  padded = good + " ".repeat(10_000_000 - good.size)
  inbox = inbox_of([("a", padded), ("b", padded + " ")])
  expect inbox.chosen() == ["H1 tally 1"]
  expect inbox.reasons() == ["b: it can't be read: sheets/b: it's too large"]
}

test "a hidden file is skipped, and anything else that isn't a sheet is held" {
  inbox = inbox_of([(".part", "\{"), ("folder/a", ""), ("z", sheet("M1", 1, 4, 3))])
  expect inbox.chosen() == ["M1 tally 1"]
  expect inbox.reasons() == ["folder: it can't be read: sheets/folder: it's a folder"]
}
