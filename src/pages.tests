import ./samples { returns_of, sheet, veldmark }

// Enters the sheets, and lays out the edition that follows one with these pages.
fn next_edition(edit record: Ledger, number: Int, public: [Page], valid: [Text]) -> Edition {
  record.enter_all(returns_of(valid), number)
  lay_out(veldmark().plan, record, number, public.map(page => page.link))
}

fn Edition.names(self) -> List<Text> {
  @new_pages.map(page => json.parse(page.text).at("name").opt_text() else "corrections")
}

const front = "Presidency of Veldmark"

test "the first edition has every page" {
  var record = Ledger.empty()
  first = next_edition(edit record, 1, [], [])
  expect first.names() == ["Harbor", "Dunes", "Coast", "Moor", "Uplands", "corrections", front]
  expect first.front == first.new_pages[6].link
}

test "a later edition has only the pages that changed, and links to the others" {
  var record = Ledger.empty()
  first = next_edition(edit record, 1, [], [])
  second = next_edition(edit record, 2, first.new_pages, [sheet("D1", 1, 5, 7)])
  expect second.names() == ["Dunes", "Coast", front]

  coast = json.decode<RegionPage>(second.new_pages[1].text)
  expect coast.districts.map(row => row.page) == [first.new_pages[0].link, second.new_pages[0].link]
  expect coast.districts.map(row => row.page.edition) == [1, 2]
}

test "a correction changes the log's page too" {
  var record = Ledger.empty()
  first = next_edition(edit record, 1, [], [sheet("M1", 1, 5, 7)])
  second = next_edition(edit record, 2, first.new_pages, [sheet("M1", 2, 5, 7)])
  expect second.names() == ["Moor", "Uplands", "corrections", front]
}

test "with no news there are no pages" {
  var record = Ledger.empty()
  first = next_edition(edit record, 1, [], [sheet("M1", 1, 5, 7)])
  again = next_edition(edit record, 2, first.new_pages, [sheet("M1", 1, 5, 7)])
  expect again.new_pages.is_empty() and again.front == first.front
}
