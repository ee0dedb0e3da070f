import ./samples { annulment, sheet, veldmark, with_reason }

fn verdict(contents: [u8]) -> Text {
  checked = check_sheet(veldmark(), contents) catch problem { return "{problem}" }
  "{checked.station} {json.encode(checked.value)}"
}

test "a tally, a recount and an annulment are read, and the signer's name is left out" {
  count = `"count":{"ballots_issued":100,"spoiled":1,"votes":{"Ash":40,"Birch":30}}`
  expect verdict(sheet("H1", 1, 40, 30)) == `H1 {"revision":1,"kind":"tally",` + count + "\}"
  expect verdict(sheet("H1", 2, 40, 30)) == `H1 {"revision":2,"kind":"recount",` + count + "\}"
  expect verdict(annulment("M1", 3))
    == `M1 {"revision":3,"kind":"annulment","reason":"broken seal"}`
}

test "a count's reason is kept" {
  (revision, kind) = each((1, "tally"), (2, "recount"))
  expect verdict(with_reason(sheet("H1", revision, 40, 30), "a bundle was missed")).starts_with(
    "H1 \{\"revision\":{revision},\"kind\":\"{kind}\",\"reason\":\"a bundle was missed\","
  )
}

test "every ballot may be used, but no more" {
  expect verdict(sheet("H1", 1, 50, 49)).starts_with("H1 ")
  expect verdict(sheet("H1", 1, 50, 50)) == "it has 101 votes but only 100 ballots were issued"
}

test "the stated total can't hide an excess of votes" {
  expect verdict(sheet("H1", 1, 90, 30).replace("121", "100"))
    == "it has 121 votes but only 100 ballots were issued"
}

test "figures that would wrap around to the stated total are held" {
  expect verdict(sheet("H1", 1, 4294967295, 5).replace("4294967301", "5"))
    == "it has 4294967301 votes but only 100 ballots were issued"
}

test "the figures have to add up to the stated total" {
  cast = each(70, 72)
  expect verdict(sheet("H1", 1, 40, 30).replace("71", "{cast}"))
    == "its votes add up to 71 but it says that {cast} were cast"
}

test "every kind of sheet needs a sign-off and a known station" {
  good = each(sheet("H1", 1, 40, 30), sheet("H1", 2, 40, 30), annulment("H1", 2))
  expect verdict(good.replace("R. Vale", " ")) == "it isn't signed off"
  expect verdict(good.replace(`"signed_by": "R. Vale",`, "")) == "it isn't signed off"
  expect verdict(good.replace("H1", "H9")) == "there is no station H9"
}

test "a sheet has a figure for each candidate, and for nobody else" {
  expect verdict(sheet("H1", 1, 40, 30).replace("Birch", "Cedar")) == "Cedar isn't a candidate"
  expect verdict(sheet("H1", 1, 40, 0).replace(`, "Birch": 0`, "")) == "it has no figure for Birch"
}

test "a sheet that's malformed or ambiguous is unreadable" {
  good = sheet("H1", 1, 40, 30)
  bad = each(
    "",
    good.first_bytes(60),
    sheet("H1", 0, 40, 30),
    sheet("H1", 1, -1, 30),
    sheet("H1", 1, 1 << 32, 30),
    good.replace("40", "40.5"),
    good.replace("tally", "estimate"),
    good.replace(`"spoiled": 1`, `"spoiled": 1, "blank": 3`),
    good.replace("tally", "annulment"),
    good.replace(`"Ash": 40`, `"Ash": 9, "Ash": 40`),
    good.replace(`"spoiled": 1`, `"spoiled": 9, "spoiled": 1`),
  )
  expect verdict(bad).starts_with("it can't be read: ")
}

test "a damaged sheet never crashes the check" (position: u16, new_byte: u8?) {
  var contents = sheet("H1", 1, 40, 30).into_bytes()
  index = Int(position) % contents.size
  if new_byte is some(byte) { contents[index] = byte } else { contents.truncate(index) }
  _ = verdict(contents)
}
