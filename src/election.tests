import ./samples { election_json, veldmark }

test "an election knows its stations" {
  expect listed_ids(veldmark().plan) == ["H1", "H2", "D1", "M1"]
  expect veldmark().has_station("D1")
  expect not veldmark().has_station(each("", "d1", "Dunes"))
}

test "a station can't be listed twice, in one district, one region or two" {
  twice = election_json.replace(each("H2", "D1", "M1"), "H1")
  expect parse(twice) fails Mistake.repeated_station("H1")
}

test "there have to be candidates, each listed once" {
  expect parse(election_json.replace("Birch", "Ash")) fails Mistake.repeated_candidate("Ash")
  expect parse(election_json.replace(`"Ash", "Birch"`, "")) fails Mistake.no_candidates
}

test "a blank id or a misspelled field is refused" {
  expect parse(election_json.replace("H1", " ")) fails json.Error { .. }
  expect parse(election_json.replace("stations", "station")) fails json.Error { .. }
}
