fn recount(revision: Int) -> Return { Return { revision, kind: :recount } }

fn Ledger.log(self) -> List<Text> {
  @corrections.map(
    c => "#{c.number} in {c.edition}: {c.station} {c.was.revision} to {c.now.revision}"
  )
}

test "a first return isn't a correction, whatever its revision" {
  var ledger = Ledger.empty()
  ledger.enter("H1", recount(3), 1)
  expect ledger.returns.get("H1") == recount(3) and ledger.corrections.is_empty()
}

test "corrections are numbered across stations and editions" {
  var ledger = Ledger.empty()
  for station in ["H1", "M1"] { ledger.enter(station, recount(1), 1) }
  ledger.enter("M1", recount(2), 2)
  ledger.enter("H1", recount(5), 2)
  ledger.enter("M1", recount(3), 3)
  expect ledger.log() == ["#1 in 2: M1 1 to 2", "#2 in 2: H1 1 to 5", "#3 in 3: M1 2 to 3"]
}

test "a late or repeated return changes nothing" {
  var ledger = Ledger.empty()
  ledger.enter("H1", recount(2), 1)
  ledger.enter("H1", Return { revision: each(1, 2), kind: :annulment }, 2)
  expect ledger.returns.get("H1") == recount(2) and ledger.corrections.is_empty()
}

test "only a different return under the public revision is a contradiction" {
  var ledger = Ledger.empty()
  ledger.enter("H1", recount(2), 1)
  expect ledger.contradicts("H1", Return { revision: 2, kind: :annulment })
  expect not ledger.contradicts("H1", recount(each(1, 2, 3)))
  expect not ledger.contradicts("M1", Return { revision: 2, kind: :annulment })
}

test "a log with a gap isn't restored" {
  first = Correction { number: 1, edition: 2, station: "H1", was: recount(1), now: recount(2) }
  expect Ledger.restore(Map(), [first, Correction { ..first, number: 2 }]) is not none
  expect Ledger.restore(Map(), [first, Correction { ..first, number: each(1, 3) }]) is none
}
