import ./samples { annulment, returns_of, sheet, veldmark }

fn votes(ash: Int, birch: Int) -> Map<Text, Int> { Map.of_pairs([("Ash", ash), ("Birch", birch)]) }

test "before any sheet has come, every figure is written, as zero" {
  expect json.encode(add_up(veldmark().plan, Map()).totals)
    == `{"stations":4,"counted":0,"annulled":0,"ballots_issued":0,"spoiled":0,"votes":{"Ash":0,"Birch":0}}`
}

test "counts add up through each level, and an annulled station adds no votes" {
  returns = returns_of([
    sheet("H1", 1, 40, 30),
    annulment("H2", 2),
    sheet("D1", 1, 5, 7),
    sheet("M1", 2, 1, 90),
  ])
  nation = add_up(veldmark().plan, returns)
  expect nation.regions[0].districts[0].totals == Totals {
    stations: 2,
    counted: 1,
    annulled: 1,
    ballots_issued: 100,
    spoiled: 1,
    votes: votes(40, 30),
  }

  expect nation.regions[0].totals == Totals {
    stations: 3,
    counted: 2,
    annulled: 1,
    ballots_issued: 200,
    spoiled: 2,
    votes: votes(45, 37),
  }

  expect nation.totals == Totals {
    stations: 4,
    counted: 3,
    annulled: 1,
    ballots_issued: 300,
    spoiled: 3,
    votes: votes(46, 127),
  }
}

test "a total can be larger than any sheet's figure" {
  largest = ["H1", "H2", "M1"].map(id => sheet(id, 1, 4294967294, 0).replace("100", "4294967295"))
  expect add_up(veldmark().plan, returns_of(largest)).totals.votes == votes(12884901882, 0)
}
