// Reads one sheet, and checks its sign-off and its arithmetic.
import json { Json }
import ./election { Election }

pub type Revision = Int where it >= 1

// A sheet as it arrives. Nothing in it has been checked.
type Sheet = tally(CountSheet) | recount(CountSheet) | annulment(AnnulmentSheet)

data CountSheet {
  station: Text,
  revision: Revision,
  signed_by: Text = "",
  reason: Text? = none,
  ballots_issued: u32,
  ballots_cast: u32,
  spoiled: u32,
  votes: Map<Text, u32>,
}

data AnnulmentSheet { station: Text, revision: Revision, signed_by: Text = "", reason: Text }

Sheet is Json { tag = :member("kind") }

// A station's figures. The claim is also tested whenever one is read back from the server.
pub type Count {
  pub readonly ballots_issued: u32,
  pub readonly spoiled: u32,
  pub readonly votes: Map<Text, u32>,
}
  claim @votes.values().sum() + @spoiled <= @ballots_issued

pub type Kind = tally | recount | annulment

// What the public is told of a sheet that passed its checks. An annulment has no count.
pub data Return { revision: Revision, kind: Kind, reason: Text? = none, count: Count? = none }

pub Count is Json
pub Return is Json

pub data Checked { station: Text, value: Return }

// Why a sheet is held for inspection.
pub type Problem =
  | unreadable(Text)
  | unsigned
  | unknown_station(Text)
  | unknown_candidate(Text)
  | missing_candidate(Text)
  | more_votes_than_ballots(votes: Int, ballots_issued: Int)
  | wrong_total(votes: Int, ballots_cast: Int)
  | disputed(station: Text, revision: Int)
  | already_public(station: Text, revision: Int)

pub Problem is Shown {
  fn text(self) -> Text {
    match self {
      :unreadable(why) => "it can't be read: {why}"
      :unsigned => "it isn't signed off"
      :unknown_station(id) => "there is no station {id}"
      :unknown_candidate(name) => "{name} isn't a candidate"
      :missing_candidate(name) => "it has no figure for {name}"
      :more_votes_than_ballots(votes, issued) =>
        "it has {votes} votes but only {issued} ballots were issued"
      :wrong_total(votes, cast) => "its votes add up to {votes} but it says that {cast} were cast"
      :disputed(station, revision) =>
        "another sheet gives a different revision {revision} of {station}"
      :already_public(station, revision) =>
        "a different revision {revision} of {station} is already public"
    }
  }
}

// ## What it means for a sheet to pass

spec fn is_signed_off(election: Election, station: Str, signed_by: Str) -> Bool {
  election.has_station(station) and not signed_by.is_blank()
}

spec fn has_just_the_candidates(election: Election, votes: Map<Text, u32>) -> Bool {
  (every name in election.plan.candidates { votes.has(name) }) and every name, _ in votes {
    any candidate in election.plan.candidates { candidate == name }
  }
}

spec fn is_valid(election: Election, sheet: Sheet) -> Bool {
  match sheet {
    :tally(figures) | :recount(figures) => is_signed_off(
      election, figures.station, figures.signed_by,
    )
      and has_just_the_candidates(election, figures.votes)
      and figures.votes.values().sum() + figures.spoiled
        == figures.ballots_cast
        <= figures.ballots_issued
    :annulment(order) => is_signed_off(election, order.station, order.signed_by)
  }
}

// The public is told all that the sheet says, apart from who signed it and the ballots cast.
spec fn says_the_same(checked: Checked, sheet: Sheet) -> Bool {
  told = checked.value
  match sheet {
    :tally(figures) | :recount(figures) => checked.station == figures.station
      and told.kind == (if sheet is :tally(_) { Kind.tally } else { Kind.recount })
      and told.revision == figures.revision
      and told.reason == figures.reason
      and told.count is some(count)
      and count.ballots_issued == figures.ballots_issued
      and count.spoiled == figures.spoiled
      and count.votes == figures.votes
    :annulment(order) => checked.station == order.station
      and told.kind is :annulment
      and told.revision == order.revision
      and told.reason == some(order.reason)
      and told.count is none
  }
}

// ## The checks

fn check_sign_off(election: Election, station: Str, signed_by: Str) {
  if not election.has_station(station) { fail Problem.unknown_station(station) }
  if signed_by.is_blank() { fail Problem.unsigned }
}

fn check_candidates(election: Election, votes: Map<Text, u32>) {
  claim succeeds == has_just_the_candidates(election, votes)

  candidates = election.plan.candidates
  for name, _ in votes {
    if not candidates.any(candidate => candidate == name) { fail Problem.unknown_candidate(name) }
  }

  for name in candidates {
    if not votes.has(name) { fail Problem.missing_candidate(name) }
  }
}

// A spoiled ballot counts as a vote here, since it used up a ballot too.
fn check_arithmetic(sheet: CountSheet) -> Count {
  claim succeeds
    == (sheet.votes.values().sum() + sheet.spoiled == sheet.ballots_cast <= sheet.ballots_issued)
  claim if succeeds {
    result.votes == sheet.votes
      and result.spoiled == sheet.spoiled
      and result.ballots_issued == sheet.ballots_issued
  }

  votes = sheet.votes.values().sum(each_count => Int(each_count)) + sheet.spoiled
  if votes > sheet.ballots_issued {
    fail Problem.more_votes_than_ballots(votes, sheet.ballots_issued)
  }

  if votes != sheet.ballots_cast { fail Problem.wrong_total(votes, sheet.ballots_cast) }

  Count { ballots_issued: sheet.ballots_issued, spoiled: sheet.spoiled, votes: sheet.votes }
}

fn check_count(election: Election, sheet: CountSheet, kind: Kind) -> Checked {
  check_sign_off(election, sheet.station, sheet.signed_by)
  check_candidates(election, sheet.votes)
  count = check_arithmetic(sheet)
  value = Return { revision: sheet.revision, kind, reason: sheet.reason, count }
  Checked { station: sheet.station, value }
}

fn check_annulment(election: Election, sheet: AnnulmentSheet) -> Checked {
  check_sign_off(election, sheet.station, sheet.signed_by)
  value = Return { revision: sheet.revision, kind: :annulment, reason: sheet.reason }
  Checked { station: sheet.station, value }
}

// Fails with the first Problem that the sheet has.
pub fn check_sheet(election: Election, contents: [u8]) -> Checked {
  claim if json.decode_strict<Sheet>(contents) returns written {
    succeeds == is_valid(election, written) and if succeeds { says_the_same(result, written) }
  }

  claim if succeeds { json.decode_strict<Sheet>(contents) returns _ }

  sheet = json.decode_strict<Sheet>(contents) catch e { fail Problem.unreadable("{e}") }
  match sheet {
    :tally(figures) => check_count(election, figures, :tally)
    :recount(figures) => check_count(election, figures, :recount)
    :annulment(order) => check_annulment(election, order)
  }
}
