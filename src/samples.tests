// A small election, for the tests to share.
import ./election { Election }
import ./sheets { Return }

// Coast has the districts Harbor (H1, H2) and Dunes (D1). Uplands has Moor (M1).
pub const election_json: Str = embed "../demo/election.json"

pub fn veldmark() -> Election { election.parse(election_json) }

// A sheet that adds up, with 100 ballots issued and one spoiled. It's a tally at revision 1, and a
// recount after that.
pub fn sheet(station: Str, revision: Int, ash: Int, birch: Int) -> Text {
  kind = if revision == 1 { "tally" } else { "recount" }
  """
    \{"kind": "{kind}", "station": "{station}", "revision": {revision}, "signed_by": "R. Vale",
     "ballots_issued": 100, "ballots_cast": {ash + birch + 1}, "spoiled": 1,
     "votes": \{"Ash": {ash}, "Birch": {birch}\}\}
    """
}

pub fn with_reason(count_sheet: Str, reason: Str) -> Text {
  count_sheet.replace(`"signed_by"`, "\"reason\": \"{reason}\", \"signed_by\"")
}

pub fn annulment(station: Str, revision: Int) -> Text {
  """
    \{"kind": "annulment", "station": "{station}", "revision": {revision}, "signed_by": "R. Vale",
     "reason": "broken seal"\}
    """
}

// The return on each of these valid sheets, by its station.
pub fn returns_of(valid: [Text]) -> Map<Text, Return> {
  checked = valid.map(contents => sheets.check_sheet(veldmark(), contents))
  Map.of(checked, one => (one.station, one.value))
}
