// A small election, for the tests to share.
import ./election { Election }

// Coast has the districts Harbor (H1, H2) and Dunes (D1). Uplands has Moor (M1).
pub const election_json: Str = embed "../demo/election.json"

pub fn veldmark() -> Election { election.parse(election_json) }
