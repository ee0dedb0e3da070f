{"kind": "tally", "station": "D1", "revision": 1, "signed_by": "M. Oake",
 "ballots_issued": 350, "ballots_cast": 350, "spoiled": 2, "votes": {"Ash": 147, "Birch": 201}}
