{"kind": "tally", "station": "M1", "revision": 1, "signed_by": "T. Fenn",
 "ballots_issued": 200, "ballots_cast": 261, "spoiled": 1, "votes": {"Ash": 90, "Birch": 170}}
