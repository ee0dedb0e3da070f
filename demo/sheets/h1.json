{"kind": "tally", "station": "H1", "revision": 1, "signed_by": "R. Vale",
 "ballots_issued": 800, "ballots_cast": 795, "spoiled": 5, "votes": {"Ash": 410, "Birch": 380}}
