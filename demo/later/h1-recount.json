{"kind": "recount", "station": "H1", "revision": 2, "signed_by": "R. Vale",
 "reason": "a bundle was in the wrong pile",
 "ballots_issued": 800, "ballots_cast": 795, "spoiled": 5, "votes": {"Ash": 385, "Birch": 405}}
