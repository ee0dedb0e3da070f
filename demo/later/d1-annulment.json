{"kind": "annulment", "station": "D1", "revision": 2, "signed_by": "J. Marsh",
 "reason": "the seal on the box was broken"}
