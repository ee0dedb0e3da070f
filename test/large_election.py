#!/usr/bin/env python3
"""Publishes a nation of 100,000 stations through the built program, and then corrects it."""
import json
import os
import random
import subprocess
import sys
import time
from collections import Counter
from pathlib import Path

sys.path.insert(0, str(Path(__file__).resolve().parent.parent / "demo"))
import server

REGIONS, DISTRICTS_EACH, STATIONS_EACH = 25, 40, 100
CANDIDATES = ["Ash", "Birch", "Cedar", "Elm", "Hazel", "Oak", "Rowan", "Yew"]
rng = random.Random(1)
latest = {}


def district(name):
    stations = [{"id": f"{name}-{n}", "name": f"Hall {n}"} for n in range(STATIONS_EACH)]
    return {"name": name, "stations": stations}


def region(name):
    return {"name": name, "districts": [district(f"{name}-{n}") for n in range(DISTRICTS_EACH)]}


def send_sheet(station, revision):
    votes = latest[station] = {name: rng.randrange(500) for name in CANDIDATES}
    sheet = {
        "kind": "tally" if revision == 1 else "recount",
        "station": station,
        "revision": revision,
        "signed_by": "R. Vale",
        "ballots_issued": 4000,
        "ballots_cast": sum(votes.values()),
        "spoiled": 0,
        "votes": votes,
    }
    Path(f"sheets/{station}").write_text(json.dumps(sheet))


def publish():
    command = [os.environ["PROGRAM"], "election.json", "sheets", "reports"]
    settings = {"RESULTS_URL": os.environ["URL"], "RESULTS_TOKEN": server.TOKEN}
    began = time.monotonic()
    output = subprocess.check_output(command, env=settings, text=True, timeout=300)
    print(f"{time.monotonic() - began:.1f} s: {output}", end="")
    return output


def page(link):
    return json.loads(server.Store.files[f"/editions/{link['edition']}/{link['sha256']}.json"])


def parts(place):
    return place.get("regions", []) + place.get("districts", [])


def audit(shown, planned):
    """Checks a page against the election file and the sheets, and returns its totals."""
    assert shown["name"] == planned["name"]
    votes = Counter()
    for station, listed in zip(shown.get("stations", []), planned.get("stations", []), strict=True):
        assert (station["id"], station["name"]) == (listed["id"], listed["name"])
        assert station["latest"]["count"]["votes"] == latest[station["id"]]
        votes.update(latest[station["id"]])
    for row, part in zip(parts(shown), parts(planned), strict=True):
        beneath = audit(page(row["page"]), part)
        assert row["name"] == part["name"] and row["totals"]["votes"] == beneath
        votes.update(beneath)
    assert shown["totals"]["votes"] == dict(votes)
    return dict(votes)


def audit_front_page():
    front = page(json.loads(server.Store.files["/current.json"]))
    sent = sum(sum(votes.values()) for votes in latest.values())
    assert sum(audit(front, plan).values()) == sent
    return front


regions = [region(f"R{n}") for n in range(REGIONS)]
plan = {"name": "A large election", "candidates": CANDIDATES, "regions": regions}
Path("election.json").write_text(json.dumps(plan))
stations = [s["id"] for r in regions for d in r["districts"] for s in d["stations"]]
os.mkdir("sheets")
server.start(int(os.environ["PORT"]))

for station in stations:
    send_sheet(station, 1)
assert publish() == "Published edition 1, with 1027 new pages.\n"
audit_front_page()

# A recount of everything makes the log larger than the HTTP client's usual limit on a body.
for station in stations:
    send_sheet(station, 2)
assert publish() == "Published edition 2, with 1027 new pages.\n"

send_sheet(stations[-1], 3)
assert publish() == "Published edition 3, with 4 new pages.\n"
log = page(audit_front_page()["corrections"])["corrections"]
assert [entry["number"] for entry in log] == list(range(1, len(stations) + 2))
