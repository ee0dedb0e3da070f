#!/usr/bin/env python3
"""Runs the README's demo through the built program, over real HTTP."""
import csv
import json
import os
import shutil
import signal
import subprocess
import sys
from pathlib import Path

DEMO = Path(__file__).resolve().parent.parent / "demo"
sys.path.insert(0, str(DEMO))
import server


def publish(sheets, token=server.TOKEN, output=None):
    command = [os.environ["PROGRAM"], DEMO / "election.json", sheets, "reports"]
    settings = {"RESULTS_URL": os.environ["URL"], "RESULTS_TOKEN": token}
    return subprocess.run(command, env=settings, stdout=output, timeout=60).returncode


def national_votes():
    link = json.loads(server.Store.files["/current.json"])
    front = server.Store.files[f"/editions/{link['edition']}/{link['sha256']}.json"]
    return json.loads(front)["totals"]["votes"]


def report(name):
    with open(f"reports/{name}", encoding="utf-8-sig", newline="") as file:
        return list(csv.DictReader(file))


server.start(int(os.environ["PORT"]))
assert publish(DEMO / "sheets", token="wrong") == 3 and not server.Store.files

assert publish(DEMO / "sheets") == 1
assert national_votes() == {"Ash": 557, "Birch": 581}
assert report("held.csv") == [
    {"file": "m1.json", "problem": "it has 261 votes but only 200 ballots were issued"}
]

assert publish(DEMO / "later") == 0
assert national_votes() == {"Ash": 385, "Birch": 405}
assert [(row["number"], row["station"]) for row in report("corrections.csv")] == [
    ("1", "D1"),
    ("2", "H1"),
]

# The old sheets can't undo the corrections, a pipe that nobody writes to can't stall the run, and
# a link can't bring in a sheet from outside the folder.
shutil.copytree(DEMO / "sheets", "sheets")
os.mkfifo("sheets/pipe")
os.symlink(DEMO / "later" / "h1-recount.json", "sheets/link")
assert publish("sheets") == 1
assert national_votes() == {"Ash": 385, "Birch": 405}
assert [row["file"] for row in report("held.csv")] == ["link", "m1.json", "pipe"]

# The reports are saved even if whatever was reading the output has gone.
shutil.rmtree("reports")
reading_end, writing_end = os.pipe()
os.close(reading_end)
assert publish(DEMO / "sheets", output=writing_end) == -signal.SIGPIPE
assert len(report("held.csv")) == 1 and len(report("corrections.csv")) == 2
assert os.path.exists("reports/published.json")
