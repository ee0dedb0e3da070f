# Election Results Publisher

`publish-results` checks a folder of tally sheets, recounts and annulments, and publishes each
station's newest valid one to a results server, with totals for every district, every region and the
nation. It uploads only the pages that changed, under a new edition, and then switches the public
pointer. Run it whenever sheets arrive. It's always safe to run again, even from two desks at once.

## Try it

```sh
stet build -o tmp/publish-results
python3 demo/server.py 8080 &    # a results server, which stops after ten minutes
sleep 1
rm -rf tmp/reports               # an earlier try's, since this server starts empty
export RESULTS_URL=http://127.0.0.1:8080 RESULTS_TOKEN=demo

tmp/publish-results demo/election.json demo/sheets tmp/reports
cat tmp/reports/held.csv         # m1.json has 261 votes, but only 200 ballots were issued

tmp/publish-results demo/election.json demo/later tmp/reports
cat tmp/reports/corrections.csv  # 1 annuls D1, and 2 is the recount of H1
curl -s $RESULTS_URL/current.json  # edition 2
```

## Using it

`publish-results ELECTION SHEETS REPORTS`

- **ELECTION** lists the candidates, regions, districts and stations, as in
  [demo/election.json](demo/election.json).
- **SHEETS** is a folder with one sheet in each file: a [tally](demo/sheets/h1.json), a
  [recount](demo/later/h1-recount.json) or an [annulment](demo/later/d1-annulment.json). The votes
  and the spoiled ballots must add up to `ballots_cast`, which can't be more than `ballots_issued`.
  To change a result, send a sheet with a higher `revision`.
- **REPORTS** is the folder that gets `held.csv` and `corrections.csv`. Keep it all night, since it
  also gets `published.json`, a copy of the last edition that was reported. If the server goes back
  on that edition, runs end with 3 until it's put back. The copy's `front` is what the pointer held.
  To go on without that edition, as after a rehearsal, move the copy away or use a new folder.
- **RESULTS_URL** is an https address, or one on this machine. **RESULTS_TOKEN** is its bearer token.

| Exit code | Meaning |
|-|-|
| 0 | Every sheet is valid, and the public is up to date |
| 1 | The public is up to date, but some sheets are held |
| 2 | An argument, a setting, the election file or `published.json` is wrong |
| 3 | The server failed, and the new edition may or may not be public. Run it again, once you've put back anything that the message says is lost |
| 4 | The reports couldn't be saved. The output says whether an edition was published |

The server is any HTTP file store that takes GET and PUT, serves a file as soon as it's accepted,
obeys `If-Match` and `If-None-Match`, and gives a file a new strong ETag whenever it changes. An
ETag that's made from a file's size and the second that it was written isn't enough.
`/current.json` holds a link, such as `{"edition": 2, "sha256": "1e95…"}`, to the front page at
`/editions/2/1e95….json`. That links in the same way to the corrections log and the regions, and they
link to their districts.

## What's proved

- **Sheets.** A sheet that can be read passes if and only if it's signed off, is for a known station
  and, unless it's an annulment, has a figure for just the candidates, adds up and fits within the
  ballots issued. Its station, kind, revision, reason, votes, spoiled ballots and ballots issued
  pass unchanged. Each file in SHEETS, unless its name begins with a dot, ends up valid or held.
- **The election.** It's read just as its file gives it, with nothing dropped or changed.
- **Revisions.** Valid sheets that disagree about a revision are held, and of the rest each station's
  highest revision is chosen.
- **A whole edition.** The pointer is only switched to an edition in which:
  - every link leads to a page that this run has fetched from the server, with the right hash;
  - each row has the name and the figures of the page that it links to;
  - each station in the election file appears once, in its own district and region, and each of
    them is under its own name;
  - each total is the exact sum of the stations beneath it.
- **Never going back.** That edition has a higher number than the one that was read, and the switch
  is sent on the condition that the pointer hasn't changed since. The edition that it replaces is of
  the same election, down to each name, and all of its results and its log are read back. Each
  station keeps its public result, unless its chosen sheet has a higher revision.
- **A server that forgets.** A run never reports less than `published.json` has: not a lower edition
  number, an older revision of any station, or a log that lacks any of its entries. Each switch is
  checked against that copy too.
- **Corrections.** The new log keeps the public one, and gains exactly one entry for each public
  result that changes, with the result before and after. It's numbered from 1 with no gaps.
- **Only what changed.** No new page is among those that were listed as public. That the list is
  complete is only tested.
- **Success.** Publishing only succeeds if the pointer, as it was last read, is at the edition that's
  reported, and that edition has each chosen sheet's revision or a later one. After each switch, the
  run has seen a pointer that doesn't meet its condition, so a late copy of it would be refused.

The proofs stop at the server. They suppose that it keeps a page once it has served it, that it gives
the public what it gives this command, that it obeys a condition, and that it never goes back to an
earlier ETag. They know a page by its SHA-256, so they also suppose that no two pages share one.
They say when a switch may be made, and not that one ever is.

## What's checked on every run

Each page of the public edition is still there and matches its hash. Before a switch, so does each
new page, and the server refuses a condition that isn't met. After it, the pointer has moved,
and has a new ETag.

## What's only tested

- That good sheets do get published, and what the command prints and exits with.
- Handing the election and the sheets from step to step: from their files to the checks, to the
  search for disagreements, to the choice of a revision, and on to be published.
- The addresses of the pages and the pointer, that only a 404 means that there's no pointer, and
  the time limits and retries.
- Holding a sheet that differs from the public result under the same revision.
- Saving `published.json` and reading it in the next run, and noticing that the server has other
  figures under the same revision, or another edition under the same number.
- What `held.csv` and `corrections.csv` say, and that runs which share REPORTS take turns.

The whole command runs against a fake server, which reads every edition as the public would, and
checks its names, its totals and the rules in [NOTES.md](NOTES.md) at each switch. The tests cover
generated nights of sheets, lost replies, writes that are accepted and not kept, late switches, two
desks at once, a server that loses editions, kills and disk faults. A script publishes 100,000
stations over real HTTP, in 2 to 3 seconds and up to 600 MB for each run.
