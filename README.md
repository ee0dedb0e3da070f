# Election Results Publisher

`publish-results` checks a folder of tally sheets, recounts and annulments, and publishes each
station's newest valid one to a results server, with totals for every district, every region and the
nation. It uploads only the pages that changed, under a new edition, and then switches the public
pointer. Run it whenever sheets arrive. It's always safe to run again, even from two desks at once.

## Try it

```sh
stet build -o tmp/publish-results
python3 demo/server.py 8080 &    # a results server, which stops after ten minutes
sleep 1
export RESULTS_URL=http://127.0.0.1:8080 RESULTS_TOKEN=demo

tmp/publish-results demo/election.json demo/sheets tmp/reports
cat tmp/reports/held.csv         # m1.json has 261 votes, but only 200 ballots were issued

tmp/publish-results demo/election.json demo/later tmp/reports
cat tmp/reports/corrections.csv  # 1 annuls D1, and 2 is the recount of H1
curl -s $RESULTS_URL/current.json  # edition 2
```

## Using it

`publish-results ELECTION SHEETS REPORTS`

- **ELECTION** lists the candidates, regions, districts and stations, as in
  [demo/election.json](demo/election.json).
- **SHEETS** is a folder with one sheet in each file: a [tally](demo/sheets/h1.json), a
  [recount](demo/later/h1-recount.json) or an [annulment](demo/later/d1-annulment.json). The votes
  and the spoiled ballots must add up to `ballots_cast`, which can't be more than `ballots_issued`.
  To change a result, send a sheet with a higher `revision`.
- **REPORTS** is the folder that gets `held.csv` and `corrections.csv`.
- **RESULTS_URL** is an https address, or one on this machine. **RESULTS_TOKEN** is its bearer token.

| Exit code | Meaning |
|-|-|
| 0 | Every sheet is valid, and the public is up to date |
| 1 | The public is up to date, but some sheets are held |
| 2 | An argument, a setting or the election file is wrong |
| 3 | The server failed. The public has a whole edition, which may or may not be the new one, so run it again |
| 4 | The reports couldn't be saved. The output says whether an edition was published |

The server is any HTTP file store that takes GET and PUT, obeys `If-Match` and `If-None-Match`, and
gives a file a new strong ETag whenever it changes. `/current.json` holds a link, such as
`{"edition": 2, "sha256": "1e95…"}`, to the front page at `/editions/2/1e95….json`. That links in the
same way to the corrections log and the regions, and they link to their districts.

## What's proved

- **Totals.** Each total that's worked out is the exact sum of the stations beneath it, and each
  station in the election file is counted once, in its own district. The text of each page adds up.
  Copying the figures into the pages, and linking those to each other, is only tested.
- **Arithmetic.** A sheet's figures pass if and only if they add up and fit within the ballots
  issued, and they pass unchanged. Reading a sheet, checking its sign-off and names, and listing it
  in `held.csv` are only tested.
- **Revisions.** Valid sheets that disagree about a revision are left out, and of the rest each
  station's highest revision is chosen. It replaces the public one only if it's higher.
- **Corrections.** Each such replacement adds one entry to the log, with the result before and
  after. The log is numbered from 1 with no gaps, and is only added to. Reading the public results
  and log back from the server, at the start of each run, is only tested.
- **The pointer.** It's switched only after the server has accepted every new page, only to a higher
  edition than the one that was read, and only on the condition that it hasn't changed since.

## What's checked on every run

Each page of the public edition is still there and matches its hash. Before a switch, the server
refuses a condition that isn't met. That its ETags change with the pointer is taken on trust.

## What's only tested

The proofs are about each step, so passing one step's answer to the next is only tested. The whole
command runs against a fake server, which adds every edition up again and checks the rules in
[NOTES.md](NOTES.md) at each switch. The tests cover generated nights of sheets, lost replies, late
switches, two desks at once, kills and disk faults, and that only changed pages are sent. A script
publishes 100,000 stations over real HTTP, in about 2 seconds and 450 MB for each run.
