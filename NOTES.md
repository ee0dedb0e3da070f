# Notes

## Open questions
- **Can a recount undo an annulment?** The spec doesn't say what makes a revision "the valid" one. Here the highest revision that passes its checks wins, whatever its kind, so it can, and so can a tally.
- **Should a revision that skips numbers be held?** Here it's published. After a mistyped revision such as 20270108, a signed annulment with revision 2 is taken for an old sheet: it's neither published nor held, and the run ends with 0. Holding gaps would catch that, but would also hold a recount that arrives before its tally.
- **Who vouches for the ballots issued?** Here the sheet itself does, so one that overstates both its votes and its ballots passes. The election file could give each station's number.
- **Can the election change during the night?** Here it can't: once an edition is public, a run whose election file differs, even by a name, is refused. Moving or dropping a station would change totals with no correction to explain it.
- **What is the results server?** The spec names no API. Here it's any HTTP file store with conditional PUT, and the pages are JSON, for a site or a broadcaster to draw.
- **What should happen when the server loses an edition?** Here a desk that has reported it stops until someone puts it back, and doesn't repair the server itself, because another desk may have published a later one. A desk that never saw it can't tell, and carries on from what's left, so rules 4 and 6 then rest on the server. One lost page stops every desk until it's put back from the server's own backup, though a desk could often make it again from `published.json`.

## Rules that must always hold
1. In every public edition, each total is the exact sum of the stations beneath it, and each station is counted once. Every figure is shown under its own station's, district's or region's name.
2. A sheet with more votes than ballots issued, or whose figures don't add up, is never published, and is listed for inspection.
3. Each station shows its newest valid revision, whatever order the sheets came in.
4. The public never goes back: not to an older edition, and not to an older revision of a station, however late a retry or a rival run is.
5. The public never sees part of an edition, and a page that has been published never changes.
6. Every change to a published result is in the corrections log, which is numbered from 1 with no gaps and is only ever added to.

## Other rules
- A station's first published result isn't a correction, even if it's a recount or an annulment. Revisions that are overtaken before a run are never published or logged.
- A recount is logged even if its figures are the same.
- An annulled station adds no votes or ballots to any total, and is counted under `annulled`.
- A sheet is signed off if `signed_by` isn't blank. The name isn't verified or published, but a sheet's `reason` is published.
- A count is held unless it has a figure for every candidate and for nobody else, each a whole number from 0 to 4,294,967,295. A sheet with an unknown or repeated field is held too.
- A held sheet leaves the station's earlier result standing, and can be mended and sent again under the same revision.
- Copies of a sheet count once. Valid sheets that disagree about a station's revision are all held, and if one of them is public already, it stays public.
- A sheet that differs from the public result, but has its revision, is held.
- Removing a sheet withdraws nothing that's public.
- In SHEETS, a name that begins with a dot is skipped, so a sheet can be copied in under one and then renamed. Anything else that can't be read as a sheet is held, including a folder, a link that leads outside, or a file of more than 10 MB.
- `held.csv` isn't published, and lists only what's in SHEETS now. If the server fails it's still saved, with the desk's last edition standing in for the public one, and `corrections.csv` is left as it was. A run that ends with 2 changes no report.
- REPORTS can't be inside SHEETS. Runs that share a REPORTS folder take turns.
- If a page of the public edition is missing or altered, nothing more is published until it's put back.
- A desk whose REPORTS has no `published.json` takes the server as it finds it, and if the pointer is missing, begins at edition 1.
- A page has arrived only once it has been read back, and a switch is made only once the pointer has. If the server accepts either and doesn't show it at once, the run ends with 3, and can be run again.
- If a switch leaves the pointer's ETag as it was, the run ends with 3. The edition is public by then, and later runs build on it.
- If another run overtakes an edition before its pointer is read back, the run reports that later edition.
- Pages are never deleted, including those of an edition that never went public.
- Each request has 30 seconds, and is tried up to four times.
