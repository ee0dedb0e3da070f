# Notes

## Open questions
- **Can a recount undo an annulment?** The spec doesn't say what makes a revision "the valid" one. Here the highest revision that passes its checks wins, whatever its kind, so it can.
- **Can the election change during the night?** Here it can't: once an edition is public, a run whose election file differs, even by a name, is refused. Moving or dropping a station would change totals with no correction to explain it.
- **What is the results server?** The spec names no API. Here it's any HTTP file store with conditional PUT, and the pages are JSON, for a site or a broadcaster to draw.

## Rules that must always hold
1. In every public edition, each total is the exact sum of the stations beneath it, and each station is counted once.
2. A sheet with more votes than ballots issued, or whose figures don't add up, is never published, and is listed for inspection.
3. Each station shows its newest valid revision, whatever order the sheets came in.
4. The public never goes back: not to an older edition, and not to an older revision of a station, however late a retry or a rival run is.
5. The public never sees part of an edition, and a page that has been published never changes.
6. Every change to a published result is in the corrections log, which is numbered from 1 with no gaps and is only ever added to.
