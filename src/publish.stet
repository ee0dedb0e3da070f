// Brings the public up to date. A run reads the public edition back from the server and builds on
// that, so it can be stopped at any point and run again.
import tasks
import ./election { Plan }
import ./ledger { EditionNumber, Ledger }
import ./pages { Edition, Link, Page }
import ./public_edition { Public, SetBack, Snapshot, are_on_server, read_back }
import ./sheets { Return }
import ./site { Pointer, Site, Trouble, calls_at_once }

// The server has all of an edition that begins at `front` and says just what `record` does.
spec fn is_whole(front: Link, plan: Plan, record: Ledger) -> Bool {
  any public: List<Link> {
    any new_pages: List<Page> {
      pages.is_edition(front, plan, record, pages.links_after(public, new_pages))
        and are_on_server(pages.links_after(public, new_pages))
    }
  }
}

// This run has seen a pointer that doesn't meet the condition of a switch from `base`.
spec fn is_superseded(base: Pointer?) -> Bool {
  any Site.read_pointer returned seen {
    seen is some(now) and if base is some(was) { now.etag != was.etag }
  }
}

spec fn every_switch_is_superseded() -> Bool {
  (after Site.switch(_, replaced, _) returned _ { is_superseded(replaced) })
    and after Site.switch(_, replaced, _) failed _ { is_superseded(replaced) }
}

fn number_after(base: Pointer?) -> EditionNumber {
  seen = base else return 1
  seen.front.edition.checked_add(1) else fail Trouble { message: "there's no next edition number" }
}

fn upload_all(server: Site, new_pages: [Page]) {
  claim if succeeds {
    every page in new_pages {
      any Site.upload(_, sent) returned _ { sent == page }
    }
  }

  _ = tasks.map(new_pages, max_tasks: calls_at_once, page => server.upload(page))
}

// A server can accept a page and not keep it, as after a 202, so each one is read back.
fn confirm_all(server: Site, new_pages: [Page]) {
  claim if succeeds {
    every page in new_pages { Site.fetch(_, page.link) returned _ }
  }

  _ = tasks.map(new_pages, max_tasks: calls_at_once, page => { _ = server.fetch(page.link) })
}

// Reads the pointer after a switch from `base`. A server that makes its ETags from a file's size
// and time can give two pointers the same one, and would then let a late switch through.
fn read_pointer_after(server: Site, base: Pointer?) -> Pointer? {
  claim if succeeds { last Site.read_pointer returned seen and seen == result }
  claim if succeeds and result?.front != base?.front and result is not none { is_superseded(base) }

  pointer = server.read_pointer()
  if base is some(was)
      and pointer is some(now)
      and now.front != was.front
      and now.etag == was.etag {
    kept =
      "the server kept the pointer's ETag when the pointer moved to edition {now.front.edition}"
    fail Trouble { message: "{kept}, so a late switch could undo that edition" }
  }

  pointer
}

fn release(server: Site, base: Pointer?, edition: Edition) {
  proved require if base is some(seen) { edition.front.edition > seen.front.edition }
  claim before Site.switch(_, replaced, front) {
    replaced == base
      and front == edition.front
      and upload_all(_, edition.new_pages) returned _
      and every page in edition.new_pages { Site.fetch(_, page.link) returned _ }
  }

  claim if succeeds {
    last Site.read_pointer returned some(now) and now.front == edition.front
  }

  claim if succeeds { every_switch_is_superseded() }

  upload_all(server, edition.new_pages)
  confirm_all(server, edition.new_pages)
  server.test_conditions(edition.new_pages.last() else panic("an edition has a front page"), base)
  server.switch(base, edition.front)
  if read_pointer_after(server, base)?.front != edition.front {
    accepted = "the server accepted the switch to edition {edition.front.edition}"
    fail Trouble { message: "{accepted}, but the pointer doesn't show it" }
  }
}

// The edition that's public, and how many pages it took to make it so.
pub data Outcome { public: Snapshot, uploaded: Int }

fn edition_of(pointer: Pointer?) -> Int { pointer?.front.edition else 0 }

// `last_seen` is the edition that this desk last reported, if it has reported any.
pub fn publish(
  server: Site,
  plan: Plan,
  newest: Map<Text, Return>,
  last_seen: Snapshot?,
) -> Outcome {
  // An edition shows each station wherever the plan lists it, so this is what counts it once.
  proved require every id: election.Name { election.times_listed(plan, id) <= 1 }

  // The claims of `release` cover every switch.
  claim never uses Site.switch except [release]

  // The public never sees part of an edition, or one that doesn't add up. And an edition is built
  // on the very one that it replaces, so no station goes back.
  claim before Site.switch(_, replaced, front) {
    any read_back(_, _, pointer) returned public {
      pointer == replaced and any record: Ledger {
        ledger.follows(record, public.record, newest, front.edition)
          and is_whole(front, plan, record)
          and if last_seen is some(known) { known.leads_to(front, record) }
      }
    }
  }

  // Whatever the server has lost, the desk never reports less than it did before.
  claim if succeeds and last_seen is some(known) {
    known.leads_to(result.public.front, result.public.record)
  }

  // The code calls `leads_to` too, so this rules out the harm without it.
  claim if succeeds and last_seen is some(known) {
    now = result.public
    now.front.edition >= known.front.edition
      and now.record.corrections.first_items(known.record.corrections.size)
        == known.record.corrections
      and every station, was in known.record.returns {
        now.record.returns.get(station) is some(shown) and shown.revision >= was.revision
      }
  }

  // A copy of a switch may still be on its way, so a run only succeeds if it can do no harm.
  claim if succeeds { every_switch_is_superseded() }

  // A run only succeeds once it has seen the pointer at the edition that it reports.
  claim if succeeds {
    last Site.read_pointer returned some(now)
      and now.front == result.public.front
      and (every station, offered in newest {
        result.public.record.returns.get(station) is some(shown)
          and shown.revision >= offered.revision
      })
      and any pages.lay_out(planned, record, _, _) returned edition {
        edition.front == now.front
          and identical(planned, plan)
          and identical(record, result.public.record)
      }
  }

  var base = server.read_pointer()
  loop {
    invariant last Site.read_pointer returned seen and seen == base
    invariant every_switch_is_superseded()

    number = number_after(base)
    Public { record: earlier, links } = read_back(server, plan, base)
    if last_seen is some(known) and not (base is some(at) and known.leads_to(at.front, earlier)) {
      fail SetBack { front: known.front }
    }

    var record = earlier
    record.enter_all(newest, number)

    // Without this step, the claim about each switch needs the prover's longer search.
    prove if last_seen is some(known) { record.keeps_all_of(known.record) }

    edition = pages.lay_out(plan, record, number, links)
    public = Snapshot { front: edition.front, record }
    outcome = Outcome { public, uploaded: edition.new_pages.size }
    if base?.front == edition.front { return outcome }
    if edition.front.edition != number { panic("the front page has another page's hash") }

    release(server, base, edition) catch trouble {
      // A reply may have been lost, or another run may have got in first. The pointer says which.
      now = read_pointer_after(server, base) catch _ { fail trouble }
      if now?.front == edition.front { return outcome }
      if edition_of(now) <= edition_of(base) { fail trouble }

      base = now
      continue
    }

    return outcome
  }
}
