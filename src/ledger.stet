// What the public has been told: each station's return, and the log of corrections to them.
import json { Json }
import ./sheets { Return }

pub type EditionNumber = Int where it >= 1

pub data Correction { number: Int, edition: EditionNumber, station: Text, was: Return, now: Return }

pub Correction is Json

pub type Ledger {
  pub readonly returns: Map<Text, Return> = Map(),
  pub readonly corrections: List<Correction> = [],
}
  // Corrections are numbered from 1, with no gaps.
  claim every at, correction in @corrections { correction.number == at + 1 }

  // No station loses its return, goes back to an older one, or changes without a new revision.
  claim every method {
    every station, was in old @returns {
      @returns.get(station) is some(now) and (now.revision > was.revision or identical(now, was))
    }
  }

  // The log is only added to.
  claim every method { extends(old @corrections, @corrections) }

pub Ledger is Json

spec fn extends(earlier: [Correction], later: [Correction]) -> Bool {
  earlier.size <= later.size
    and every at, correction in earlier { identical(later[at], correction) }
}

pub fn Ledger.empty() -> Ledger { Ledger {} }

// Rebuilds a ledger from an edition's pages. Returns none if the log isn't numbered in order.
pub fn Ledger.restore(
  take by_station: Map<Text, Return>,
  take corrections: List<Correction>,
) -> Ledger? {
  claim if result is some(restored) {
    identical(restored.returns, by_station) and identical(restored.corrections, corrections)
  }

  claim (result is none) == any at, correction in corrections { correction.number != at + 1 }

  for at, correction in corrections {
    if correction.number != at + 1 { return none }
  }

  Ledger { returns: by_station, corrections }
}

// Enters a station's return, unless the public already has that revision or a later one. So a run
// that read its sheets long ago can't undo the work of a run that had newer ones.
pub fn Ledger.enter(edit self, station: Str, offered: Return, edition: EditionNumber) {
  claim match (old @returns).get(station) {
    none =>
      identical(@returns.get(station), some(offered)) and identical(@corrections, old @corrections)
    some(was) if was.revision >= offered.revision => identical(self, old self)
    some(was) => identical(@returns.get(station), some(offered))
      and @corrections.size == (old @corrections).size + 1
      and @corrections.last() is some(logged)
      and logged.station == station
      and logged.edition == edition
      and identical(logged.was, was)
      and identical(logged.now, offered)
  }

  claim every other: Text {
    other == station or identical(@returns.get(other), (old @returns).get(other))
  }

  if @returns.get(station) is some(was) {
    if was.revision >= offered.revision { return }

    number = @corrections.size + 1
    @corrections.push(Correction { number, edition, station, was, now: offered })
  }

  @returns[station] = offered
}

// ## From one edition to the next

spec fn newer(public: Return?, offered: Return?) -> Return? {
  was = public else return offered
  if offered is some(now) and now.revision > was.revision { offered } else { public }
}

spec fn is_change(entry: Correction, earlier: Ledger, later: Ledger) -> Bool {
  identical(earlier.returns.get(entry.station), some(entry.was))
    and identical(later.returns.get(entry.station), some(entry.now))
    and entry.now.revision > entry.was.revision
}

// The log keeps what it had. It gains one entry for each result that has changed, and no others.
spec fn logs_each_change(earlier: Ledger, later: Ledger, edition: EditionNumber) -> Bool {
  log = later.corrections
  first = earlier.corrections.size
  extends(earlier.corrections, log)
    and (every at in first..log.size {
      log[at].edition == edition
        and is_change(log[at], earlier, later)
        and every other in first..at { log[other].station != log[at].station }
    })
    and every station, was in earlier.returns {
      identical(later.returns.get(station), some(was))
        or any at in first..log.size { log[at].station == station }
    }
}

// Each station has the newer of its public return and the one on offer, and each change is logged.
pub spec fn follows(
  later: Ledger,
  earlier: Ledger,
  offers: Map<Text, Return>,
  edition: EditionNumber,
) -> Bool {
  logs_each_change(earlier, later, edition) and every station: Text {
    identical(later.returns.get(station), newer(earlier.returns.get(station), offers.get(station)))
  }
}

pub fn Ledger.enter_all(edit self, offers: Map<Text, Return>, edition: EditionNumber) {
  claim follows(self, old self, offers, edition)

  for station, offered in offers {
    invariant every id: Text {
      was = (old @returns).get(id)
      identical(@returns.get(id), if _rest.has(id) { was } else { newer(was, offers.get(id)) })
    }

    invariant logs_each_change(old self, self, edition)

    @enter(station, offered, edition)
  }
}

// Whether this has each of `earlier`'s returns or a later revision, and begins with all of its log.
pub fn Ledger.keeps_all_of(self, earlier: Ledger) -> Bool {
  @corrections.first_items(earlier.corrections.size) == earlier.corrections
    and earlier.returns.all((station, was) => {
      @returns.get(station) is some(now) and (now.revision > was.revision or now == was)
    })
}

// Whether the public has this revision of the station already, but with something else in it.
pub fn Ledger.contradicts(self, station: Str, offered: Return) -> Bool {
  @returns.get(station) is some(public)
    and public.revision == offered.revision
    and public != offered
}
