// What the public has been told: each station's return, and the log of corrections to them.
import json { Json }
import ./sheets { Return }

pub type EditionNumber = Int where it >= 1

pub data Correction { number: Int, edition: EditionNumber, station: Text, was: Return, now: Return }

pub Correction is Json

pub type Ledger {
  pub readonly returns: Map<Text, Return> = Map(),
  pub readonly corrections: List<Correction> = [],
}
  // Corrections are numbered from 1, with no gaps.
  claim every at, correction in @corrections { correction.number == at + 1 }

  // No station loses its return, goes back to an older one, or changes without a new revision.
  claim every method {
    every station, was in old @returns {
      @returns.get(station) is some(now) and (now.revision > was.revision or identical(now, was))
    }
  }

  // The log is only added to.
  claim every method { extends(old @corrections, @corrections) }

spec fn extends(earlier: [Correction], later: [Correction]) -> Bool {
  earlier.size <= later.size
    and every at, correction in earlier { identical(later[at], correction) }
}

pub fn Ledger.empty() -> Ledger { Ledger {} }

// Rebuilds a ledger from an edition's pages. Returns none if the log isn't numbered in order.
pub fn Ledger.restore(
  take returns: Map<Text, Return>,
  take corrections: List<Correction>,
) -> Ledger? {
  for at, correction in corrections {
    if correction.number != at + 1 { return none }
  }

  Ledger { returns, corrections }
}

// Enters a station's return, unless the public already has that revision or a later one. So a run
// that read its sheets long ago can't undo the work of a run that had newer ones.
pub fn Ledger.enter(edit self, station: Str, offered: Return, edition: EditionNumber) {
  claim match (old @returns).get(station) {
    none =>
      identical(@returns.get(station), some(offered)) and identical(@corrections, old @corrections)
    some(was) if was.revision >= offered.revision => identical(self, old self)
    some(was) => identical(@returns.get(station), some(offered))
      and @corrections.size == (old @corrections).size + 1
      and @corrections.last() is some(logged)
      and logged.station == station
      and logged.edition == edition
      and identical(logged.was, was)
      and identical(logged.now, offered)
  }

  claim every other: Text {
    other == station or identical(@returns.get(other), (old @returns).get(other))
  }

  if @returns.get(station) is some(was) {
    if was.revision >= offered.revision { return }

    number = @corrections.size + 1
    @corrections.push(Correction { number, edition, station, was, now: offered })
  }

  @returns[station] = offered
}

// Whether the public has this revision of the station already, but with something else in it.
pub fn Ledger.contradicts(self, station: Str, offered: Return) -> Bool {
  @returns.get(station) is some(public)
    and public.revision == offered.revision
    and public != offered
}
