// Sorts the sheets that have arrived into valid and held ones, and picks each station's newest.
import io
import ./election { Election }
import ./ledger { Ledger }
import ./sheets { Problem, Return, Revision }

// The spec gives no limit. This is room for 100,000 candidates, and keeps a stray video from using
// up the memory.
const max_sheet_bytes = 10_000_000

// A sheet that passed its own checks.
pub data Arrival { file: Text, station: Text, value: Return }

pub data Held { file: Text, problem: Problem }
pub data Inbox { valid: List<Arrival>, held: List<Held> }

spec fn mentions(inbox: Inbox, file: Str) -> Bool {
  (any sheet in inbox.valid { sheet.file == file })
    or any sheet in inbox.held { sheet.file == file }
}

fn Arrival.key(self) -> (Text, Revision) { (@station, @value.revision) }

// Two sheets that give the same revision of a station, and don't agree.
spec fn clash(one: Arrival, other: Arrival) -> Bool {
  one.station == other.station
    and one.value.revision == other.value.revision
    and one.value != other.value
}

fn disputed_keys(arrivals: [Arrival]) -> Set<(Text, Revision)> {
  claim every one in arrivals {
    result.has(one.key()) == any other in arrivals { clash(one, other) }
  }

  var first_seen = Map<(Text, Revision), Size>(), disputed = Set<(Text, Revision)>()
  for at, arrival in arrivals {
    invariant every key, first in first_seen { first < at and arrivals[first].key() == key }
    invariant every one in arrivals[..at] {
      first_seen.get(one.key()) is some(first)
        and (disputed.has(one.key()) or arrivals[first].value == one.value)
    }

    invariant every key in disputed {
      first_seen.get(key) is some(first)
        and any other in arrivals { other.key() == key and arrivals[first].value != other.value }
    }

    first = first_seen.get_or_insert(arrival.key(), at)
    if arrivals[first].value != arrival.value { disputed.add(arrival.key()) }
  }

  disputed
}

// Nothing says which of two clashing sheets is right, so both are held. Copies don't clash.
fn hold_clashes(arrivals: [Arrival]) -> Inbox {
  claim identical(
    result.valid,
    arrivals.filter(one => not arrivals.any(other => clash(one, other))),
  )
  claim result.valid.size + result.held.size == arrivals.size
  claim every sheet in arrivals { mentions(result, sheet.file) }

  disputed = disputed_keys(arrivals)
  var inbox = Inbox { valid: [], held: [] }
  for arrival in arrivals {
    if disputed.has(arrival.key()) {
      problem = Problem.disputed(arrival.station, arrival.value.revision)
      inbox.held.push(Held { file: arrival.file, problem })
    } else {
      inbox.valid.push(arrival)
    }
  }

  inbox
}

// Returns the sheet with the highest revision for each station that has one.
pub fn newest_by_station(valid: [Arrival]) -> Map<Text, Return> {
  claim every sheet in valid {
    result.get(sheet.station) is some(newest) and newest.revision >= sheet.value.revision
  }

  claim every station, newest in result {
    any sheet in valid { sheet.station == station and identical(sheet.value, newest) }
  }

  var newest = Map<Text, Return>()
  for sheet in valid {
    if newest.get(sheet.station) is some(known) and known.revision >= sheet.value.revision {
      continue
    }

    newest[sheet.station] = sheet.value
  }

  newest
}

// A valid sheet is held too if the public has something else under its revision.
pub fn Inbox.held_given(self, public: Ledger) -> List<Held> {
  @held + @valid.filter(sheet => public.contradicts(sheet.station, sheet.value)).map(sheet => {
    Held { file: sheet.file, problem: :already_public(sheet.station, sheet.value.revision) }
  })
}

fn read_sheet(election: Election, folder: Path, file: Str) -> Arrival {
  claim if succeeds {
    result.file == file and any sheets.check_sheet(_, _) returned checked {
      checked.station == result.station and identical(checked.value, result.value)
    }
  }

  contents = io.read("{folder}/{file}", max_sheet_bytes) catch e {
    fail Problem.unreadable(e.unquoted())
  }

  checked = sheets.check_sheet(election, contents)
  Arrival { file, station: checked.station, value: checked.value }
}

// One bad file never holds up the others. This fails only if the folder can't be listed.
pub fn read_folder(election: Election, folder: Path) -> Inbox {
  // No sheet goes missing, and none is valid without passing its checks.
  claim if succeeds {
    any io.list_names(_) returned files {
      every file in files { file.starts_with(".") or mentions(result, file) }
    }
  }

  claim if succeeds {
    every sheet in result.valid {
      any read_sheet(_, _, _) returned passed { identical(passed, sheet) }
    }
  }

  var arrivals = List<Arrival>(), faulty = List<Held>()
  names = io.list_names(folder)
  for at, file in names {
    invariant every done in names[..at] {
      done.starts_with(".")
        or (any sheet in arrivals { sheet.file == done })
        or any sheet in faulty { sheet.file == done }
    }

    if file.starts_with(".") { continue }  // A sheet that's still being copied in can hide here.

    arrival = read_sheet(election, folder, file) catch problem {
      faulty.push(Held { file, problem })
      continue
    }

    arrivals.push(arrival)
  }

  var inbox = hold_clashes(arrivals)
  inbox.held.append(faulty)
  inbox
}
