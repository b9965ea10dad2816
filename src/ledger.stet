// All the stations, and the journal on disk from which they're rebuilt after a restart.
part proofs/checkpoint

import bytes { Bytes }
import server/wal
import ./spans { Span }
import ./station { Name, Period, Station }

pub type Change =
  | configured(since: Moment, keeps: Period)
  | received(Span)
  | promoted(Span)
  | demoted(Span)
  | absent(Span)

pub data Entry { station: Name, change: Change }

// A crash keeps all of a record's entries, or none.
data Record { entries: List<Entry> }

Record is Bytes { is_saved = true }

const entries_per_checkpoint_record = 1000

pub type Ledger { pub readonly stations: Map<Name, Station>, journal: wal.BlockingLog }
  claim every method except [commit, commit_to_each] { identical(@stations, old @stations) }

// All that's known of one moment at one station.
pub data Facts {
  since: Moment,
  keeps: Period,
  is_received: Bool = false,
  is_absent: Bool = false,
  is_promoted: Bool = false,
}

// This is none if there's no such station.
pub spec fn facts(stations: Map<Name, Station>, name: Name, t: Moment) -> Facts? {
  station_facts(try stations.get(name), t)
}

pub spec fn station_facts(station: Station, t: Moment) -> Facts {
  Facts {
    since: station.since,
    keeps: station.keeps,
    is_received: station.received.covers(t),
    is_absent: station.absent.covers(t),
    is_promoted: station.promoted.covers(t),
  }
}

// What a change means for the moment `t` at its station.
pub spec fn Change.effect(self, was: Facts?, t: Moment) -> Facts? {
  match self {
    :configured(since, keeps) => Facts {
      since,
      keeps,
      is_received: was?.is_received else false,
      is_absent: was?.is_absent else false,
      is_promoted: was?.is_promoted else false,
    }
    :received(span) => if span.has(t) { Facts { ..try was, is_received: true } } else { was }
    :promoted(span) => if span.has(t) { Facts { ..try was, is_promoted: true } } else { was }
    :demoted(span) => if span.has(t) { Facts { ..try was, is_promoted: false } } else { was }
    :absent(span) => if span.has(t) { Facts { ..try was, is_absent: true } } else { was }
  }
}

pub spec fn effect(entries: [Entry], was: Facts?, name: Name, t: Moment) -> Facts? {
  // A station is never dropped, and a moment is only ever made present by receiving it.
  claim if was is some(earlier) {
    result is some(later)
      and later.is_received == (earlier.is_received or receives(entries, name, t))
  }

  claim if result is some(later) and later.is_received {
    was?.is_received == true or receives(entries, name, t)
  }

  claim if entries.all(entry => entry.change is :received(_)) {
    if was is some(earlier) {
      result == Facts { ..earlier, is_received: earlier.is_received or receives(entries, name, t) }
    } else {
      result is none
    }
  }

  claim if entries.all(entry => entry.change is :absent(_)) {
    if was is some(earlier) {
      result == Facts { ..earlier, is_absent: earlier.is_absent or marks_absent(entries, name, t) }
    } else {
      result is none
    }
  }

  claim if entries.all(entry => entry.station != name) { result == was }

  entry = entries.last() else return was
  so_far = effect(entries[..entries.size - 1], was, name, t)
  if entry.station == name { entry.change.effect(so_far, t) } else { so_far }
}

pub spec fn receives(entries: [Entry], name: Name, t: Moment) -> Bool {
  any entry in entries {
    entry.station == name and entry.change is :received(span) and span.has(t)
  }
}

pub spec fn marks_absent(entries: [Entry], name: Name, t: Moment) -> Bool {
  any entry in entries {
    entry.station == name and entry.change is :absent(span) and span.has(t)
  }
}

// Whether these entries, and nothing else, turned one set of stations into the other.
pub spec fn leads_to(was: Map<Name, Station>, entries: [Entry], now: Map<Name, Station>) -> Bool {
  every name: Name {
    every t: Moment {
      facts(now, name, t) == effect(entries, facts(was, name, t), name, t)
    }
  }
}

// Makes the folder if it's missing. Fails if another process has it open.
pub fn Ledger.open(folder: Path) -> Ledger {
  var stations = Map<Name, Station>()
  journal = wal.open_blocking(folder, "journal", saved => replay(edit stations, saved))
  Ledger { stations, journal }
}

// Returns false if the record makes no sense here.
fn replay(edit stations: Map<Name, Station>, saved: [u8]) -> Bool {
  // Whatever `commit` has saved is accepted, and has the effect that it had then.
  claim every record: Record {
    if bytes.spells(saved, record) and can_apply(old stations, record.entries) {
      result and leads_to(old stations, record.entries, stations)
    }
  }

  record = bytes.try_decode<Record>(saved) else return false
  if not can_apply(stations, record.entries) { return false }
  apply(edit stations, record.entries)
  true
}

// Returns once the entries are on disk and in effect. This is the only way to change a station.
pub fn Ledger.commit(edit self, take entries: List<Entry>) {
  proved require can_apply(@stations, entries)
  claim if succeeds { wal.BlockingLog.append returned _ }
  claim wal.BlockingLog.append.calls.size <= 1
  claim before wal.BlockingLog.append(_, saved) { bytes.spells(saved, Record { entries }) }
  claim if succeeds { leads_to(old @stations, entries, @stations) }
  claim if fails { identical(@stations, old @stations) }
  claim before dump(stations, _) { leads_to(old @stations, entries, stations) }

  record = Record { entries }
  @journal.append(bytes.encode(record))
  apply(edit @stations, record.entries)
  @journal.checkpoint_if_due(put => { _ = dump(@stations, put) })
}

pub fn Ledger.commit_to_each(edit self, names: [Name], change: Change) {
  proved require every name in names { @stations.has(name) }
  claim if succeeds { Ledger.commit returned _ }
  claim every name: Name {
    every t: Moment {
      was = facts(old @stations, name, t)
      facts(@stations, name, t)
        == if succeeds and names.has(name) { change.effect(was, t) } else { was }
    }
  }

  entries = names.map(name => Entry { station: name, change })
  proof effect_on_each(entries, names, change)
  @commit(entries)
}

// A station that's named twice comes to no harm.
proof fn effect_on_each(entries: [Entry], names: [Name], change: Change) {
  require entries.size == names.size
  require every i, entry in entries { entry.station == names[i] and entry.change == change }
  claim every was: Facts? {
    every name: Name {
      every t: Moment {
        effect(entries, was, name, t) == if names.has(name) { change.effect(was, t) } else { was }
      }
    }
  }

  if entries.size > 0 {
    effect_on_each(entries[..entries.size - 1], names[..names.size - 1], change)
  }
}

// Call this regularly, so that the journal recovers once a full or failing disk has been mended.
pub fn Ledger.repair(edit self) { _ = @journal.repair() }

fn can_apply(stations: Map<Name, Station>, entries: [Entry]) -> Bool {
  entries.all(entry => entry.change is :configured(_, _) or stations.has(entry.station))
}

fn apply(edit stations: Map<Name, Station>, entries: [Entry]) {
  claim leads_to(old stations, entries, stations)

  for entry in entries { apply_one(edit stations, entry) }
}

fn apply_one(edit stations: Map<Name, Station>, entry: Entry) {
  claim every name: Name {
    every t: Moment {
      was = facts(old stations, name, t)
      facts(stations, name, t)
        == if name == entry.station { entry.change.effect(was, t) } else { was }
    }
  }

  name = entry.station
  match entry.change {
    :configured(since, keeps) =>
      stations.get_or_insert(name, Station.new(since, keeps)).configure(since, keeps)
    :received(span) => stations[name].receive(span)
    :promoted(span) => stations[name].promote(span)
    :demoted(span) => stations[name].demote(span)
    :absent(span) => stations[name].note_absent(span)
  }
}

// What replaying these records, from the start of a journal, gives for one moment at one station.
spec fn restored(records: [Record], name: Name, t: Moment) -> Facts? {
  record = records.last() else return none
  effect(record.entries, restored(records[..records.size - 1], name, t), name, t)
}

// Whether each station is added before anything else is said of it.
spec fn is_replayable(records: [Record]) -> Bool {
  record = records.last() else return true
  earlier = records[..records.size - 1]
  is_replayable(earlier) and every entry in record.entries {
    entry.change is :configured(_, _)
      or restored(earlier, entry.station, Moment.epoch()) is not none
  }
}

// The records that a checkpoint has been given. Only proofs see them, so they take no memory.
type Written = ProofOnly<List<Record>>

// Passes `put` the records that would rebuild the stations.
fn dump(stations: Map<Name, Station>, put: fn([u8])) -> Written {
  claim is_replayable(result)
  claim every name: Name {
    every t: Moment { restored(result, name, t) == facts(stations, name, t) }
  }

  var written: Written = proof_only([])
  for name, station in stations {
    invariant every other: Name {
      every t: Moment {
        restored(written, other, t)
          == if _rest.has(other) { none } else { facts(stations, other, t) }
      }
    }

    dump_station(name, station, put, edit written)
  }

  written
}

fn dump_station(name: Name, station: Station, put: fn([u8]), edit written: Written) {
  proved require is_replayable(written) and every t: Moment { restored(written, name, t) is none }
  claim is_replayable(written) and differs_only_at(name, old written, written)
  claim every t: Moment { restored(written, name, t) == station_facts(station, t) }

  write(name, [:configured(station.since, station.keeps)], put, edit written)
  changes = station.received.spans.map(span => Change.received(span))
    + station.absent.spans.map(span => Change.absent(span))
    + station.promoted.spans.map(span => Change.promoted(span))

  // The first `done` changes have been written, on top of a station that has nothing yet.
  spec blank = Facts { since: station.since, keeps: station.keeps }
  spec var done = 0
  for chunk in changes.chunks(entries_per_checkpoint_record) {
    invariant 0 <= done <= changes.size
      and _rest.remaining().flat_map(part => part) == changes[done..]
    invariant every t: Moment { restored(written, name, t) == blank.plus(changes[..done], t) }

    prove chunk == changes[done..done + chunk.size]
    write(name, chunk, put, edit written)
    spec done += chunk.size
  }
}

// Everything that goes to `put` goes through here, so that `written` is a true list of it.
fn write(name: Name, changes: [Change], put: fn([u8]), edit written: Written) {
  claim differs_only_at(name, old written, written)
  claim every t: Moment {
    if restored(old written, name, t) is some(was) and only_adds(changes) {
      restored(written, name, t) == was.plus(changes, t)
    }
  }

  record = Record { entries: changes.map(change => Entry { station: name, change }) }
  proof effect_of_adding(record.entries, changes, name)
  put(bytes.encode(record))
  written = proof_only(written + [record])
}
