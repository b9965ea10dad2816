// All the stations, and the journal on disk from which they're rebuilt after a restart.
import bytes { Bytes }
import server/wal
import ./spans { Span }
import ./station { Name, Period, Station }

pub type Change =
  | configured(since: Moment, keeps: Period)
  | received(Span)
  | promoted(Span)
  | demoted(Span)

pub data Entry { station: Name, change: Change }

// A crash keeps all of a record's entries, or none.
data Record { entries: List<Entry> }

Record is Bytes { is_saved = true }

const entries_per_checkpoint_record = 1000

pub type Ledger { pub readonly stations: Map<Name, Station>, journal: wal.BlockingLog }

// Makes the folder if it's missing. Fails if another process has it open.
pub fn Ledger.open(folder: Path) -> Ledger {
  var stations = Map<Name, Station>()
  journal = wal.open_blocking(folder, "journal", saved => {
    record = bytes.try_decode<Record>(saved) else return false
    if not record.entries.all(entry => can_apply(stations, entry)) { return false }
    for entry in record.entries { apply(edit stations, entry) }
    true
  })

  Ledger { stations, journal }
}

// Returns once the entries are on disk and in effect. This is the only way to change a station.
pub fn Ledger.commit(edit self, take entries: List<Entry>) {
  require entries.all(entry => can_apply(@stations, entry))
  claim if succeeds { wal.BlockingLog.append returned _ }
  claim if fails { identical(@stations, old @stations) }

  record = Record { entries }
  @journal.append(bytes.encode(record))
  for entry in record.entries { apply(edit @stations, entry) }
  @journal.checkpoint_if_due(put => dump(@stations, put))
}

// Call this regularly, so that the journal recovers once a full or failing disk has been mended.
pub fn Ledger.repair(edit self) { _ = @journal.repair() }

fn can_apply(stations: Map<Name, Station>, entry: Entry) -> Bool {
  entry.change is :configured(_, _) or stations.has(entry.station)
}

fn apply(edit stations: Map<Name, Station>, entry: Entry) {
  require can_apply(stations, entry)

  name = entry.station
  match entry.change {
    :configured(since, keeps) =>
      stations.get_or_insert(name, Station.new(since, keeps)).configure(since, keeps)
    :received(span) => stations[name].receive(span)
    :promoted(span) => stations[name].promote(span)
    :demoted(span) => stations[name].demote(span)
  }
}

// Passes `put` the records that would rebuild the stations.
fn dump(stations: Map<Name, Station>, put: fn([u8])) {
  for name, station in stations {
    put(encode(name, [:configured(station.since, station.keeps)]))
    changes = station.received.spans.map(span => Change.received(span))
      + station.promoted.spans.map(span => Change.promoted(span))
    for chunk in changes.chunks(entries_per_checkpoint_record) { put(encode(name, chunk)) }
  }
}

fn encode(name: Name, changes: [Change]) -> List<u8> {
  bytes.encode(Record { entries: changes.map(change => Entry { station: name, change }) })
}
