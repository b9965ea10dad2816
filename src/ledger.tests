import codec
import error
import sim
import system { FakeDisk, FakeLog }
import ./minutes { Length, Minute, Piece, at_minute }

with Fs, Disk, FileInfo, FileControl = FakeDisk.new(), Log = FakeLog.new()

type Step =
  | configure(Minute, Length)
  | receive(Piece)
  | promote(Piece)
  | demote(Piece)
  | note_absent(Piece)

fn Step.change(self) -> Change {
  match self {
    :configure(since, keeps) => :configured(at_minute(since), 1m * keeps)
    :receive(piece) => :received(piece.as_span())
    :promote(piece) => :promoted(piece.as_span())
    :demote(piece) => :demoted(piece.as_span())
    :note_absent(piece) => :absent(piece.as_span())
  }
}

test "a power cut loses no change, with or without checkpoints" (
  steps: List<(Bool, Step)>,
  has_checkpoints: Bool,
) {
  var ledger = Ledger.open("state")
  if has_checkpoints { ledger.journal.set_checkpoint_size(1) }
  added = Change.configured(at_minute(0), 1h)
  ledger.commit([Entry { station: "A", change: added }, Entry { station: "B", change: added }])
  for (is_a, step) in steps {
    ledger.commit([Entry { station: if is_a { "A" } else { "B" }, change: step.change() }])
  }

  Disk.restart(Sim.below(9))
  expect Ledger.open("state").stations == ledger.stations
}

test "a crash or a disk fault in the middle of a checkpoint loses nothing" {
  parts = [minutes.span(0, 1), minutes.span(2, 3), minutes.span(4, 5)]
  simulate(() => sim.with_crashes(() => {
    var ledger = Ledger.open("state") catch _ { return }
    ledger.journal.set_checkpoint_size(1)
    for index, part in parts {
      name = "S{index}"
      ledger.commit([Entry { station: name, change: :configured(at_minute(0), 1h) }]) catch _ {
        continue
      }

      ledger.commit([Entry { station: name, change: :received(part) }]) catch _ { continue }
      Log.line("saved {index}")
    }
  }))

  Disk.restart(Sim.below(9))
  reopened = Ledger.open("state")
  stations = reopened.stations
  for index, part in parts {
    received = copy stations.get("S{index}")?.received.spans else []
    expect received == [part] or (received == [] and not Log.lines.has("saved {index}"))
  }
}

test "a checkpoint holds a history that's longer than one record" {
  var ledger = Ledger.open("state")
  ledger.journal.set_checkpoint_size(1)
  ledger.commit([Entry { station: "A", change: :configured(at_minute(0), 1h) }])
  ledger.commit(List.filled_by(2500, i => Entry {
    station: "A",
    change: :received(minutes.span(2 * i, 2 * i + 1)),
  }))

  Disk.restart(0)
  expect Ledger.open("state").stations["A"].received.spans.size == 2500
}

test "a journal with a record that makes no sense isn't opened without it" {
  orphan = Entry { station: "B", change: :received(minutes.span(0, 1)) }
  var ledger = Ledger.open("state")
  ledger.commit([Entry { station: "A", change: :configured(at_minute(0), 1h) }])
  ledger.journal.append(each(bytes.encode(Record { entries: [orphan] }), copy "junk".bytes))
  ledger.commit([Entry { station: "A", change: :received(minutes.span(0, 1)) }])
  Disk.restart(0)
  expect Ledger.open("state") fails error.Error { cause: :damaged, .. }
}

test "a record that was saved before there were absent spans means what it did" {
  hex = "81abeda4022073c482c2aa11001b00a493d64141c11e3682610ab8151b0046c323004141c1a4bb"
    + "82610ab8151b00180d8f1b008c86474141c1a53482610ab8151b00180d8f1b00d2496b4141"
  var stations = Map<Name, Station>()
  stations["A"] = Station.new(at_minute(5), 2h)
  var expected = Station.new(at_minute(0), 1h)
  expected.receive(minutes.span(0, 10))
  expected.promote(minutes.span(20, 30))
  expect replay(edit stations, codec.from_hex(hex) else panic("expected hex"))
  expect stations["A"] == expected
}
