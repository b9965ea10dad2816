// Terms and lemmas for the proof that a checkpoint rebuilds the stations.
part of ledger

spec fn differs_only_at(name: Name, was: [Record], now: [Record]) -> Bool {
  every other: Name {
    every t: Moment {
      other == name or restored(now, other, t) == restored(was, other, t)
    }
  }
}

// The order of such changes doesn't matter.
spec fn only_adds(changes: [Change]) -> Bool {
  every change in changes { change is :received(_) | :absent(_) | :promoted(_) }
}

spec fn Facts.plus(self, changes: [Change], t: Moment) -> Facts {
  receives = any change in changes { change is :received(span) and span.has(t) }
  marks_absent = any change in changes { change is :absent(span) and span.has(t) }
  promotes = any change in changes { change is :promoted(span) and span.has(t) }
  Facts {
    ..self,
    is_received: @is_received or receives,
    is_absent: @is_absent or marks_absent,
    is_promoted: @is_promoted or promotes,
  }
}

proof fn effect_of_adding(entries: [Entry], changes: [Change], name: Name) {
  require entries.size == changes.size
  require every i, entry in entries { entry.station == name and entry.change == changes[i] }
  claim every was: Facts {
    every t: Moment {
      if only_adds(changes) { effect(entries, was, name, t) == was.plus(changes, t) }
    }
  }

  if entries.size > 0 {
    effect_of_adding(entries[..entries.size - 1], changes[..changes.size - 1], name)
  }
}
