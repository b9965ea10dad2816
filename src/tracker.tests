import system { FakeDisk, FakeLog }
import ./minutes { at, span }

with Fs, Disk, FileInfo, FileControl = FakeDisk.new(), Log = FakeLog.new()

const policy = Policy { max_running: 2, max_lag: 5m, join: 2m, max_request: 20m, retry: 1m }

// Returns a tracker with stations A and B, which begin at minute 0 and keep an hour.
fn two_stations() -> Tracker {
  var tracker = Tracker.open("state", policy)
  expect tracker.answer(:add(protocol.Add { station: "A", keeps_seconds: 1h }), at(0)) is :done
  expect tracker.answer(:add(protocol.Add { station: "B", keeps_seconds: 1h }), at(0)) is :done
  tracker
}

fn Tracker.states(edit self, name: Name, now: Int) -> List<State> {
  reply = @answer(:show(protocol.Show { station: name }), at(now))
  :timeline(timeline) = reply else panic("expected a timeline")
  timeline.segments.map(segment => segment.state)
}

test "a bad arrival is refused, and the others are kept" {
  var tracker = two_stations()
  arrivals = [
    Arrival { via: :live, station: "X", span: span(0, 10) },
    Arrival { via: :live, station: "A", span: span(0, 11) },
    Arrival { via: :live, station: "B", span: span(0, 12) },
  ]
  expect tracker.record(arrivals, at(10)).refused == [
    protocol.Refused { index: 0, reason: "there's no station X" },
    protocol.Refused { index: 2, reason: "the span ends in the future" },
  ]
  expect tracker.states("A", 10) == [:present] and tracker.states("B", 10) == [:pending]
  expect not tracker.schedule.is_behind("A", at(10)) and tracker.schedule.is_behind("B", at(10))
}

test "late data doesn't make a feed look live, however recent it is" {
  var tracker = two_stations()
  _ = tracker.record([Arrival { via: :late, station: "A", span: span(5, 10) }], at(10))
  expect tracker.states("A", 10) == [:pending, :present]
  expect tracker.schedule.is_behind("A", at(10))
}

test "adding a station again changes how long it keeps data, and nothing else" {
  var tracker = two_stations()
  _ = tracker.record([Arrival { via: :live, station: "A", span: span(10, 100) }], at(100))
  expect tracker.states("A", 100) == [:lost, :present]
  expect tracker.answer(:add(protocol.Add { station: "A", keeps_seconds: 2h }), at(100)) is :done
  expect tracker.states("A", 100) == [:pending, :present]
}

test "the clock puts no fractions of a second in a timeline" {
  var tracker = Tracker.open("state", policy)
  _ = tracker.answer(:add(protocol.Add { station: "A", keeps_seconds: 1h }), at(0) + 300ms)
  expect tracker.timeline("A", none, none, at(70) + 900ms).map(segment => segment.span)
    == [span(0, 10), span(10, 70)]
}
