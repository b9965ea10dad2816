import system { FakeDisk, FakeLog }
import ./minutes { Length, Piece, at_minute, span }

with Fs, Disk, FileInfo, FileControl = FakeDisk.new(), Log = FakeLog.new()

const policy = Policy { max_running: 2, max_lag: 5m, join: 2m, max_request: 20m, retry: 1m }

// Returns a tracker with stations A and B, which begin at minute 0 and keep an hour.
fn two_stations() -> Tracker {
  var tracker = Tracker.open("state", policy)
  expect tracker.answer(:add(protocol.Add { station: "A", keeps_seconds: 1h }), at_minute(0))
    is :done
  expect tracker.answer(:add(protocol.Add { station: "B", keeps_seconds: 1h }), at_minute(0))
    is :done
  tracker
}

fn Tracker.states(edit self, name: Name, now: Int) -> List<State> {
  reply = @answer(:show(protocol.Show { station: name }), at_minute(now))
  :timeline(timeline) = reply else panic("expected a timeline")
  timeline.segments.map(segment => segment.state)
}

test "a bad arrival is refused, and the others are kept" {
  var tracker = two_stations()
  arrivals = [
    Arrival { via: :live, station: "X", span: span(0, 10) },
    Arrival { via: :live, station: "A", span: span(0, 11) },
    Arrival { via: :live, station: "B", span: span(0, 12) },
  ]
  expect tracker.record(arrivals, at_minute(10)).refused == [
    protocol.Refused { index: 0, reason: "there's no station X" },
    protocol.Refused { index: 2, reason: "the span ends in the future" },
  ]
  expect tracker.states("A", 10) == [:present] and tracker.states("B", 10) == [:pending]
  expect not tracker.schedule.is_behind("A", at_minute(10))
    and tracker.schedule.is_behind("B", at_minute(10))
}

test "late data doesn't make a feed look live, however recent it is" {
  var tracker = two_stations()
  _ = tracker.record([Arrival { via: :late, station: "A", span: span(5, 10) }], at_minute(10))
  expect tracker.states("A", 10) == [:pending, :present]
  expect tracker.schedule.is_behind("A", at_minute(10))
}

type Age = Int where 0 <= it <= 7
type Happening = pass(Length) | set_back(Length) | packet(Age)

test "however the clock is set back, only a feed with recent data is live" (
  happenings: List<Happening>,
) {
  // `age` is how old the feed's newest data really is, whatever the clock says.
  var tracker = Tracker.open("state", policy), now = 100_000, age = 1000
  add = protocol.Add { station: "A", keeps_seconds: 10000h, since: at_minute(0) }
  expect tracker.answer(:add(add), at_minute(now)) is :done
  for happening in happenings {
    match happening {
      :pass(minutes) => {
        now += minutes
        age += minutes
      }
      :set_back(minutes) => now -= minutes
      :packet(lag) => {
        arrival = Arrival { via: :live, station: "A", span: span(now - lag - 1, now - lag) }
        expect tracker.record([arrival], at_minute(now)).refused.is_empty()
        age = min(age, lag)
      }
    }

    started = tracker.start_retrieval(at_minute(now))
    expect tracker.schedule.is_behind("A", at_minute(now)) == (started is none)
    if age > 5 { expect started is none }
    if happening is :packet(lag) and lag <= 5 { expect started is not none }
    if started is some(retrieval) {
      expect tracker.record_retrieved("A", [retrieval.span], at_minute(now)).is_empty()
      expect tracker.finish_retrieval("A", :timeout, at_minute(now)) is :success
    }
  }
}

test "adding a station again changes how long it keeps data, and nothing else" {
  var tracker = two_stations()
  _ = tracker.record([Arrival { via: :live, station: "A", span: span(10, 100) }], at_minute(100))
  expect tracker.states("A", 100) == [:lost, :present]
  expect tracker.answer(:add(protocol.Add { station: "A", keeps_seconds: 2h }), at_minute(100))
    is :done
  expect tracker.states("A", 100) == [:pending, :present]
}

test "the clock puts no fractions of a second in a timeline" {
  var tracker = Tracker.open("state", policy)
  _ = tracker.answer(:add(protocol.Add { station: "A", keeps_seconds: 1h }), at_minute(0) + 300ms)
  expect tracker.timeline("A", none, none, at_minute(70) + 900ms).map(segment => segment.span)
    == [span(0, 10), span(10, 70)]
}

// Plays a minute at station A, which is live, lacks its first hour and never sends any of it.
// Returns the span that it's asked for, if a retrieval starts.
fn Tracker.fail_for_a_minute(edit self, edit now: Int, edit busy_until: Int?, takes: Int) -> Span? {
  now += 1
  _ = @record([Arrival { via: :live, station: "A", span: span(60, now) }], at_minute(now))
  if busy_until == now {
    expect @finish_retrieval("A", :timeout, at_minute(now)) is :failure
    busy_until = none
  }

  started = try @start_retrieval(at_minute(now))
  busy_until = now + takes
  started.span
}

type Delay = Int where 0 <= it <= 200

test "whenever it's promoted, a hole is asked for as soon as its station is free" (
  quakes: List<(Delay, Piece)>,
  takes: Length,
) {
  var tracker = Tracker.open("state", policy), now = 100, busy_until: Int? = none
  add = protocol.Add { station: "A", keeps_seconds: 1000h, since: at_minute(0) }
  expect tracker.answer(:add(add), at_minute(now)) is :done

  for (delay, piece) in quakes.first_items(4) {
    for _ in 0..delay {
      _ = tracker.fail_for_a_minute(edit now, edit busy_until, takes)
    }

    promotion = protocol.Promotion { span: piece.as_span() }
    expect tracker.answer(:promote(promotion), at_minute(now)) is :summaries(_)
    for _ in now + 1..(busy_until else now) {
      expect tracker.fail_for_a_minute(edit now, edit busy_until, takes) is none
    }

    expect tracker.fail_for_a_minute(edit now, edit busy_until, takes) == piece.as_span()
    expect tracker.answer(:demote(promotion), at_minute(now)) is :done
  }
}

test "only shortening how long a station keeps its data ends its waits" {
  var tracker = Tracker.open("state", policy), now = 24 * 60 - 21, busy_until: Int? = none
  add = protocol.Add { station: "A", keeps_seconds: 72h, since: at_minute(50) }
  expect tracker.answer(:add(add), at_minute(now)) is :done

  // The hole is a day old when its seventh failure begins a wait of 64 minutes.
  for _ in 0..7 {
    while tracker.fail_for_a_minute(edit now, edit busy_until, 1) is none {}
  }

  expect tracker.fail_for_a_minute(edit now, edit busy_until, 1) is none
  expect at_minute(now) == at_minute(50) + 24h

  for keeps in [72h, 96h, 25h] {
    expect tracker.answer(:add(protocol.Add { ..add, keeps_seconds: keeps }), at_minute(now))
      is :done
    expect tracker.start_retrieval(at_minute(now))?.span
      == if keeps == 25h { span(50, 60) } else { none }
  }
}
