import ./minutes { at_minute, span }

const policy = Policy { max_running: 2, max_lag: 5m, join: 2m, max_request: 20m, retry: 1m }

data Network { stations: Map<Name, Station> = Map(), schedule: Schedule = Schedule.new(policy) }

// Adds a station whose feed has delivered all of the first 100 minutes, apart from these holes.
fn Network.add(edit self, name: Name, keeps: Period, holes: [Span]) {
  var station = Station.new(at_minute(0), keeps)
  for minute in 0..100 {
    if not holes.any(hole => hole.has(at_minute(minute))) {
      station.receive(span(minute, minute + 1))
    }
  }

  @stations[name] = station
  @schedule.hear_live(name, at_minute(100), at_minute(100))
}

fn Network.feed(edit self, name: Name, now: Int) {
  @stations[name].receive(span(now - 1, now))
  @schedule.hear_live(name, at_minute(now), at_minute(now))
}

fn Network.start(edit self, now: Int) -> (Name, Span)? {
  next = try @schedule.start_next(@stations, at_minute(now))
  (next.station, next.span)
}

fn Network.finish(edit self, name: Name, received: [Span], now: Int) {
  for part in received { @stations[name].receive(part) }
  _ = @schedule.finish(name, @stations[name], :timeout, at_minute(now))
}

// What is asked for, and in which order.

test "the hole that will be overwritten first goes first, even if it isn't the oldest" {
  var network = Network {}
  network.add("A", 10h, [span(10, 20)])
  network.add("B", 2h, [span(50, 60), span(70, 80)])
  network.add("C", 20h, [span(0, 5)])
  expect network.start(100) == ("B", span(50, 60))
  expect network.start(100) == ("A", span(10, 20))
  expect network.start(100) is none
  network.finish("B", [span(50, 60)], 100)
  expect network.start(100) == ("B", span(70, 80))
}

test "just the promoted part of a hole jumps the queue" {
  var network = Network {}
  network.add("A", 2h, [span(10, 20)])
  network.add("B", 10h, [span(30, 90)])
  network.stations["B"].promote(span(60, 65))
  expect network.start(100) == ("B", span(60, 65))
}

test "neither lost data nor data that's still on its way is asked for" {
  var network = Network {}
  network.add("A", 50m, [span(10, 20)])
  expect network.start(104) is none
  network.add("B", 50m, [span(40, 60)])
  expect network.start(104) == ("B", span(54, 60))
}

test "the rest of a partial retrieval is asked for at once" {
  var network = Network {}
  network.add("A", 10h, [span(10, 20)])
  expect network.start(100) == ("A", span(10, 20))
  network.finish("A", [span(10, 13)], 100)
  expect network.start(100) == ("A", span(13, 20))
}

// Feeds.

test "nothing starts while the feed is behind" {
  var network = Network {}
  network.add("A", 10h, [span(10, 20)])
  expect not network.schedule.is_behind("A", at_minute(105))
  expect network.start(106) is none

  // It's back, but still catching up.
  network.schedule.hear_live("A", at_minute(150), at_minute(200))
  expect network.start(200) is none
  network.schedule.hear_live("A", at_minute(199), at_minute(200))

  // A packet may come out of order.
  network.schedule.hear_live("A", at_minute(160), at_minute(200))
  expect network.start(200) == ("A", span(10, 20))
}

test "a dead feed doesn't look live after the clock is set back" {
  var network = Network {}
  network.add("A", 10h, [span(10, 20)])
  expect network.start(50) is none
  network.schedule.hear_live("A", at_minute(50), at_minute(50))
  expect network.start(50) == ("A", span(10, 20))
}

// Waits.

test "a hole that the station can't fill doesn't hold up its others" {
  var network = Network {}
  network.add("A", 10h, [span(10, 40)])
  expect network.start(100) == ("A", span(10, 30))
  network.finish("A", [span(0, 10)], 100)  // It only sent what was here already.
  expect network.start(100) == ("A", span(30, 40))
  network.finish("A", [span(30, 40)], 100)
  expect network.start(100) is none
  network.schedule.note_promotion("A", span(15, 16))
  expect network.start(100) == ("A", span(15, 16))
}

test "the wait between tries doubles, up to 64 times the first" {
  var network = Network {}, tries = List<Int>()
  network.add("A", 100h, [span(10, 20)])
  for now in 100..300 {
    network.feed("A", now)
    if network.start(now) is none { continue }
    tries.push(now - 100)
    network.finish("A", [], now)
  }

  expect tries == [0, 1, 3, 7, 15, 31, 63, 127, 191]
}

test "a span that's promoted while it's being retrieved doesn't wait out its earlier failures" {
  var network = Network {}
  network.add("A", 100h, [span(10, 20)])
  for now in 100..163 {
    network.feed("A", now)
    if network.start(now) is not none { network.finish("A", [], now) }
  }

  expect network.start(163) == ("A", span(10, 20))
  network.stations["A"].promote(span(12, 15))
  network.schedule.note_promotion("A", span(12, 15))
  network.finish("A", [], 164)
  expect network.start(164) == ("A", span(12, 15))
}

// Fails every retrieval at once, looking each second for these minutes. Returns when each began.
fn Network.keep_failing(edit self, from: Int, to: Int) -> List<Moment> {
  var tries = List<Moment>()
  for second in 60 * from..60 * to {
    now = at_minute(0) + 1s * second
    if second % 60 == 0 { @feed("A", second / 60) }
    if @schedule.start_next(@stations, now) is none { continue }
    expect @schedule.finish("A", @stations["A"], :timeout, now) is :failure
    tries.push(now)
  }

  tries
}

test "waits halve as the end nears, down to the first wait, until all of the hole is lost" {
  time_left = each(40m, 48h)
  var network = Network { schedule: Schedule.new(Policy { ..policy, max_request: 1h }) }
  network.add("A", 163m + time_left, [span(0, 60)])
  expect network.keep_failing(100, 163).size == 6
  tries = network.keep_failing(163, 280)
  waits = List.filled_by(tries.size - 1, n => tries[n + 1] - tries[n])
  expect tries[0] == at_minute(163)
  if time_left == 48h {
    expect waits == [64m]
  } else {
    expect waits[..5] == [20m, 10m, 5m, 150s, 75s] and waits[5..] == List.filled(61, 1m)
  }
}

test "a span that's nearly out of time still waits, and then what's left of it is asked for" {
  var network = Network {}
  network.add("A", 90m + 30s, [span(10, 20)])
  expect network.keep_failing(100, 101) == [at_minute(100)]
  expect network.start(101) == ("A", Span { from: at_minute(10) + 30s, to: at_minute(20) })
}

// Rests.

test "a station whose retrievals hang gives the others a turn" {
  var network = Network { schedule: Schedule.new(Policy { ..policy, max_running: 1 }) }
  network.add("HUNG", 10h, [span(0, 90)])
  network.add("GOOD", 20h, [span(0, 90)])
  var turns = List<Text>()
  for now in 100..220 by 15 {
    network.feed("HUNG", now)
    network.feed("GOOD", now)
    (name, asked) = network.start(now) else panic("both stations have holes")
    network.finish(name, if name == "GOOD" { [asked][..] } else { [] }, now + 15)
    turns.push(name)
  }

  expect turns.join(" ") == "HUNG HUNG GOOD GOOD HUNG GOOD GOOD GOOD"
}

// Adds a station whose only hole is minute 2. At minute 102, it has `time_left` to be retrieved.
fn Network.add_due(edit self, name: Name, time_left: Period) {
  @add(name, 100m + time_left, [span(2, 3)])
}

// Adds such stations, after two failures of other spans that leave each resting until minute 104.
fn Network.add_resting(edit self, stations: [(Name, Period)]) {
  for (name, _) in stations { @add(name, 1h, [span(90, 91), span(95, 96)]) }
  for started in [100, 102] {
    for _ in stations { expect @start(started) is not none }
    for (name, _) in stations { @finish(name, [], 102) }
  }

  for (name, time_left) in stations {
    @add_due(name, time_left)
    expect @schedule.is_resting(name, at_minute(102))
  }
}

test "a resting station goes last, and then takes the only job if its feed is still live" {
  is_live = each(true, false)
  var network = Network { schedule: Schedule.new(Policy { ..policy, max_running: 1, max_lag: 2m }) }
  network.add_resting([("A", 1h)])
  network.add_due("B", 48h)
  expect network.start(102) == ("B", span(2, 3))
  network.finish("B", [span(2, 3)], 103)
  if is_live {
    network.schedule.hear_live("A", at_minute(103), at_minute(103))
  }

  expect network.schedule.is_resting("A", at_minute(103))
  expect network.start(103) == if is_live { ("A", span(2, 3)) } else { none }
}

test "resting stations go in the usual order, and leave the last job for one that isn't resting" {
  var network = Network { schedule: Schedule.new(Policy { ..policy, max_running: 3 }) }
  network.add_resting([("A", 3h), ("B", 1h), ("C", 2h)])
  expect network.start(102) == ("B", span(2, 3))
  expect network.start(102) == ("C", span(2, 3))
  expect network.start(102) is none
  network.add_due("D", 48h)
  expect network.start(102) == ("D", span(2, 3))
}

// Turns that are lent. turns.tests has those that are given up.

test "a hole that keeps failing doesn't keep a later one from being asked for" {
  var network = Network {}
  network.add("A", 72h, [span(10, 20)])
  var now = 100
  while now < 24 * 60 {
    // The feed drops five minutes, which the station would send. The first hole always times out.
    if not (300 < now <= 305) { network.feed("A", now) }
    if network.start(now) is some((_, asked)) {
      for _ in 0..15 {
        now += 1
        if not (300 < now <= 305) { network.feed("A", now) }
      }

      network.finish("A", if asked == span(10, 20) { [] } else { [asked][..] }, now)
    }

    now += 1
  }

  expect network.stations["A"].holes(at_minute(now - 1), at_minute(now)).spans == [span(10, 20)]
}

test "a span that fails again lends every other turn, and its station keeps its place" {
  var network = Network { schedule: Schedule.new(Policy { ..policy, max_running: 1 }) }
  network.add("A", 40h, [span(0, 1), span(50, 51), span(60, 61)])
  network.add("B", 40h, [span(10, 11)])
  var turns = List<Text>()
  for hour in 2..20 {
    now = 60 * hour
    for name in ["A", "B"] { network.feed(name, now) }
    for name in ["A", "B"] { network.stations[name].receive(span(100, now)) }
    (name, asked) = network.start(now) else panic("every wait is over within the hour")
    network.finish(name, [], now)
    turns.push("{name}{(asked.from - at_minute(0)) / 1m}")
  }

  // B only gets the turns that A gives up.
  expect turns.join(" ") == "A0 A0 B10 A50 B10 A0 B10 A60 B10 A0 B10 A50 B10 A0 B10 A60 B10 A0"
}

type Failures = Int where 0 <= it <= 3
type Minutes = Int where 0 <= it <= 15

// A hole, and how its station answers when it's asked for it.
data Outage {
  is_at_a: Bool,
  is_promoted: Bool,
  failures: Failures?,  // how many tries fail before it's sent, or none if it never is
  takes: Minutes,
}

type Outages = List<Outage> where it.size <= 8

test "what a station would send isn't overwritten, whatever else it fails to send" (
  outages: Outages,
  has_one_job: Bool,
) {
  max_running = if has_one_job { 1 } else { 2 }
  var network = Network { schedule: Schedule.new(Policy { ..policy, max_running }) }
  var wanted = Set<Int>(), tries = Map<Int, Int>(), ends = Map<Name, (Int, Int)>()
  holes = List.filled_by(outages.size, index => span(10 * index, 10 * index + 5))
  for name in ["A", "B"] { network.add(name, 72h, holes) }
  for index, outage in outages {
    (name, other) = if outage.is_at_a { ("A", "B") } else { ("B", "A") }
    network.stations[other].receive(holes[index])
    if outage.is_promoted { network.stations[name].promote(holes[index]) }
    if outage.failures is not none { wanted.add(index) }
  }

  for now in 101..72 * 60 {
    if wanted.is_empty() { break }
    for name in ["A", "B"] {
      network.feed(name, now)
      (index, end) = copy ends.get(name) else continue
      if now < end { continue }
      is_sent = outages[index].failures is some(failures) and tries[index] > failures
      network.finish(name, if is_sent { [holes[index]][..] } else { [] }, now)
      if is_sent { wanted.swap_remove(index) }
      ends.swap_remove(name)
    }

    while network.start(now) is some((name, asked)) {
      index = holes.find(asked) else panic("these holes are too far apart to be joined")
      tries.increment(index)
      ends[name] = (index, now + outages[index].takes)
    }
  }

  expect wanted.is_empty()
}
