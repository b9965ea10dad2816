// Compares the tracker with a model of its rules, which looks at one minute at a time. The model
// calls none of the code that it checks.
import sim
import system { FakeDisk, FakeLog }
import ./minutes { Length, Minute, Piece, at_minute, span }
import ./protocol { Arrival, Ending, Feed, Hole, Risk, Via, Why }
import ./schedule { Policy }
import ./spans { Span }
import ./station { Name, State }
import ./tracker { Tracker }

with Fs, Disk, FileInfo, FileControl = FakeDisk.new(), Log = FakeLog.new()

const policy = Policy { max_running: 2, max_lag: 5m, join: 2m, max_request: 20m, retry: 1m }

type Which = a | b | c
type Keeps = Int where 5 <= it <= 60
type Offset = Int where -10 <= it <= 20
type Lag = Int where -2 <= it <= 7

type Step =
  | add(Which, since: Minute?, Keeps)
  | live(Which, Lag)  // a packet of one minute, which ends this long ago
  | late(Which, Piece)
  | mark(Which?, Piece, is_promoted: Bool)
  | pass(Length)
  | start
  | finish(Which, got: Length)
  | get_nothing(Which)
  | exit_with_0(Which)  // having sent no data
  // a running retrieval's line, placed from its request's start
  | report_absent(Which, Offset, Length)
  | restart

type Steps = List<Step> where it.size <= 40

data ModelRequest {
  from: Int,
  to: Int,
  is_promoted: Bool,
  holes: List<Int>,
  asked_at: Int,
  has_absent_hole: Bool = false,  // whether a `none` line covered one while it was pending
}

// The last time that a minute was asked for in vain.
data ModelFailure { number: Int, doubled_wait: Int, waits_until: Moment }

data ModelStation {
  since: Int,
  keeps: Int,
  received: Set<Int> = Set(),
  absent: Set<Int> = Set(),
  promoted: Set<Int> = Set(),
  live_until: Int? = none,
  running: ModelRequest? = none,
  promoted_meanwhile: List<Piece> = [],
  failure_count: Int = 0,
  failed: Map<Int, ModelFailure> = Map(),
  wasted: Int = 0,
  rests_until: Int = 0,
  lends_turn: Bool = false,
  gives_up_turn: Bool = false,
  fruitless: List<Ending> = [],  // how each retrieval has ended since one didn't fail
}

data Model { now: Int, jobs: Int = 2, stations: Map<Name, ModelStation> = Map() }

fn ModelStation.state(self, minute: Int, now: Int) -> State {
  if @received.has(minute) { return :present }
  if minute + @keeps < now or @absent.has(minute) { :lost } else { :pending }
}

fn ModelStation.pending(self, from: Int, to: Int, now: Int) -> List<Int> {
  List.filled_by(to - from, n => from + n).filter(minute => @state(minute, now) is :pending)
}

fn ModelStation.request(self, now: Int, is_lent: Bool) -> ModelRequest? {
  live_until = try @live_until
  if now - live_until > 5 or @running is not none { return none }
  var holes = List<Int>()
  for minute in @since..min(live_until, now) {
    is_waiting = @failed.get(minute) is some(failure) and at_minute(now) < failure.waits_until
    if @state(minute, now) is :pending and not is_waiting { holes.push(minute) }
  }

  if is_lent {
    earliest = try holes.map(minute => @failed.get(minute)?.number else 0).min()
    holes.retain(minute => (@failed.get(minute)?.number else 0) == earliest)
  }

  is_promoted = holes.any(minute => @promoted.has(minute))
  if is_promoted { holes.retain(minute => @promoted.has(minute)) }
  from = try holes.first()
  var to = from
  for minute in holes {
    if minute - to <= 2 and minute < from + 20 { to = minute + 1 }
  }

  ModelRequest { from, to, is_promoted, holes: @pending(from, to, now), asked_at: now }
}

fn ModelStation.forgive(edit self, from: Int, to: Int) {
  @failed.retain((minute, _) => not (from <= minute < to))
  @wasted = 0
  @rests_until = 0
  @lends_turn = false
  @gives_up_turn = false
}

fn ModelStation.note_failure(edit self, request: ModelRequest, now: Int) {
  var doubled_wait = 1
  for minute in request.from..request.to {
    if @failed.get(minute) is some(failure) {
      doubled_wait = max(doubled_wait, min(2 * failure.doubled_wait, 64))
    }
  }

  time_left = max(request.from + @keeps - now, 0)
  waits_until = at_minute(now) + (30s * time_left).clamp(1m, 1m * doubled_wait)
  @failure_count += 1
  for minute in request.from..request.to {
    @failed[minute] = ModelFailure { number: @failure_count, doubled_wait, waits_until }
  }

  @lends_turn = doubled_wait > 1 and not @lends_turn
  @gives_up_turn = not @fruitless.is_empty()
  @rests_until = now + min(@wasted, 64)
  @wasted += now - request.asked_at
}

// Returns false if it failed.
fn ModelStation.finish(edit self, request: ModelRequest, code: Int, now: Int) -> Bool {
  // A span's failure is forgotten once all of it is lost.
  var oldest = now - @keeps
  while @failed.has(oldest) and @failed.get(oldest - 1) == @failed.get(oldest) { oldest -= 1 }
  @failed.retain((minute, _) => minute >= oldest)

  has_data = request.holes.any(minute => @received.has(minute))
  is_open = request.holes.any(minute => minute >= @since and @state(minute, now) is :pending)
  has_broken_off = not has_data and is_open and code != 0
  is_success = (has_data or request.has_absent_hole) and not has_broken_off
  if is_success { @forgive(request.from, request.to) } else { @note_failure(request, now) }
  for piece in replace(edit @promoted_meanwhile, []) {
    @forgive(piece.from, piece.from + piece.length)
  }

  is_success
}

fn Model.start(edit self) -> (Name, Span)? {
  free = @jobs - @stations.count((_, station) => station.running is not none)
  ranks = @stations.filter_map((name, station) => {
    urgent = try station.request(@now, is_lent: false)
    (@now < station.rests_until, not urgent.is_promoted, urgent.from + station.keeps, name)
  })

  (is_resting, _, _, due) = try copy ranks.min_by(rank => (rank.0, rank.1, rank.2))
  if free == 0 or (is_resting and free == 1 and @jobs > 1) { return none }
  var name = due
  if replace(edit @stations[due].gives_up_turn, false) {
    for failures in reverse 0..@stations[due].fruitless.size {
      equals = ranks.filter(rank => not rank.0 and @stations[rank.3].fruitless.size == failures)
      if equals.min_by(rank => (rank.1, rank.2)) is some(first) { name = first.3 }
    }
  }

  edit chosen = @stations[name]
  request = try chosen.request(@now, chosen.lends_turn)
  chosen.running = request
  (name, span(request.from, request.to))
}

// Ends a station's retrieval, if it has one, after it has sent that many minutes.
fn Model.finish(edit self, edit tracker: Tracker, name: Name, got: Int, code: Int) {
  edit station = @stations.get(name) else return
  request = station.running.take() else return
  if got > 0 {
    to = min(request.from + got, @now)
    expect tracker.record_retrieved(name, [span(request.from, to)], at_minute(@now)).is_empty()
    for minute in request.from..to { station.received.add(minute) }
  }

  ending: Ending = :exit(protocol.Exit { code })
  is_success = station.finish(request, code, @now)
  expect (tracker.finish_retrieval(name, ending, at_minute(@now)) is :success) == is_success
  if is_success { station.fruitless.clear() } else { station.fruitless.push(ending) }
}

// Has a station's retrieval print a `none` line, if it has one running.
fn Model.report_absent(edit self, edit tracker: Tracker, name: Name, offset: Int, length: Int) {
  edit station = @stations.get(name) else return
  request = station.running else return
  from = request.from + offset
  to = from + length
  is_accepted = to <= @now + 1
  expect tracker.record_absent(name, [span(from, to)], at_minute(@now)).is_empty() == is_accepted
  if not is_accepted { return }
  if station.pending(from, to, @now).any(minute => request.holes.has(minute)) {
    station.running = ModelRequest { ..request, has_absent_hole: true }
  }

  for minute in from..to { station.absent.add(minute) }
}

fn Model.report(edit self, edit tracker: Tracker, via: Via, name: Name, from: Int, to: Int) {
  arrivals = [Arrival { via, station: name, span: span(from, to) }]
  reply = tracker.answer(:arrived(protocol.Arrived { arrivals }), at_minute(@now))
  is_accepted = @stations.has(name) and to <= @now + 1
  expect reply is :recorded(recorded) and recorded.refused.is_empty() == is_accepted
  if not is_accepted { return }

  edit station = @stations[name]
  for minute in from..to { station.received.add(minute) }
  if via is :live { station.live_until = max(station.live_until else to, to) }
}

// Takes a step in both the model and the tracker.
fn Model.take_step(edit self, edit tracker: Tracker, step: Step) {
  now = at_minute(@now)
  match step {
    :add(which, since, keeps) => {
      add = protocol.Add {
        station: which.name,
        keeps_seconds: 1m * keeps,
        since: since.map(at_minute),
      }

      expect tracker.answer(:add(add), now) is :done
      edit station = @stations.get_or_insert(which.name, ModelStation { since: @now, keeps })
      station.since = since else station.since
      if keeps < station.keeps {
        for _, edit failure in station.failed { failure.waits_until = now }
      }

      station.keeps = keeps
    }
    :live(which, lag) => @report(edit tracker, :live, which.name, @now - lag - 1, @now - lag)
    :late(which, piece) =>
      @report(edit tracker, :late, which.name, piece.from, piece.from + piece.length)
    :mark(which, piece, is_promoted) => {
      stations: List<Name> = if which is some(one) { [one.name] } else { [] }
      promotion = protocol.Promotion { stations, span: piece.as_span() }
      reply =
        tracker.answer(if is_promoted { :promote(promotion) } else { :demote(promotion) }, now)
      expect (reply is :failed(_)) == stations.any(name => not @stations.has(name))
      for name, edit station in @stations {
        if not (stations.is_empty() or stations.has(name)) { continue }
        if is_promoted {
          station.forgive(piece.from, piece.from + piece.length)
          if station.running is not none { station.promoted_meanwhile.push(piece) }
        }

        for minute in piece.from..piece.from + piece.length {
          if is_promoted {
            station.promoted.add(minute)
          } else {
            station.promoted.swap_remove(minute)
          }
        }
      }
    }
    :pass(minutes) => @now += minutes
    :start => expect tracker.start_retrieval(now).map(next => (next.station, next.span)) == @start()
    :finish(which, got) => @finish(edit tracker, which.name, got, code: @now)
    :get_nothing(which) => @finish(edit tracker, which.name, 0, code: @now)
    :exit_with_0(which) => @finish(edit tracker, which.name, 0, code: 0)
    :report_absent(which, offset, length) =>
      @report_absent(edit tracker, which.name, offset, length)
    :restart => {
      Disk.restart(Sim.below(9))
      tracker = Tracker.open("state", Policy { ..policy, max_running: @jobs })
      for _, edit station in @stations {
        station = ModelStation {
          since: station.since,
          keeps: station.keeps,
          received: station.received,
          absent: station.absent,
          promoted: station.promoted,
        }
      }
    }
  }
}

fn ModelStation.feed(self, now: Int) -> Feed {
  until = @live_until else return :unheard
  if now - until > 5 { :behind } else { :live }
}

// Returns none if that minute isn't a hole.
fn ModelStation.why(self, minute: Int, now: Int) -> Why? {
  if @state(minute, now) is not :pending { return none }
  if @feed(now) is :live and @live_until is some(until) and minute >= until { return none }
  if @running is some(request) and request.from <= minute < request.to { return :retrieving }
  if @feed(now) is :unheard { return :unheard }
  if @feed(now) is :behind { return :behind }
  if @failed.get(minute) is some(failure) and at_minute(now) < failure.waits_until {
    return :waiting(protocol.Waiting { until: failure.waits_until })
  }

  if now < @rests_until { :resting } else { :queued }
}

fn ModelStation.holes(self, name: Name, within: Int, now: Int) -> List<Hole> {
  var rows = List<Hole>()
  for minute in @since..now {
    left = minute + @keeps - now
    if left >= within { continue }
    why = @why(minute, now) else continue
    is_promoted = @promoted.has(minute)
    if edit rows.last() is some(row)
        and (row.span.to, row.why, row.is_promoted) == (at_minute(minute), why, is_promoted) {
      row.span = Span { from: row.span.from, to: at_minute(minute + 1) }
      row.length_seconds += 1m
    } else {
      rows.push(Hole {
        station: name,
        span: span(minute, minute + 1),
        length_seconds: 1m,
        left_seconds: 1m * left,
        why,
        is_promoted,
      })
    }
  }

  rows
}

fn Model.compare_warnings(self, edit tracker: Tracker, within: Int) {
  var holes = List<Hole>(), risks = List<Risk>()
  for name in @stations.keys().sorted() {
    station = @stations[name]
    rows = station.holes(name, within, @now)
    risks.push(Risk {
      station: name,
      at_risk_seconds: 1m * rows.sum(row => row.length_seconds / 1m),
      left_seconds: rows.map(row => row.left_seconds).min() else continue,
      feed: station.feed(@now),
      failures: station.fruitless.size,
      last: station.fruitless.last(),
    })

    holes += rows
  }

  holes.sort_by(row => row.left_seconds)
  risks.sort_by(row => row.left_seconds)
  expect tracker.answer(:holes(protocol.Holes { within_seconds: 1m * within }), at_minute(@now))
    == :holes(protocol.HoleList { holes })
  expect tracker.answer(:check(protocol.Check { within_seconds: 1m * within }), at_minute(@now))
    == :risks(protocol.Risks { stations: risks })
}

fn Model.compare(self, edit tracker: Tracker) {
  for within in [1, 15, 60] { @compare_warnings(edit tracker, within) }
  for name, station in @stations {
    var expected = List<(Moment, State, Bool)>(), shown = List<(Moment, State, Bool)>()
    for minute in station.since..@now {
      state = station.state(minute, @now)
      expected.push((at_minute(minute), state, state is :pending and station.promoted.has(minute)))
    }

    reply = tracker.answer(:show(protocol.Show { station: name }), at_minute(@now))
    :timeline(timeline) = reply else panic("expected a timeline")
    for segment in timeline.segments {
      for offset in 0..segment.span.length() / 1m {
        shown.push((segment.span.from + 1m * offset, segment.state, segment.is_promoted))
      }
    }

    expect shown == expected

    status = tracker.answer(:status(protocol.Status { stations: [name] }), at_minute(@now))
    :summaries(summaries) = status else panic("expected a summary")
    summary = summaries.stations[0]
    expect summary.is_behind == not (station.live_until is some(until) and @now - until <= 5)
    expect summary.retrieving?.from == station.running.map(request => at_minute(request.from))
    expect [summary.present_seconds, summary.pending_seconds, summary.lost_seconds]
      == State.all.map(state => 1m * expected.count(minute => minute.1 == state))
  }
}

test "any history of requests, retrievals and power cuts matches the model" (steps: Steps) {
  var tracker = Tracker.open("state", policy), model = Model { now: 40 }
  opening: List<Step> = [:add(:a, 0, 35), :add(:b, 5, 50), :live(:a, 0), :live(:b, 0)]

  // The ending has every station compete, whatever has happened to its feed.
  ending: List<Step> = [:live(:a, 0), :live(:b, 0), :live(:c, 0), :start, :start, :start]
  for step in opening + steps + ending {
    model.take_step(edit tracker, step)
    model.compare(edit tracker)
  }
}

type FewJobs = Int where 1 <= it <= 3

// A step, and then some minutes in which every retrieval fails, though one station's takes them
// all. That station's `keeps` is then set.
data Round { step: Step, minutes: Length, slow: Which, keeps: Keeps }

type Rounds = List<Round> where it.size <= 12

// Failures in a row are rare in the histories above, so they seldom reach a rest or a long wait.
test "any history that's full of failures matches the model" (rounds: Rounds, jobs: FewJobs) {
  var tracker = Tracker.open("state", Policy { ..policy, max_running: jobs })
  var model = Model { now: 40, jobs }
  for which in Which.all {
    model.take_step(edit tracker, :add(which, 33, 30 + 10 * Int(which)))
    model.take_step(edit tracker, :late(which, Piece { from: 35, length: 3 }))
  }

  for round in rounds {
    var steps: List<Step> = [round.step]
    for _ in 0..round.minutes {
      steps += [:live(:a, 0), :live(:b, 0), :live(:c, 0), :start, :start, :start, :pass(1)]
      steps += Which.all.filter(which => which != round.slow).map(which => Step.get_nothing(which))
    }

    steps += [:get_nothing(round.slow), :add(round.slow, none, round.keeps)]
    for step in steps {
      model.take_step(edit tracker, step)
      if step is :live(:c, _) | :pass(_) { model.compare_warnings(edit tracker, 60) }
    }

    model.compare(edit tracker)
  }
}

type Delay = Int where 0 <= it <= 7

// A retrieval that prints a `none` line after some minutes, and a step that's taken before it ends.
data Absence {
  which: Which,
  after: Delay,
  offset: Offset,
  length: Length,
  meanwhile: Step,
  exits_with_0: Bool,
}

type Absences = List<Absence> where it.size <= 10

// The histories above seldom have a retrieval running when it's time for a `none` line.
test "any history that's full of none lines matches the model" (absences: Absences) {
  var tracker = Tracker.open("state", policy), model = Model { now: 40 }
  for which in Which.all {
    model.take_step(edit tracker, :add(which, 10, 20 + 15 * Int(which)))
  }

  for absence in absences {
    which = absence.which
    line = Step.report_absent(which, absence.offset, absence.length)
    var steps: List<Step> = [:live(which, 0), :start]
    if Length.of(absence.after) is some(minutes) { steps.push(:pass(minutes)) }
    steps += [line, absence.meanwhile]
    steps.push(if absence.exits_with_0 { :exit_with_0(which) } else { :get_nothing(which) })
    for step in steps {
      model.take_step(edit tracker, step)
      model.compare(edit tracker)
    }
  }
}
