// Decides which retrieval starts next. It runs no processes, and none of it is saved: after a
// restart nothing is running, and each feed has to show again that it's live.
//
// Each station that can be asked bids its most urgent retrieval. `next_turn` picks a station by
// those bids, and `retrieval_for` says what it's asked for. Nothing changes until `start_next`
// begins that retrieval. When it ends, `finish` tells the station's `Retries` how it went.
import ./joining
import ./protocol { Ending }
import ./retries { Retries, Streak }
import ./spans { Span, SpanSet }
import ./station { Margin, Name, Period, Station }

// How far a station's clock may be ahead of ours.
pub const max_clock_skew = 1m

pub type Jobs = Int where it >= 1

pub data Policy {
  max_running: Jobs,
  max_lag: Period,
  join: Margin,
  max_request: Period,
  retry: Period,
}

pub data Retrieval {
  station: Name,
  span: Span,
  is_promoted: Bool,
  overwritten_at: Moment,
  is_lent: Bool,  // whether it's for the station's longest untried holes, and not its most urgent
  given_by: Name? = none,  // the failing station whose turn this was
}

// The lowest is the most urgent: promoted holes, and then those closest to being overwritten.
fn Retrieval.rank(self) -> (Bool, Moment) { (not @is_promoted, @overwritten_at) }

// A station's chance to start a retrieval.
data Turn {
  bid: Retrieval,          // its most urgent one, which won it the turn
  given_by: Name? = none,  // the failing station whose turn this was
}

// A station is resting after failures in a row, and otherwise ready.
type Standing = ready | resting

// What's known of a station whose live feed has reported.
pub data Link {
  live_until: Moment,
  saw_clock_go_back: Bool = false,  // since its last report
  retries: Retries = Retries.new(),
}

// A report's age can't be told once our clock has been set back. That's also the only way for it to
// be from the future, which shows before `start_next` has looked at the clock.
fn Link.is_outdated(self, now: Moment) -> Bool {
  @saw_clock_go_back or @live_until - now > max_clock_skew
}

// A retrieval that's running.
pub data Attempt {
  span: Span,
  started: Moment,
  holes: SpanSet,  // what its span lacked when it started
  has_absent_hole: Bool = false,  // whether any of that was reported absent while still pending
  promoted_meanwhile: SpanSet = SpanSet.new(),  // at its station, whether or not in its span
}

pub type Outcome = success | failure

// Data for any of its holes is enough. A `none` line isn't, if the command then broke off.
fn Attempt.outcome(self, station: Station, ending: Ending, now: Moment) -> Outcome {
  // However the command ended, that alone never makes it a success.
  claim if result is :success {
    @has_absent_hole or any t: Moment { @holes.covers(t) and station.received.covers(t) }
  }

  if @holes.overlaps(station.received) { return :success }

  still_open = station.holes_among(@holes, now)
  prove if still_open.spans.first() is some(hole) { still_open.covers(hole.from) }
  has_broken_off =
    ending is not :exit(protocol.Exit { code: 0 }) and not still_open.spans.is_empty()
  if @has_absent_hole and not has_broken_off { :success } else { :failure }
}

// `running` is keyed by station, so a station's thin link carries one retrieval at most.
pub type Schedule {
  pub readonly policy: Policy,
  pub readonly links: Map<Name, Link> = Map(),
  pub readonly running: Map<Name, Attempt> = Map(),
  pub readonly last_look: Moment = Moment.epoch(),  // the time that `start_next` was last given
}
  claim @running.size <= @policy.max_running
  claim every name, _ in @running { @links.has(name) }
  claim every method { @policy == old @policy }

  // Only the end of a retrieval makes anything wait or rest.
  claim every method except [finish] {
    every name: Name {
      every t: Moment {
        every now: Moment { not @newly_holds_back(old self, name, t, now) }
      }
    }
  }

  claim every method except [finish] { @is_as_timely_as(old self) }
  claim every method except [finish] { @has_same_streaks(old self) }
  claim every method except [start_next, begin, finish, note_promotion, note_absent_hole] {
    identical(@running, old @running)
  }

  claim every method except [note_absent_hole] { @has_no_more_absent_holes_than(old self) }

  // Only a failure makes a station owe a turn, and only a turn or a promotion settles that.
  claim every method except [start_next, begin, finish, note_promotion] {
    every name: Name { @owes_turn(name) == (old self).owes_turn(name) }
  }

  // Only a report from a feed changes how far it's thought to have got.
  claim every method except [hear_live] {
    every name: Name { @heard(name) == (old self).heard(name) }
  }

  // Nor does anything else make up for the clock's having been set back.
  claim every method except [hear_live] {
    every name: Name {
      if (old self).doubts(name) { @doubts(name) }
    }
  }

  claim every method except [start_next, notice_clock_set_back] { @last_look == old @last_look }

pub fn Schedule.new(policy: Policy) -> Schedule {
  claim result.policy == policy and result.links.is_empty() and result.running.is_empty()

  Schedule { policy }
}

pub fn Schedule.streak(self, name: Name) -> Streak? { (try @links.get(name)).retries.streak }

pub fn Schedule.failures(self, name: Name) -> Int { @streak(name)?.failures else 0 }

// Whether earlier failures make the station go after the others.
fn Schedule.is_resting(self, name: Name, now: Moment) -> Bool {
  @links.get(name) is some(link) and link.retries.is_resting(now)
}

fn Schedule.standing(self, name: Name, now: Moment) -> Standing {
  if @is_resting(name, now) { :resting } else { :ready }
}

// Notes that a station's live feed has delivered data up to `until`.
pub fn Schedule.hear_live(edit self, name: Name, until: Moment, now: Moment) {
  claim every other: Name {
    if other != name { @heard(other) == (old self).heard(other) }
  }

  claim every other: Name {
    @doubts(other) == (other != name and (old self).doubts(other))
  }

  // The newest report counts, whatever order they come in, unless the clock was set back since.
  claim if (old self).heard(name) is some(was)
      and was - now <= max_clock_skew
      and not (old self).doubts(name) {
    @heard(name) == max(was, until)
  } else {
    @heard(name) == until
  }

  edit link = @links.get_or_insert(name, Link { live_until: until })
  if until > link.live_until or link.is_outdated(now) { link.live_until = until }
  link.saw_clock_go_back = false
}

pub fn Schedule.is_behind(self, name: Name, now: Moment) -> Bool {
  claim result
    == (@doubts(name)
      or not (@heard(name) is some(until) and -1m <= now - until <= @policy.max_lag))

  link = @links.get(name) else return true
  now - link.live_until > @policy.max_lag or link.is_outdated(now)
}

// Returns all that a station could be asked for, if there were room.
fn Schedule.askable(self, name: Name, station: Station, now: Moment) -> SpanSet {
  claim every t: Moment { result.covers(t) == @can_ask(name, station, t, now) }

  link = @links.get(name) else return SpanSet.new()
  if @is_behind(name, now) or @running.has(name) { return SpanSet.new() }

  // What's newer than the feed's last report is still on its way, and isn't a hole yet.
  station.holes(link.live_until, now).minus(link.retries.waiting(now))
}

// Returns a station's most urgent retrieval, or if `is_lent`, that of its longest untried holes.
fn Schedule.next_for(self, name: Name, station: Station, now: Moment, is_lent: Bool) -> Retrieval? {
  claim if result is some(next) { next.station == name and next.is_lent == is_lent }
  claim result?.given_by is none
  claim if result is some(next) { @allows(next, station, now) }
  claim if result is some(next) { @ends_well(next, station, now) }
  claim every t: Moment {
    if @can_ask(name, station, t, now) { result is some(next) and @puts_first(next, station, t) }
  }

  var holes = @askable(name, station, now)
  if holes.spans.is_empty() { return none }
  if is_lent { holes = @links[name].retries.longest_untried(holes) }
  promoted = holes.intersection(station.promoted)
  urgent = joining.first_request(promoted, @policy.join, @policy.max_request)
  span = try (urgent else joining.first_request(holes, @policy.join, @policy.max_request))
  Retrieval {
    station: name,
    span,
    is_promoted: urgent is not none,
    overwritten_at: span.from + station.keeps,
    is_lent,
  }
}

// Returns the most urgent retrieval of each station that has this standing and can be asked.
fn Schedule.bids(
  self,
  standing: Standing,
  stations: Map<Name, Station>,
  now: Moment,
) -> List<Retrieval> {
  claim every bid in result {
    @is_bid(bid, stations, now) and @standing(bid.station, now) == standing
  }

  claim every name, station in stations {
    every t: Moment {
      if @standing(name, now) == standing and @can_ask(name, station, t, now) {
        any bid in result { bid.station == name and bid.is_as_urgent_as(station, t) }
      }
    }
  }

  var bids = List<Retrieval>()
  for name, station in stations {
    if @standing(name, now) != standing { continue }
    bids.push(@next_for(name, station, now, is_lent: false) else continue)
  }

  bids
}

// The most urgent goes next, unless it owes a turn and another has fewer failures.
fn Schedule.turn_among_ready(self, stations: Map<Name, Station>, now: Moment) -> Turn? {
  claim if result is some(turn) {
    @is_bid(turn.bid, stations, now) and not @is_resting(turn.bid.station, now)
  }

  claim every name, station in stations {
    every t: Moment {
      if not @is_resting(name, now) and @can_ask(name, station, t, now) {
        result is some(turn) and @outranks(turn, name, station, t, now)
      }
    }
  }

  claim if result is some(turn) and turn.given_by is some(giver) {
    @owes_turn(giver)
      and @is_next(giver, stations, now)
      and @failures(turn.bid.station) < @failures(giver)
  }

  bids = @bids(:ready, stations, now)
  due = try bids.min_by(bid => bid.rank())
  if not @links[due.station].retries.owes_turn() { return Turn { bid: due } }

  least_failed = try bids.min_by(bid => (@failures(bid.station), bid.rank()))
  if @failures(least_failed.station) < @failures(due.station) {
    Turn { bid: least_failed, given_by: due.station }
  } else {
    Turn { bid: due }
  }
}

fn Schedule.turn_among_resting(self, stations: Map<Name, Station>, now: Moment) -> Turn? {
  claim if result is some(turn) {
    @is_bid(turn.bid, stations, now)
      and @is_resting(turn.bid.station, now)
      and turn.given_by is none
  }

  claim every name, station in stations {
    every t: Moment {
      if @is_resting(name, now) and @can_ask(name, station, t, now) {
        result is some(turn) and turn.bid.is_as_urgent_as(station, t)
      }
    }
  }

  bids = @bids(:resting, stations, now)
  Turn { bid: try bids.min_by(bid => bid.rank()) }
}

// Returns none if no station can be asked, or there's no job that it may take.
fn Schedule.next_turn(self, stations: Map<Name, Station>, now: Moment) -> Turn? {
  claim if result is some(turn) {
    @is_bid(turn.bid, stations, now) and @has_room_for(turn.bid.station, now)
  }

  claim every name, station in stations {
    every t: Moment {
      if @has_room_for(name, now) and @can_ask(name, station, t, now) {
        result is some(turn) and @outranks(turn, name, station, t, now)
      }
    }
  }

  free_jobs = @policy.max_running - @running.size
  if free_jobs == 0 { return none }
  if @turn_among_ready(stations, now) is some(turn) { return turn }

  // A resting station's retrieval may well hang, so it has to leave a job for the others.
  if free_jobs == 1 and @policy.max_running > 1 { return none }
  @turn_among_resting(stations, now)
}

// A station is asked for its bid, unless a span that keeps failing has lent the turn.
fn Schedule.retrieval_for(self, turn: Turn, station: Station, now: Moment) -> Retrieval {
  proved require not turn.bid.is_lent and @is_first_at(turn.bid, station, now)
  claim result.station == turn.bid.station and result.given_by == turn.given_by
  claim result.is_lent == @lends_turn(result.station)
  claim result.is_lent or result == Retrieval { ..turn.bid, given_by: turn.given_by }
  claim @is_first_at(result, station, now)

  name = turn.bid.station
  asked = if @links[name].retries.lends_turn() {
    @next_for(name, station, now, is_lent: true) else panic("the station has a hole to ask for")
  } else {
    turn.bid
  }

  Retrieval { ..asked, given_by: turn.given_by }
}

// Returns the retrieval that should start next, if there is one.
fn Schedule.choose(self, stations: Map<Name, Station>, now: Moment) -> Retrieval? {
  claim if result is some(next) { @has_room_for(next.station, now) }

  // If there's room and anything can be asked for, the turn goes to the station that has the most
  // urgent of it, with resting stations last. That's what is asked for, unless the turn is lent or
  // given up.
  claim if result is some(next) {
    stations.get(next.station) is some(station) and @allows(next, station, now)
  }

  claim every name, station in stations {
    every t: Moment {
      if @has_room_for(name, now) and @can_ask(name, station, t, now) {
        result is some(next) and @goes_first(next, stations, name, t, now)
      }
    }
  }

  // A resting station never takes the last free job of several, or goes before one that isn't
  // resting and can be asked.
  claim if result is some(next) and @is_resting(next.station, now) {
    @running.size + 1 < @policy.max_running or @policy.max_running == 1
  }

  claim if result is some(next) and @is_resting(next.station, now) {
    every name, station in stations {
      every t: Moment {
        if @can_ask(name, station, t, now) { @is_resting(name, now) }
      }
    }
  }

  // A station that owes a turn never starts while one with fewer failures is ready for it.
  claim if result is some(next) and @owes_turn(next.station) {
    every name, station in stations {
      every t: Moment {
        if @can_ask(name, station, t, now) and not @is_resting(name, now) {
          @failures(next.station) <= @failures(name)
        }
      }
    }
  }

  // A turn is only given up by a station that owes it and was next, and to one that has failed
  // less.
  claim if result is some(next) and next.given_by is some(giver) {
    @owes_turn(giver)
      and @is_next(giver, stations, now)
      and @failures(next.station) < @failures(giver)
      and not @is_resting(next.station, now)
  }

  claim if result is some(next) { next.is_lent == @lends_turn(next.station) }
  claim if result is some(next) { @ends_well(next, stations[next.station], now) }

  turn = try @next_turn(stations, now)
  @retrieval_for(turn, stations[turn.bid.station], now)
}

// Returns true if the clock has gone back since the last look, which puts every feed in doubt.
fn Schedule.notice_clock_set_back(edit self, now: Moment) -> Bool {
  claim result == (now < old @last_look)
  claim if not result { identical(self, Schedule { ..old self, last_look: now }) }

  if now >= replace(edit @last_look, now) { return false }
  for _, edit link in @links { link.saw_clock_go_back = true }
  true
}

// Counts a retrieval as running, which settles the debt of any station that gave up its turn.
fn Schedule.begin(edit self, retrieval: Retrieval, station: Station, now: Moment) {
  proved require @links.has(retrieval.station) and @running.size < @policy.max_running
  claim every name: Name {
    @owes_turn(name) == ((old self).owes_turn(name) and retrieval.given_by != name)
  }

  if retrieval.given_by is some(giver) { @links[giver].retries.give_up_turn() }
  span = retrieval.span
  holes = station.holes_among(SpanSet.between(span.from, span.to), now)
  @running[retrieval.station] = Attempt { span, started: now, holes }
}

// Returns the retrieval to start now, if there is one, and counts it as running. Call this often,
// since it's also where a clock that's been set back is noticed.
pub fn Schedule.start_next(edit self, stations: Map<Name, Station>, now: Moment) -> Retrieval? {
  // It starts just what `choose` gives, so the rules of order that are claimed there hold here.
  claim result == if now < old @last_look { none } else { (old self).choose(stations, now) }

  // A retrieval never competes with a live feed that's behind, or with another retrieval.
  claim if result is some(next) {
    @links.get(next.station) is some(link) and now - link.live_until <= @policy.max_lag
  }

  // A feed is put in doubt just when the clock has gone back.
  claim @last_look == now
  claim every name, _ in @links {
    @doubts(name) == ((old self).doubts(name) or now < old @last_look)
  }

  claim if result is some(next) { not @doubts(next.station) }

  claim if result is some(next) {
    not (old @running).has(next.station) and @running.has(next.station)
  }

  claim if result is some(next) { @running[next.station].span == next.span }
  claim if result is some(next) { @running[next.station].promoted_meanwhile.spans.is_empty() }
  claim every t: Moment {
    if result is some(next) {
      @is_sought(next.station, t)
        == (next.span.has(t) and stations[next.station].state_at(t, now) is :pending)
    }
  }

  claim every name, attempt in old @running { @running.get(name) == attempt }
  claim every name, _ in @running {
    (old @running).has(name) or (result is some(next) and next.station == name)
  }

  // Giving up a turn settles a station's debt, so it loses only the one.
  claim every name: Name {
    @owes_turn(name) == ((old self).owes_turn(name) and result?.given_by != name)
  }

  // A link is never spent on asking for what's been overwritten, or is still on its way.
  claim if result is some(next) {
    now - next.span.from <= stations[next.station].keeps
      and next.span.to <= min(now, @links[next.station].live_until)
  }

  if @notice_clock_set_back(now) { return none }
  next = try @choose(stations, now)
  @begin(next, stations[next.station], now)
  next
}

// Returns what's still pending of the holes that a station's running retrieval is for.
pub fn Schedule.open_holes(self, name: Name, station: Station, now: Moment) -> SpanSet {
  claim every t: Moment { result.covers(t) == @is_open(name, station, t, now) }

  attempt = @running.get(name) else return SpanSet.new()
  station.holes_among(attempt.holes, now)
}

pub fn Schedule.note_absent_hole(edit self, name: Name) {
  claim every other: Name { @running.has(other) == (old @running).has(other) }
  claim every other, was in old @running {
    @running[other] == Attempt { ..was, has_absent_hole: was.has_absent_hole or other == name }
  }

  if edit @running.get(name) is some(attempt) { attempt.has_absent_hole = true }
}

// Ends a station's retrieval. After a success, what's left of its span can be asked for at once.
pub fn Schedule.finish(
  edit self,
  name: Name,
  station: Station,
  ending: Ending,
  now: Moment,
) -> Outcome {
  // That station is free again, and so is its job.
  claim every other: Name {
    @running.has(other) == (other != name and (old @running).has(other))
  }

  claim @running.size == old @running.size - 1

  // Data for any of its holes is enough. A `none` line isn't, if the command then broke off.
  claim if any t: Moment { (old self).is_sought(name, t) and station.received.covers(t) } {
    result is :success
  } else if ending is not :exit(protocol.Exit { code: 0 })
      and any t: Moment { (old self).is_open(name, station, t, now) } {
    result is :failure
  } else {
    (result is :success) == (old self).has_absent_hole(name)
  }

  // Only a retrieval that failed makes anything wait or rest. That's at its own station, and is
  // over within 64 times the first wait.
  claim every other: Name {
    every t: Moment {
      every later: Moment {
        if @newly_holds_back(old self, other, t, later) {
          other == name and result is :failure and 0s <= later - now < @policy.retry * 64
        }
      }
    }
  }

  // Its span can be asked for at once if it didn't fail. Otherwise it waits, apart from what was
  // promoted meanwhile.
  claim every t: Moment {
    every later: Moment {
      if (old @running)[name].span.has(t) and 0s <= later - now < @policy.retry {
        if result is :success or (old self).was_promoted_meanwhile(name, t) {
          not @holds_back(name, t, later)
        } else {
          @is_waiting(name, t, later)
        }
      }
    }
  }

  claim every t: Moment {
    every later: Moment {
      if (old self).was_promoted_meanwhile(name, t) { not @holds_back(name, t, later) }
    }
  }

  claim every other: Name {
    every keeps: Period {
      if (other != name or keeps == station.keeps) and (old self).waits_end_in_time(other, keeps) {
        @waits_end_in_time(other, keeps)
      }
    }
  }

  // A failure adds to its own station's streak, and a success ends it.
  claim if result is :success {
    @streak(name) is none
  } else {
    @streak(name) is some(streak)
      and streak.failures == (old self).failures(name) + 1
      and streak.last == ending
  }

  claim every other: Name {
    if other != name { @streak(other) == (old self).streak(other) }
  }

  // Each failure from the second in a row costs a turn, unless there was a promotion meanwhile.
  claim @owes_turn(name)
    == (@failures(name) >= 2 and (old @running)[name].promoted_meanwhile.spans.is_empty())
  claim every other: Name {
    if other != name { @owes_turn(other) == (old self).owes_turn(other) }
  }

  attempt = @running.swap_remove(name) else panic("only a running retrieval finishes")
  edit link = @links.get(name) else panic("a retrieval only starts on a live link")
  link.retries.forget_before(station.oldest_kept(now))
  outcome = attempt.outcome(station, ending, now)
  match outcome {
    :success => link.retries.note_success(attempt.span)
    :failure => {
      took = now - attempt.started
      link.retries.note_failure(attempt.span, ending, took, station.keeps, @policy.retry, now)
    }
  }

  // A promotion that came while it ran counts as if it had come just afterwards.
  link.retries.forgive_each(attempt.promoted_meanwhile)
  outcome
}

// Ends a span's wait and its station's rest, and cancels a turn that it owes. That includes any
// that a running retrieval would cause by failing.
pub fn Schedule.note_promotion(edit self, name: Name, span: Span) {
  claim @has_same_retrievals(old self)
  claim every other: Name {
    @owes_turn(other) == (other != name and (old self).owes_turn(other))
  }

  claim every other: Name {
    every t: Moment {
      @was_promoted_meanwhile(other, t)
        == ((old self).was_promoted_meanwhile(other, t)
          or (other == name and @running.has(name) and span.has(t)))
    }
  }

  claim every t: Moment {
    every now: Moment {
      if span.has(t) { not @holds_back(name, t, now) }
    }
  }

  if edit @links.get(name) is some(link) { link.retries.forgive(span) }
  if edit @running.get(name) is some(attempt) { attempt.promoted_meanwhile.add(span) }
}

pub fn Schedule.end_waits(edit self, name: Name) {
  claim @has_ended_waits(old self, name)

  if edit @links.get(name) is some(link) { link.retries.end_waits() }
}

// The rest of this file defines the terms that the claims use.

// Whether an earlier failure keeps the moment `t` from being asked for.
pub spec fn Schedule.is_waiting(self, name: Name, t: Moment, now: Moment) -> Bool {
  @links.get(name) is some(link) and link.retries.is_waiting(t, now)
}

pub spec fn Schedule.holds_back(self, name: Name, t: Moment, now: Moment) -> Bool {
  @is_waiting(name, t, now) or @is_resting(name, now)
}

// Whether the moment `t` has a wait, or its station has a rest, that `was` doesn't give it.
spec fn Schedule.newly_holds_back(self, was: Schedule, name: Name, t: Moment, now: Moment) -> Bool {
  (@is_waiting(name, t, now) and not was.is_waiting(name, t, now))
    or (@is_resting(name, now) and not was.is_resting(name, now))
}

pub spec fn Schedule.waits_end_in_time(self, name: Name, keeps: Period) -> Bool {
  link = @links.get(name) else return true
  link.retries.waits_end_in_time(keeps, @policy.retry)
}

// Whether each station's waits end in time if they did in `was`, however long it keeps its data.
pub spec fn Schedule.is_as_timely_as(self, was: Schedule) -> Bool {
  every name: Name {
    every keeps: Period {
      if was.waits_end_in_time(name, keeps) { @waits_end_in_time(name, keeps) }
    }
  }
}

// Whether there's a job that the station may take. A resting one leaves the last of several free.
pub spec fn Schedule.has_room_for(self, name: Name, now: Moment) -> Bool {
  reserved = if @is_resting(name, now) and @policy.max_running > 1 { 1 } else { 0 }
  @running.size + reserved < @policy.max_running
}

// Whether the moment `t` has been promoted since the station's running retrieval started.
pub spec fn Schedule.was_promoted_meanwhile(self, name: Name, t: Moment) -> Bool {
  @running.get(name) is some(attempt) and attempt.promoted_meanwhile.covers(t)
}

pub spec fn Schedule.has_same_streaks(self, other: Schedule) -> Bool {
  every name: Name { @streak(name) == other.streak(name) }
}

pub spec fn Schedule.has_same_retrievals(self, other: Schedule) -> Bool {
  every name: Name {
    @running.has(name) == other.running.has(name)
      and @running.get(name)?.span == other.running.get(name)?.span
      and @running.get(name)?.started == other.running.get(name)?.started
      and @running.get(name)?.holes == other.running.get(name)?.holes
      and @has_absent_hole(name) == other.has_absent_hole(name)
  }
}

// Whether the moment `t` was one of the running retrieval's holes when it started.
pub spec fn Schedule.is_sought(self, name: Name, t: Moment) -> Bool {
  @running.get(name) is some(attempt) and attempt.holes.covers(t)
}

// Whether it's still a hole.
pub spec fn Schedule.is_open(self, name: Name, station: Station, t: Moment, now: Moment) -> Bool {
  @is_sought(name, t) and station.since <= t < now and station.state_at(t, now) is :pending
}

pub spec fn Schedule.has_absent_hole(self, name: Name) -> Bool {
  @running.get(name) is some(attempt) and attempt.has_absent_hole
}

pub spec fn Schedule.has_no_more_absent_holes_than(self, was: Schedule) -> Bool {
  every name: Name {
    if @has_absent_hole(name) { was.has_absent_hole(name) }
  }
}

pub spec fn Schedule.lends_turn(self, name: Name) -> Bool {
  @links.get(name) is some(link) and link.retries.lends_turn()
}

spec fn Schedule.owes_turn(self, name: Name) -> Bool {
  @links.get(name) is some(link) and link.retries.owes_turn()
}

pub spec fn Schedule.recency(self, name: Name, t: Moment) -> Int {
  if @links.get(name) is some(link) { link.retries.recency(t) } else { -1 }
}

// How far a station's live feed has got, or none if it hasn't reported.
pub spec fn Schedule.heard(self, name: Name) -> Moment? { @links.get(name)?.live_until }

// Whether the clock has been seen to go back since the station's feed last reported.
pub spec fn Schedule.doubts(self, name: Name) -> Bool {
  @links.get(name) is some(link) and link.saw_clock_go_back
}

// Whether a retrieval could be started for the moment `t`, if there were room for one.
pub spec fn Schedule.can_ask(self, name: Name, station: Station, t: Moment, now: Moment) -> Bool {
  link = @links.get(name) else return false
  -max_clock_skew <= now - link.live_until <= @policy.max_lag
    and not link.saw_clock_go_back
    and not @running.has(name)
    and station.since <= t < link.live_until
    and t < now
    and station.state_at(t, now) is :pending
    and not @is_waiting(name, t, now)
}

pub spec fn Retrieval.is_as_urgent_as(self, station: Station, t: Moment) -> Bool {
  if station.promoted.covers(t) {
    @is_promoted and @overwritten_at <= t + station.keeps
  } else {
    @is_promoted or @overwritten_at <= t + station.keeps
  }
}

// Whether `t` is one of the moments that a retrieval is for. Any others in it only join those up.
pub spec fn Schedule.wants(
  self,
  retrieval: Retrieval,
  station: Station,
  t: Moment,
  now: Moment,
) -> Bool {
  name = retrieval.station
  @can_ask(name, station, t, now)
    and (not retrieval.is_promoted or station.promoted.covers(t))
    and (not retrieval.is_lent or @recency(name, t) == @recency(name, retrieval.span.from))
}

// Whether a retrieval goes on through the holes that are near each other, and no further.
pub spec fn Schedule.ends_well(self, retrieval: Retrieval, station: Station, now: Moment) -> Bool {
  span = retrieval.span
  stops_at_a_hole = @wants(retrieval, station, span.to - 1us, now)
  joins_only_near_holes = every t: Moment {
    if span.from <= t < span.to {
      any next: Moment {
        0s <= next - t <= @policy.join and @wants(retrieval, station, next, now)
      }
    }
  }

  joins_all_that_fit = every t: Moment {
    if span.to <= t and @wants(retrieval, station, t, now) {
      t - span.to > @policy.join or t - span.from >= @policy.max_request
    }
  }

  span.to - span.from <= @policy.max_request
    and stops_at_a_hole
    and joins_only_near_holes
    and joins_all_that_fit
}

// Whether a retrieval begins at a moment that can be asked for, and has that moment's urgency.
pub spec fn Schedule.allows(self, retrieval: Retrieval, station: Station, now: Moment) -> Bool {
  @can_ask(retrieval.station, station, retrieval.span.from, now)
    and retrieval.is_promoted == station.promoted.covers(retrieval.span.from)
    and retrieval.overwritten_at == retrieval.span.from + station.keeps
}

// Whether a retrieval is allowed, and goes before all else that its station could be asked for.
spec fn Schedule.is_first_at(self, retrieval: Retrieval, station: Station, now: Moment) -> Bool {
  @allows(retrieval, station, now) and @ends_well(retrieval, station, now) and every t: Moment {
    if @can_ask(retrieval.station, station, t, now) { @puts_first(retrieval, station, t) }
  }
}

// Whether a retrieval is the most urgent that its station could be asked for.
spec fn Schedule.is_bid(self, bid: Retrieval, stations: Map<Name, Station>, now: Moment) -> Bool {
  station = stations.get(bid.station) else return false
  not bid.is_lent and bid.given_by is none and @is_first_at(bid, station, now)
}

// Whether a turn goes before the moment `t` at the station `name`.
spec fn Schedule.outranks(
  self,
  turn: Turn,
  name: Name,
  station: Station,
  t: Moment,
  now: Moment,
) -> Bool {
  own = turn.bid.station
  if @is_resting(name, now) != @is_resting(own, now) { return @is_resting(name, now) }
  if @is_resting(own, now) {
    return turn.given_by is none and turn.bid.is_as_urgent_as(station, t)
  }

  if turn.given_by is not none and @failures(own) != @failures(name) {
    return @failures(own) < @failures(name)
  }

  turn.bid.is_as_urgent_as(station, t)
    and not (@owes_turn(own) and @failures(name) < @failures(own))
}

// Whether a retrieval goes before the moment `t` at its own station. In a turn that's lent, urgency
// only breaks ties.
pub spec fn Schedule.puts_first(self, retrieval: Retrieval, station: Station, t: Moment) -> Bool {
  own = @recency(retrieval.station, retrieval.span.from)
  other = @recency(retrieval.station, t)
  if retrieval.is_lent and own != other {
    own < other
  } else {
    retrieval.is_as_urgent_as(station, t)
  }
}

// Whether a retrieval goes before the moment `t` at the station `name`. Resting stations go last.
// One whose turn was lent ranks among the other stations by the hole that lent it. In a turn that
// was given up, the fewest failures go first.
pub spec fn Schedule.goes_first(
  self,
  retrieval: Retrieval,
  stations: Map<Name, Station>,
  name: Name,
  t: Moment,
  now: Moment,
) -> Bool {
  station = stations.get(name) else return false
  own_station = stations.get(retrieval.station) else return false
  if name == retrieval.station { return @puts_first(retrieval, station, t) }
  is_other_resting = @is_resting(name, now)
  if is_other_resting != @is_resting(retrieval.station, now) { return is_other_resting }
  if retrieval.given_by is not none and @failures(retrieval.station) != @failures(name) {
    return @failures(retrieval.station) < @failures(name)
  }

  if not retrieval.is_lent { return retrieval.is_as_urgent_as(station, t) }
  any lender: Retrieval {
    lender.station == retrieval.station
      and @allows(lender, own_station, now)
      and lender.is_as_urgent_as(station, t)
  }
}

// Whether that station has the most urgent hole, of those that aren't resting.
spec fn Schedule.is_next(self, name: Name, stations: Map<Name, Station>, now: Moment) -> Bool {
  own_station = stations.get(name) else return false
  not @is_resting(name, now) and any due: Retrieval {
    due.station == name and @allows(due, own_station, now) and every other, station in stations {
      every t: Moment {
        if not @is_resting(other, now) and @can_ask(other, station, t, now) {
          due.is_as_urgent_as(station, t)
        }
      }
    }
  }
}

// Whether that station's waits have ended, and no other wait or rest has changed.
pub spec fn Schedule.has_ended_waits(self, was: Schedule, name: Name) -> Bool {
  every other: Name {
    every t: Moment {
      every now: Moment {
        @is_waiting(other, t, now) == (other != name and was.is_waiting(other, t, now))
          and @is_resting(other, now) == was.is_resting(other, now)
      }
    }
  }
}
