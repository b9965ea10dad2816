// The daemon's state, and what each request does to it.
import error
import ./ledger { Entry, Facts, Ledger }
import ./protocol { Arrival, Ending, Hole, Reply, Request, Risk }
import ./schedule { Outcome, Policy, Retrieval, Schedule, max_clock_skew }
import ./spans { Span }
import ./station { Name, Segment, State, Station }
import ./warnings { Outlook }

type Refusal = unknown_station(Name) | in_future

Refusal is Shown {
  fn text(self) -> LogLine {
    match self {
      :unknown_station(name) => "there's no station {name}"
      :in_future => "the span ends in the future"
    }
  }
}

pub type Tracker { ledger: Ledger, schedule: Schedule }
  claim every name, _ in @schedule.running { @ledger.stations.has(name) }
  claim every name, _ in @schedule.links { @ledger.stations.has(name) }

  // A wait never runs past the moment when its data begins to be overwritten, unless less than the
  // first wait was left when it began.
  claim every name, station in @ledger.stations { @schedule.waits_end_in_time(name, station.keeps) }

  // No station is dropped, and nothing that has arrived is forgotten.
  claim every method {
    every name: Name {
      every t: Moment {
        if (old self).facts(name, t) is some(was) {
          @facts(name, t) is some(known) and (known.is_received or not was.is_received)
        }
      }
    }
  }

  // Only a report makes anything present, or moves a feed.
  claim every method except [answer, record, record_retrieved] { @has_same_reports(old self) }

  // Only a `none` line changes what a station is known to have nothing for. No request does, and
  // nor does the end of a retrieval.
  claim every method except [record_absent] { @has_same_absences(old self) }
  claim every method except [record_absent] {
    @schedule.has_no_more_absent_holes_than(old @schedule)
  }

  // Only an analyst changes what's promoted.
  claim every method except [answer, promote, demote] { @has_same_marks(old self) }

  // Only `add` changes a station's settings.
  claim every method except [answer, add] { @has_same_settings(old self) }

  // Only the end of a retrieval changes a count of failures.
  claim every method except [finish_retrieval] { @schedule.has_same_streaks(old @schedule) }

pub fn Tracker.open(folder: Path, policy: Policy) -> Tracker {
  claim if succeeds {
    every name: Name { result.schedule.heard(name) is none }
  }

  Tracker { ledger: Ledger.open(folder), schedule: Schedule.new(policy) }
}

pub fn Tracker.answer(edit self, request: Request, now: Moment) -> Reply {
  claim if request is :arrived(arrived) and result is :recorded(_) {
    @has_recorded(old self, arrived.arrivals, now) and @has_heard(old self, arrived.arrivals, now)
  } else {
    @has_same_reports(old self)
  }

  claim if request is :promote(promotion) and result is not :failed(_) {
    @has_marked(old self, promotion, true)
  }

  claim if request is :demote(promotion) and result is not :failed(_) {
    @has_marked(old self, promotion, false)
  }

  claim if request is not :promote(_) | :demote(_) or result is :failed(_) {
    @has_same_marks(old self)
  }

  claim if request is not :add(_) or result is :failed(_) { @has_same_settings(old self) }

  claim if request is :show(show) {
    if @ledger.stations.get(show.station) is some(station) {
      as_of = now.round_down(1s)
      end = min(show.to else as_of, as_of)
      result is :timeline(shown)
        and shown.segments
          == station.timeline(show.from else station.since, end, station.judged_at(now))
    } else {
      result is :failed(_)
    }
  }

  claim if request is :holes(asked) {
    if @knows_all(asked.stations) {
      result is :holes(listed) and @lists_holes(listed.holes, asked, now)
    } else {
      result is :failed(_)
    }
  }

  claim if request is :check(asked) {
    if @knows_all(asked.stations) {
      result is :risks(listed) and @lists_risks(listed.stations, asked, now)
    } else {
      result is :failed(_)
    }
  }

  claim if request is :holes(_) | :check(_) { identical(self, old self) }

  claim result is :failed(_) or match request {
    :add(add) => result is :done and @has_added(old self, add, now)
    :arrived(_) => result is :recorded(_)
    :show(_) => result is :timeline(_)
    :status(_) | :promote(_) => result is :summaries(_)
    :holes(_) => result is :holes(_)
    :check(_) => result is :risks(_)
    :demote(_) => result is :done
  }

  // A request only fails if it names an unknown station, or can't be saved.
  claim if result is :failed(_) { Tracker.find failed _ or Ledger.commit failed _ }

  match request {
    :add(add) => @add(add, now)
    :arrived(arrived) => Reply.recorded(@record(arrived.arrivals, now))
    :show(show) => {
      segments = @timeline(show.station, show.from, show.to, now)
      Reply.timeline(protocol.Timeline { segments })
    }
    :status(status) => @status(status, now)
    :holes(holes) => Reply.holes(protocol.HoleList { holes: @holes(holes, now) })
    :check(check) => Reply.risks(protocol.Risks { stations: @risks(check, now) })
    :promote(promotion) => @promote(promotion, now)
    :demote(promotion) => @demote(promotion)
  } catch e {
    reason = match e {
      Refusal(refusal) => "{refusal}"
      error.Error(cause) => "it couldn't be saved: {cause}"
    }

    :failed(protocol.Failed { reason })
  }
}

fn Tracker.find(self, name: Name) -> read Station {
  claim succeeds == @ledger.stations.has(name)

  @ledger.stations.get(name) else fail Refusal.unknown_station(name)
}

fn Tracker.add(edit self, add: protocol.Add, now: Moment) -> Reply {
  claim if succeeds { result is :done and @has_added(old self, add, now) }
  claim @has_same_marks(old self)
  claim if succeeds
      and (old @ledger.stations).get(add.station) is some(was)
      and add.keeps_seconds < was.keeps {
    @schedule.has_ended_waits(old @schedule, add.station)
  } else {
    identical(@schedule, old @schedule)
  }

  keeps_less = @ledger.stations.get(add.station) is some(known) and add.keeps_seconds < known.keeps
  since = add.since else @ledger.stations.get(add.station)?.since else now.round_down(1s)
  @ledger.commit([Entry { station: add.station, change: :configured(since, add.keeps_seconds) }])

  // Its waits were fitted to time that it turns out not to have.
  if keeps_less { @schedule.end_waits(add.station) }
  :done
}

// A station whose clock has jumped ahead would hide the holes that are yet to come.
fn Tracker.refusal_of(self, name: Name, span: Span, now: Moment) -> Refusal? {
  if not @ledger.stations.has(name) { return :unknown_station(name) }
  if span.to - now > max_clock_skew { :in_future } else { none }
}

// Returns the reports that are accepted, and the position and reason of each that's refused.
fn sift<T: Equal + Copy>(
  reports: [T],
  refusal_of: fn(T) -> Refusal?,
) -> (List<T>, List<protocol.Refused>) {
  claim result.0 == reports.filter(report => refusal_of(report) is none)
  claim every index, report in reports {
    (refusal_of(report) is none) == not any refused in result.1 { refused.index == index }
  }

  var accepted = List<T>(), refused = List<protocol.Refused>()
  for index, report in reports {
    if refusal_of(report) is some(refusal) {
      refused.push(protocol.Refused { index, reason: "{refusal}" })
    } else {
      accepted.push(report)
    }
  }

  (accepted, refused)
}

// Saves the arrivals with one write. One that's refused doesn't keep the others out.
pub fn Tracker.record(edit self, arrivals: [Arrival], now: Moment) -> protocol.Recorded {
  claim if succeeds { @has_recorded(old self, arrivals, now) }
  claim if succeeds { @has_heard(old self, arrivals, now) }
  claim @has_same_marks(old self)
  claim if succeeds {
    every index, arrival in arrivals {
      (old self).accepts(arrival, now)
        == not any refused in result.refused { refused.index == index }
    }
  }

  claim fails == (Ledger.commit failed _)
  claim if fails {
    identical(@ledger.stations, old @ledger.stations) and identical(@schedule, old @schedule)
  }

  (accepted, refused) = sift(arrivals, arrival => @refusal_of(arrival.station, arrival.span, now))
  prove accepted == arrivals.filter(arrival => @accepts(arrival, now))
  prove every arrival in accepted { arrivals.has(arrival) and @accepts(arrival, now) }
  prove every arrival in arrivals {
    if @accepts(arrival, now) { accepted.has(arrival) }
  }

  entries =
    accepted.map(arrival => Entry { station: arrival.station, change: :received(arrival.span) })
  prove every name: Name {
    every t: Moment {
      ledger.receives(entries, name, t)
        == any arrival in accepted { arrival.station == name and arrival.span.has(t) }
    }
  }

  if not entries.is_empty() { @ledger.commit(entries) }
  hear_feeds(edit @schedule, accepted, now)
  protocol.Recorded { refused }
}

fn hear_feeds(edit schedule: Schedule, arrivals: [Arrival], now: Moment) {
  proved require every arrival in arrivals { arrival.span.to - now <= max_clock_skew }
  claim is_moved_by(schedule, old schedule, arrivals, now)
  claim schedule.is_as_timely_as(old schedule) and schedule.has_same_streaks(old schedule)

  for arrival in arrivals {
    if arrival.via is :live { schedule.hear_live(arrival.station, arrival.span.to, now) }
  }
}

fn Tracker.timeline(self, name: Name, from: Moment?, to: Moment?, now: Moment) -> List<Segment> {
  found = @find(name)
  as_of = now.round_down(1s)  // The clock's microseconds would only clutter the answer.
  found.timeline(from else found.since, min(to else as_of, as_of), found.judged_at(now))
}

// Returns the stations that a request names, each where it's first named, or all if it names none.
fn Tracker.chosen(self, names: [Name]) -> List<Name> {
  claim succeeds == every name in names { @ledger.stations.has(name) }
  claim if succeeds {
    every name: Name {
      result.has(name) == (@ledger.stations.has(name) and (names.is_empty() or names.has(name)))
    }
  }

  claim if succeeds {
    every name in result { result.count(other => other == name) == 1 }
  }

  for name in names { _ = @find(name) }
  if names.is_empty() { @ledger.stations.keys().sorted() } else { Set.of(names).keys() }
}

fn Tracker.status(self, status: protocol.Status, now: Moment) -> Reply {
  claim if succeeds { result is :summaries(_) }
  claim succeeds == every name in status.stations { @ledger.stations.has(name) }

  stations = @chosen(status.stations).map(name => {
    segments = @timeline(name, status.from, status.to, now)
    protocol.Summary {
      station: name,
      is_behind: @schedule.is_behind(name, now),
      live_until: @schedule.links.get(name)?.live_until,
      retrieving: @schedule.running.get(name)?.span,
      present_seconds: total(segments, :present),
      pending_seconds: total(segments, :pending),
      lost_seconds: total(segments, :lost),
    }
  })

  :summaries(protocol.Summaries { stations })
}

fn total(segments: [Segment], state: State) -> Duration {
  var sum = 0s
  for segment in segments {
    if segment.state == state { sum += segment.span.length() }
  }

  sum
}

fn Tracker.outlook(self, name: Name, within: Duration?, now: Moment) -> Outlook {
  Outlook { name, station: @ledger.stations[name], schedule: @schedule, within, now }
}

fn Tracker.holes(self, asked: protocol.Holes, now: Moment) -> List<Hole> {
  claim succeeds == @knows_all(asked.stations)
  claim if succeeds { @lists_holes(result, asked, now) }

  names = @chosen(asked.stations)
  var rows = List<Hole>()
  for done, name in names {
    invariant every other: Name {
      every t: Moment {
        warnings.times_listed(rows, other, t)
          == Int(names[..done].has(other) and @outlook(other, asked.within_seconds, now).is_hole(t))
      }
    }

    invariant every row in rows {
      @is_chosen(row.station, asked.stations)
        and @outlook(row.station, asked.within_seconds, now).is_true_of(row)
    }

    rows += @outlook(name, asked.within_seconds, now).rows()
  }

  rows.sort_by(row => (row.left_seconds, row.station[..]))
  rows
}

fn Tracker.risks(self, asked: protocol.Check, now: Moment) -> List<Risk> {
  claim succeeds == @knows_all(asked.stations)
  claim if succeeds { @lists_risks(result, asked, now) }

  // No alarm is raised unless there's something missing that the station may have.
  claim if succeeds {
    every row in result {
      any t: Moment {
        station = @ledger.stations[row.station]
        station.keeps - (now.round_down(1s) - t) == row.left_seconds
          and not station.received.covers(t)
          and not station.absent.covers(t)
      }
    }
  }

  // After an `ok`, nothing that's pending is lost within that time, unless a live feed is due to
  // bring it.
  claim every name, station in @ledger.stations {
    every t: Moment {
      as_of = now.round_down(1s)
      if succeeds
          and result.is_empty()
          and @is_chosen(name, asked.stations)
          and station.since <= t < as_of
          and station.state_at(t, station.judged_at(now)) is :pending
          and station.state_at(t, as_of + asked.within_seconds) is :lost {
        not @schedule.is_behind(name, now) and @schedule.heard(name) is some(until) and until <= t
      }
    }
  }

  names = @chosen(asked.stations)
  var rows = List<Risk>()
  for done, name in names {
    invariant every other in names[..done] {
      @outlook(other, asked.within_seconds, now).is_warned_of(rows)
    }

    invariant every row in rows {
      @is_chosen(row.station, asked.stations)
        and @outlook(row.station, asked.within_seconds, now).has_hole_with(row.left_seconds)
    }

    rows.push(@outlook(name, asked.within_seconds, now).risk() else continue)
  }

  rows.sort_by(row => (row.left_seconds, row.station[..]))
  rows
}

// Replies with how much of the span each station is missing.
fn Tracker.promote(edit self, promotion: protocol.Promotion, now: Moment) -> Reply {
  claim if succeeds { result is :summaries(_) }
  claim if succeeds { @has_marked(old self, promotion, true) } else { @has_same_marks(old self) }

  // What's promoted doesn't wait out an earlier failure, or that of a retrieval that's running.
  claim every name: Name {
    every t: Moment {
      if succeeds
          and @ledger.stations.has(name)
          and (promotion.stations.is_empty() or promotion.stations.has(name))
          and promotion.span.has(t) {
        not @schedule.holds_back(name, t, now)
          and (not @schedule.running.has(name) or @schedule.was_promoted_meanwhile(name, t))
      }
    }
  }

  stations = @chosen(promotion.stations)
  span = promotion.span
  @ledger.commit_to_each(stations, :promoted(span))
  note_promotion_at_each(edit @schedule, stations, span)
  @status(protocol.Status { stations, from: span.from, to: span.to }, now)
}

fn note_promotion_at_each(edit schedule: Schedule, names: [Name], span: Span) {
  claim schedule.has_same_retrievals(old schedule)
  claim every name: Name { schedule.heard(name) == (old schedule).heard(name) }
  claim schedule.is_as_timely_as(old schedule) and schedule.has_same_streaks(old schedule)

  claim every name in names {
    every t: Moment {
      every now: Moment {
        if span.has(t) { not schedule.holds_back(name, t, now) }
      }
    }
  }

  claim every name in names {
    every t: Moment {
      if span.has(t) and schedule.running.has(name) { schedule.was_promoted_meanwhile(name, t) }
    }
  }

  for name in names { schedule.note_promotion(name, span) }
}

fn Tracker.demote(edit self, promotion: protocol.Promotion) -> Reply {
  claim if succeeds { @has_marked(old self, promotion, false) } else { @has_same_marks(old self) }

  stations = @chosen(promotion.stations)
  @ledger.commit_to_each(stations, :demoted(promotion.span))
  :done
}

pub fn Tracker.repair_journal(edit self) { @ledger.repair() }

pub fn Tracker.start_retrieval(edit self, now: Moment) -> Retrieval? {
  claim if result is some(next) {
    @schedule.heard(next.station) is some(until) and now - until <= @schedule.policy.max_lag
  }

  claim if result is some(next) {
    now >= old @schedule.last_look and not @schedule.doubts(next.station)
  }

  claim if result is some(next) {
    @ledger.stations.get(next.station) is some(station)
      and (old @schedule).has_room_for(next.station, now)
      and (old @schedule).allows(next, station, now)
      and (old @schedule).ends_well(next, station, now)
      and next.is_lent == (old @schedule).lends_turn(next.station)
  }

  claim every name, station in @ledger.stations {
    every t: Moment {
      if (old @schedule).has_room_for(name, now)
          and now >= old @schedule.last_look
          and (old @schedule).can_ask(name, station, t, now) {
        result is some(next) and (old @schedule).goes_first(next, @ledger.stations, name, t, now)
      }
    }
  }

  // A retrieval never begins or ends in time that the station has nothing for.
  claim if result is some(next) {
    not @is_absent(next.station, next.span.from)
      and not @is_absent(next.station, next.span.to - 1us)
  }

  // While a live station is free and has a hole that isn't waiting, two jobs are never left idle,
  // and nor is the only one.
  claim every name, station in @ledger.stations {
    every t: Moment {
      if result is none
          and not @schedule.is_behind(name, now)
          and not @schedule.running.has(name)
          and @schedule.heard(name) is some(until)
          and station.since <= t < min(until, now)
          and station.state_at(t, now) is :pending
          and not @schedule.is_waiting(name, t, now) {
        @schedule.running.size >= max(@schedule.policy.max_running - 1, 1)
      }
    }
  }

  @schedule.start_next(@ledger.stations, now)
}

// Returns the spans that were refused. What can't be saved stays pending, and is asked for again.
pub fn Tracker.record_retrieved(
  edit self,
  name: Name,
  spans: [Span],
  now: Moment,
) -> List<protocol.Refused> {
  claim every other: Name { @schedule.heard(other) == (old @schedule).heard(other) }
  claim every other: Name {
    every t: Moment {
      is_saved = other == name
        and @ledger.stations.has(name)
        and Ledger.commit never failed
        and any span in spans { span.has(t) and span.to - now <= 1m }
      @is_present(other, t) == ((old self).is_present(other, t) or is_saved)
    }
  }

  recorded = @record(spans.map(span => Arrival { via: :late, station: name, span }), now) catch e {
    log_unsaved(name, e)
    return []
  }

  recorded.refused
}

// Like `record_retrieved`, for spans that the station has said it has no data for.
pub fn Tracker.record_absent(
  edit self,
  name: Name,
  spans: [Span],
  now: Moment,
) -> List<protocol.Refused> {
  claim every other: Name {
    every t: Moment {
      is_saved = other == name
        and @ledger.stations.has(name)
        and Ledger.commit never failed
        and any span in spans { span.has(t) and span.to - now <= 1m }
      @is_absent(other, t) == ((old self).is_absent(other, t) or is_saved)
    }
  }

  // Time that was already lost never makes a retrieval count as having filled something.
  claim every other: Name {
    closes_hole = other == name
      and (old @ledger.stations).get(name) is some(was)
      and any t: Moment {
        (old @schedule).is_open(name, was, t, now) and @is_absent(name, t)
      }

    @schedule.has_absent_hole(other) == ((old @schedule).has_absent_hole(other) or closes_hole)
  }

  (accepted, refused) = sift(spans, span => @refusal_of(name, span, now))
  entries = accepted.map(span => Entry { station: name, change: :absent(span) })
  prove entries.all(entry => entry.change is :absent(_))
  prove every other: Name {
    every t: Moment {
      ledger.marks_absent(entries, other, t)
        == (other == name
          and @ledger.stations.has(name)
          and any span in spans { span.has(t) and span.to - now <= 1m })
    }
  }

  if entries.is_empty() { return refused }
  were_open = @schedule.open_holes(name, @ledger.stations[name], now)
  @ledger.commit(entries) catch e {
    log_unsaved(name, e)
    return []
  }

  if were_open.overlaps(@ledger.stations[name].absent) { @schedule.note_absent_hole(name) }
  refused
}

fn log_unsaved(name: Name, cause: error.Error) {
  Log.line("{name}: what was retrieved couldn't be saved: {cause}")
}

pub fn Tracker.finish_retrieval(edit self, name: Name, ending: Ending, now: Moment) -> Outcome {
  claim not @schedule.running.has(name)
  claim if result is :success {
    @schedule.streak(name) is none
  } else {
    @schedule.streak(name) is some(streak)
      and streak.failures == (old @schedule).failures(name) + 1
      and streak.last == ending
  }

  claim every other: Name {
    if other != name { @schedule.streak(other) == (old @schedule).streak(other) }
  }

  @schedule.finish(name, @ledger.stations[name], ending, now)
}

// The rest of this file defines the terms that the claims above use.

spec fn Tracker.facts(self, name: Name, t: Moment) -> Facts? {
  ledger.facts(@ledger.stations, name, t)
}

spec fn Tracker.is_present(self, name: Name, t: Moment) -> Bool {
  @facts(name, t) is some(known) and known.is_received
}

spec fn Tracker.has_same_reports(self, other: Tracker) -> Bool {
  every name: Name {
    @schedule.heard(name) == other.schedule.heard(name)
      and every t: Moment { @is_present(name, t) == other.is_present(name, t) }
  }
}

spec fn Tracker.is_absent(self, name: Name, t: Moment) -> Bool {
  @facts(name, t) is some(known) and known.is_absent
}

spec fn Tracker.has_same_absences(self, other: Tracker) -> Bool {
  every name: Name {
    every t: Moment { @is_absent(name, t) == other.is_absent(name, t) }
  }
}

spec fn Tracker.is_promoted(self, name: Name, t: Moment) -> Bool {
  @facts(name, t) is some(known) and known.is_promoted
}

spec fn Tracker.has_same_marks(self, other: Tracker) -> Bool {
  every name: Name {
    every t: Moment { @is_promoted(name, t) == other.is_promoted(name, t) }
  }
}

spec fn Tracker.has_same_settings(self, other: Tracker) -> Bool {
  every name: Name {
    every t: Moment {
      @facts(name, t)?.since == other.facts(name, t)?.since
        and @facts(name, t)?.keeps == other.facts(name, t)?.keeps
    }
  }
}

// Whether the station has the settings that were asked for, and the others are as they were.
spec fn Tracker.has_added(self, was: Tracker, add: protocol.Add, now: Moment) -> Bool {
  since = add.since else was.ledger.stations.get(add.station)?.since else now.round_down(1s)
  @ledger.stations.get(add.station) is some(station)
    and station.since == since
    and station.keeps == add.keeps_seconds
    and every name: Name {
      every t: Moment { name == add.station or @facts(name, t) == was.facts(name, t) }
    }
}

// Whether just the promotion's span has been marked or cleared, at just the stations that it's for.
spec fn Tracker.has_marked(
  self,
  was: Tracker,
  promotion: protocol.Promotion,
  is_promoted: Bool,
) -> Bool {
  every name: Name {
    every t: Moment {
      is_chosen = promotion.stations.is_empty() or promotion.stations.has(name)
      if was.facts(name, t) is some(known) and is_chosen and promotion.span.has(t) {
        @facts(name, t) == Facts { ..known, is_promoted }
      } else {
        @facts(name, t) == was.facts(name, t)
      }
    }
  }
}

spec fn Tracker.knows_all(self, names: [Name]) -> Bool {
  every name in names { @ledger.stations.has(name) }
}

spec fn Tracker.is_chosen(self, name: Name, names: [Name]) -> Bool {
  @ledger.stations.has(name) and (names.is_empty() or names.has(name))
}

// Whether the rows have each moment of each hole just once, are true, and are in order.
spec fn Tracker.lists_holes(self, rows: [Hole], asked: protocol.Holes, now: Moment) -> Bool {
  within = asked.within_seconds
  each_is_listed_once = every name: Name {
    every t: Moment {
      warnings.times_listed(rows, name, t)
        == Int(@is_chosen(name, asked.stations) and @outlook(name, within, now).is_hole(t))
    }
  }

  are_true = every row in rows {
    @is_chosen(row.station, asked.stations) and @outlook(row.station, within, now).is_true_of(row)
  }

  are_in_order = every i in 1..rows.size {
    (rows[i - 1].left_seconds, rows[i - 1].station) <= (rows[i].left_seconds, rows[i].station)
  }

  each_is_listed_once and are_true and are_in_order
}

// Whether the rows are for just the stations that have a hole, and give their least time left.
spec fn Tracker.lists_risks(self, rows: [Risk], asked: protocol.Check, now: Moment) -> Bool {
  within = asked.within_seconds
  misses_none = every name: Name {
    if @is_chosen(name, asked.stations) { @outlook(name, within, now).is_warned_of(rows) }
  }

  invents_none = every row in rows {
    @is_chosen(row.station, asked.stations)
      and @outlook(row.station, within, now).has_hole_with(row.left_seconds)
  }

  misses_none and invents_none
}

spec fn Tracker.accepts(self, arrival: Arrival, now: Moment) -> Bool {
  @ledger.stations.has(arrival.station) and arrival.span.to - now <= 1m
}

// Whether the spans that `was` accepts have become present, each at its own station, and nothing
// else about any station has changed.
spec fn Tracker.has_recorded(self, was: Tracker, arrivals: [Arrival], now: Moment) -> Bool {
  every name: Name {
    every t: Moment {
      has_arrived = any arrival in arrivals {
        was.accepts(arrival, now) and arrival.station == name and arrival.span.has(t)
      }

      if was.facts(name, t) is some(known) {
        @facts(name, t) == Facts { ..known, is_received: known.is_received or has_arrived }
      } else {
        @facts(name, t) is none
      }
    }
  }
}

spec fn Tracker.has_heard(self, was: Tracker, arrivals: [Arrival], now: Moment) -> Bool {
  is_moved_by(@schedule, was.schedule, arrivals.filter(arrival => was.accepts(arrival, now)), now)
}

// Whether each feed has got as far as its live reports, and has moved for no other reason.
spec fn is_moved_by(schedule: Schedule, was: Schedule, arrivals: [Arrival], now: Moment) -> Bool {
  misses_none = every arrival in arrivals {
    if arrival.via is :live {
      schedule.heard(arrival.station) is some(until)
        and arrival.span.to <= until
        and until - now <= 1m
        and not schedule.doubts(arrival.station)
    }
  }

  invents_none = every name: Name {
    schedule.heard(name) == was.heard(name) or any arrival in arrivals {
      arrival.via is :live and arrival.station == name and schedule.heard(name) == arrival.span.to
    }
  }

  revives_no_other = every name: Name {
    schedule.doubts(name) == was.doubts(name)
      or any arrival in arrivals { arrival.via is :live and arrival.station == name }
  }

  misses_none and invents_none and revives_no_other
}
