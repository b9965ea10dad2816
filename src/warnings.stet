// Works out how long each hole has left, and why it isn't in yet.
//
// Holes are measured from the current whole second. The reasons go by the exact time, as the
// scheduler does, or a span that failed within this second wouldn't be waiting yet.
import ./protocol { Feed, Hole, Risk, Why }
import ./schedule { Schedule }
import ./spans { SpanSet }
import ./station { Name, Station }

// One station, as it stands at the moment of asking.
pub data Outlook {
  name: Name,
  station: read Station,
  schedule: read Schedule,
  within: Duration?,  // leaves out the moments that have this long left, or longer
  now: Moment,
}

fn Outlook.as_of(self) -> Moment { @now.round_down(1s) }

fn Outlook.time_left(self, t: Moment) -> Duration { @station.keeps - (@as_of() - t) }

fn Outlook.feed(self) -> Feed {
  Feed.new(@schedule.links.get(@name)?.live_until, @schedule.is_behind(@name, @now))
}

fn Outlook.holes(self) -> SpanSet {
  claim every t: Moment { result.covers(t) == @is_hole(t) }

  var end = @as_of()
  if @within is some(limit) { end += min(limit - @station.keeps, 0s) }

  // What's newer than the last report is only on its way if the feed is live.
  if @feed() is :live { end = min(end, @schedule.links[@name].live_until) }
  @station.holes(end, @station.judged_at(@now))
}

fn Outlook.holes_by_reason(self) -> Map<Why, SpanSet> {
  claim every why: Why {
    every t: Moment {
      (result.has(why) and result[why].covers(t)) == (@is_hole(t) and @why(t) == why)
    }
  }

  var groups = Map<Why, SpanSet>(), rest = @holes()
  if @schedule.running.get(@name) is some(attempt) {
    asked = SpanSet.between(attempt.span.from, attempt.span.to)
    groups[:retrieving] = asked.intersection(rest)
    rest = rest.minus(asked)
  }

  match @feed() {
    :unheard => groups[:unheard] = rest
    :behind => groups[:behind] = rest
    :live => {
      retries = @schedule.links[@name].retries
      waits = retries.waiting_by_end(@now)
      for until, waiting in waits {
        invariant every done: Why {
          every t: Moment {
            is_done = done is :retrieving or (done is :waiting(wait) and not _rest.has(wait.until))
            (groups.has(done) and groups[done].covers(t))
              == (is_done and @is_hole(t) and @why(t) == done)
          }
        }

        groups[:waiting(protocol.Waiting { until })] = waiting.intersection(rest)
      }

      why: Why = if retries.is_resting(@now) { :resting } else { :queued }
      groups[why] = rest.minus(retries.waiting(@now))
    }
  }

  groups
}

// Returns the station's rows for `holes`, in no particular order.
pub fn Outlook.rows(self) -> List<Hole> {
  claim every row in result { row.station == @name and @is_true_of(row) }
  claim every name: Name {
    every t: Moment {
      times_listed(result, name, t) == Int(name == @name and @is_hole(t))
    }
  }

  groups = @holes_by_reason()
  var rows = List<Hole>()
  for why, holes in groups {
    invariant every t: Moment {
      times_listed(rows, @name, t) == Int(@is_hole(t) and not _rest.has(@why(t)))
    }

    rows += @rows_for(holes.intersection(@station.promoted), why, is_promoted: true)
    rows += @rows_for(holes.minus(@station.promoted), why, is_promoted: false)
  }

  rows
}

fn Outlook.rows_for(self, holes: SpanSet, why: Why, is_promoted: Bool) -> List<Hole> {
  claim every t: Moment { times_listed(result, @name, t) == Int(holes.covers(t)) }

  holes.spans.map(span => Hole {
    station: @name,
    span,
    length_seconds: span.length(),
    left_seconds: @time_left(span.from),
    why,
    is_promoted,
  })
}

// Returns the station's row for `check`, or none if it isn't at risk.
pub fn Outlook.risk(self) -> Risk? {
  claim every t: Moment {
    if @is_hole(t) { result is some(risk) and risk.left_seconds <= @left_at(t) }
  }

  claim if result is some(risk) { risk.station == @name and @has_hole_with(risk.left_seconds) }

  holes = @holes()
  first = try holes.spans.first()
  Risk {
    station: @name,
    at_risk_seconds: holes.length(),
    left_seconds: @time_left(first.from),
    feed: @feed(),
    failures: @schedule.failures(@name),
    last: @schedule.streak(@name)?.last,
  }
}

// A hole is queued or resting just when it could be asked for if its station were free, and it
// isn't being asked for already. This leaves out what has been overwritten within the current
// second.
pub proof fn why_agrees_with_scheduler(outlook: Outlook, freed: Schedule, t: Moment) {
  require outlook.is_hole(t) and outlook.now - t <= outlook.station.keeps
  require identical(freed.links, outlook.schedule.links) and freed.policy == outlook.schedule.policy
  require not freed.running.has(outlook.name)
  claim (outlook.why(t) is :queued | :resting)
    == (freed.can_ask(outlook.name, outlook.station, t, outlook.now)
      and not (outlook.schedule.running.get(outlook.name) is some(attempt) and attempt.span.has(t)))
}

// The rest of this file defines the terms that the claims use.

spec fn Outlook.left_at(self, t: Moment) -> Duration { @station.keeps - (@now.round_down(1s) - t) }

// Whether the moment `t` is in a hole, and was asked about.
pub spec fn Outlook.is_hole(self, t: Moment) -> Bool {
  as_of = @now.round_down(1s)
  is_on_its_way =
    not @schedule.is_behind(@name, @now) and @schedule.heard(@name) is some(until) and until <= t
  @station.since <= t < as_of
    and @station.state_at(t, @station.judged_at(@now)) is :pending
    and not is_on_its_way
    and not (@within is some(limit) and @left_at(t) >= limit)
}

pub spec fn Outlook.has_hole_with(self, left: Duration) -> Bool {
  any t: Moment { @is_hole(t) and @left_at(t) == left }
}

// Whether each hole has a row for its station, which gives it no more time than it has.
pub spec fn Outlook.is_warned_of(self, rows: [Risk]) -> Bool {
  every t: Moment {
    if @is_hole(t) {
      any row in rows { row.station == @name and row.left_seconds <= @left_at(t) }
    }
  }
}

pub spec fn Outlook.why(self, t: Moment) -> Why {
  if @schedule.running.get(@name) is some(attempt) and attempt.span.has(t) { return :retrieving }
  link = @schedule.links.get(@name) else return :unheard
  if @schedule.is_behind(@name, @now) { return :behind }
  if link.retries.wait_end(t, @now) is some(until) { return :waiting(protocol.Waiting { until }) }
  if link.retries.is_resting(@now) { :resting } else { :queued }
}

spec fn Outlook.reads_as(self, row: Hole, t: Moment) -> Bool {
  @is_hole(t) and @why(t) == row.why and @station.promoted.covers(t) == row.is_promoted
}

// Whether a row is right about each of its moments, and is as long as it can be.
pub spec fn Outlook.is_true_of(self, row: Hole) -> Bool {
  row.length_seconds == row.span.to - row.span.from
    and row.left_seconds == @left_at(row.span.from)
    and not @reads_as(row, row.span.to)
    and every t: Moment {
      if row.span.from <= t < row.span.to { @reads_as(row, t) }
    }
}

pub spec fn times_listed(rows: [Hole], name: Name, t: Moment) -> Int {
  rows.count(row => row.station == name and row.span.from <= t < row.span.to)
}
