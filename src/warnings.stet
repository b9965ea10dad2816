// Works out how long each hole has left, and why it isn't in yet.
//
// Holes are measured from the current whole second. The reasons go by the exact time, as the
// scheduler does, or a span that failed within this second wouldn't be waiting yet.
import ./protocol { Ending, Feed, Hole, Risk, Why }
import ./schedule { Schedule }
import ./spans { SpanSet }
import ./station { Name, Station }

// A station's latest retrievals, which all filled nothing.
pub data Streak { failures: Int, last: Ending } where failures >= 1

// One station, as it stands at the moment of asking.
pub data Outlook {
  name: Name,
  station: read Station,
  schedule: read Schedule,
  within: Duration?,  // leaves out the moments that have this long left, or longer
  now: Moment,
}

fn Outlook.as_of(self) -> Moment { @now.round_down(1s) }

fn Outlook.time_left(self, t: Moment) -> Duration { @station.keeps - (@as_of() - t) }

fn Outlook.feed(self) -> Feed {
  Feed.new(@schedule.links.get(@name)?.live_until, @schedule.is_behind(@name, @now))
}

fn Outlook.holes(self) -> SpanSet {
  var end = @as_of()
  if @within is some(limit) { end += limit - @station.keeps }

  // What's newer than the last report is only on its way if the feed is live.
  if @feed() is :live { end = min(end, @schedule.links[@name].live_until) }
  @station.holes(end, @as_of())
}

fn Outlook.holes_by_reason(self) -> Map<Why, SpanSet> {
  var groups = Map<Why, SpanSet>(), rest = @holes()
  if @schedule.running.get(@name) is some(attempt) {
    asked = SpanSet.between(attempt.span.from, attempt.span.to)
    groups[:retrieving] = asked.intersection(rest)
    rest = rest.minus(asked)
  }

  match @feed() {
    :unheard => groups[:unheard] = rest
    :behind => groups[:behind] = rest
    :live => {
      retries = @schedule.links[@name].retries
      for until, waiting in retries.waiting_by_end(@now) {
        groups[:waiting(protocol.Waiting { until })] = waiting.intersection(rest)
      }

      why: Why = if retries.is_resting(@now) { :resting } else { :queued }
      groups[why] = rest.minus(retries.waiting(@now))
    }
  }

  groups
}

// Returns the station's rows for `holes`, in no particular order.
pub fn Outlook.rows(self) -> List<Hole> {
  var rows = List<Hole>()
  for why, holes in @holes_by_reason() {
    rows += @rows_for(holes.intersection(@station.promoted), why, is_promoted: true)
    rows += @rows_for(holes.minus(@station.promoted), why, is_promoted: false)
  }

  rows
}

fn Outlook.rows_for(self, holes: SpanSet, why: Why, is_promoted: Bool) -> List<Hole> {
  holes.spans.map(span => Hole {
    station: @name,
    span,
    length_seconds: span.length(),
    left_seconds: @time_left(span.from),
    why,
    is_promoted,
  })
}

// Returns the station's row for `check`, or none if it isn't at risk.
pub fn Outlook.risk(self, streak: Streak?) -> Risk? {
  holes = @holes()
  first = try holes.spans.first()
  Risk {
    station: @name,
    at_risk_seconds: holes.length(),
    left_seconds: @time_left(first.from),
    feed: @feed(),
    failures: streak?.failures else 0,
    last: streak?.last,
  }
}
