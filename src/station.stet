// What's known of one station's data, and the timeline that follows from it.
//
// Only reports are recorded: what has arrived, and what the station has nothing for. Pending and
// lost are worked out from those and the time, so there's nothing to keep in step, and late data
// needs no special case.
//
// A span that the station has nothing for is called absent. A retrieval reports one by a `none`
// line.
import ./spans { Span, SpanSet }

const name_punctuation = ascii_set("._-")

// A name is passed to the retrieval command, so it mustn't look like an option or a path.
fn is_name(text: Str) -> Bool {
  first = text.get(0) else return false
  not name_punctuation.has(first)
    and text.bytes.all(c => c.is_letter() or c.is_digit() or name_punctuation.has(c))
}

pub type Name = Text
  where is_name(it),
    "has to be a letter or a digit, followed by letters, digits, dots, dashes or underscores"

pub type Period = Duration where it > 0s, "has to be longer than 0s"
pub type Margin = Duration where it >= 0s, "can't be negative"

pub type State = present | pending | lost

// Only a pending segment is ever marked as promoted.
pub data Segment { span: Span, state: State, is_promoted: Bool = false }

pub type Station {
  pub readonly since: Moment,  // where its timeline begins
  pub readonly keeps: Period,  // how long it holds a reading before overwriting it
  pub readonly received: SpanSet = SpanSet.new(),
  pub readonly absent: SpanSet = SpanSet.new(),  // what it has said that it has no data for
  pub readonly promoted: SpanSet = SpanSet.new(),
}
  // Nothing that has arrived is ever forgotten.
  claim every method {
    every t: Moment {
      if (old @received).covers(t) { @received.covers(t) }
    }
  }

pub fn Station.new(since: Moment, keeps: Period) -> Station {
  claim every t: Moment {
    not result.received.covers(t) and not result.absent.covers(t)
  }

  Station { since, keeps }
}

pub fn Station.configure(edit self, since: Moment, keeps: Period) {
  @since = since
  @keeps = keeps
}

pub spec fn Station.state_at(self, t: Moment, now: Moment) -> State {
  if @received.covers(t) { return :present }
  if @absent.covers(t) or now - t > @keeps { :lost } else { :pending }
}

pub fn Station.receive(edit self, span: Span) {
  // The span becomes present, whether it was pending or lost, and no other moment changes.
  claim every t: Moment {
    every now: Moment {
      @state_at(t, now)
        == if span.from <= t < span.to { :present } else { (old self).state_at(t, now) }
    }
  }

  claim identical(self, Station { ..old self, received: @received })

  @received.add(span)
}

pub fn Station.note_absent(edit self, span: Span) {
  claim every t: Moment {
    @absent.covers(t) == ((old @absent).covers(t) or span.from <= t < span.to)
  }

  claim identical(self, Station { ..old self, absent: @absent })

  @absent.add(span)
}

pub fn Station.promote(edit self, span: Span) {
  claim every t: Moment {
    @promoted.covers(t) == ((old @promoted).covers(t) or span.from <= t < span.to)
  }

  claim identical(self, Station { ..old self, promoted: @promoted })

  @promoted.add(span)
}

pub fn Station.demote(edit self, span: Span) {
  claim every t: Moment {
    @promoted.covers(t) == ((old @promoted).covers(t) and not (span.from <= t < span.to))
  }

  claim identical(self, Station { ..old self, promoted: @promoted })

  @promoted = @promoted.minus(SpanSet.between(span.from, span.to))
}

pub fn Station.oldest_kept(self, now: Moment) -> Moment { now - @keeps }

// Returns the time by which replies judge what's overwritten, which is usually the whole second.
// But a request can begin at the oldest moment that's kept by the exact time. If the station has
// nothing there, the whole second would leave a sliver of a hole between two lost spans.
pub fn Station.judged_at(self, now: Moment) -> Moment {
  claim now.round_down(1s) <= result <= now
  claim result == now.round_down(1s) or @absent.covers(@oldest_kept(result))

  second = now.round_down(1s)
  edge = @oldest_kept(now)
  reached = SpanSet.between(@oldest_kept(second), edge + 1us).intersection(@absent)
  latest = reached.spans.last() else return second
  now - (edge - latest.from)
}

// Returns what's pending before `end`.
pub fn Station.holes(self, end: Moment, now: Moment) -> SpanSet {
  claim every t: Moment {
    result.covers(t) == (@since <= t < end and t < now and @state_at(t, now) is :pending)
  }

  @unreported(@kept_before(end, now))
}

// Returns what's pending of `times`. It only visits the history that overlaps them.
pub fn Station.holes_among(self, times: SpanSet, now: Moment) -> SpanSet {
  claim every t: Moment {
    result.covers(t) == (times.covers(t) and @since <= t < now and @state_at(t, now) is :pending)
  }

  @unreported(times.intersection(@kept_before(now, now)))
}

// Returns the part of the timeline before `end` that hasn't been overwritten.
fn Station.kept_before(self, end: Moment, now: Moment) -> SpanSet {
  SpanSet.between(max(@since, @oldest_kept(now)), min(end, now))
}

fn Station.unreported(self, times: SpanSet) -> SpanSet { times.minus(@absent).minus(@received) }

// Returns the part of the timeline that's between `from` and `to`. The whole of it runs from
// `since` to `now`.
pub fn Station.timeline(self, from: Moment, to: Moment, now: Moment) -> List<Segment> {
  // The segments cover exactly that part, in order and with no overlap.
  claim every t: Moment {
    (from <= t < to and @since <= t < now)
      == any part in result { part.span.from <= t < part.span.to }
  }

  claim every i in 0..result.size {
    every j in i + 1..result.size { result[i].span.to <= result[j].span.from }
  }

  claim every part in result { @is_true_of(part, now) }

  // Nobody is told that data is here when it isn't, or is gone while it can still be had.
  claim every part in result {
    every t: Moment {
      if part.span.from <= t < part.span.to { (part.state is :present) == @received.covers(t) }
    }
  }

  claim every part in result {
    every t: Moment {
      if part.state is :lost and part.span.from <= t < part.span.to {
        now - t > @keeps or @absent.covers(t)
      }
    }
  }

  // Lost spans that touch are one segment.
  claim every part in result {
    if part.state is :lost and part.span.to < min(to, now) {
      @state_at(part.span.to, now) is not :lost
    }
  }

  start = max(from, @since)
  end = min(to, now)
  var segments = List<Segment>(), reached = start
  while reached < end {
    segment = @first_segment(Span { from: reached, to: end }, now)
    segments.push(segment)
    reached = segment.span.to
  }

  segments
}

pub spec fn Station.is_true_of(self, segment: Segment, now: Moment) -> Bool {
  every t: Moment {
    if segment.span.from <= t < segment.span.to {
      @state_at(t, now) == segment.state
        and segment.is_promoted == (segment.state is :pending and @promoted.covers(t))
    }
  }
}

fn Station.first_segment(self, window: Span, now: Moment) -> Segment {
  claim result.span.from == window.from and result.span.to <= window.to
  claim @is_true_of(result, now)
  claim if result.state is :lost and result.span.to < window.to {
    @state_at(result.span.to, now) is not :lost
  }

  from = window.from
  run = @received.first_run(window)
  if run.is_covered {
    return Segment { span: Span { from, to: run.to }, state: :present }
  }

  kept = Span.between(max(from, @oldest_kept(now)), run.to)
    else return Segment { span: Span { from, to: run.to }, state: :lost }

  // What's overwritten makes one segment with any absent span that it reaches.
  absence = @absent.first_run(kept)
  lost_until = if absence.is_covered { absence.to } else { kept.from }
  if from < lost_until {
    return Segment { span: Span { from, to: lost_until }, state: :lost }
  }

  promotion = @promoted.first_run(Span { from, to: absence.to })
  Segment {
    span: Span { from, to: promotion.to },
    state: :pending,
    is_promoted: promotion.is_covered,
  }
}
