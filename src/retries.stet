// Sets aside the spans that a station has failed to send. It may never have recorded them, and
// since they stay its oldest holes, they would otherwise keep all its others from being asked for.
import ./spans { Span, SpanSet }
import ./station { Period }

// The delay stops doubling here, so that a link which has been mended is soon tried again.
const max_delay_factor = 64

data Failure { span: Span, at: Moment, delay: Duration }

pub type Retries { failures: List<Failure> = [] }

pub fn Retries.new() -> Retries { Retries {} }

// A failure from the future doesn't count, or setting the clock back would lengthen its delay.
pub spec fn Retries.is_waiting(self, t: Moment, now: Moment) -> Bool {
  any failure in @failures {
    failure.span.has(t) and 0s <= now - failure.at < failure.delay
  }
}

// Returns what mustn't be asked for again yet.
pub fn Retries.waiting(self, now: Moment) -> SpanSet {
  claim every t: Moment { result.covers(t) == @is_waiting(t, now) }

  var waiting = SpanSet.new()
  for at, failure in @failures {
    invariant every t: Moment {
      waiting.covers(t)
        == any done in @failures[..at] { done.span.has(t) and 0s <= now - done.at < done.delay }
    }

    if 0s <= now - failure.at < failure.delay { waiting.add(failure.span) }
  }

  waiting
}

// Sets a span aside for `first_delay`, or for twice as long as any of it was last time.
pub fn Retries.postpone(edit self, span: Span, first_delay: Period, now: Moment) {
  var delay: Duration = first_delay
  for failure in @failures {
    if failure.span.overlaps(span) { delay = max(delay, failure.delay * 2) }
  }

  @forget(span)
  @failures.push(Failure { span, at: now, delay: min(delay, first_delay * max_delay_factor) })
}

pub fn Retries.forget(edit self, span: Span) {
  var kept = List<Failure>()
  for failure in @failures {
    if Span.between(failure.span.from, min(failure.span.to, span.from)) is some(earlier) {
      kept.push(Failure { ..failure, span: earlier })
    }

    if Span.between(max(failure.span.from, span.to), failure.span.to) is some(later) {
      kept.push(Failure { ..failure, span: later })
    }
  }

  @failures = kept
}

pub fn Retries.forget_before(edit self, moment: Moment) {
  @failures.retain(failure => failure.span.to > moment)
}
