// All that's remembered of one station's failed retrievals.
//
// A span that has failed waits before it's asked for again. The station may never have recorded it,
// and since it stays the oldest hole, it would otherwise keep all the others from being asked for.
//
//                         failed spans         penalties     streak
//   a success clears      those in its span    all           yes
//   a promotion clears    those in its span    all           no
import ./protocol { Ending }
import ./spans { Span, SpanSet }
import ./station { Period }

// The delay stops doubling here, so that a link which has been mended is soon tried again.
const max_delay_factor = 64

data Pause { began: Moment, length: Duration }

// A pause that begins in the future doesn't count, or setting the clock back would lengthen it.
fn Pause.is_on(self, now: Moment) -> Bool { 0s <= now - @began < @length }

fn Pause.over_by(self) -> Moment { (@began + @length).round_up(1s) }

data FailedSpan {
  span: Span,
  pause: Pause,
  full_delay: Duration,  // what the pause would be with time to spare, which the next one doubles
}

// A station's latest retrievals, which all failed.
pub data Streak { failures: Int, last: Ending } where failures >= 1

// How failures change the turns that a station gets.
data Penalties {
  wasted: Duration = 0s,     // the time that they took, which sets the length of the next rest
  rest: Pause? = none,       // while this is on, the station goes last
  lends_turn: Bool = false,  // whether its next retrieval is for `longest_untried`
  owes_turn: Bool = false,   // whether its next turn goes to a station with fewer failures
}

pub type Retries {
  failed_spans: List<FailedSpan> = [],  // in the order that they failed
  penalties: Penalties = Penalties {},
  pub readonly streak: Streak? = none,
}
  claim are_apart(@failed_spans)
  claim every method except [note_failure, note_success] { @streak == old @streak }
  claim every method except [note_failure] {
    every keeps: Period {
      every first_delay: Period {
        if (old self).waits_end_in_time(keeps, first_delay) {
          @waits_end_in_time(keeps, first_delay)
        }
      }
    }
  }

// Whether no moment is in two of them, and so none has two waits.
spec fn are_apart(failed_spans: [FailedSpan]) -> Bool {
  every i in 0..failed_spans.size {
    every j in i + 1..failed_spans.size { not failed_spans[i].span.overlaps(failed_spans[j].span) }
  }
}

pub fn Retries.new() -> Retries {
  claim every t: Moment {
    every now: Moment { not result.is_waiting(t, now) and not result.is_resting(now) }
  }

  Retries {}
}

pub fn Retries.is_resting(self, now: Moment) -> Bool {
  @penalties.rest is some(rest) and rest.is_on(now)
}

pub fn Retries.lends_turn(self) -> Bool { @penalties.lends_turn }
pub fn Retries.owes_turn(self) -> Bool { @penalties.owes_turn }

spec fn sets_aside(failed_spans: [FailedSpan], t: Moment, now: Moment) -> Bool {
  any failed in failed_spans { failed.span.has(t) and failed.pause.is_on(now) }
}

pub spec fn Retries.is_waiting(self, t: Moment, now: Moment) -> Bool {
  sets_aside(@failed_spans, t, now)
}

// Whether every wait is over by the time that its data begins to be overwritten, or else is no
// longer than `first_delay`, and so began with less than that left.
pub spec fn Retries.waits_end_in_time(self, keeps: Period, first_delay: Period) -> Bool {
  every failed in @failed_spans {
    time_left = keeps - (failed.pause.began - failed.span.from)
    failed.pause.length <= time_left or failed.pause.length <= first_delay
  }
}

// Returns what mustn't be asked for again yet.
pub fn Retries.waiting(self, now: Moment) -> SpanSet {
  claim every t: Moment { result.covers(t) == @is_waiting(t, now) }

  var waiting = SpanSet.new()
  for failed in @failed_spans {
    if failed.pause.is_on(now) { waiting.add(failed.span) }
  }

  waiting
}

// The whole second by which the moment `t` stops waiting, or none if it isn't waiting.
pub spec fn Retries.wait_end(self, t: Moment, now: Moment) -> Moment? {
  claim (result is not none) == @is_waiting(t, now)
  claim every later: Moment {
    if result is some(until) and now <= later and later == later.round_down(1s) {
      @is_waiting(t, later) == (later < until)
    }
  }

  index = try @failed_spans.find_where(failed => failed.span.has(t) and failed.pause.is_on(now))
  @failed_spans[index].pause.over_by()
}

// Returns what's waiting, grouped by when its wait is over.
pub fn Retries.waiting_by_end(self, now: Moment) -> Map<Moment, SpanSet> {
  claim every until: Moment {
    every t: Moment {
      (result.has(until) and result[until].covers(t)) == (@wait_end(t, now) == until)
    }
  }

  var groups = Map<Moment, SpanSet>()
  for done, failed in @failed_spans {
    invariant every until: Moment {
      every t: Moment {
        (groups.has(until) and groups[until].covers(t)) == any other in @failed_spans[..done] {
          other.span.has(t) and other.pause.is_on(now) and other.pause.over_by() == until
        }
      }
    }

    if failed.pause.is_on(now) {
      groups.get_or_insert(failed.pause.over_by(), SpanSet.new()).add(failed.span)
    }
  }

  groups
}

// This is higher for a moment that failed more recently, and lowest for one that hasn't failed.
pub spec fn Retries.recency(self, t: Moment) -> Int {
  @failed_spans.find_where(failed => failed.span.has(t)) else -1
}

// Returns the holes that haven't failed, or if they all have, those that failed longest ago.
pub fn Retries.longest_untried(self, holes: SpanSet) -> SpanSet {
  claim every t: Moment {
    if holes.covers(t) { not result.spans.is_empty() }
  }

  claim every t: Moment {
    if result.covers(t) { holes.covers(t) }
  }

  claim every chosen: Moment {
    every t: Moment {
      if result.covers(chosen) and holes.covers(t) {
        @recency(chosen) <= @recency(t) and result.covers(t) == (@recency(chosen) == @recency(t))
      }
    }
  }

  var tried = SpanSet.new()
  for failed in @failed_spans { tried.add(failed.span) }
  prove every t: Moment { tried.covers(t) == (@recency(t) >= 0) }
  untried = holes.minus(tried)
  if not untried.spans.is_empty() { return untried }

  for failed in @failed_spans {
    its_holes = SpanSet.between(failed.span.from, failed.span.to).intersection(holes)
    if not its_holes.spans.is_empty() { return its_holes }
  }

  SpanSet.new()
}

// Sets a span aside for `first_delay`, doubled each time that any of it fails again. So that it's
// tried again before it's overwritten, that's cut to half the time left, but not below
// `first_delay`.
//
// The whole station also rests, which makes it go last, for as long as its earlier failures in a
// row took. Otherwise a few stations whose retrievals hang would keep every job busy, since they
// always have another hole. If so many fail that some rest is always over, even that leaves no
// turns for the others. So each failure from the second in a row also costs the station a turn.
//
// A wait doesn't ensure that the other holes get a turn, since it can run out while the jobs are
// busy, or another span fails. So a span that fails again also lends them the station's next turn.
// A turn that was lent isn't lent on, or the most urgent hole could be the one that's shut out.
pub fn Retries.note_failure(
  edit self,
  span: Span,
  ending: Ending,
  took: Duration,
  keeps: Period,
  first_delay: Period,
  now: Moment,
) {
  // Just that span is set aside, and neither its wait nor the rest lasts long.
  claim every t: Moment {
    every later: Moment {
      if not span.has(t) { @is_waiting(t, later) == (old self).is_waiting(t, later) }
    }
  }

  claim every t: Moment {
    every later: Moment {
      if span.has(t) and 0s <= later - now < first_delay { @is_waiting(t, later) }
    }
  }

  claim every t: Moment {
    every later: Moment {
      if span.has(t) and @is_waiting(t, later) { 0s <= later - now < first_delay * 64 }
    }
  }

  claim every later: Moment {
    if @is_resting(later) { 0s <= later - now < first_delay * 64 }
  }

  claim every t: Moment {
    every later: Moment {
      if span.has(t) and @is_waiting(t, later) and later - now >= first_delay {
        later - now < (keeps - (now - span.from)) / 2
      }
    }
  }

  claim if (old self).waits_end_in_time(keeps, first_delay) {
    @waits_end_in_time(keeps, first_delay)
  }

  claim @lends_turn()
    == (not (old self).lends_turn()
      and any failed in old @failed_spans { failed.span.overlaps(span) })

  claim @streak is some(streak)
    and streak.failures == ((old @streak)?.failures else 0) + 1
    and streak.last == ending
    and @owes_turn() == (streak.failures >= 2)

  failures = (@streak?.failures else 0) + 1
  has_failed_before = @failed_spans.any(failed => failed.span.overlaps(span))
  max_delay = first_delay * max_delay_factor
  var delay: Duration = first_delay
  for failed in @failed_spans {
    if failed.span.overlaps(span) { delay = max(delay, failed.full_delay * 2) }
  }

  full_delay = min(delay, max_delay)
  time_left = max(keeps - (now - span.from), 0s)
  length = max(min(full_delay, time_left / 2), first_delay)

  @forget(span)
  @failed_spans.push(FailedSpan { span, pause: Pause { began: now, length }, full_delay })
  @streak = Streak { failures, last: ending }
  @penalties = Penalties {
    wasted: @penalties.wasted + max(took, 0s),  // It's negative if the clock was set back.
    rest: Pause { began: now, length: min(@penalties.wasted, max_delay) },
    lends_turn: has_failed_before and not @penalties.lends_turn,
    owes_turn: failures >= 2,
  }
}

// Lets every span be asked for at once. Their failures still count, and the station still rests.
pub fn Retries.end_waits(edit self) {
  claim every t: Moment {
    every later: Moment { not @is_waiting(t, later) }
  }

  claim every keeps: Period {
    every first_delay: Period { @waits_end_in_time(keeps, first_delay) }
  }

  claim identical(self, Retries { ..old self, failed_spans: @failed_spans })

  for edit failed in @failed_spans { failed.pause.length = 0s }
}

pub fn Retries.give_up_turn(edit self) { @penalties.owes_turn = false }

pub fn Retries.note_success(edit self, span: Span) {
  @forgive(span)
  @streak = none
}

// Lets a span be asked for at once, and lifts the station's penalties. Its streak still counts.
pub fn Retries.forgive(edit self, span: Span) {
  claim every t: Moment {
    every later: Moment {
      @is_waiting(t, later) == ((old self).is_waiting(t, later) and not span.has(t))
    }
  }

  claim every later: Moment { not @is_resting(later) }
  claim not @lends_turn() and not @owes_turn()

  @forget(span)
  @penalties = Penalties {}
}

pub fn Retries.forgive_each(edit self, set: SpanSet) {
  claim if set.spans.is_empty() { identical(self, old self) }
  claim every t: Moment {
    every later: Moment {
      @is_waiting(t, later) == ((old self).is_waiting(t, later) and not set.covers(t))
    }
  }

  claim every later: Moment {
    if @is_resting(later) { set.spans.is_empty() }
  }

  claim @owes_turn() == ((old self).owes_turn() and set.spans.is_empty())

  for done, span in set.spans {
    invariant every t: Moment {
      every later: Moment {
        @is_waiting(t, later)
          == ((old self).is_waiting(t, later) and not any part in set.spans[..done] { part.has(t) })
      }
    }

    @forgive(span)
  }
}

fn Retries.forget(edit self, span: Span) {
  claim @penalties == old @penalties
  claim every failed in @failed_spans { not failed.span.overlaps(span) }
  claim every t: Moment {
    every later: Moment {
      @is_waiting(t, later) == ((old self).is_waiting(t, later) and not span.has(t))
    }
  }

  var kept = List<FailedSpan>()
  for done, failed in @failed_spans {
    invariant every t: Moment {
      every later: Moment {
        sets_aside(kept, t, later)
          == (sets_aside(@failed_spans[..done], t, later) and not span.has(t))
      }
    }

    invariant every part in kept {
      not part.span.overlaps(span)
        and every i in done..@failed_spans.size { not part.span.overlaps(@failed_spans[i].span) }
    }

    if Span.between(failed.span.from, min(failed.span.to, span.from)) is some(earlier) {
      kept.push(FailedSpan { ..failed, span: earlier })
    }

    if Span.between(max(failed.span.from, span.to), failed.span.to) is some(later) {
      kept.push(FailedSpan { ..failed, span: later })
    }
  }

  @failed_spans = kept
}

pub fn Retries.forget_before(edit self, moment: Moment) {
  claim every t: Moment {
    every later: Moment {
      if @is_waiting(t, later) { (old self).is_waiting(t, later) }
    }
  }

  claim @penalties == old @penalties

  @failed_spans.retain(failed => failed.span.to > moment)
}
