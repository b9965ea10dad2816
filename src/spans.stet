// Stretches of time, and sets of them.

// The moments from `from` up to, but not including, `to`.
pub data Span { from: Moment, to: Moment } where from < to, "a span has to end after it begins"

// Returns none if there's no time between the two.
pub fn Span.between(from: Moment, to: Moment) -> Span? {
  if from < to { Span { from, to } } else { none }
}

pub fn Span.has(self, moment: Moment) -> Bool { @from <= moment < @to }
pub fn Span.overlaps(self, other: Span) -> Bool { @from < other.to and other.from < @to }
pub fn Span.length(self) -> Duration { @to - @from }

// A set of moments, kept as the fewest spans that cover it, in order.
pub type SpanSet { pub readonly spans: List<Span> = [] }
  claim every i in 0..@spans.size {
    every j in i + 1..@spans.size { @spans[i].to < @spans[j].from }
  }

pub spec fn SpanSet.covers(self, moment: Moment) -> Bool {
  any span in @spans { span.from <= moment < span.to }
}

pub fn SpanSet.new() -> SpanSet { SpanSet {} }

// The result is empty if there's no time between the two.
pub fn SpanSet.between(from: Moment, to: Moment) -> SpanSet {
  claim every t: Moment { result.covers(t) == (from <= t < to) }

  if from < to { SpanSet { spans: [Span { from, to }] } } else { SpanSet {} }
}

pub fn SpanSet.length(self) -> Duration {
  var total = 0s
  for span in @spans { total += span.length() }

  total
}

pub fn SpanSet.add(edit self, span: Span) {
  claim every t: Moment {
    @covers(t) == ((old self).covers(t) or span.from <= t < span.to)
  }

  // The spans in first..end overlap or touch the new one, and become one with it.
  first = @spans.partition_point(other => other.to < span.from)
  end = @spans.partition_point(other => other.from <= span.to)
  if first == end {
    @spans.insert(first, span)
  } else {
    from = min(span.from, @spans[first].from)
    to = max(span.to, @spans[end - 1].to)
    @spans[first] = Span { from, to }
    @spans.remove_range(first + 1, end)
  }
}

// A stretch that's all inside a set, or all outside it.
pub data Run { is_covered: Bool, to: Moment }

// Returns the longest run that `window` begins with.
pub fn SpanSet.first_run(self, window: Span) -> Run {
  claim window.from < result.to <= window.to
  claim every t: Moment {
    if window.from <= t < result.to { @covers(t) == result.is_covered }
  }

  claim result.to == window.to or @covers(result.to) != result.is_covered

  position = @spans.partition_point(span => span.to <= window.from)
  next = @spans.get(position) else return Run { is_covered: false, to: window.to }
  is_covered = next.from <= window.from
  Run { is_covered, to: min(if is_covered { next.to } else { next.from }, window.to) }
}

// This only visits the parts of `other` that overlap this set, so `other` may be a long history.
pub fn SpanSet.minus(self, other: SpanSet) -> SpanSet {
  claim every t: Moment { result.covers(t) == (@covers(t) and not other.covers(t)) }

  var rest = SpanSet {}
  for span in @spans { rest.add_except(span, other) }

  rest
}

fn SpanSet.add_except(edit self, span: Span, except: SpanSet) {
  claim every t: Moment {
    @covers(t) == ((old self).covers(t) or (span.has(t) and not except.covers(t)))
  }

  var from = span.from
  while from < span.to {
    run = except.first_run(Span { from, to: span.to })
    if not run.is_covered { @add(Span { from, to: run.to }) }
    from = run.to
  }
}

pub fn SpanSet.intersection(self, other: SpanSet) -> SpanSet {
  claim every t: Moment { result.covers(t) == (@covers(t) and other.covers(t)) }

  @minus(@minus(other))
}

pub fn SpanSet.overlaps(self, other: SpanSet) -> Bool {
  claim result == any t: Moment { @covers(t) and other.covers(t) }

  not @intersection(other).spans.is_empty()
}
