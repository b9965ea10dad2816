// Turns holes into a request of a sensible size. Fetching a little data twice is cheaper than
// calling a station twice, but one long call would hold up more urgent ones.
import ./spans { Span, SpanSet }
import ./station { Margin, Period }

// Returns a request that begins with the earliest hole, and goes on through each that follows
// within `join` of the one before, up to `max_length` in all.
pub fn first_request(holes: SpanSet, join: Margin, max_length: Period) -> Span? {
  claim every t: Moment {
    if holes.covers(t) { result is some(request) and request.from <= t }
  }

  claim if result is some(request) {
    holes.covers(request.from) and request.to - request.from <= max_length
  }

  // It ends with a moment that's missing, and leaves no hole that it could have gone on to.
  claim if result is some(request) { holes.covers(request.to - 1us) }
  claim every t: Moment {
    if result is some(request) and holes.covers(t) and request.to <= t {
      t - request.to > join or t - request.from >= max_length
    }
  }

  // It never crosses more than `join` without meeting a hole.
  claim every t: Moment {
    if result is some(request) and request.from <= t < request.to {
      any next: Moment { 0s <= next - t <= join and holes.covers(next) }
    }
  }

  first = try holes.spans.first()
  limit = first.from + max_length
  var to = min(first.to, limit)
  for hole in holes.spans[1..] {
    if hole.from - to > join or hole.from >= limit { break }
    to = min(hole.to, limit)
  }

  Span { from: first.from, to }
}
