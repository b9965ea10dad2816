import ./minutes { Piece, at_minute, has_minute, last_minute, set_of, span }

test "spans that touch or overlap become one" {
  expect set_of([span(5, 7), span(0, 2), span(2, 3)]).spans == [span(0, 3), span(5, 7)]
  expect set_of([span(0, 2), span(4, 5), span(7, 9), span(1, 8)]).spans == [span(0, 9)]
}

test "a hole of one microsecond is kept" {
  set = set_of([span(0, 1), Span { from: at_minute(1) + 1us, to: at_minute(2) }])
  expect set_of([span(0, 2)]).minus(set).spans
    == [Span { from: at_minute(1), to: at_minute(1) + 1us }]
}

// Works out a set's spans a minute at a time.
fn spans_where(is_in: fn(Int) -> Bool) -> List<Span> {
  var found = List<Span>(), from = 0
  for minute in 0..=last_minute {
    if is_in(minute) { continue }
    if from < minute { found.push(span(from, minute)) }
    from = minute + 1
  }

  found
}

test "sets match a model that looks at each minute" (left: List<Piece>, right: List<Piece>) {
  a = set_of(left.map(piece => piece.as_span()))
  b = set_of(right.map(piece => piece.as_span()))
  expect a.spans == spans_where(m => has_minute(left, m))
  expect a.minus(b).spans == spans_where(m => has_minute(left, m) and not has_minute(right, m))
  expect a.intersection(b).spans == spans_where(m => has_minute(left, m) and has_minute(right, m))
}
