import ./minutes { Length, Minute, Piece, at_minute, has_minute, span }

fn segment(from: Int, to: Int, state: State) -> Segment { Segment { span: span(from, to), state } }

fn Station.whole(self, now: Int) -> List<Segment> {
  @timeline(@since, at_minute(now), at_minute(now))
}

test "a hole is lost a little at a time, as the station overwrites it" {
  var station = Station.new(at_minute(0), 30m)
  station.receive(span(0, 10))
  expect station.whole(40) == [segment(0, 10, :present), segment(10, 40, :pending)]
  expect station.whole(45)
    == [segment(0, 10, :present), segment(10, 15, :lost), segment(15, 45, :pending)]
}

test "late data fills a span that was lost" {
  var station = Station.new(at_minute(0), 30m)
  expect station.whole(50) == [segment(0, 20, :lost), segment(20, 50, :pending)]
  station.receive(span(0, 5))
  expect station.whole(50)
    == [segment(0, 5, :present), segment(5, 20, :lost), segment(20, 50, :pending)]
}

test "data from before the timeline shows once the timeline is extended" {
  var station = Station.new(at_minute(10), 1h)
  station.receive(span(0, 20))
  expect station.whole(5) == [] and station.whole(20) == [segment(10, 20, :present)]
  station.configure(at_minute(0), 1h)
  expect station.whole(20) == [segment(0, 20, :present)]
}

test "lost spans that touch are one segment, however they were lost" {
  var station = Station.new(at_minute(0), 30m)
  station.note_absent(span(15, 20))
  station.note_absent(span(10, 15))
  rest = segment(20, 39, :pending)
  expect station.whole(39)
    == [segment(0, 9, :lost), segment(9, 10, :pending), segment(10, 20, :lost), rest]
  now = each(40, 45, 50)
  expect station.whole(now) == [segment(0, 20, :lost), segment(20, now, :pending)]
}

test "data is present whether it came before or after the station said that it had none" {
  var station = Station.new(at_minute(0), 1h)
  station.receive(span(0, 5))
  station.note_absent(span(0, 20))
  station.receive(span(15, 20))
  expect station.whole(20)
    == [segment(0, 5, :present), segment(5, 15, :lost), segment(15, 20, :present)]
}

data History {
  received: List<Piece>,
  absent: List<Piece>,
  promoted: List<Piece>,
  demoted: List<Piece>,
}

test "the timeline matches a model that looks at each minute" (
  history: History,
  since: Minute,
  keeps: Length,
  now: Minute,
) {
  var station = Station.new(at_minute(since), 1m * keeps)
  for piece in history.received { station.receive(piece.as_span()) }
  for piece in history.absent { station.note_absent(piece.as_span()) }
  for piece in history.promoted { station.promote(piece.as_span()) }
  for piece in history.demoted { station.demote(piece.as_span()) }

  var expected = List<Segment>()
  for minute in since..now {
    is_present = has_minute(history.received, minute)
    state: State = if is_present {
      :present
    } else if minute + keeps < now or has_minute(history.absent, minute) {
      :lost
    } else {
      :pending
    }

    is_promoted = state is :pending
      and has_minute(history.promoted, minute)
      and not has_minute(history.demoted, minute)
    var from = at_minute(minute)
    if expected.last() is some(last) and last.state == state and last.is_promoted == is_promoted {
      from = last.span.from
      _ = expected.pop()
    }

    expected.push(Segment { span: Span { from, to: at_minute(minute + 1) }, state, is_promoted })
  }

  expect station.whole(now) == expected
}

test "a name can't be taken for an option or a path" {
  expect is_name(each("CN.YKW3", "CN.RES..BHZ", "1E.MONT-1_b"))
  expect not is_name(each("", "-rf", "..", "a/b", "a b", "a\n", "é"))
}
