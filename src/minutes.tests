// Helpers that let tests write times as minutes since 1970.
import ./spans { Span, SpanSet }

pub fn at_minute(minute: Int) -> Moment { Moment.epoch() + 1m * minute }
pub fn span(from: Int, to: Int) -> Span { Span { from: at_minute(from), to: at_minute(to) } }

pub fn set_of(parts: [Span]) -> SpanSet {
  var set = SpanSet.new()
  for part in parts { set.add(part) }
  set
}

// Generated times are close together, so that they often touch and overlap.
pub type Minute = Int where 0 <= it <= 40
pub type Length = Int where 1 <= it <= 10
pub data Piece { from: Minute, length: Length }

pub const last_minute = 50

pub fn Piece.as_span(self) -> Span { span(@from, @from + @length) }

pub fn has_minute(pieces: [Piece], minute: Int) -> Bool {
  pieces.any(piece => piece.from <= minute < piece.from + piece.length)
}
