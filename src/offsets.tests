// Helpers that let tests count times from the start of a case, so -71h is 71 hours before it.
import time
import ./spans { Span }

// This is where the simulated clock begins.
const start = time.parse("2027-03-01T09:00:00Z") else panic("expected a time")

pub fn at(offset: Duration) -> Moment { start + offset }
pub fn span(from: Duration, to: Duration) -> Span { Span { from: at(from), to: at(to) } }

// Returns none if the word isn't a time.
pub fn offset_of(word: Str) -> Duration? { (try time.parse(word)) - start }

// Returns a table's lines with single spaces, and with their times as offsets.
pub fn plain_lines(table: Str) -> List<Text> {
  table.lines().map(line => line.words().map(word => relative(word)).join(" "))
}

fn relative(word: Str) -> Text { time.format_duration(offset_of(word) else return word) }
