// Reads reports that arrive a line at a time from another process.
import streams
import time
import ./spans { Span }

const max_line_bytes = 4096

pub table Fault | message: Str {
  too_long      | "the line is too long"
  unfinished    | "the line doesn't end with a newline"
}

pub type Line = whole(List<u8>) | faulty(Fault)

pub type Splitter { reader: streams.LineReader }

pub fn Splitter.new() -> Splitter { Splitter { reader: streams.LineReader.new(max_line_bytes) } }

// Returns the lines that this chunk completes. Pass none at the end of the input.
//
// A last line with no newline is faulty, since its writer may have died partway. A time that's cut
// from +05:30 to +05 is still a time.
pub fn Splitter.split(edit self, take chunk: List<u8>?) -> List<Line> {
  has_ended = chunk is none
  var unread: List<u8> = chunk else [], found = List<Line>()
  loop {
    has_line = @reader.next_from_buffer(edit unread, has_ended) catch _ {
      found.push(:faulty(:too_long))
      continue
    }

    if not has_line { return found }
    found.push(if has_ended { :faulty(:unfinished) } else { :whole(@reader.line()) })
  }
}

pub fn parse_span(from: [u8], to: [u8]) -> Span? {
  Span.between(try time.parse(from), try time.parse(to))
}

test "lines are the same wherever the chunks end" {
  input = "one\n{"x".repeat(5000)}\n\ntwo\r\n2027-01-07T09:00:00Z 2027-01-07T15:00:00+05"
  cut = each(0, 2, 4, 4500, 5005, 5010, 5030)
  var splitter = Splitter.new()
  found = splitter.split(copy input[..cut].bytes)
    + splitter.split(copy input[cut..].bytes)
    + splitter.split(none)
  expect found == [
    :whole("one".bytes),
    :faulty(:too_long),
    :whole([]),
    :whole("two".bytes),
    :faulty(:unfinished),
  ]
}
