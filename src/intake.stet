// The `intake` command, which passes a stream of reports from standard input to the daemon. Each
// line is `live STATION FROM TO` or `late STATION FROM TO`.
import error
import io
import net
import system
import ./client
import ./lines { Line, Splitter }
import ./protocol { Arrival, Via }
import ./station { Name }

data Problem { line_number: Int, reason: Text }

// Carries on past bad lines, since one mustn't cut off a feed. Returns false if there were any.
// Fails if the daemon can't be reached or can't save.
pub fn run(socket: net.Host) -> Bool {
  var splitter = Splitter.new(), next_line_number = 1, is_clean = true
  loop {
    // The lines that have come are sent together, so a backlog takes few writes to the disk.
    chunk = io.read_stdin_chunk()
    has_ended = chunk is none
    batch = splitter.split(chunk)
    for problem in send(socket, batch, next_line_number) {
      Log.line("gapfill: line {problem.line_number}: {system.unquoted_line(problem.reason)}")
      is_clean = false
    }

    if has_ended { return is_clean }
    next_line_number += batch.size
  }
}

fn send(socket: net.Host, batch: [Line], first_line_number: Int) -> List<Problem> {
  var arrivals = List<Arrival>(), line_numbers = List<Int>(), problems = List<Problem>()
  for index, line in batch {
    line_number = first_line_number + index
    match line {
      :faulty(fault) => problems.push(Problem { line_number, reason: fault.message })
      :whole(text) => if parse_arrival(text) is some(arrival) {
        arrivals.push(arrival)
        line_numbers.push(line_number)
      } else if not text.trim().is_empty() {
        problems.push(Problem {
          line_number,
          reason: "expected live or late, a station, a time and a later time",
        })
      }
    }
  }

  if arrivals.is_empty() { return problems }
  reply = client.call(socket, :arrived(protocol.Arrived { arrivals })) catch e {
    fail error.other("the lines from {first_line_number} on may not be recorded: {e}")
  }

  :recorded(recorded) = reply else fail error.other("the daemon's reply is of the wrong kind")
  for refused in recorded.refused {
    problems.push(Problem { line_number: line_numbers[refused.index], reason: refused.reason })
  }

  problems.sorted_by(problem => problem.line_number)
}

fn parse_arrival(line: [u8]) -> Arrival? {
  [via, name, from, to] = (try line.utf8()).words().list() else return none
  Arrival {
    via: try Via.from_name(via),
    station: try Name.of(name),
    span: try lines.parse_span(from, to),
  }
}
