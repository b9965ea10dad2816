// The command line. `serve` runs the daemon, and the other commands call it.
import cli
import exec
import io
import net
import settings
import sockets
import system
import ./callers { Callers }
import ./client
import ./daemon
import ./fetching { Fetcher }
import ./intake
import ./protocol { Arrival, Request, Via }
import ./report
import ./schedule { Jobs, Policy }
import ./spans { Span }
import ./station { Margin, Name, Period }
import ./tracker { Tracker }

// A command is only ever run for the retrieval that the scheduler has just chosen, by the clock.
claim never uses exec.start except [Fetcher.start]

claim before Fetcher.start(_, retrieval) {
  last Tracker.start_retrieval returned some(chosen) and chosen == retrieval
}

claim before Tracker.start_retrieval(_, now) { last Clock.now returned now }

// What's lost, what's in the future and when a wait begins are judged by the clock too.
claim before Tracker.answer(_, _, now) { last Clock.now returned now }
claim before Tracker.record_retrieved(_, _, _, now) { last Clock.now returned now }
claim before Tracker.record_absent(_, _, _, now) { last Clock.now returned now }
claim before Tracker.finish_retrieval(_, _, _, now) { last Clock.now returned now }

// A report, from a caller or a retrieval, is the only thing that can move a feed.
claim never uses schedule.Schedule.hear_live except [Tracker.record]
claim never uses Tracker.record except [Tracker.answer, Tracker.record_retrieved]

// A station is only taken to have nothing for what was just read from its own retrieval's output.
claim before Tracker.record_absent(_, name, absent, _) {
  last Fetcher.next returned some(:found(source, findings))
    and source == name
    and findings.absent == absent
}

// Tracks missing seismometer data, and retrieves it before the stations overwrite it.
// Times are RFC 3339, such as 2027-01-07T09:30:00Z. A span includes FROM, and stops just before TO.
data Gapfill {
  socket: cli.Setting?,  // the daemon's socket, if not $GAPFILL_SOCKET or ./gapfill.sock
  command: Subcommand,
}

type Subcommand =
  | serve(Serve)  // run the daemon
  | add(station: Name, Add)  // begin to track a station, or change its settings
  | live(station: Name, from: Moment, to: Moment)  // report data that came by the live feed
  | late(station: Name, from: Moment, to: Moment)  // report data that came any other way
  | intake  // read live and late reports from standard input, one on each line
  | show(station: Name, Window)  // list a station's present, pending and lost spans
  | status(stations: List<Name>, Window)  // sum up these stations, or all of them
  | holes(stations: List<Name>, Holes)  // list what's missing, how long it has left, and why
  | check(stations: List<Name>, Check)  // exit with 3 if any missing data will soon be overwritten
  // retrieve the minutes around a time first
  | promote(quake: Moment, stations: List<Name>, Around)
  | demote(quake: Moment, stations: List<Name>, Around)  // undo a promotion

data Serve {
  state: cli.File,           // the folder for the journal
  fetch: cli.Setting,        // the retrieval command, which is given STATION FROM TO
  timeout: Period = 15m,     // how long a retrieval may take
  jobs: Jobs = 4,            // how many retrievals may run at once
  max_lag: Period = 5m,      // a live feed whose newest data is older than this is behind
  join: Margin = 2m,         // holes that are this close are asked for together
  max_request: Period = 1h,  // the longest span to ask for at once
  retry: Period = 1m,        // the first wait before asking again for a span that didn't come
}

data Add {
  keeps: Period,   // how long the station holds its readings, such as 3d
  since: Moment?,  // where its timeline begins, if not when it's first added
}

data Window {
  from: Moment?,  // leave out what's before this
  to: Moment?,    // leave out what's after this
}
  where not (from is some(start) and to is some(end) and end <= start),
    "--to has to be after --from"

data Holes {
  within: Period?,  // list only what has less than this left before it's overwritten
}

data Check {
  within: Period = protocol.default_notice,  // a hole with less than this left is at risk
}

data Around {
  before: Margin = 2m,  // how long before the quake to begin
  after: Period = 10m,  // how long after the quake to end
}

Gapfill is cli.Cli { socket as "--socket PATH", command as "COMMAND" }
Serve is cli.Cli { state as "--state FOLDER", fetch as "--fetch PROGRAM" }

fn serve(socket: net.Host, socket_path: Path, options: Serve) -> u8 {
  policy = Policy {
    max_running: options.jobs,
    max_lag: options.max_lag,
    join: options.join,
    max_request: options.max_request,
    retry: options.retry,
  }

  sockets.receive_signals([:term, :int, :hup], signals => {
    // The journal's lock comes first, so that a second daemon stops before it touches the socket.
    tracker = Tracker.open(options.state.path(), policy)
    callers = Callers.listen(socket)
    fetcher = Fetcher.new(options.fetch, options.timeout, socket_path)
    Log.line("listening at {socket}")
    daemon.run(tracker, fetcher, callers, signals)
  })

  0
}

fn arrival(via: Via, station: Name, from: Moment, to: Moment) -> Request {
  span = Span.between(from, to) else fail cli.invalid("gapfill", "TO has to be after FROM")
  :arrived(protocol.Arrived { arrivals: [Arrival { via, station, span }] })
}

fn promotion(quake: Moment, stations: [Name], around: Around) -> protocol.Promotion {
  span = Span.between(quake - around.before, quake + around.after)
    else fail cli.invalid("gapfill", "QUAKE is out of range")
  protocol.Promotion { stations, span }
}

// Sends a request, prints the reply and returns the exit code.
fn ask(socket: net.Host, request: Request) -> u8 {
  match client.call(socket, request) {
    :done => {}
    :failed(_) => panic("`call` fails on this reply")
    :recorded(recorded) => if recorded.refused.first() is some(refused) {
      return io.report(1, "gapfill: {system.unquoted_line(refused.reason)}")
    }
    :timeline(timeline) => io.with_stdout(print => print(report.timeline(timeline)))
    :summaries(summaries) => io.with_stdout(print => print(report.summaries(summaries)))
    :holes(holes) => io.with_stdout(print => print(report.holes(holes)))
    :risks(risks) => {
      io.with_stdout(print => print(report.risks(risks)))
      if not risks.stations.is_empty() { return 3 }
    }
  }

  0
}

fn run(options: Gapfill) -> u8 {
  path = options.socket?.setting() else settings.text("GAPFILL_SOCKET") else "gapfill.sock"
  socket =
    settings.parse_socket(path) else fail cli.invalid("gapfill", "the socket's path is empty")
  match options.command {
    :serve(serving) => serve(socket, "{path}", serving)
    :add(station, add) =>
      ask(socket, :add(protocol.Add { station, keeps_seconds: add.keeps, since: add.since }))
    :live(station, from, to) => ask(socket, arrival(:live, station, from, to))
    :late(station, from, to) => ask(socket, arrival(:late, station, from, to))
    :intake => if intake.run(socket) { 0 } else { 1 }
    :show(station, window) =>
      ask(socket, :show(protocol.Show { station, from: window.from, to: window.to }))
    :status(stations, window) =>
      ask(socket, :status(protocol.Status { stations, from: window.from, to: window.to }))
    :holes(stations, holes) =>
      ask(socket, :holes(protocol.Holes { stations, within_seconds: holes.within }))
    :check(stations, check) =>
      ask(socket, :check(protocol.Check { stations, within_seconds: check.within }))
    :promote(quake, stations, around) => ask(socket, :promote(promotion(quake, stations, around)))
    :demote(quake, stations, around) => ask(socket, :demote(promotion(quake, stations, around)))
  }
}

fn main() -> u8 {
  run(cli.read<Gapfill>("gapfill")) catch e {
    match e {
      cli.Error(usage) => cli.report(usage)
      else => io.report(1, "gapfill: {e}")
    }
  }
}
