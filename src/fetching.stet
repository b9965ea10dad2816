// Runs the retrieval commands. Each is run as `PROGRAM STATION FROM TO`. It prints `FROM TO` for
// each span that it has stored, and `none FROM TO` for each that the station has no data for. Those
// lines are all that counts: its exit code is only shown.
import children
import cli
import exec { any_argument }
import ./lines
import ./protocol { Ending }
import ./report { timestamp }
import ./schedule { Retrieval }
import ./spans { Span }
import ./station { Name }

// How long a command has to report what it got, between SIGTERM and SIGKILL.
const grace = 5s

// Beyond this many from one retrieval, ignored lines are only counted, so they can't fill the disk.
const max_logged_lines = 10

type Output { splitter: lines.Splitter = lines.Splitter.new(), ignored_lines: Int = 0 }

// What some lines of a command's output said.
pub data Findings { stored: List<Span> = [], absent: List<Span> = [] }

pub type Event = found(Name, Findings) | ended(Name, Ending)

pub type Fetcher {
  program: cli.Setting,
  timeout: Duration,
  commands: children.Children<Name>,
  outputs: Map<Name, Output> = Map(),
}

pub fn Fetcher.new(program: cli.Setting, timeout: Duration) -> Fetcher {
  Fetcher { program, timeout, commands: children.Children<Name>.new(0) }
}

// A command that can't be started ends at once, like one that failed.
pub fn Fetcher.start(edit self, retrieval: Retrieval) {
  name = retrieval.station
  from = timestamp(retrieval.span.from)
  to = timestamp(retrieval.span.to)
  Log.line("{name}: asking for {retrieval.span.from} to {retrieval.span.to}")

  // In a tree, whatever the command starts ends with it, even if the daemon is killed.
  options = exec.Start { output: :pipe, error: :inherit, group: :tree(0s) }
  program = @program.setting()
  started =
    exec.start("{program} {any_argument(name)} {any_argument(from)} {any_argument(to)}", options)
  if not @commands.add(name, started, @timeout, exec.StopOptions { grace }) {
    panic("a station has one retrieval at a time")
  }

  @outputs[name] = Output {}
}

// Asks every command to stop. Their last lines and their ends still come as events.
pub fn Fetcher.stop(edit self) {
  for name, _ in @outputs { @commands.stop(name) }
}

pub fn Fetcher.is_idle(self) -> Bool { @commands.is_empty() }

// Waits until there are events to handle. Canceling it loses nothing.
pub fn Fetcher.wait(edit self) { @commands.wait() }

// Returns the next event that `wait` has found, if there is one.
pub fn Fetcher.next(edit self) -> Event? {
  loop {
    match take try @commands.next() {
      :output(name, chunk) => return :found(name, @read_spans(name, chunk))
      :exited(name, outcome) => {
        _ = @read_spans(name, none)  // All that can be left is an unfinished line, which is logged.
        output = @outputs.swap_remove(name) else panic("every command has an output")
        if output.ignored_lines > max_logged_lines {
          Log.line("{name}: ignored {output.ignored_lines} lines in all")
        }

        Log.line("{name}: the retrieval {describe(outcome.status)}")
        return :ended(name, ending(outcome.status))
      }
      :error(_, _) | :writable(_) => {}
    }
  }
}

// Notes that a line of a running command's output was of no use.
pub fn Fetcher.ignore_line(edit self, name: Name, reason: LogLine) {
  edit output = @outputs[name]
  output.ignored_lines += 1
  if output.ignored_lines <= max_logged_lines { Log.line("{name}: ignoring output: {reason}") }
}

fn Fetcher.read_spans(edit self, name: Name, take chunk: List<u8>?) -> Findings {
  var findings = Findings {}
  for line in @outputs[name].splitter.split(chunk) {
    match line {
      :whole(text) => match text.words().list() {
        [from, to] if lines.parse_span(from, to) is some(span) => findings.stored.push(span)
        ["none", from, to] if lines.parse_span(from, to) is some(span) => findings.absent.push(span)
        else => @ignore_line(name, "{text.utf8_lossy()} isn't a span")
      }
      :faulty(fault) => @ignore_line(name, "{fault.message}")
    }
  }

  findings
}

fn ending(status: exec.ExitStatus) -> Ending {
  match status {
    :exited(code) => :exit(protocol.Exit { code })
    :killed(number) => :signal(protocol.Signal { number })
    :timed_out => :timeout
    :not_runnable | :failed(_) => :unstarted
    :needs_terminal | :too_large | :canceled => :stopped
  }
}

fn describe(status: exec.ExitStatus) -> LogLine {
  match status {
    :exited(0) => "finished"
    :exited(code) => "failed with exit code {code}"
    :killed(signal) => "was killed by signal {signal}"
    :timed_out => "took too long"
    :needs_terminal => "needed a terminal"
    :too_large | :canceled => "was stopped"
    :not_runnable => "couldn't start: it isn't a program"
    :failed(cause) => "couldn't start: {cause}"
  }
}
