// Runs the retrieval commands. Each is run as `PROGRAM STATION FROM TO`. It prints `FROM TO` for
// each span that it has stored, and `none FROM TO` for each that the station has no data for. Only
// those lines close a hole, and never its exit code.
import children
import cli
import exec { any_argument }
import io
import net
import ./lines
import ./protocol { Ending }
import ./report { timestamp }
import ./schedule { Retrieval }
import ./spans { Span }
import ./station { Name }

// How long a retrieval has to report what it got, once its command has exited or been sent SIGTERM.
const grace = 5s

const look_interval = 100ms

// Beyond this many from one retrieval, ignored lines are only counted, so they can't fill the disk.
const max_logged_lines = 10

type Run {
  deadline: MonotonicTime?,   // none once it has timed out
  looked_done: Bool = false,  // whether a look has found its command exited and its output closed
  splitter: lines.Splitter = lines.Splitter.new(),
  ignored_lines: Int = 0,
}

// What some lines of a command's output said.
pub data Findings { stored: List<Span> = [], absent: List<Span> = [] }

pub type Event = found(Name, Findings) | ended(Name, Ending)

pub type Fetcher {
  program: cli.Setting,
  timeout: Duration,
  socket: Text,  // the daemon's, as a whole path, since a command may change its folder
  commands: children.Children<Name>,
  runs: Map<Name, Run> = Map(),
  next_look: MonotonicTime,
}

// The socket has to exist already.
pub fn Fetcher.new(program: cli.Setting, timeout: Duration, socket: Path) -> Fetcher {
  Fetcher {
    program,
    timeout,
    socket: io.real_path(socket),
    commands: children.Children<Name>.new(0),
    next_look: Clock.monotonic(),
  }
}

// A command that can't be started ends at once, like one that failed.
pub fn Fetcher.start(edit self, retrieval: Retrieval) {
  name = retrieval.station
  from = timestamp(retrieval.span.from)
  to = timestamp(retrieval.span.to)
  Log.line("{name}: asking for {retrieval.span.from} to {retrieval.span.to}")

  // In a tree, whatever the command starts is killed when its grace is over, or the daemon is
  // killed.
  options = exec.Start {
    output: :pipe,
    error: :inherit,
    group: :tree(grace),
    settings: [exec.any_env("GAPFILL_SOCKET", @socket)],
  }

  program = @program.setting()
  started =
    exec.start("{program} {any_argument(name)} {any_argument(from)} {any_argument(to)}", options)

  // `read_after` is for a process outside the tree that has the output, such as ssh's master.
  if not @commands.add(name, started, stop: exec.StopOptions { grace, read_after: grace }) {
    panic("a station has one retrieval at a time")
  }

  @runs[name] = Run { deadline: Clock.monotonic() + @timeout }
}

// Whether the command's own process has exited. A tree only reports that when the rest are gone
// too, and keeps it as a zombie until then. If /proc can't tell, it's taken to be running.
fn has_exited(command: exec.ChildId) -> Bool {
  status = io.read("/proc/{Exec.pid(command)}/status") catch _ { return false }

  // A process also shows as a zombie when just its first thread has ended.
  status.contains("\nState:\tZ") and status.contains("\nThreads:\t1\n")
}

// std/children closes our end once it has read everything.
fn is_output_closed(command: exec.ChildId) -> Bool {
  not (Exec.stream(command, :output) is some(output) and Net.is_open(output))
}

pub fn Fetcher.time_until_look(self) -> Duration {
  if @is_idle() { forever } else { @next_look - Clock.monotonic() }
}

// If it's time to look, kills what's left of the retrievals that can print no more, and times out
// the commands that are overdue. That isn't left to `commands`, which would also time out one that
// has exited, and cut short the grace of what it started.
pub fn Fetcher.look(edit self) {
  now = Clock.monotonic()
  if now < @next_look { return }
  for name, edit run in @runs {
    command = @commands.child(name) else continue
    deadline = run.deadline else continue
    if is_output_closed(command) and has_exited(command) {
      // It takes two looks, in case a signal that we have yet to handle is what ended the command.
      // At a stop, its worker keeps all of its grace to report by the socket.
      if run.looked_done { _ = Exec.signal(command, :kill, group: true) }
      run.looked_done = true
    } else if now >= deadline and not has_exited(command) {
      @commands.set_time_limit(name, 0s)
      run.deadline = none
    }
  }

  @next_look = Clock.monotonic() + look_interval
}

// Asks every command to stop, unless it has exited and its grace has begun. Their last lines and
// their ends still come as events.
pub fn Fetcher.stop(edit self) {
  for name, _ in @runs {
    if @commands.child(name) is some(command) and not has_exited(command) { @commands.stop(name) }
  }
}

pub fn Fetcher.is_idle(self) -> Bool { @commands.is_empty() }

// Waits until there are events to handle. Canceling it loses nothing.
pub fn Fetcher.wait(edit self) { @commands.wait() }

// Returns the next event that `wait` has found, if there is one.
pub fn Fetcher.next(edit self) -> Event? {
  loop {
    match take try @commands.next() {
      :output(name, chunk) => return :found(name, @read_spans(name, chunk))
      :exited(name, outcome) => {
        _ = @read_spans(name, none)  // All that can be left is an unfinished line, which is logged.
        run = @runs.swap_remove(name) else panic("every command has a run")
        if run.ignored_lines > max_logged_lines {
          Log.line("{name}: ignored {run.ignored_lines} lines in all")
        }

        Log.line("{name}: the retrieval {describe(outcome.status)}")
        return :ended(name, ending(outcome.status))
      }
      :error(_, _) | :writable(_) => {}
    }
  }
}

// Notes that a line of a running command's output was of no use.
pub fn Fetcher.ignore_line(edit self, name: Name, reason: LogLine) {
  edit run = @runs[name]
  run.ignored_lines += 1
  if run.ignored_lines <= max_logged_lines { Log.line("{name}: ignoring output: {reason}") }
}

fn Fetcher.read_spans(edit self, name: Name, take chunk: List<u8>?) -> Findings {
  var findings = Findings {}
  for line in @runs[name].splitter.split(chunk) {
    match line {
      :whole(text) => match text.words().list() {
        [from, to] if lines.parse_span(from, to) is some(span) => findings.stored.push(span)
        ["none", from, to] if lines.parse_span(from, to) is some(span) => findings.absent.push(span)
        else => @ignore_line(name, "{text.utf8_lossy()} isn't a span")
      }
      :faulty(fault) => @ignore_line(name, "{fault.message}")
    }
  }

  findings
}

fn ending(status: exec.ExitStatus) -> Ending {
  match status {
    :exited(code) => :exit(protocol.Exit { code })
    :killed(number) => :signal(protocol.Signal { number })
    :timed_out => :timeout
    :not_runnable | :failed(_) => :unstarted
    :needs_terminal | :too_large | :canceled => :stopped
  }
}

fn describe(status: exec.ExitStatus) -> LogLine {
  match status {
    :exited(0) => "finished"
    :exited(code) => "failed with exit code {code}"
    :killed(signal) => "was killed by signal {signal}"
    :timed_out => "took too long"
    :needs_terminal => "needed a terminal"
    :too_large | :canceled => "was stopped"
    :not_runnable => "couldn't start: it isn't a program"
    :failed(cause) => "couldn't start: {cause}"
  }
}
