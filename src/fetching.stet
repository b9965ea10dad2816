// Runs the retrieval commands. Each is run as `PROGRAM STATION FROM TO`. It prints `FROM TO` for
// each span that it has stored, and `none FROM TO` for each that the station has no data for. Only
// those lines close a hole, and never its exit code.
import children
import cli
import exec { any_argument }
import io
import net
import ./lines
import ./protocol { Ending }
import ./report { timestamp }
import ./schedule { Retrieval }
import ./spans { Span }
import ./station { Name }

// How long a retrieval has to report what it got, once its command has exited or been sent SIGTERM.
const grace = 5s

// How often to see whether a command is overdue or has finished. No event tells of either.
const poll_interval = 100ms

// Beyond this many from one retrieval, ignored lines are only counted, so they can't fill the disk.
const max_logged_lines = 10

// A retrieval begins as `running`, and may go on to one of the other two. `commands` counts its
// five seconds of grace, and then kills what's left. At any stage, it ends once all of its
// processes are gone and its output has been read.
type Stage =
  // More lines may come. If the command has exited, they're from what it started, whose grace began
  // then. Otherwise the command is timed out at the deadline.
  | running(deadline: MonotonicTime)
  // The command has exited and its output is closed, so the rest of the grace isn't needed.
  | finished
  // It was sent SIGTERM at a timeout or a stop, and keeps all of its grace, to report in any way.
  | stopping

type Run { stage: Stage, splitter: lines.Splitter = lines.Splitter.new(), ignored_lines: Int = 0 }

// What some lines of a command's output said.
pub data Findings { stored: List<Span> = [], absent: List<Span> = [] }

pub type Event = found(Name, Findings) | ended(Name, Ending)

pub type Fetcher {
  program: cli.Setting,
  timeout: Duration,
  socket: Text,  // the daemon's, as a whole path, since a command may change its folder
  commands: children.Children<Name>,
  runs: Map<Name, Run> = Map(),
  next_poll: MonotonicTime,
}

// The socket has to exist already.
pub fn Fetcher.new(program: cli.Setting, timeout: Duration, socket: Path) -> Fetcher {
  Fetcher {
    program,
    timeout,
    socket: io.real_path(socket),
    commands: children.Children<Name>.new(0),
    next_poll: Clock.monotonic(),
  }
}

// A command that can't be started ends at once, like one that failed.
pub fn Fetcher.start(edit self, retrieval: Retrieval) {
  name = retrieval.station
  from = timestamp(retrieval.span.from)
  to = timestamp(retrieval.span.to)
  Log.line("{name}: asking for {retrieval.span.from} to {retrieval.span.to}")

  // In a tree, whatever the command starts is killed when its grace is over, or the daemon is
  // killed.
  options = exec.Start {
    output: :pipe,
    error: :inherit,
    group: :tree(grace),
    settings: [exec.any_env("GAPFILL_SOCKET", @socket)],
  }

  program = @program.setting()
  started =
    exec.start("{program} {any_argument(name)} {any_argument(from)} {any_argument(to)}", options)

  // `read_after` is for a process outside the tree that has the output, such as ssh's master.
  if not @commands.add(name, started, stop: exec.StopOptions { grace, read_after: grace }) {
    panic("a station has one retrieval at a time")
  }

  @runs[name] = Run { stage: :running(Clock.monotonic() + @timeout) }
}

pub fn Fetcher.time_until_poll(self) -> Duration {
  if @is_idle() { forever } else { @next_poll - Clock.monotonic() }
}

// Moves each retrieval on to its next stage, if it's time for a poll.
pub fn Fetcher.poll(edit self) {
  now = Clock.monotonic()
  if now < @next_poll { return }
  @kill_leftovers()
  @time_out_overdue(now)
  @next_poll = Clock.monotonic() + poll_interval
}

// Kills what a finished command has left running. That waits for the poll after it's found, in case
// a signal that we have yet to handle is what ended the command. There are no polls after a stop,
// so its worker then keeps all of its grace to report by the socket.
fn Fetcher.kill_leftovers(edit self) {
  for name, edit run in @runs {
    command = @commands.child(name) else continue
    match run.stage {
      :running(_) => if is_output_closed(command) and has_exited(command) { run.stage = :finished }
      // It stays a zombie just as long as there's something left to kill.
      :finished => if has_exited(command) { _ = Exec.signal(command, :kill, group: true) }
      :stopping => {}
    }
  }
}

// This isn't left to `commands`, which would also time out a command that has exited, and cut short
// the grace of what it started.
fn Fetcher.time_out_overdue(edit self, now: MonotonicTime) {
  for name, edit run in @runs {
    :running(deadline) = run.stage else continue
    if now >= deadline and @commands.child(name) is some(command) and not has_exited(command) {
      @commands.set_time_limit(name, 0s)
      run.stage = :stopping
    }
  }
}

// Asks every command to stop, unless it has exited and its grace has begun. Their last lines and
// their ends still come as events.
pub fn Fetcher.stop(edit self) {
  for name, edit run in @runs {
    if @commands.child(name) is some(command) and not has_exited(command) {
      @commands.stop(name)
      run.stage = :stopping
    }
  }
}

// Whether the command's own process has exited. A tree only reports that when the rest are gone
// too, and keeps it as a zombie until then. If /proc can't tell, it's taken to be running.
fn has_exited(command: exec.ChildId) -> Bool {
  status = io.read("/proc/{Exec.pid(command)}/status") catch _ { return false }

  // A process also shows as a zombie when just its first thread has ended.
  status.contains("\nState:\tZ") and status.contains("\nThreads:\t1\n")
}

// std/children closes our end once it has read everything.
fn is_output_closed(command: exec.ChildId) -> Bool {
  not (Exec.stream(command, :output) is some(output) and Net.is_open(output))
}

pub fn Fetcher.is_idle(self) -> Bool { @commands.is_empty() }

// Waits until there are events to handle. Canceling it loses nothing.
pub fn Fetcher.wait(edit self) { @commands.wait() }

// Returns the next event that `wait` has found, if there is one.
pub fn Fetcher.next(edit self) -> Event? {
  loop {
    match take try @commands.next() {
      :output(name, chunk) => return :found(name, @read_spans(name, chunk))
      :exited(name, outcome) => return :ended(name, @end_run(name, outcome.status))
      :error(_, _) | :writable(_) => {}
    }
  }
}

fn Fetcher.end_run(edit self, name: Name, status: exec.ExitStatus) -> Ending {
  _ = @read_spans(name, none)  // All that can be left is an unfinished line, which is logged.
  run = @runs.swap_remove(name) else panic("every command has a run")
  if run.ignored_lines > max_logged_lines {
    Log.line("{name}: ignored {run.ignored_lines} lines in all")
  }

  Log.line("{name}: the retrieval {describe(status)}")
  ending(status)
}

// Notes that a line of a running command's output was of no use.
pub fn Fetcher.ignore_line(edit self, name: Name, reason: LogLine) {
  edit run = @runs[name]
  run.ignored_lines += 1
  if run.ignored_lines <= max_logged_lines { Log.line("{name}: ignoring output: {reason}") }
}

fn Fetcher.read_spans(edit self, name: Name, take chunk: List<u8>?) -> Findings {
  var findings = Findings {}
  for line in @runs[name].splitter.split(chunk) {
    match line {
      :whole(text) => match text.words().list() {
        [from, to] if lines.parse_span(from, to) is some(span) => findings.stored.push(span)
        ["none", from, to] if lines.parse_span(from, to) is some(span) => findings.absent.push(span)
        else => @ignore_line(name, "{text.utf8_lossy()} isn't a span")
      }
      :faulty(fault) => @ignore_line(name, "{fault.message}")
    }
  }

  findings
}

fn ending(status: exec.ExitStatus) -> Ending {
  match status {
    :exited(code) => :exit(protocol.Exit { code })
    :killed(number) => :signal(protocol.Signal { number })
    :timed_out => :timeout
    :not_runnable | :failed(_) => :unstarted
    :needs_terminal | :too_large | :canceled => :stopped
  }
}

fn describe(status: exec.ExitStatus) -> LogLine {
  match status {
    :exited(0) => "finished"
    :exited(code) => "failed with exit code {code}"
    :killed(signal) => "was killed by signal {signal}"
    :timed_out => "took too long"
    :needs_terminal => "needed a terminal"
    :too_large | :canceled => "was stopped"
    :not_runnable => "couldn't start: it isn't a program"
    :failed(cause) => "couldn't start: {cause}"
  }
}
