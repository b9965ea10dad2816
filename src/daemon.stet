// The event loop, which owns all of the daemon's state.
import children
import sockets
import tasks
import ./callers { Callers }
import ./fetching { Fetcher }
import ./station { Name }
import ./tracker { Tracker }

// How often to look for retrievals to start. Looking at each report would cost much more.
const tick = 1s

type Daemon { tracker: Tracker, fetcher: Fetcher, callers: Callers, next_tick: MonotonicTime }

// Runs until a signal has arrived, and the retrievals have stopped.
pub fn run(
  take tracker: Tracker,
  take fetcher: Fetcher,
  take callers: Callers,
  signals: sockets.SignalQueue,
) {
  var daemon = Daemon { tracker, fetcher, callers, next_tick: Clock.monotonic() }

  loop {
    if Clock.monotonic() >= daemon.next_tick { daemon.on_tick() }
    daemon.fetcher.poll()
    timeout = min(daemon.next_tick - Clock.monotonic(), daemon.fetcher.time_until_poll())
    was_signaled = daemon.wait(signals, timeout)
    daemon.handle_events()
    if was_signaled { break }
  }

  // A command that's stopped may still report what it got, by its output or by the socket.
  Log.line("stopping")
  daemon.fetcher.stop()
  while not daemon.fetcher.is_idle() {
    _ = daemon.wait(signals, forever)
    daemon.handle_events()
  }
}

fn Daemon.on_tick(edit self) {
  // It goes on until there's nothing more to start, and runs each retrieval that it counts.
  claim last Tracker.start_retrieval returned none
  claim after Tracker.start_retrieval returned some(chosen) {
    Fetcher.start(retrieval: chosen) called
  }

  @tracker.repair_journal()

  // A start takes time, so the clock is read for each.
  while @tracker.start_retrieval(Clock.now()) is some(retrieval) { @fetcher.start(retrieval) }
  @next_tick = Clock.monotonic() + tick
}

// Waits for a caller, a command, a signal or the timeout. Returns true if there was a signal.
fn Daemon.wait(edit self, signals: sockets.SignalQueue, timeout: Duration) -> Bool {
  (_, signal) = tasks.cancel_when_with(
    edit @fetcher,
    () => tasks.race(() => @callers.wait(), () => signals.next(timeout)),
    (edit fetcher) => fetcher.wait(),
  )
  signal is not none
}

fn Daemon.handle_events(edit self) {
  // However a command ends, its station is freed.
  claim after children.Children<Name>.next returned some(:exited(name, _)) {
    Tracker.finish_retrieval(name: name) called
  }

  // Only a command's output can say that its station has nothing, and never how it ends.
  claim before Tracker.record_absent(_, name, _, _) {
    last children.Children<Name>.next returned some(:output(source, _)) and source == name
  }

  @callers.serve(request => @tracker.answer(request, Clock.now()))
  while @fetcher.next() is some(event) {
    match event {
      :found(name, findings) => {
        refusals = @tracker.record_retrieved(name, findings.stored, Clock.now())
          + @tracker.record_absent(name, findings.absent, Clock.now())
        for refused in refusals { @fetcher.ignore_line(name, "{refused.reason}") }
      }
      // After a retrieval that failed, the next waits for the tick, so that a command which fails
      // at once isn't run in a tight loop.
      :ended(name, ending) => if @tracker.finish_retrieval(name, ending, Clock.now()) is :success {
        @next_tick = Clock.monotonic()
      }
    }
  }
}
