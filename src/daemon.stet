// The event loop, which owns all of the daemon's state.
import net
import sockets
import tasks
import ./callers { Callers }
import ./schedule { Policy }
import ./tracker { Tracker }

type Daemon { tracker: Tracker, callers: Callers }

// Runs until a signal arrives.
pub fn run(socket: net.Host, state: Path, policy: Policy, signals: sockets.SignalQueue) {
  // The journal's lock comes first, so that a second daemon stops before it touches the socket.
  tracker = Tracker.open(state, policy)
  var daemon = Daemon { tracker, callers: Callers.listen(socket) }
  Log.line("listening at {socket}")

  while not tasks.is_canceled() {
    (_, signal) = tasks.race(() => daemon.callers.wait(), () => signals.next())
    if signal is not none { return }
    daemon.callers.serve(request => daemon.tracker.answer(request, Clock.now()))
  }
}
