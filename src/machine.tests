// Helpers that let tests run the real daemon and its commands on a simulated machine.
import exec { Script }
import server/scenarios {
  CommandResult, HostProcess, becomes_true, run_command, start_command, wait,
}
import ./lines
import ./main
import ./offsets { at, offset_of, plain_lines }
import ./spans { Span }

with scenarios

// Returns a span as it's written on a command line, or printed by a retrieval.
pub fn between(from: Duration, to: Duration) -> Text { "{at(from)} {at(to)}" }

pub fn succeed(arguments: Str) { expect run_command(arguments) == CommandResult {} }

pub fn start_daemon(options: Str = "") -> HostProcess {
  process = start_command("serve --fetch fetch --state state {options}")
  expect becomes_true(10s, () => process.stderr().contains("listening"))
  process
}

// Runs a scene with a daemon that has no stations. A retrieval hangs unless it's told otherwise.
pub fn with_daemon(scene: fn(HostProcess), options: Str = "") {
  scenarios.run(main.main, autostart: false, () => {
    Exec.register("fetch", Script { steps: [:sleep(24h)] })
    scene(start_daemon(options))
  })
}

// The same, with a station A that begins at -4h, keeps three hours and has reported nothing.
pub fn with_station(scene: fn(HostProcess)) {
  with_daemon(process => {
    succeed("add A --keeps 3h --since {at(-4h)}")
    scene(process)
  })
}

// Adds a station whose feed has delivered all but `missing`, up to the start of the case.
pub fn add_missing(name: Str, missing: [Span], keeps: Duration = 72h, since: Duration = -100h) {
  succeed("add {name} --keeps {keeps} --since {at(since)}")
  var reached = at(since), input = ""
  for hole in missing {
    input.add("live {name} {reached} {hole.from}\n")
    reached = hole.to
  }

  input.add("live {name} {reached} {at(0s)}\n")
  expect run_command("intake", input: input) == CommandResult {}
}

// Lets time pass, and keeps these stations' feeds live.
pub fn feed_for(minutes: Int, names: [Str] = ["A"]) {
  for _ in 0..minutes {
    for name in names { succeed("live {name} {at(0s)} {Clock.now()}") }
    wait(1m)
  }
}

// Waits until the clock is just past that whole second.
pub fn wait_until(offset: Duration) {
  wait(at(offset) + 100ms - Clock.now())
  expect Clock.now().round_down(1s) == at(offset)
}

// Returns the station and span of each retrieval so far.
pub fn requests() -> List<(Text, Span)> {
  Exec.calls
    .filter(call => call[0] == "fetch")
    .map(call => (call[1], lines.parse_span(call[2], call[3]) else panic("expected a span")))
}

pub fn printed_by(command: Str) -> List<Text> { plain_lines(run_command(command).stdout) }

// Returns the start and the state of each row of a station's timeline, from -2h to 0s.
pub fn outline(name: Str) -> List<(Duration, Text)> {
  shown = run_command("show {name} --from {at(-2h)} --to {at(0s)}")
  expect shown.exit_code == 0
  shown.stdout.lines().map(line => {
    words = line.words().list()
    (offset_of(words[0]) else panic("expected a time"), words[3..].join(" "))
  })
}

// Returns the rows of a station's timeline that aren't present, up to 0s.
pub fn missing_rows(name: Str) -> List<Text> {
  printed_by("show {name} --to {at(0s)}").filter(row => not row.ends_with("present"))
}
