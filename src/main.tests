// These tests run the real daemon and its commands on a simulated machine, whose clock begins just
// after 09:00 on 2027-03-01.
import exec { Script }
import io
import tasks
import time
import unix
import server/scenarios {
  CommandResult, HostProcess, becomes_true, power_loss, run_command, start_command, set_disk_fault,
  wait,
}
import ./offsets { at, plain_lines }

with scenarios

fn stamp(clock: Str) -> Text { "2027-03-01T{clock}:00Z" }
fn times(from: Str, to: Str) -> Text { "{stamp(from)} {stamp(to)}" }

fn start_daemon(options: Str = "") -> HostProcess {
  process = start_command("serve --fetch fetch --state state {options}")
  expect becomes_true(10s, () => process.stderr().contains("listening"))
  process
}

fn succeed(arguments: Str) { expect run_command(arguments) == CommandResult {} }

// Runs a scene in which the daemon tracks station A, from 05:00. It keeps three hours.
fn with_station(scene: fn(HostProcess)) {
  scenarios.run(main, autostart: false, () => {
    Exec.register("fetch", Script {})
    process = start_daemon()
    succeed("add A --keeps 3h --since {stamp("05:00")}")
    scene(process)
  })
}

// Returns a station's timeline from 07:00 to 09:00, as in "07:00 present, 08:10 pending".
fn outline(name: Str) -> Text {
  shown = run_command("show {name} --from {stamp("07:00")} --to {stamp("09:00")}")
  expect shown.exit_code == 0
  shown.stdout.lines().map(line => "{line[11..16]} {line.words().list()[3..].join(" ")}").join(", ")
}

test "what has arrived is shown" {
  with_station(_ => {
    succeed("live A {times("05:30", "07:00")}")
    succeed("late A 2027-03-01T03:00:00.25-05:00 {stamp("09:00")}")
    expect run_command("show A --to {stamp("09:00")}").stdout == """
      2027-03-01T05:00:00Z     2027-03-01T05:30:00Z         30m0s  lost
      2027-03-01T05:30:00Z     2027-03-01T07:00:00Z       1h30m0s  present
      2027-03-01T07:00:00Z     2027-03-01T08:00:00.25Z  1h0m0.25s  pending
      2027-03-01T08:00:00.25Z  2027-03-01T09:00:00Z     59m59.75s  present

      """
  })
}

test "mistakes are explained" {
  with_station(_ => {
    expect run_command("show B")
      == CommandResult { exit_code: 1, stderr: "gapfill: there's no station B\n" }
    expect run_command("live A {times("08:00", "10:00")}")
      == CommandResult { exit_code: 1, stderr: "gapfill: the span ends in the future\n" }
    expect run_command("live A {times("08:00", "08:00")}").exit_code == 2
    expect run_command("show A --from {stamp("08:00")} --to {stamp("07:00")}").exit_code == 2
    expect run_command("add a/b --keeps 1h").exit_code == 2
    expect run_command("add B --keeps 0s").exit_code == 2
    expect run_command("--socket elsewhere show A").stderr.contains("no answer from the daemon")
    expect outline("A") == "07:00 pending"
  })
}

test "a second daemon leaves the first alone" {
  with_station(_ => {
    expect run_command("serve --fetch fetch --state {each("state", "other")}").exit_code == 1
    expect outline("A") == "07:00 pending"
  })
}

test "a report that can't be saved fails, and works once there's room" {
  with_station(_ => {
    set_disk_fault(:full)
    refused = run_command("live A {times("08:00", "09:00")}")
    expect refused.exit_code == 1 and refused.stderr.contains("couldn't be saved")
    expect outline("A") == "07:00 pending"
    set_disk_fault(:ok)
    succeed("live A {times("08:00", "09:00")}")
    expect outline("A") == "07:00 pending, 08:00 present"
  })
}

test "reports that are made at once and acknowledged survive any failure" {
  with_station(_ => {
    reports = [("07:10", "07:20"), ("07:30", "07:40"), ("07:50", "08:00")]
    results =
      simulate(() => tasks.map(reports, ((from, to)) => run_command("late A {times(from, to)}")))
    power_loss()
    _ = start_daemon()
    shown = outline("A")
    for index, (from, to) in reports {
      if results[index].exit_code == 0 { expect shown.contains("{from} present, {to} pending") }
    }
  })
}

// Returns the retrievals so far, as in "A 07:00-08:00".
fn retrievals() -> List<Text> {
  Exec.calls
    .filter(call => call[0] == "fetch")
    .map(call => "{call[1]} {call[2][11..16]}-{call[3][11..16]}")
}

// Leaves station A live, with one hole.
fn outage(from: Str, to: Str) {
  succeed("live A {times("05:00", from)}")
  succeed("live A {times(to, "09:00")}")
}

// Adds a live station that has all of its data from 05:00 to 09:00, apart from these holes.
fn add_with_outages(name: Str, keeps: Str, holes: [(Str, Str)]) {
  succeed("add {name} --keeps {keeps} --since {stamp("05:00")}")
  var reached = "05:00", input = ""
  for (from, to) in holes {
    input.add("live {name} {times(reached, from)}\n")
    reached = to
  }

  input.add("live {name} {times(reached, "09:00")}\n")
  expect run_command("intake", input: input) == CommandResult {}
}

test "a retrieval closes what it reports and no more, whatever its exit code" {
  code = each(0, 1)
  with_station(_ => {
    line = times("07:10", "07:25")
    Exec.register_once("fetch", Script {
      code,
      steps: [
        :stdout("hello\n{"x".repeat(5000)}\n{line[..30]}"),
        :sleep(1s),
        :stdout("{line[30..]}\n{stamp("07:30")} 2027-03-01T12:45:00+05"),
      ],
    })

    outage("07:10", "07:50")
    wait(10s)
    expect retrievals() == ["A 07:10-07:50", "A 07:25-07:50"]
    expect outline("A") == "07:00 present, 07:25 pending, 07:50 present"
  })
}

test "no retrieval starts until the feed has caught up, or after it falls behind" {
  with_station(_ => {
    succeed("live A {times("05:00", "07:10")}")
    succeed("live A {times("07:50", "08:50")}")
    succeed("late A {times("08:50", "09:00")}")
    wait(10s)
    expect retrievals() == []
    succeed("live A {times("08:50", "08:56")}")
    wait(2m)
    expect retrievals() == ["A 07:10-07:50"]
  })
}

test "after a restart, an interrupted retrieval waits for the feed" {
  signal: unix.SignalKind = each(:term, :kill)
  with_station(process => {
    Exec.register("fetch", Script { steps: [:stdout("{times("07:10", "07:20")}\n"), :sleep(1h)] })
    outage("07:10", "07:50")
    wait(3s)
    process.signal(signal)
    expect process.wait_for_exit(10s) == if signal is :term { 0 } else { 137 }
    _ = start_daemon()
    wait(3s)
    expect retrievals() == ["A 07:10-07:50"]
    succeed("live A {times("08:59", "09:00")}")
    wait(3s)
    expect retrievals() == ["A 07:10-07:50", "A 07:20-07:50"]
  })
}

test "a retrieval that hangs is killed, and one that can't start is tried again" {
  scenarios.run(main, autostart: false, () => {
    Exec.register("fetch", Script { steps: [:sleep(24h)], ignores_signals: true })
    process = start_daemon("--timeout 10s --retry 5s")
    succeed("add A --keeps 3h --since {stamp("05:00")}")
    outage("07:10", "07:50")
    expect becomes_true(20s, () => process.stderr().contains("took too long"))
    Exec.register("fetch", Script { runnable: false })
    expect becomes_true(20s, () => process.stderr().contains("couldn't start"))
    Exec.register("fetch", Script { steps: [:stdout("{times("07:10", "07:50")}\n")] })
    expect becomes_true(20s, () => outline("A") == "07:00 present")
  })
}

test "however a retrieval ends, its job goes to the next station" {
  ending = each(
    Script {},
    Script { code: 1 },
    Script { runnable: false },
    Script { steps: [:sleep(24h)] },
    Script { steps: [:stdout("junk"), :sleep(24h)], ignores_signals: true },
  )
  scenarios.run(main, autostart: false, () => {
    Exec.register("fetch", Script { steps: [:stdout("{times("07:10", "07:50")}\n")] })
    Exec.register_once("fetch", ending)
    _ = start_daemon("--jobs 1 --timeout 10s")
    add_with_outages("A", "3h", [("07:10", "07:50")])
    add_with_outages("B", "4h", [("07:10", "07:50")])
    wait(20s)
    expect outline("A") == "07:00 present, 07:10 pending, 07:50 present"
    expect outline("B") == "07:00 present"
    wait(1m)
    expect outline("A") == "07:00 present"
  })
}

test "the daemon's settings each have their effect" {
  scenarios.run(main, autostart: false, () => {
    Exec.register("fetch", Script { steps: [:sleep(1m)] })
    _ = start_daemon("--jobs 2 --join 7m --max-request 30m --max-lag 20m --retry 10m")
    add_with_outages("A", "3h", [("07:00", "07:05"), ("07:12", "07:15"), ("07:23", "07:25")])
    add_with_outages("B", "4h", [("07:00", "07:40")])
    add_with_outages("C", "5h", [("07:00", "07:01")])
    wait(30s)
    expect retrievals() == ["A 07:00-07:15", "B 07:00-07:30"]
    wait(10m)
    expect retrievals()[2..].sorted() == ["A 07:23-07:25", "B 07:30-07:40", "C 07:00-07:01"]
    wait(1m)
    expect retrievals()[5..].sorted() == ["A 07:00-07:15", "B 07:00-07:30"]
    wait(8m)
    expect not run_command("status").stdout.contains("behind")
    wait(1m)
    expect run_command("status").stdout.count("behind") == 3
  })
}

test "a retrieval is asked for a hole to the microsecond" {
  with_station(_ => {
    from = "2027-03-01T07:10:00.000001Z"
    to = "2027-03-01T07:10:00.000002Z"
    Exec.register("fetch", Script { steps: [:stdout("{from} {to}\n")] })
    succeed("live A {stamp("05:00")} {from}")
    succeed("live A {to} {stamp("09:00")}")
    wait(3s)
    expect Exec.calls.filter(call => call[0] == "fetch") == [["fetch", "A", from, to]]
    expect outline("A") == "07:00 present"
  })
}

test "what's retrieved but can't be saved is asked for again" {
  with_station(process => {
    Exec.register("fetch", Script { steps: [:sleep(5s), :stdout("{times("07:10", "07:50")}\n")] })
    outage("07:10", "07:50")
    set_disk_fault(:full)
    expect becomes_true(10s, () => process.stderr().contains("couldn't be saved"))
    expect outline("A") == "07:00 present, 07:10 pending, 07:50 present"
    set_disk_fault(:ok)
    wait(70s)
    expect retrievals() == ["A 07:10-07:50", "A 07:10-07:50"] and outline("A") == "07:00 present"
  })
}

test "retrievals that overlap each fill just their own station, even where it was lost" {
  with_station(_ => {
    reported = "{times("07:10", "07:20")}\n{times("08:00", "10:00")}\n"
    Exec.register_once("fetch", Script {
      steps: [:stdout(reported[..9]), :sleep(5s), :stdout(reported[9..])],
    })

    Exec.register_once("fetch", Script {
      steps: [:stdout("{times("07:00", "07:05")}\n"), :sleep(5s)],
    })

    outage("07:10", "08:10")
    wait(2s)
    add_with_outages("B", "1h", [("07:00", "08:30")])
    wait(10s)
    expect outline("A") == "07:00 present, 07:20 pending, 08:10 present"
    expect outline("B") == "07:00 present, 07:05 lost, 08:00 pending, 08:30 present"
  })
}

test "each signal that stops the daemon gives exit code 0" {
  signal: unix.SignalKind = each(:term, :int, :hup)
  with_station(process => {
    Exec.register("fetch", Script {
      steps: [:sleep(5s), :stdout("{times("07:10", "07:20")}\n"), :sleep(1h)],
      ignores_signals: true,
    })

    outage("07:10", "07:50")
    wait(3s)
    process.signal(signal)
    expect process.wait_for_exit(6s) == 0
    _ = start_daemon()
    expect outline("A") == "07:00 present, 07:20 pending, 07:50 present"
    expect retrievals() == ["A 07:10-07:50"]
  })
}

test "status sums up each station" {
  with_station(_ => {
    Exec.register("fetch", Script { steps: [:sleep(1h)] })
    outage("07:10", "07:50")
    succeed("add C --keeps 1m --since {stamp("08:00")}")
    succeed("add B --keeps 3d --since {stamp("08:00")}")
    succeed("live B {times("08:00", "08:10")}")
    wait(2s)
    expect run_command("status --to {stamp("08:30")}").stdout == """
      STATION  FEED     PRESENT  PENDING   LOST  RETRIEVING
      A        live     2h50m0s    40m0s     0s  2027-03-01T07:10:00Z 2027-03-01T07:50:00Z
      B        behind     10m0s    20m0s     0s  -
      C        unheard       0s       0s  30m0s  -

      """
    expect run_command("status B").stdout.lines().size == 2
    expect run_command("status B X").exit_code == 1
  })
}

test "the minutes around an earthquake go first, unless they're demoted again" {
  is_demoted = each(false, true)
  with_station(_ => {
    expect run_command("promote {stamp("08:00")}").stdout.contains("12m0s")
    expect outline("A") == "07:00 pending, 07:58 pending (promoted), 08:10 pending"
    if is_demoted { succeed("demote {stamp("08:00")} A") }
    outage("07:10", "08:05")
    wait(5s)
    expect retrievals().join(", ")
      == if is_demoted { "A 07:10-08:05" } else { "A 07:58-08:05, A 07:10-07:58" }
  })
}

test "a promotion doesn't wait out an earlier failure" {
  with_station(_ => {
    outage("07:10", "07:50")
    wait(3s)
    expect run_command("promote {stamp("07:20")} A X").exit_code == 1
    expect run_command("promote {stamp("07:30")} A --before 0s --after 1m").exit_code == 0
    wait(3s)
    expect retrievals() == ["A 07:10-07:50", "A 07:30-07:31"]
  })
}

test "intake names each bad line, and records the others" {
  with_station(_ => {
    input = """
      live A {times("07:00", "07:10")}

      live X {times("07:10", "07:20")}
      live A {times("07:30", "07:20")}
      late A {times("08:00", "09:00")}
      late A {times("07:10", "08:00")}
      """
    stderr = """
      gapfill: line 3: there's no station X
      gapfill: line 4: expected live or late, a station, a time and a later time
      gapfill: line 6: the line doesn't end with a newline

      """
    expect run_command("intake", input: input) == CommandResult { exit_code: 1, stderr }
    expect outline("A") == "07:00 present, 07:10 pending, 08:00 present"
  })
}

test "intake passes lines on as they come, and says where it lost the daemon" {
  with_station(process => {
    feed = start_command("intake")
    feed.type_text("live A {times("07:00", "08:00")}\n")
    expect becomes_true(1s, () => outline("A") == "07:00 present, 08:00 pending")
    process.signal(:kill)
    feed.type_text("live A {times("08:00", "09:00")}\n")
    expect feed.wait_for_exit(5s) == 1 and feed.stderr().contains("the lines from 2 on")
  })
}

test "a dead feed stays behind when the clock is set back to near its last report" {
  with_station(_ => {
    outage("07:10", "07:50")
    wait(20m)
    earlier = retrievals()
    scenarios.move_clock(-18m)
    wait(1m)
    expect retrievals() == earlier
    expect run_command("status").stdout.contains("behind")
  })
}

test "a command that prints its data by mistake doesn't flood the log" {
  with_station(process => {
    Exec.register("fetch", Script { steps: [:stdout("-1042\n".repeat(2000))] })
    outage("07:10", "07:50")
    wait(3s)
    expect process.stderr().count("-1042") == 10
    expect process.stderr().contains("ignored 2000 lines")
  })
}

type Printed =
  | span
  | junk
  | blank
  | backwards
  | in_future
  | too_long
  | none_backwards
  | none_in_future

fn Printed.line(self) -> Text {
  match self {
    :span => times("07:10", "07:20")
    :junk => "junk"
    :blank => ""
    :backwards => times("07:30", "07:20")
    :in_future => times("07:20", "23:00")
    :too_long => "x".repeat(5000)
    :none_backwards => "none {times("07:30", "07:20")}"
    :none_in_future => "none {times("07:20", "23:00")}"
  }
}

type Bursts = List<Printed> where it.size <= 4

test "whatever a command prints, its log is short and its spans still count" (bursts: Bursts) {
  with_station(process => {
    output = bursts.map(printed => "{printed.line()}\n".repeat(20))
    Exec.register("fetch", Script { steps: [:sleep(1h)] })
    Exec.register_once("fetch", Script {
      steps: output.map(burst => :stdout(burst)) + [:stdout("{times("07:40", "07:50")}\n")],
    })

    earlier = process.stderr().lines().size
    outage("07:10", "07:50")
    wait(3s)
    expect process.stderr().lines().size - earlier <= 14
    expect process.stderr().contains("ignoring") == bursts.any(printed => printed is not :span)
    reached = if bursts.has(:span) { "07:20" } else { "07:10" }
    expect outline("A") == "07:00 present, {reached} pending, 07:40 present"
  })
}

// Adds station A, which is live and keeps an hour. It lacks just `hole`, where its timeline begins.
fn add_lacking(hole: Span) {
  succeed("add A --keeps 1h --since {hole.from}")
  succeed("live A {hole.to} {Clock.now()}")
}

fn is_present(span: Span) -> Bool {
  shown = run_command("show A --from {span.from} --to {span.to}")
  shown.stdout.lines() is [line] and line.ends_with("present")
}

test "a hole behind a stretch that keeps failing is retrieved before it's overwritten" {
  scenarios.run(main, autostart: false, () => {
    _ = start_daemon("--max-request 1s")
    since = Clock.now().round_down(1s) - 3552s
    seconds = List.filled_by(14, n => report.timestamp(since + 1s * n))
    Exec.register("fetch", Script { steps: [:sleep(2s)] })
    sends = Script { steps: [:stdout("{seconds[12]} {seconds[13]}\n")] }
    Exec.register("fetch", sends, ["A", seconds[12], seconds[13]])
    add_lacking(Span { from: since, to: since + 13s })
    wait(50s)
    expect is_present(Span { from: since + 12s, to: since + 13s })
    expect Exec.calls.filter(call => call[0] == "fetch").map(call => call[2]) == seconds[..13]
  })
}

test "a hole that keeps failing is tried again before it's overwritten" {
  scenarios.run(main, autostart: false, () => {
    _ = start_daemon("--retry 1s")
    began = Clock.now().round_down(1s)
    hole = Span { from: began - 3570s, to: began - 3567s }
    Exec.register("fetch", Script { code: 1 })
    add_lacking(hole)
    wait(22s)
    Exec.register("fetch", Script { steps: [:stdout("{hole.from} {hole.to}\n")] })
    wait(7s)
    expect is_present(hole) and Clock.now() < began + 30s
  })
}

// Waits until the clock is just past that minute.
fn wait_until(clock: Str) {
  moment = time.parse(stamp(clock)) else panic("expected a time of day")
  wait(moment + 100ms - Clock.now())
  expect Clock.now().round_down(1s) == moment
}

test "holes prints a table, or just its heading" {
  with_station(_ => {
    Exec.register("fetch", Script { steps: [:sleep(1h)] })
    outage("07:10", "08:30")
    succeed("add B --keeps 2h --since {stamp("08:30")}")
    wait_until("09:01")
    stdout = """
      STATION  FROM                  TO                    LENGTH     LEFT  WHY
      A        2027-03-01T07:10:00Z  2027-03-01T08:10:00Z  1h0m0s   1h9m0s  retrieving
      B        2027-03-01T08:30:00Z  2027-03-01T09:01:00Z   31m0s  1h29m0s  unheard
      A        2027-03-01T08:10:00Z  2027-03-01T08:30:00Z   20m0s   2h9m0s  queued

      """
    expect run_command("holes") == CommandResult { stdout }
    expect run_command("holes B --within 80m")
      == CommandResult { stdout: "STATION  FROM  TO  LENGTH  LEFT  WHY\n" }
  })
}

test "a question about holes that can't be answered prints nothing" {
  command = each("holes", "check")
  with_station(_ => {
    expect run_command("{command} A NOPE")
      == CommandResult { exit_code: 1, stderr: "gapfill: there's no station NOPE\n" }
    unanswered = run_command("--socket elsewhere {command}")
    expect unanswered.exit_code == 1 and unanswered.stdout == ""
    expect run_command("{command} --within 0s").exit_code == 2
    expect run_command("{command} --within=-1h").exit_code == 2
  })
}

test "check exits with 3 once a hole has less than six hours left" {
  with_station(_ => {
    Exec.register("fetch", Script { steps: [:sleep(1h)] })
    succeed("live A {times("05:00", "09:00")}")
    add_with_outages("B", "8h", [("07:01", "07:30")])
    wait_until("09:01")
    expect run_command("check") == CommandResult { stdout: "ok\n" }
    wait_until("09:02")
    stdout = """
      STATION  AT-RISK     LEFT  FEED  FAILURES  LAST
      B           1m0s  5h59m0s  live         0  -

      """
    expect run_command("check") == CommandResult { exit_code: 3, stdout }
    expect run_command("check A") == CommandResult { stdout: "ok\n" }
    expect run_command("check --within 5h") == CommandResult { stdout: "ok\n" }
  })
}

test "check says how the latest failure ended" {
  (script, last) = each(
    (Script {}, "exit 0"),
    (Script { code: 7 }, "exit 7"),
    (Script { runnable: false }, "unstarted"),
    (Script { steps: [:sleep(1h)] }, "timeout"),
    (Script { steps: [:sleep(1h)], ignores_signals: true }, "timeout"),
  )
  scenarios.run(main, autostart: false, () => {
    Exec.register("fetch", script)
    Exec.register_once("fetch", Script { code: 1 })
    _ = start_daemon("--timeout 10s")
    add_with_outages("A", "3h", [("07:10", "07:20"), ("07:40", "07:50")])
    wait(20s)
    expect run_command("check").stdout.ends_with(" 2  {last}\n")
  })
}

fn between(from: Duration, to: Duration) -> Text { "{at(from)} {at(to)}" }

fn printed_by(command: Str) -> List<Text> { plain_lines(run_command(command).stdout) }

fn missing_rows(name: Str) -> List<Text> {
  printed_by("show {name} --to {at(0s)}").filter(row => not row.ends_with("present"))
}

fn requests() -> List<Text> {
  Exec.calls.filter(call => call[0] == "fetch").flat_map(call => plain_lines(call[1..].join(" ")))
}

// Runs a scene in which a retrieval hangs unless it's told otherwise.
fn with_daemon(scene: fn(HostProcess), options: Str = "") {
  scenarios.run(main, autostart: false, () => {
    Exec.register("fetch", Script { steps: [:sleep(24h)] })
    process = start_daemon(options)
    scene(process)
  })
}

// Adds a live station that misses just that span.
fn add_missing(name: Str, from: Duration, to: Duration, keeps: Str = "3d") {
  succeed("add {name} --keeps {keeps} --since {at(-100h)}")
  succeed("late {name} {between(-100h, from)}")
  succeed("live {name} {between(to, 0s)}")
}

fn feed_for(minutes: Int, names: [Str] = ["A"]) {
  for _ in 0..minutes {
    for name in names { succeed("live {name} {at(0s)} {Clock.now()}") }
    wait(1m)
  }
}

test "what the station has nothing for is lost at once, and stays lost" {
  with_daemon(process => {
    Exec.register_once("fetch", Script {
      steps: [:sleep(5s), :stdout("none {between(-71h, -70h)}\n"), :sleep(24h)],
    })

    add_missing("A", -71h, -70h)
    expect run_command("check").exit_code == 3
    wait(10s)
    hour = "-71h0m0s -70h0m0s"
    expect missing_rows("A") == ["{hour} 1h0m0s lost"]
    expect printed_by("status --to {at(0s)}")[1] == "A live 99h0m0s 0s 1h0m0s {hour}"
    expect printed_by("holes") == ["STATION FROM TO LENGTH LEFT WHY"]
    expect run_command("check") == CommandResult { stdout: "ok\n" }
    feed_for(20)
    expect process.stderr().contains("took too long") and requests() == ["A {hour}"]

    process.signal(:kill)
    expect process.wait_for_exit(10s) == 137
    if each(false, true) { power_loss() }
    _ = start_daemon()
    feed_for(1)
    succeed("add A --keeps 30d")
    expect run_command("promote {at(-70h - 30m)}").exit_code == 0
    feed_for(2)
    expect missing_rows("A") == ["{hour} 1h0m0s lost"] and requests() == ["A {hour}"]
    expect run_command("check --within 30d") == CommandResult { stdout: "ok\n" }
  })
}

test "closing part of its own hole ends a retrieval's failures, with data or an exit code of 0" {
  has_data = each(true, false)
  with_daemon(_ => {
    Exec.register("fetch", Script { code: 1 })
    add_missing("A", -10h, -9h)
    feed_for(2)
    expect printed_by("check --within 3d")[1].ends_with("live 2 exit 1")

    stored = if has_data { "{between(-600m, -580m)}\n" } else { "" }
    Exec.register("fetch", Script { steps: [:sleep(24h)] })
    Exec.register_once("fetch", Script {
      code: if has_data { 1 } else { 0 },
      steps: [:stdout("{stored}none {between(-580m, -560m)}\n")],
    })

    expect becomes_true(2m, () => requests().size >= 3)
    wait(1s)
    expect printed_by("show A --from {at(-10h)} --to {at(-9h)}") == [
      "-10h0m0s -9h40m0s 20m0s {if has_data { "present" } else { "pending" }}",
      "-9h40m0s -9h20m0s 20m0s lost",
      "-9h20m0s -9h0m0s 20m0s pending",
    ]
    expect printed_by("check --within 3d")[1].ends_with("live 0 -")
    expect requests()[3..] == [if has_data { "A -9h20m0s -9h0m0s" } else { "A -10h0m0s -9h40m0s" }]
  })
}

test "a none line is enough if the command exits with 0, or leaves no hole open" {
  with_daemon(_ => {
    Exec.register_once("fetch", Script { steps: [:stdout("none {between(-600m, -580m)}\n")] })
    Exec.register_once("fetch", Script {
      code: 1,
      steps: [:sleep(5s), :stdout("none {between(-580m, -540m)}\n")],
    })

    add_missing("A", -10h, -9h)
    wait(2s)
    expect requests() == ["A -10h0m0s -9h0m0s", "A -9h40m0s -9h0m0s"]
    expect printed_by("check --within 3d")[1].ends_with("live 0 -")

    // `check` lists the station again once its feed is behind.
    wait(6m)
    expect missing_rows("A") == ["-10h0m0s -9h0m0s 1h0m0s lost"]
    expect printed_by("check --within 3d")[1].ends_with("behind 0 -")
  })
}

test "one line covers a whole outage, at just its own station" {
  with_daemon(_ => {
    Exec.register_once("fetch", Script { steps: [:stdout("none {between(-20h, -8h)}\n")] })
    add_missing("A", -20h, -8h)
    add_missing("B", -20h, -8h)
    feed_for(3)
    expect missing_rows("A") == ["-20h0m0s -8h0m0s 12h0m0s lost"]
    expect missing_rows("B") == ["-20h0m0s -8h0m0s 12h0m0s pending"]
    expect requests() == ["A -20h0m0s -19h0m0s", "B -20h0m0s -19h0m0s"]
  })
}

test "a faulty none line is logged, and closes nothing" {
  with_daemon(process => {
    faulty = ["{at(-10h)}", between(-9h, -10h), between(5m, 10m), between(-10h, -9h)]
    Exec.register_once("fetch", Script {
      steps: [:stdout(faulty.map(rest => "none {rest}").join("\n"))],
    })

    add_missing("A", -10h, -9h)
    wait(3s)
    expect missing_rows("A") == ["-10h0m0s -9h0m0s 1h0m0s pending"]
    expect printed_by("holes")[1].contains("waiting until")
    expect printed_by("check --within 3d")[1].ends_with("live 1 exit 0")
    log = process.stderr()
    expect log.count(`"A": ignoring output: `) == 4 and log.count("isn't a span") == 2
    expect log.contains("ends in the future") and log.contains("doesn't end with a newline")
  })
}

test "only a retrieval can say none" {
  with_daemon(_ => {
    add_missing("A", -10h, -9h)
    line = "none A {between(-10h, -9h)}"
    stderr = "gapfill: line 1: expected live or late, a station, a time and a later time\n"
    expect run_command("intake", input: "{line}\n") == CommandResult { exit_code: 1, stderr }
    expect run_command(line).exit_code == 2
    expect missing_rows("A") == ["-10h0m0s -9h0m0s 1h0m0s pending"]
  })
}

test "a none line that can't be saved leaves its hole to be asked for again" {
  with_daemon(process => {
    Exec.register("fetch", Script { steps: [:sleep(5s), :stdout("none {between(-10h, -9h)}\n")] })
    add_missing("A", -10h, -9h)
    set_disk_fault(:full)
    expect becomes_true(10s, () => process.stderr().contains("couldn't be saved"))
    expect missing_rows("A") == ["-10h0m0s -9h0m0s 1h0m0s pending"]
    set_disk_fault(:ok)
    feed_for(4)
    expect missing_rows("A") == ["-10h0m0s -9h0m0s 1h0m0s lost"] and requests().size == 2
  })
}

test "after its second failure a station gives up one turn, unless it's promoted again" {
  is_promoted = each(false, true)
  with_daemon(options: "--jobs 1", scene: _ => {
    Exec.register("fetch", Script { steps: [:stdout("{between(-71h, -70h)}\n")] }, ["A"])
    for _ in 0..2 { Exec.register_once("fetch", Script { code: 1 }, ["A"]) }
    for hour in -40..-36 {
      line = "{between(1h * hour, 1h * (hour + 1))}\n"
      Exec.register_once("fetch", Script { steps: [:sleep(5m), :stdout(line)] }, ["B"])
    }

    add_missing("A", -71h, -70h)
    add_missing("B", -40h, -10h)
    feed_for(8, ["A", "B"])
    if is_promoted {
      expect run_command("promote {at(-70h - 30m)} A").exit_code == 0
    }

    feed_for(8, ["A", "B"])
    expect requests()[..6].map(request => request[..1]).join(" ")
      == if is_promoted { "A B A B A B" } else { "A B A B B A" }
    expect missing_rows("A") == []
  })
}

test "a station that's named twice has one row, where it's first named" {
  with_station(_ => {
    succeed("add B --keeps 3h")
    command = each("status", "promote {stamp("08:00")}")
    expect printed_by("{command} B A B")[1..].map(row => row[..1]) == ["B", "A"]
  })
}

test "check is ok with no stations, and a timeline that begins in the future quiets one" {
  with_daemon(_ => {
    expect run_command("check") == CommandResult { stdout: "ok\n" }
    succeed("add A --keeps 3d --since {at(-71h)}")
    expect run_command("check").exit_code == 3
    expect printed_by("check")[1..] == ["A 5h0m0s 1h0m0s unheard 0 -"]

    succeed("add A --keeps 3d --since {at(24h * 365)}")
    expect run_command("check") == CommandResult { stdout: "ok\n" }
    expect run_command("show A") == CommandResult {}
    expect printed_by("status")[1..] == ["A unheard 0s 0s 0s -"]
  })
}

test "an emptied journal is refused and left alone, and a missing one is begun afresh" {
  with_daemon(process => {
    succeed("add A --keeps 3d")
    process.signal(:kill)
    expect process.wait_for_exit(10s) == 137
    scenarios.write_file("state/journal.0", "")
    damaged = state_files()
    refused = run_command("serve --fetch fetch --state state")
    expect refused.exit_code == 1 and refused.stderr.contains("the journal is damaged")
    expect state_files() == damaged

    io.remove_tree("state")
    expect start_daemon().stderr().contains("a new empty one was created")
    expect printed_by("status")[1..] == []
  })
}

fn state_files() -> List<(Text, List<u8>)> {
  io.list_names("state").map(name => (name, io.read("state/{name}")))
}

test "demoting clears its whole span, even where another promotion overlaps it" {
  with_daemon(process => {
    succeed("add A --keeps 3d --since {at(-2h)}")
    for quake in [-60m, -55m] { expect run_command("promote {at(quake)}").exit_code == 0 }
    succeed("demote {at(-55m)}")
    rows: List<Text> = [
      "-2h0m0s -1h2m0s 58m0s pending",
      "-1h2m0s -57m0s 5m0s pending (promoted)",
      "-57m0s 0s 57m0s pending",
    ]
    expect missing_rows("A") == rows

    process.signal(:kill)
    expect process.wait_for_exit(10s) == 137
    _ = start_daemon()
    expect missing_rows("A") == rows
  })
}

test "a request that keeps failing is never split" {
  with_daemon(options: "--retry 1s", scene: _ => {
    Exec.register("fetch", Script { code: 1 })
    succeed("add A --keeps 3d --since {at(-60m)}")
    succeed("late A {between(-59m, -58m)}")
    succeed("live A {between(-10m, 0s)}")
    expect becomes_true(1m, () => requests().size >= 4)
    expect requests()[..4].all(request => request == "A -1h0m0s -10m0s")
  })
}
