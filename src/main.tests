// These tests run the real daemon and its commands on a simulated machine, whose clock begins just
// after 09:00 on 2027-03-01.
import tasks
import server/scenarios {
  CommandResult, HostProcess, becomes_true, power_loss, run_command, start_command, set_disk_fault,
  wait,
}

fn stamp(clock: Str) -> Text { "2027-03-01T{clock}:00Z" }
fn times(from: Str, to: Str) -> Text { "{stamp(from)} {stamp(to)}" }

fn start_daemon(options: Str = "") -> HostProcess {
  process = start_command("serve --state state {options}")
  expect becomes_true(10s, () => process.stderr().contains("listening"))
  process
}

fn succeed(arguments: Str) { expect run_command(arguments) == CommandResult {} }

// Runs a scene in which the daemon tracks station A, from 05:00. It keeps three hours.
fn with_station(scene: fn(HostProcess)) {
  scenarios.run(main, autostart: false, () => {
    process = start_daemon()
    succeed("add A --keeps 3h --since {stamp("05:00")}")
    scene(process)
  })
}

// Returns a station's timeline from 07:00 to 09:00, as in "07:00 present, 08:10 pending".
fn outline(name: Str) -> Text {
  shown = run_command("show {name} --from {stamp("07:00")} --to {stamp("09:00")}")
  expect shown.exit_code == 0
  shown.stdout.lines().map(line => "{line[11..16]} {line.words().list()[3..].join(" ")}").join(", ")
}

test "what has arrived is shown" with scenarios {
  with_station(_ => {
    succeed("live A {times("05:30", "07:00")}")
    succeed("late A 2027-03-01T03:00:00.25-05:00 {stamp("09:00")}")
    expect run_command("show A --to {stamp("09:00")}").stdout == """
      2027-03-01T05:00:00Z     2027-03-01T05:30:00Z         30m0s  lost
      2027-03-01T05:30:00Z     2027-03-01T07:00:00Z       1h30m0s  present
      2027-03-01T07:00:00Z     2027-03-01T08:00:00.25Z  1h0m0.25s  pending
      2027-03-01T08:00:00.25Z  2027-03-01T09:00:00Z     59m59.75s  present

      """
  })
}

test "mistakes are explained" with scenarios {
  with_station(_ => {
    expect run_command("show B")
      == CommandResult { exit_code: 1, stderr: "gapfill: there's no station B\n" }
    expect run_command("live A {times("08:00", "10:00")}")
      == CommandResult { exit_code: 1, stderr: "gapfill: the span ends in the future\n" }
    expect run_command("live A {times("08:00", "08:00")}").exit_code == 2
    expect run_command("add a/b --keeps 1h").exit_code == 2
    expect run_command("add B --keeps 0s").exit_code == 2
    expect run_command("--socket elsewhere show A").stderr.contains("no answer from the daemon")
    expect outline("A") == "07:00 pending"
  })
}

test "a second daemon leaves the first alone" with scenarios {
  with_station(_ => {
    expect run_command("serve --state {each("state", "other")}").exit_code == 1
    expect outline("A") == "07:00 pending"
  })
}

test "a report that can't be saved fails, and works once there's room" with scenarios {
  with_station(_ => {
    set_disk_fault(:full)
    refused = run_command("live A {times("08:00", "09:00")}")
    expect refused.exit_code == 1 and refused.stderr.contains("couldn't be saved")
    expect outline("A") == "07:00 pending"
    set_disk_fault(:ok)
    succeed("live A {times("08:00", "09:00")}")
    expect outline("A") == "07:00 pending, 08:00 present"
  })
}

test "reports that are made at once and acknowledged survive any failure" with scenarios {
  with_station(_ => {
    reports = [("07:10", "07:20"), ("07:30", "07:40"), ("07:50", "08:00")]
    results =
      simulate(() => tasks.map(reports, ((from, to)) => run_command("late A {times(from, to)}")))
    power_loss()
    _ = start_daemon()
    shown = outline("A")
    for index, (from, to) in reports {
      if results[index].exit_code == 0 { expect shown.contains("{from} present, {to} pending") }
    }
  })
}
