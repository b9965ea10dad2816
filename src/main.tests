// These tests run the real daemon and its commands on a simulated machine.
import exec { Script }
import io
import tasks
import unix
import server/scenarios {
  CommandResult, becomes_true, power_loss, run_command, start_command, set_disk_fault, wait,
}
import ./machine {
  add_missing, between, feed_for, missing_rows, outline, printed_by, requests, start_daemon,
  succeed, wait_until, with_daemon, with_station,
}
import ./offsets { at, span }

with scenarios

test "what has arrived is shown" {
  with_station(_ => {
    succeed("live A {between(-210m, -2h)}")
    succeed("late A 2027-03-01T03:00:00.25-05:00 {at(0s)}")
    expect run_command("show A --to {at(0s)}").stdout == """
      2027-03-01T05:00:00Z     2027-03-01T05:30:00Z         30m0s  lost
      2027-03-01T05:30:00Z     2027-03-01T07:00:00Z       1h30m0s  present
      2027-03-01T07:00:00Z     2027-03-01T08:00:00.25Z  1h0m0.25s  pending
      2027-03-01T08:00:00.25Z  2027-03-01T09:00:00Z     59m59.75s  present

      """
  })
}

test "mistakes are explained" {
  with_station(_ => {
    expect run_command("show B")
      == CommandResult { exit_code: 1, stderr: "gapfill: there's no station B\n" }
    expect run_command("live A {between(-1h, 1h)}")
      == CommandResult { exit_code: 1, stderr: "gapfill: the span ends in the future\n" }
    expect run_command("live A {between(-1h, -1h)}").exit_code == 2
    expect run_command("show A --from {at(-1h)} --to {at(-2h)}").exit_code == 2
    expect run_command("add a/b --keeps 1h").exit_code == 2
    expect run_command("add B --keeps 0s").exit_code == 2
    expect run_command("--socket elsewhere show A").stderr.contains("no answer from the daemon")
    expect outline("A") == [(-2h, "pending")]
  })
}

test "a second daemon leaves the first alone" {
  with_station(_ => {
    expect run_command("serve --fetch fetch --state {each("state", "other")}").exit_code == 1
    expect outline("A") == [(-2h, "pending")]
  })
}

test "a report that can't be saved fails, and works once there's room" {
  with_station(_ => {
    set_disk_fault(:full)
    refused = run_command("live A {between(-1h, 0s)}")
    expect refused.exit_code == 1 and refused.stderr.contains("couldn't be saved")
    expect outline("A") == [(-2h, "pending")]
    set_disk_fault(:ok)
    succeed("live A {between(-1h, 0s)}")
    expect outline("A") == [(-2h, "pending"), (-1h, "present")]
  })
}

test "reports that are made at once and acknowledged survive any failure" {
  with_station(_ => {
    reports = [(-110m, -100m), (-90m, -80m), (-70m, -1h)]
    results =
      simulate(() => tasks.map(reports, ((from, to)) => run_command("late A {between(from, to)}")))
    power_loss()
    _ = start_daemon()
    shown = outline("A")
    for index, (from, to) in reports {
      if results[index].exit_code == 0 {
        expect shown.find((from, "present")) is some(row) and shown[row + 1] == (to, "pending")
      }
    }
  })
}

test "a retrieval closes what it reports and no more, whatever its exit code" {
  code = each(0, 1)
  with_daemon(_ => {
    Exec.register("fetch", Script {})
    line = between(-110m, -95m)
    Exec.register_once("fetch", Script {
      code,
      steps: [
        :stdout("hello\n{"x".repeat(5000)}\n{line[..30]}"),
        :sleep(1s),
        :stdout("{line[30..]}\n{at(-90m)} 2027-03-01T12:45:00+05"),
      ],
    })

    add_missing("A", [span(-110m, -70m)], keeps: 3h)
    wait(10s)
    expect requests() == [("A", span(-110m, -70m)), ("A", span(-95m, -70m))]
    expect outline("A") == [(-2h, "present"), (-95m, "pending"), (-70m, "present")]
  })
}

test "no retrieval starts until the feed has caught up, or after it falls behind" {
  with_station(_ => {
    Exec.register("fetch", Script {})
    succeed("live A {between(-4h, -110m)}")
    succeed("live A {between(-70m, -10m)}")
    succeed("late A {between(-10m, 0s)}")
    wait(10s)
    expect requests() == []
    succeed("live A {between(-10m, -4m)}")
    wait(2m)
    expect requests() == [("A", span(-110m, -70m))]
  })
}

test "after a restart, an interrupted retrieval waits for the feed" {
  signal: unix.SignalKind = each(:term, :kill)
  with_daemon(process => {
    Exec.register("fetch", Script { steps: [:stdout("{between(-110m, -100m)}\n"), :sleep(1h)] })
    add_missing("A", [span(-110m, -70m)], keeps: 3h)
    wait(3s)
    process.signal(signal)
    expect process.wait_for_exit(10s) == if signal is :term { 0 } else { 137 }
    _ = start_daemon()
    wait(3s)
    expect requests() == [("A", span(-110m, -70m))]
    succeed("live A {between(-1m, 0s)}")
    wait(3s)
    expect requests() == [("A", span(-110m, -70m)), ("A", span(-100m, -70m))]
  })
}

test "a retrieval that hangs is killed, and one that can't start is tried again" {
  with_daemon(options: "--timeout 10s --retry 5s", scene: process => {
    Exec.register("fetch", Script { steps: [:sleep(24h)], ignores_signals: true })
    add_missing("A", [span(-110m, -70m)], keeps: 3h)
    expect becomes_true(20s, () => process.stderr().contains("took too long"))
    Exec.register("fetch", Script { runnable: false })
    expect becomes_true(20s, () => process.stderr().contains("couldn't start"))
    Exec.register("fetch", Script { steps: [:stdout("{between(-110m, -70m)}\n")] })
    expect becomes_true(20s, () => outline("A") == [(-2h, "present")])
  })
}

test "however a retrieval ends, its job goes to the next station" {
  ending = each(
    Script {},
    Script { code: 1 },
    Script { runnable: false },
    Script { steps: [:sleep(24h)] },
    Script { steps: [:stdout("junk"), :sleep(24h)], ignores_signals: true },
  )
  with_daemon(options: "--jobs 1 --timeout 10s", scene: _ => {
    Exec.register("fetch", Script { steps: [:stdout("{between(-110m, -70m)}\n")] })
    Exec.register_once("fetch", ending)
    add_missing("A", [span(-110m, -70m)], keeps: 3h)
    add_missing("B", [span(-110m, -70m)], keeps: 4h)
    wait(20s)
    expect outline("A") == [(-2h, "present"), (-110m, "pending"), (-70m, "present")]
    expect outline("B") == [(-2h, "present")]
    wait(1m)
    expect outline("A") == [(-2h, "present")]
  })
}

test "the daemon's settings each have their effect" {
  with_daemon(
    options: "--jobs 2 --join 7m --max-request 30m --max-lag 20m --retry 10m",
    scene: _ => {
      Exec.register("fetch", Script { steps: [:sleep(1m)] })
      add_missing("A", [span(-2h, -115m), span(-108m, -105m), span(-97m, -95m)], keeps: 3h)
      add_missing("B", [span(-2h, -80m)], keeps: 4h)
      add_missing("C", [span(-2h, -119m)], keeps: 5h)
      wait(30s)
      expect requests() == [("A", span(-2h, -105m)), ("B", span(-2h, -90m))]
      wait(10m)
      expect requests()[2..].sorted_by(request => request.0)
        == [("A", span(-97m, -95m)), ("B", span(-90m, -80m)), ("C", span(-2h, -119m))]
      wait(1m)
      expect requests()[5..].sorted_by(request => request.0)
        == [("A", span(-2h, -105m)), ("B", span(-2h, -90m))]
      wait(8m)
      expect not run_command("status").stdout.contains("behind")
      wait(1m)
      expect run_command("status").stdout.count("behind") == 3
    },
  )
}

test "a retrieval is asked for a hole to the microsecond" {
  with_station(_ => {
    from = "2027-03-01T07:10:00.000001Z"
    to = "2027-03-01T07:10:00.000002Z"
    Exec.register("fetch", Script { steps: [:stdout("{from} {to}\n")] })
    succeed("live A {at(-4h)} {from}")
    succeed("live A {to} {at(0s)}")
    wait(3s)
    expect Exec.calls.filter(call => call[0] == "fetch") == [["fetch", "A", from, to]]
    expect outline("A") == [(-2h, "present")]
  })
}

test "what's retrieved but can't be saved is asked for again" {
  with_daemon(process => {
    Exec.register("fetch", Script { steps: [:sleep(5s), :stdout("{between(-110m, -70m)}\n")] })
    add_missing("A", [span(-110m, -70m)], keeps: 3h)
    set_disk_fault(:full)
    expect becomes_true(10s, () => process.stderr().contains("couldn't be saved"))
    expect outline("A") == [(-2h, "present"), (-110m, "pending"), (-70m, "present")]
    set_disk_fault(:ok)
    wait(70s)
    expect requests() == [("A", span(-110m, -70m)), ("A", span(-110m, -70m))]
      and outline("A") == [(-2h, "present")]
  })
}

test "retrievals that overlap each fill just their own station, even where it was lost" {
  with_daemon(_ => {
    Exec.register("fetch", Script {})
    reported = "{between(-110m, -100m)}\n{between(-1h, 1h)}\n"
    Exec.register_once("fetch", Script {
      steps: [:stdout(reported[..9]), :sleep(5s), :stdout(reported[9..])],
    })

    Exec.register_once("fetch", Script { steps: [:stdout("{between(-2h, -115m)}\n"), :sleep(5s)] })

    add_missing("A", [span(-110m, -50m)], keeps: 3h)
    wait(2s)
    add_missing("B", [span(-2h, -30m)], keeps: 1h)
    wait(10s)
    expect outline("A") == [(-2h, "present"), (-100m, "pending"), (-50m, "present")]
    expect outline("B")
      == [(-2h, "present"), (-115m, "lost"), (-1h + 12s, "pending"), (-30m, "present")]
  })
}

test "each signal that stops the daemon gives exit code 0" {
  signal: unix.SignalKind = each(:term, :int, :hup)
  with_daemon(process => {
    Exec.register("fetch", Script {
      steps: [:sleep(5s), :stdout("{between(-110m, -100m)}\n"), :sleep(1h)],
      ignores_signals: true,
    })

    add_missing("A", [span(-110m, -70m)], keeps: 3h)
    wait(3s)
    process.signal(signal)
    expect process.wait_for_exit(6s) == 0
    _ = start_daemon()
    expect outline("A") == [(-2h, "present"), (-100m, "pending"), (-70m, "present")]
    expect requests() == [("A", span(-110m, -70m))]
  })
}

test "status sums up each station" {
  with_daemon(_ => {
    Exec.register("fetch", Script { steps: [:sleep(1h)] })
    add_missing("A", [span(-110m, -70m)], keeps: 3h, since: -4h)
    succeed("add C --keeps 1m --since {at(-1h)}")
    succeed("add B --keeps 3d --since {at(-1h)}")
    succeed("live B {between(-1h, -50m)}")
    wait(2s)
    expect run_command("status --to {at(-30m)}").stdout == """
      STATION  FEED     PRESENT  PENDING   LOST  RETRIEVING
      A        live     2h50m0s    40m0s     0s  2027-03-01T07:10:00Z 2027-03-01T07:50:00Z
      B        behind     10m0s    20m0s     0s  -
      C        unheard       0s       0s  30m0s  -

      """
    expect run_command("status B").stdout.lines().size == 2
    expect run_command("status B X").exit_code == 1
  })
}

test "the minutes around an earthquake go first, unless they're demoted again" {
  is_demoted = each(false, true)
  with_station(_ => {
    Exec.register("fetch", Script {})
    expect run_command("promote {at(-1h)}").stdout.contains("12m0s")
    expect outline("A") == [(-2h, "pending"), (-62m, "pending (promoted)"), (-50m, "pending")]
    if is_demoted { succeed("demote {at(-1h)} A") }
    add_missing("A", [span(-110m, -55m)], keeps: 3h)
    wait(5s)
    expect requests()
      == if is_demoted {
        [("A", span(-110m, -55m))]
      } else {
        [("A", span(-62m, -55m)), ("A", span(-110m, -62m))]
      }
  })
}

test "a promotion doesn't wait out an earlier failure" {
  with_daemon(_ => {
    Exec.register("fetch", Script {})
    add_missing("A", [span(-110m, -70m)], keeps: 3h)
    wait(3s)
    expect run_command("promote {at(-100m)} A X").exit_code == 1
    expect run_command("promote {at(-90m)} A --before 0s --after 1m").exit_code == 0
    wait(3s)
    expect requests() == [("A", span(-110m, -70m)), ("A", span(-90m, -89m))]
  })
}

test "intake names each bad line, and records the others" {
  with_station(_ => {
    input = """
      live A {between(-2h, -110m)}

      live X {between(-110m, -100m)}
      live A {between(-90m, -100m)}
      late A {between(-1h, 0s)}
      late A {between(-110m, -1h)}
      """
    stderr = """
      gapfill: line 3: there's no station X
      gapfill: line 4: expected live or late, a station, a time and a later time
      gapfill: line 6: the line doesn't end with a newline

      """
    expect run_command("intake", input: input) == CommandResult { exit_code: 1, stderr }
    expect outline("A") == [(-2h, "present"), (-110m, "pending"), (-1h, "present")]
  })
}

test "intake passes lines on as they come, and says where it lost the daemon" {
  with_station(process => {
    feed = start_command("intake")
    feed.type_text("live A {between(-2h, -1h)}\n")
    expect becomes_true(1s, () => outline("A") == [(-2h, "present"), (-1h, "pending")])
    process.signal(:kill)
    feed.type_text("live A {between(-1h, 0s)}\n")
    expect feed.wait_for_exit(5s) == 1 and feed.stderr().contains("the lines from 2 on")
  })
}

test "a dead feed stays behind when the clock is set back to near its last report" {
  with_daemon(_ => {
    Exec.register("fetch", Script {})
    add_missing("A", [span(-110m, -70m)], keeps: 3h)
    wait(20m)
    earlier = requests()
    scenarios.move_clock(-18m)
    wait(1m)
    expect requests() == earlier
    expect run_command("status").stdout.contains("behind")
  })
}

test "a command that prints its data by mistake doesn't flood the log" {
  with_daemon(process => {
    Exec.register("fetch", Script { steps: [:stdout("-1042\n".repeat(2000))] })
    add_missing("A", [span(-110m, -70m)], keeps: 3h)
    wait(3s)
    expect process.stderr().count("-1042") == 10
    expect process.stderr().contains("ignored 2000 lines")
  })
}

type Printed =
  | span
  | junk
  | blank
  | backwards
  | in_future
  | too_long
  | none_backwards
  | none_in_future

fn Printed.line(self) -> Text {
  match self {
    :span => between(-110m, -100m)
    :junk => "junk"
    :blank => ""
    :backwards => between(-90m, -100m)
    :in_future => between(-100m, 14h)
    :too_long => "x".repeat(5000)
    :none_backwards => "none {between(-90m, -100m)}"
    :none_in_future => "none {between(-100m, 14h)}"
  }
}

type Bursts = List<Printed> where it.size <= 4

test "whatever a command prints, its log is short and its spans still count" (bursts: Bursts) {
  with_daemon(process => {
    output = bursts.map(printed => "{printed.line()}\n".repeat(20))
    Exec.register("fetch", Script { steps: [:sleep(1h)] })
    Exec.register_once("fetch", Script {
      steps: output.map(burst => :stdout(burst)) + [:stdout("{between(-80m, -70m)}\n")],
    })

    earlier = process.stderr().lines().size
    add_missing("A", [span(-110m, -70m)], keeps: 3h)
    wait(3s)
    expect process.stderr().lines().size - earlier <= 14
    expect process.stderr().contains("ignoring") == bursts.any(printed => printed is not :span)
    reached = if bursts.has(:span) { -100m } else { -110m }
    expect outline("A") == [(-2h, "present"), (reached, "pending"), (-80m, "present")]
  })
}

test "a hole behind a stretch that keeps failing is retrieved before it's overwritten" {
  with_daemon(options: "--max-request 1s", scene: _ => {
    hole = span(-3552s, -3539s)
    seconds = List.filled_by(14, n => report.timestamp(hole.from + 1s * n))
    Exec.register("fetch", Script { steps: [:sleep(2s)] })
    sends = Script { steps: [:stdout("{seconds[12]} {seconds[13]}\n")] }
    Exec.register("fetch", sends, ["A", seconds[12], seconds[13]])
    add_missing("A", [hole], keeps: 1h)
    wait(50s)
    expect outline("A").last() == (-3540s, "present")
    expect Exec.calls.filter(call => call[0] == "fetch").map(call => call[2]) == seconds[..13]
  })
}

test "a hole that keeps failing is tried again before it's overwritten" {
  with_daemon(options: "--retry 1s", scene: _ => {
    hole = span(-3570s, -3567s)
    Exec.register("fetch", Script { code: 1 })
    add_missing("A", [hole], keeps: 1h)
    wait(22s)
    Exec.register("fetch", Script { steps: [:stdout("{hole.from} {hole.to}\n")] })
    wait(7s)
    expect outline("A") == [(-2h, "present")] and Clock.now() < at(30s)
  })
}

test "holes prints a table, or just its heading" {
  with_daemon(_ => {
    Exec.register("fetch", Script { steps: [:sleep(1h)] })
    add_missing("A", [span(-110m, -30m)], keeps: 3h)
    succeed("add B --keeps 2h --since {at(-30m)}")
    wait_until(1m)
    stdout = """
      STATION  FROM                  TO                    LENGTH     LEFT  WHY
      A        2027-03-01T07:10:00Z  2027-03-01T08:10:00Z  1h0m0s   1h9m0s  retrieving
      B        2027-03-01T08:30:00Z  2027-03-01T09:01:00Z   31m0s  1h29m0s  unheard
      A        2027-03-01T08:10:00Z  2027-03-01T08:30:00Z   20m0s   2h9m0s  queued

      """
    expect run_command("holes") == CommandResult { stdout }
    expect run_command("holes B --within 80m")
      == CommandResult { stdout: "STATION  FROM  TO  LENGTH  LEFT  WHY\n" }
  })
}

test "a question about holes that can't be answered prints nothing" {
  command = each("holes", "check")
  with_station(_ => {
    expect run_command("{command} A NOPE")
      == CommandResult { exit_code: 1, stderr: "gapfill: there's no station NOPE\n" }
    unanswered = run_command("--socket elsewhere {command}")
    expect unanswered.exit_code == 1 and unanswered.stdout == ""
    expect run_command("{command} --within 0s").exit_code == 2
    expect run_command("{command} --within=-1h").exit_code == 2
  })
}

test "check exits with 3 once a hole has less than six hours left" {
  with_station(_ => {
    Exec.register("fetch", Script { steps: [:sleep(1h)] })
    succeed("live A {between(-4h, 0s)}")
    add_missing("B", [span(-119m, -90m)], keeps: 8h)
    wait_until(1m)
    expect run_command("check") == CommandResult { stdout: "ok\n" }
    wait_until(2m)
    stdout = """
      STATION  AT-RISK     LEFT  FEED  FAILURES  LAST
      B           1m0s  5h59m0s  live         0  -

      """
    expect run_command("check") == CommandResult { exit_code: 3, stdout }
    expect run_command("check A") == CommandResult { stdout: "ok\n" }
    expect run_command("check --within 5h") == CommandResult { stdout: "ok\n" }
  })
}

test "check says how the latest failure ended" {
  (script, last) = each(
    (Script {}, "exit 0"),
    (Script { code: 7 }, "exit 7"),
    (Script { runnable: false }, "unstarted"),
    (Script { steps: [:sleep(1h)] }, "timeout"),
    (Script { steps: [:sleep(1h)], ignores_signals: true }, "timeout"),
  )
  with_daemon(options: "--timeout 10s", scene: _ => {
    Exec.register("fetch", script)
    Exec.register_once("fetch", Script { code: 1 })
    add_missing("A", [span(-110m, -100m), span(-80m, -70m)], keeps: 3h)
    wait(20s)
    expect run_command("check").stdout.ends_with(" 2  {last}\n")
  })
}

test "what the station has nothing for is lost at once, and stays lost" {
  with_daemon(process => {
    Exec.register_once("fetch", Script {
      steps: [:sleep(5s), :stdout("none {between(-71h, -70h)}\n"), :sleep(24h)],
    })

    add_missing("A", [span(-71h, -70h)])
    expect run_command("check").exit_code == 3
    wait(10s)
    hour = "-71h0m0s -70h0m0s"
    expect missing_rows("A") == ["{hour} 1h0m0s lost"]
    expect printed_by("status --to {at(0s)}")[1] == "A live 99h0m0s 0s 1h0m0s {hour}"
    expect printed_by("holes") == ["STATION FROM TO LENGTH LEFT WHY"]
    expect run_command("check") == CommandResult { stdout: "ok\n" }
    feed_for(20)
    expect process.stderr().contains("took too long") and requests() == [("A", span(-71h, -70h))]

    process.signal(:kill)
    expect process.wait_for_exit(10s) == 137
    if each(false, true) { power_loss() }
    _ = start_daemon()
    feed_for(1)
    succeed("add A --keeps 30d")
    expect run_command("promote {at(-70h - 30m)}").exit_code == 0
    feed_for(2)
    expect missing_rows("A") == ["{hour} 1h0m0s lost"] and requests() == [("A", span(-71h, -70h))]
    expect run_command("check --within 30d") == CommandResult { stdout: "ok\n" }
  })
}

test "closing part of its own hole ends a retrieval's failures, with data or an exit code of 0" {
  has_data = each(true, false)
  with_daemon(_ => {
    Exec.register("fetch", Script { code: 1 })
    add_missing("A", [span(-10h, -9h)])
    feed_for(2)
    expect printed_by("check --within 3d")[1].ends_with("live 2 exit 1")

    stored = if has_data { "{between(-600m, -580m)}\n" } else { "" }
    Exec.register("fetch", Script { steps: [:sleep(24h)] })
    Exec.register_once("fetch", Script {
      code: if has_data { 1 } else { 0 },
      steps: [:stdout("{stored}none {between(-580m, -560m)}\n")],
    })

    expect becomes_true(2m, () => requests().size >= 3)
    wait(1s)
    expect printed_by("show A --from {at(-10h)} --to {at(-9h)}") == [
      "-10h0m0s -9h40m0s 20m0s {if has_data { "present" } else { "pending" }}",
      "-9h40m0s -9h20m0s 20m0s lost",
      "-9h20m0s -9h0m0s 20m0s pending",
    ]
    expect printed_by("check --within 3d")[1].ends_with("live 0 -")
    expect requests()[3..] == [("A", if has_data { span(-560m, -9h) } else { span(-10h, -580m) })]
  })
}

test "a none line is enough if the command exits with 0, or leaves no hole open" {
  with_daemon(_ => {
    Exec.register_once("fetch", Script { steps: [:stdout("none {between(-600m, -580m)}\n")] })
    Exec.register_once("fetch", Script {
      code: 1,
      steps: [:sleep(5s), :stdout("none {between(-580m, -540m)}\n")],
    })

    add_missing("A", [span(-10h, -9h)])
    wait(2s)
    expect requests() == [("A", span(-10h, -9h)), ("A", span(-580m, -9h))]
    expect printed_by("check --within 3d")[1].ends_with("live 0 -")

    // `check` lists the station again once its feed is behind.
    wait(6m)
    expect missing_rows("A") == ["-10h0m0s -9h0m0s 1h0m0s lost"]
    expect printed_by("check --within 3d")[1].ends_with("behind 0 -")
  })
}

test "one line covers a whole outage, at just its own station" {
  with_daemon(_ => {
    Exec.register_once("fetch", Script { steps: [:stdout("none {between(-20h, -8h)}\n")] })
    add_missing("A", [span(-20h, -8h)])
    add_missing("B", [span(-20h, -8h)])
    feed_for(3)
    expect missing_rows("A") == ["-20h0m0s -8h0m0s 12h0m0s lost"]
    expect missing_rows("B") == ["-20h0m0s -8h0m0s 12h0m0s pending"]
    expect requests() == [("A", span(-20h, -19h)), ("B", span(-20h, -19h))]
  })
}

test "a faulty none line is logged, and closes nothing" {
  with_daemon(process => {
    faulty = ["{at(-10h)}", between(-9h, -10h), between(5m, 10m), between(-10h, -9h)]
    Exec.register_once("fetch", Script {
      steps: [:stdout(faulty.map(rest => "none {rest}").join("\n"))],
    })

    add_missing("A", [span(-10h, -9h)])
    wait(3s)
    expect missing_rows("A") == ["-10h0m0s -9h0m0s 1h0m0s pending"]
    expect printed_by("holes")[1].contains("waiting until")
    expect printed_by("check --within 3d")[1].ends_with("live 1 exit 0")
    log = process.stderr()
    expect log.count(`"A": ignoring output: `) == 4 and log.count("isn't a span") == 2
    expect log.contains("ends in the future") and log.contains("doesn't end with a newline")
  })
}

test "only a retrieval can say none" {
  with_daemon(_ => {
    add_missing("A", [span(-10h, -9h)])
    line = "none A {between(-10h, -9h)}"
    stderr = "gapfill: line 1: expected live or late, a station, a time and a later time\n"
    expect run_command("intake", input: "{line}\n") == CommandResult { exit_code: 1, stderr }
    expect run_command(line).exit_code == 2
    expect missing_rows("A") == ["-10h0m0s -9h0m0s 1h0m0s pending"]
  })
}

test "a none line that can't be saved leaves its hole to be asked for again" {
  with_daemon(process => {
    Exec.register("fetch", Script { steps: [:sleep(5s), :stdout("none {between(-10h, -9h)}\n")] })
    add_missing("A", [span(-10h, -9h)])
    set_disk_fault(:full)
    expect becomes_true(10s, () => process.stderr().contains("couldn't be saved"))
    expect missing_rows("A") == ["-10h0m0s -9h0m0s 1h0m0s pending"]
    set_disk_fault(:ok)
    feed_for(4)
    expect missing_rows("A") == ["-10h0m0s -9h0m0s 1h0m0s lost"] and requests().size == 2
  })
}

test "after its second failure a station gives up one turn, unless it's promoted again" {
  is_promoted = each(false, true)
  with_daemon(options: "--jobs 1", scene: _ => {
    Exec.register("fetch", Script { steps: [:stdout("{between(-71h, -70h)}\n")] }, ["A"])
    for _ in 0..2 { Exec.register_once("fetch", Script { code: 1 }, ["A"]) }
    for hour in -40..-36 {
      line = "{between(1h * hour, 1h * (hour + 1))}\n"
      Exec.register_once("fetch", Script { steps: [:sleep(5m), :stdout(line)] }, ["B"])
    }

    add_missing("A", [span(-71h, -70h)])
    add_missing("B", [span(-40h, -10h)])
    feed_for(8, ["A", "B"])
    if is_promoted {
      expect run_command("promote {at(-70h - 30m)} A").exit_code == 0
    }

    feed_for(8, ["A", "B"])
    expect requests()[..6].map(request => request.0).join(" ")
      == if is_promoted { "A B A B A B" } else { "A B A B B A" }
    expect missing_rows("A") == []
  })
}

test "a station that's named twice has one row, where it's first named" {
  with_station(_ => {
    succeed("add B --keeps 3h")
    command = each("status", "promote {at(-1h)}")
    expect printed_by("{command} B A B")[1..].map(row => row[..1]) == ["B", "A"]
  })
}

test "check is ok with no stations, and a timeline that begins in the future quiets one" {
  with_daemon(_ => {
    expect run_command("check") == CommandResult { stdout: "ok\n" }
    succeed("add A --keeps 3d --since {at(-71h)}")
    expect run_command("check").exit_code == 3
    expect printed_by("check")[1..] == ["A 5h0m0s 1h0m0s unheard 0 -"]

    succeed("add A --keeps 3d --since {at(24h * 365)}")
    expect run_command("check") == CommandResult { stdout: "ok\n" }
    expect run_command("show A") == CommandResult {}
    expect printed_by("status")[1..] == ["A unheard 0s 0s 0s -"]
  })
}

test "an emptied journal is refused and left alone, and a missing one is begun afresh" {
  with_daemon(process => {
    succeed("add A --keeps 3d")
    process.signal(:kill)
    expect process.wait_for_exit(10s) == 137
    scenarios.write_file("state/journal.0", "")
    damaged = state_files()
    refused = run_command("serve --fetch fetch --state state")
    expect refused.exit_code == 1 and refused.stderr.contains("the journal is damaged")
    expect state_files() == damaged

    io.remove_tree("state")
    expect start_daemon().stderr().contains("a new empty one was created")
    expect printed_by("status")[1..] == []
  })
}

fn state_files() -> List<(Text, List<u8>)> {
  io.list_names("state").map(name => (name, io.read("state/{name}")))
}

test "demoting clears its whole span, even where another promotion overlaps it" {
  with_daemon(process => {
    succeed("add A --keeps 3d --since {at(-2h)}")
    for quake in [-60m, -55m] { expect run_command("promote {at(quake)}").exit_code == 0 }
    succeed("demote {at(-55m)}")
    rows: List<Text> = [
      "-2h0m0s -1h2m0s 58m0s pending",
      "-1h2m0s -57m0s 5m0s pending (promoted)",
      "-57m0s 0s 57m0s pending",
    ]
    expect missing_rows("A") == rows

    process.signal(:kill)
    expect process.wait_for_exit(10s) == 137
    _ = start_daemon()
    expect missing_rows("A") == rows
  })
}

test "a request that keeps failing is never split" {
  with_daemon(options: "--retry 1s", scene: _ => {
    Exec.register("fetch", Script { code: 1 })
    add_missing("A", [span(-60m, -59m), span(-58m, -10m)])
    expect becomes_true(1m, () => requests().size >= 4)
    expect requests()[..4].all(request => request == ("A", span(-60m, -10m)))
  })
}
