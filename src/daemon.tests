// Tests the whole daemon: what it saves, how it stops, and what it asks for.
import exec { Script }
import io
import unix
import server/scenarios { becomes_true, power_loss, run_command, set_disk_fault, wait }
import ./machine {
  add_missing, between, feed_for, missing_rows, outline, printed_by, requests, start_daemon,
  succeed, with_daemon, with_station,
}
import ./offsets { at, span }
import ./report

with scenarios

// Saving, stopping and starting again.

test "a report that can't be saved fails, and works once there's room" {
  with_station(_ => {
    set_disk_fault(:full)
    refused = run_command("live A {between(-1h, 0s)}")
    expect refused.exit_code == 1 and refused.stderr.contains("couldn't be saved")
    expect outline("A") == [(-2h, "pending")]
    set_disk_fault(:ok)
    succeed("live A {between(-1h, 0s)}")
    expect outline("A") == [(-2h, "pending"), (-1h, "present")]
  })
}

test "reports that are made at once and acknowledged survive any failure" {
  with_station(_ => {
    reports = [(-110m, -100m), (-90m, -80m), (-70m, -1h)]
    results =
      simulate(() => tasks.map(reports, ((from, to)) => run_command("late A {between(from, to)}")))
    power_loss()
    _ = start_daemon()
    shown = outline("A")
    for index, (from, to) in reports {
      if results[index].exit_code == 0 {
        expect shown.find((from, "present")) is some(row) and shown[row + 1] == (to, "pending")
      }
    }
  })
}

test "what's retrieved but can't be saved is asked for again" {
  with_daemon(process => {
    Exec.register("fetch", Script { steps: [:sleep(5s), :stdout("{between(-110m, -70m)}\n")] })
    add_missing("A", [span(-110m, -70m)], keeps: 3h)
    set_disk_fault(:full)
    expect becomes_true(10s, () => process.stderr().contains("couldn't be saved"))
    expect outline("A") == [(-2h, "present"), (-110m, "pending"), (-70m, "present")]
    set_disk_fault(:ok)
    wait(70s)
    expect requests() == [("A", span(-110m, -70m)), ("A", span(-110m, -70m))]
      and outline("A") == [(-2h, "present")]
  })
}

test "a second daemon leaves the first alone" {
  with_station(_ => {
    expect run_command("serve --fetch fetch --state {each("state", "other")}").exit_code == 1
    expect outline("A") == [(-2h, "pending")]
  })
}

test "each signal that stops the daemon gives exit code 0" {
  signal: unix.SignalKind = each(:term, :int, :hup)
  with_daemon(process => {
    Exec.register("fetch", Script {
      steps: [:sleep(5s), :stdout("{between(-110m, -100m)}\n"), :sleep(1h)],
      ignores_signals: true,
    })

    add_missing("A", [span(-110m, -70m)], keeps: 3h)
    wait(3s)
    process.signal(signal)
    expect process.wait_for_exit(6s) == 0
    _ = start_daemon()
    expect outline("A") == [(-2h, "present"), (-100m, "pending"), (-70m, "present")]
    expect requests() == [("A", span(-110m, -70m))]
  })
}

test "after a restart, an interrupted retrieval waits for the feed" {
  signal: unix.SignalKind = each(:term, :kill)
  with_daemon(process => {
    Exec.register("fetch", Script { steps: [:stdout("{between(-110m, -100m)}\n"), :sleep(1h)] })
    add_missing("A", [span(-110m, -70m)], keeps: 3h)
    wait(3s)
    process.signal(signal)
    expect process.wait_for_exit(10s) == if signal is :term { 0 } else { 137 }
    _ = start_daemon()
    wait(3s)
    expect requests() == [("A", span(-110m, -70m))]
    succeed("live A {between(-1m, 0s)}")
    wait(3s)
    expect requests() == [("A", span(-110m, -70m)), ("A", span(-100m, -70m))]
  })
}

fn state_files() -> List<(Text, List<u8>)> {
  io.list_names("state").map(name => (name, io.read("state/{name}")))
}

test "an emptied journal is refused and left alone, and a missing one is begun afresh" {
  with_daemon(process => {
    succeed("add A --keeps 3d")
    process.signal(:kill)
    expect process.wait_for_exit(10s) == 137
    scenarios.write_file("state/journal.0", "")
    damaged = state_files()
    refused = run_command("serve --fetch fetch --state state")
    expect refused.exit_code == 1 and refused.stderr.contains("the journal is damaged")
    expect state_files() == damaged

    io.remove_tree("state")
    expect start_daemon().stderr().contains("a new empty one was created")
    expect printed_by("status")[1..] == []
  })
}

// Settings and feeds.

test "the daemon's settings each have their effect" {
  options = "--jobs 2 --join 7m --max-request 30m --max-lag 20m --retry 10m"
  with_daemon(options: options, scene: _ => {
    Exec.register("fetch", Script { steps: [:sleep(1m)] })
    add_missing("A", [span(-2h, -115m), span(-108m, -105m), span(-97m, -95m)], keeps: 3h)
    add_missing("B", [span(-2h, -80m)], keeps: 4h)
    add_missing("C", [span(-2h, -119m)], keeps: 5h)
    wait(30s)
    expect requests() == [("A", span(-2h, -105m)), ("B", span(-2h, -90m))]
    wait(10m)
    expect requests()[2..].sorted_by(request => request.0)
      == [("A", span(-97m, -95m)), ("B", span(-90m, -80m)), ("C", span(-2h, -119m))]
    wait(1m)
    expect requests()[5..].sorted_by(request => request.0)
      == [("A", span(-2h, -105m)), ("B", span(-2h, -90m))]
    wait(8m)
    expect not run_command("status").stdout.contains("behind")
    wait(1m)
    expect run_command("status").stdout.count("behind") == 3
  })
}

test "no retrieval starts until the feed has caught up, or after it falls behind" {
  with_station(_ => {
    Exec.register("fetch", Script {})
    succeed("live A {between(-4h, -110m)}")
    succeed("live A {between(-70m, -10m)}")
    succeed("late A {between(-10m, 0s)}")
    wait(10s)
    expect requests() == []
    succeed("live A {between(-10m, -4m)}")
    wait(2m)
    expect requests() == [("A", span(-110m, -70m))]
  })
}

test "a dead feed stays behind when the clock is set back to near its last report" {
  with_daemon(_ => {
    Exec.register("fetch", Script {})
    add_missing("A", [span(-110m, -70m)], keeps: 3h)
    wait(20m)
    earlier = requests()
    scenarios.move_clock(-18m)
    wait(1m)
    expect requests() == earlier
    expect run_command("status").stdout.contains("behind")
  })
}

// Promotions.

test "the minutes around an earthquake go first, unless they're demoted again" {
  is_demoted = each(false, true)
  with_station(_ => {
    Exec.register("fetch", Script {})
    expect run_command("promote {at(-1h)}").stdout.contains("12m0s")
    expect outline("A") == [(-2h, "pending"), (-62m, "pending (promoted)"), (-50m, "pending")]
    if is_demoted { succeed("demote {at(-1h)} A") }
    add_missing("A", [span(-110m, -55m)], keeps: 3h)
    wait(5s)
    expect requests()
      == if is_demoted {
        [("A", span(-110m, -55m))]
      } else {
        [("A", span(-62m, -55m)), ("A", span(-110m, -62m))]
      }
  })
}

test "a promotion doesn't wait out an earlier failure" {
  with_daemon(_ => {
    Exec.register("fetch", Script {})
    add_missing("A", [span(-110m, -70m)], keeps: 3h)
    wait(3s)
    expect run_command("promote {at(-100m)} A X").exit_code == 1
    expect run_command("promote {at(-90m)} A --before 0s --after 1m").exit_code == 0
    wait(3s)
    expect requests() == [("A", span(-110m, -70m)), ("A", span(-90m, -89m))]
  })
}

// Spans and stations that keep failing.

test "a hole behind a stretch that keeps failing is retrieved before it's overwritten" {
  with_daemon(options: "--max-request 1s", scene: _ => {
    hole = span(-3552s, -3539s)
    seconds = List.filled_by(14, n => report.timestamp(hole.from + 1s * n))
    Exec.register("fetch", Script { steps: [:sleep(2s)] })
    sends = Script { steps: [:stdout("{seconds[12]} {seconds[13]}\n")] }
    Exec.register("fetch", sends, ["A", seconds[12], seconds[13]])
    add_missing("A", [hole], keeps: 1h)
    wait(50s)
    expect outline("A").last() == (-3540s, "present")
    expect Exec.calls.filter(call => call[0] == "fetch").map(call => call[2]) == seconds[..13]
  })
}

test "a hole that keeps failing is tried again before it's overwritten" {
  with_daemon(options: "--retry 1s", scene: _ => {
    hole = span(-3570s, -3567s)
    Exec.register("fetch", Script { code: 1 })
    add_missing("A", [hole], keeps: 1h)
    wait(22s)
    Exec.register("fetch", Script { steps: [:stdout("{hole.from} {hole.to}\n")] })
    wait(7s)
    expect outline("A") == [(-2h, "present")] and Clock.now() < at(30s)
  })
}

test "a request that keeps failing is never split" {
  with_daemon(options: "--retry 1s", scene: _ => {
    Exec.register("fetch", Script { code: 1 })
    add_missing("A", [span(-60m, -59m), span(-58m, -10m)])
    expect becomes_true(1m, () => requests().size >= 4)
    expect requests()[..4].all(request => request == ("A", span(-60m, -10m)))
  })
}

test "after its second failure a station gives up one turn, unless it's promoted again" {
  is_promoted = each(false, true)
  with_daemon(options: "--jobs 1", scene: _ => {
    Exec.register("fetch", Script { steps: [:stdout("{between(-71h, -70h)}\n")] }, ["A"])
    for _ in 0..2 { Exec.register_once("fetch", Script { code: 1 }, ["A"]) }
    for hour in -40..-36 {
      line = "{between(1h * hour, 1h * (hour + 1))}\n"
      Exec.register_once("fetch", Script { steps: [:sleep(5m), :stdout(line)] }, ["B"])
    }

    add_missing("A", [span(-71h, -70h)])
    add_missing("B", [span(-40h, -10h)])
    feed_for(8, ["A", "B"])
    if is_promoted {
      expect run_command("promote {at(-70h - 30m)} A").exit_code == 0
    }

    feed_for(8, ["A", "B"])
    expect requests()[..6].map(request => request.0).join(" ")
      == if is_promoted { "A B A B A B" } else { "A B A B B A" }
    expect missing_rows("A") == []
  })
}
