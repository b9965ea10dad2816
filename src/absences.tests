// Tests the `none` line, by which a retrieval reports a span as absent.
import exec { Script }
import server/scenarios {
  CommandResult, becomes_true, power_loss, run_command, set_disk_fault, wait,
}
import ./machine {
  add_missing, between, feed_for, missing_rows, printed_by, requests, start_daemon, succeed,
  with_daemon,
}
import ./offsets { at, span }

with scenarios

test "what the station has nothing for is lost at once, and stays lost" {
  with_daemon(process => {
    Exec.register_once("fetch", Script {
      steps: [:sleep(5s), :stdout("none {between(-71h, -70h)}\n"), :sleep(24h)],
    })

    add_missing("A", [span(-71h, -70h)])
    expect run_command("check").exit_code == 3
    wait(10s)
    hour = "-71h0m0s -70h0m0s"
    expect missing_rows("A") == ["{hour} 1h0m0s lost"]
    expect printed_by("status --to {at(0s)}")[1] == "A live 99h0m0s 0s 1h0m0s {hour}"
    expect printed_by("holes") == ["STATION FROM TO LENGTH LEFT WHY"]
    expect run_command("check") == CommandResult { stdout: "ok\n" }
    feed_for(20)
    expect process.stderr().contains("took too long") and requests() == [("A", span(-71h, -70h))]

    process.signal(:kill)
    expect process.wait_for_exit(10s) == 137
    if each(false, true) { power_loss() }
    _ = start_daemon()
    feed_for(1)
    succeed("add A --keeps 30d")
    expect run_command("promote {at(-70h - 30m)}").exit_code == 0
    feed_for(2)
    expect missing_rows("A") == ["{hour} 1h0m0s lost"] and requests() == [("A", span(-71h, -70h))]
    expect run_command("check --within 30d") == CommandResult { stdout: "ok\n" }
  })
}

test "one line covers a whole outage, at just its own station" {
  with_daemon(_ => {
    Exec.register_once("fetch", Script { steps: [:stdout("none {between(-20h, -8h)}\n")] })
    add_missing("A", [span(-20h, -8h)])
    add_missing("B", [span(-20h, -8h)])
    feed_for(3)
    expect missing_rows("A") == ["-20h0m0s -8h0m0s 12h0m0s lost"]
    expect missing_rows("B") == ["-20h0m0s -8h0m0s 12h0m0s pending"]
    expect requests() == [("A", span(-20h, -19h)), ("B", span(-20h, -19h))]
  })
}

test "a faulty none line is logged, and closes nothing" {
  with_daemon(process => {
    faulty = ["{at(-10h)}", between(-9h, -10h), between(5m, 10m), between(-10h, -9h)]
    Exec.register_once("fetch", Script {
      steps: [:stdout(faulty.map(rest => "none {rest}").join("\n"))],
    })

    add_missing("A", [span(-10h, -9h)])
    wait(3s)
    expect missing_rows("A") == ["-10h0m0s -9h0m0s 1h0m0s pending"]
    expect printed_by("holes")[1].contains("waiting until")
    expect printed_by("check --within 3d")[1].ends_with("live 1 exit 0")
    log = process.stderr()
    expect log.count(`"A": ignoring output: `) == 4 and log.count("isn't a span") == 2
    expect log.contains("ends in the future") and log.contains("doesn't end with a newline")
  })
}

test "only a retrieval can say none" {
  with_daemon(_ => {
    add_missing("A", [span(-10h, -9h)])
    line = "none A {between(-10h, -9h)}"
    stderr = "gapfill: line 1: expected live or late, a station, a time and a later time\n"
    expect run_command("intake", input: "{line}\n") == CommandResult { exit_code: 1, stderr }
    expect run_command(line).exit_code == 2
    expect missing_rows("A") == ["-10h0m0s -9h0m0s 1h0m0s pending"]
  })
}

test "a none line that can't be saved leaves its hole to be asked for again" {
  with_daemon(process => {
    Exec.register("fetch", Script { steps: [:sleep(5s), :stdout("none {between(-10h, -9h)}\n")] })
    add_missing("A", [span(-10h, -9h)])
    set_disk_fault(:full)
    expect becomes_true(10s, () => process.stderr().contains("couldn't be saved"))
    expect missing_rows("A") == ["-10h0m0s -9h0m0s 1h0m0s pending"]
    set_disk_fault(:ok)
    feed_for(4)
    expect missing_rows("A") == ["-10h0m0s -9h0m0s 1h0m0s lost"] and requests().size == 2
  })
}
