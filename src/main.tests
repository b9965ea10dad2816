// Tests what each command prints, and its exit code.
import server/scenarios { CommandResult, becomes_true, run_command, start_command, wait }
import ./machine {
  add_missing, between, missing_rows, outline, printed_by, start_daemon, succeed, wait_until,
  with_daemon, with_station,
}
import ./offsets { at, span }

with scenarios

test "what has arrived is shown" {
  with_station(_ => {
    succeed("live A {between(-210m, -2h)}")
    succeed("late A 2027-03-01T03:00:00.25-05:00 {at(0s)}")
    expect run_command("show A --to {at(0s)}").stdout == """
      2027-03-01T05:00:00Z     2027-03-01T05:30:00Z         30m0s  lost
      2027-03-01T05:30:00Z     2027-03-01T07:00:00Z       1h30m0s  present
      2027-03-01T07:00:00Z     2027-03-01T08:00:00.25Z  1h0m0.25s  pending
      2027-03-01T08:00:00.25Z  2027-03-01T09:00:00Z     59m59.75s  present

      """
  })
}

test "mistakes are explained" {
  with_station(_ => {
    expect run_command("show B")
      == CommandResult { exit_code: 1, stderr: "gapfill: there's no station B\n" }
    expect run_command("live A {between(-1h, 1h)}")
      == CommandResult { exit_code: 1, stderr: "gapfill: the span ends in the future\n" }
    expect run_command("live A {between(-1h, -1h)}").exit_code == 2
    expect run_command("show A --from {at(-1h)} --to {at(-2h)}").exit_code == 2
    expect run_command("add a/b --keeps 1h").exit_code == 2
    expect run_command("add B --keeps 0s").exit_code == 2
    expect run_command("--socket elsewhere show A").stderr.contains("no answer from the daemon")
    expect outline("A") == [(-2h, "pending")]
  })
}

test "intake names each bad line, and records the others" {
  with_station(_ => {
    input = """
      live A {between(-2h, -110m)}

      live X {between(-110m, -100m)}
      live A {between(-90m, -100m)}
      late A {between(-1h, 0s)}
      late A {between(-110m, -1h)}
      """
    stderr = """
      gapfill: line 3: there's no station X
      gapfill: line 4: expected live or late, a station, a time and a later time
      gapfill: line 6: the line doesn't end with a newline

      """
    expect run_command("intake", input: input) == CommandResult { exit_code: 1, stderr }
    expect outline("A") == [(-2h, "present"), (-110m, "pending"), (-1h, "present")]
  })
}

test "intake passes lines on as they come, and says where it lost the daemon" {
  with_station(process => {
    feed = start_command("intake")
    feed.type_text("live A {between(-2h, -1h)}\n")
    expect becomes_true(1s, () => outline("A") == [(-2h, "present"), (-1h, "pending")])
    process.signal(:kill)
    feed.type_text("live A {between(-1h, 0s)}\n")
    expect feed.wait_for_exit(5s) == 1 and feed.stderr().contains("the lines from 2 on")
  })
}

test "status sums up each station" {
  with_daemon(_ => {
    add_missing("A", [span(-110m, -70m)], keeps: 3h, since: -4h)
    succeed("add C --keeps 1m --since {at(-1h)}")
    succeed("add B --keeps 3d --since {at(-1h)}")
    succeed("live B {between(-1h, -50m)}")
    wait(2s)
    expect run_command("status --to {at(-30m)}").stdout == """
      STATION  FEED     PRESENT  PENDING   LOST  RETRIEVING
      A        live     2h50m0s    40m0s     0s  2027-03-01T07:10:00Z 2027-03-01T07:50:00Z
      B        behind     10m0s    20m0s     0s  -
      C        unheard       0s       0s  30m0s  -

      """
    expect run_command("status B").stdout.lines().size == 2
    expect run_command("status B X").exit_code == 1
  })
}

test "a station that's named twice has one row, where it's first named" {
  with_station(_ => {
    succeed("add B --keeps 3h")
    command = each("status", "promote {at(-1h)}")
    expect printed_by("{command} B A B")[1..].map(row => row[..1]) == ["B", "A"]
  })
}

test "demoting clears its whole span, even where another promotion overlaps it" {
  with_daemon(process => {
    succeed("add A --keeps 3d --since {at(-2h)}")
    for quake in [-60m, -55m] { expect run_command("promote {at(quake)}").exit_code == 0 }
    succeed("demote {at(-55m)}")
    rows: List<Text> = [
      "-2h0m0s -1h2m0s 58m0s pending",
      "-1h2m0s -57m0s 5m0s pending (promoted)",
      "-57m0s 0s 57m0s pending",
    ]
    expect missing_rows("A") == rows

    process.signal(:kill)
    expect process.wait_for_exit(10s) == 137
    _ = start_daemon()
    expect missing_rows("A") == rows
  })
}

test "holes prints a table, or just its heading" {
  with_daemon(_ => {
    add_missing("A", [span(-110m, -30m)], keeps: 3h)
    succeed("add B --keeps 2h --since {at(-30m)}")
    wait_until(1m)
    stdout = """
      STATION  FROM                  TO                    LENGTH     LEFT  WHY
      A        2027-03-01T07:10:00Z  2027-03-01T08:10:00Z  1h0m0s   1h9m0s  retrieving
      B        2027-03-01T08:30:00Z  2027-03-01T09:01:00Z   31m0s  1h29m0s  unheard
      A        2027-03-01T08:10:00Z  2027-03-01T08:30:00Z   20m0s   2h9m0s  queued

      """
    expect run_command("holes") == CommandResult { stdout }
    expect run_command("holes B --within 80m")
      == CommandResult { stdout: "STATION  FROM  TO  LENGTH  LEFT  WHY\n" }
  })
}

test "a question about holes that can't be answered prints nothing" {
  command = each("holes", "check")
  with_station(_ => {
    expect run_command("{command} A NOPE")
      == CommandResult { exit_code: 1, stderr: "gapfill: there's no station NOPE\n" }
    unanswered = run_command("--socket elsewhere {command}")
    expect unanswered.exit_code == 1 and unanswered.stdout == ""
    expect run_command("{command} --within 0s").exit_code == 2
    expect run_command("{command} --within=-1h").exit_code == 2
  })
}

test "check exits with 3 once a hole has less than six hours left" {
  with_station(_ => {
    succeed("live A {between(-4h, 0s)}")
    add_missing("B", [span(-119m, -90m)], keeps: 8h)
    wait_until(1m)
    expect run_command("check") == CommandResult { stdout: "ok\n" }
    wait_until(2m)
    stdout = """
      STATION  AT-RISK     LEFT  FEED  FAILURES  LAST
      B           1m0s  5h59m0s  live         0  -

      """
    expect run_command("check") == CommandResult { exit_code: 3, stdout }
    expect run_command("check A") == CommandResult { stdout: "ok\n" }
    expect run_command("check --within 5h") == CommandResult { stdout: "ok\n" }
  })
}

test "check is ok with no stations, and a timeline that begins in the future quiets one" {
  with_daemon(_ => {
    expect run_command("check") == CommandResult { stdout: "ok\n" }
    succeed("add A --keeps 3d --since {at(-71h)}")
    expect run_command("check").exit_code == 3
    expect printed_by("check")[1..] == ["A 5h0m0s 1h0m0s unheard 0 -"]

    succeed("add A --keeps 3d --since {at(24h * 365)}")
    expect run_command("check") == CommandResult { stdout: "ok\n" }
    expect run_command("show A") == CommandResult {}
    expect printed_by("status")[1..] == ["A unheard 0s 0s 0s -"]
  })
}
