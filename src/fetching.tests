// Tests how the daemon runs a retrieval's command, reads its output and sees it end.
import exec { Script }
import server/scenarios { becomes_true, wait }
import ./machine { add_missing, between, outline, requests, succeed, with_daemon, with_station }
import ./offsets { at, span }

with scenarios

test "a retrieval is asked for a hole to the microsecond" {
  with_station(_ => {
    from = "2027-03-01T07:10:00.000001Z"
    to = "2027-03-01T07:10:00.000002Z"
    Exec.register("fetch", Script { steps: [:stdout("{from} {to}\n")] })
    succeed("live A {at(-4h)} {from}")
    succeed("live A {to} {at(0s)}")
    wait(3s)
    expect Exec.calls.filter(call => call[0] == "fetch") == [["fetch", "A", from, to]]
    expect outline("A") == [(-2h, "present")]
  })
}

test "a retrieval closes what it reports and no more, whatever its exit code" {
  code = each(0, 1)
  with_daemon(_ => {
    Exec.register("fetch", Script {})
    line = between(-110m, -95m)
    Exec.register_once("fetch", Script {
      code,
      steps: [
        :stdout("hello\n{"x".repeat(5000)}\n{line[..30]}"),
        :sleep(1s),
        :stdout("{line[30..]}\n{at(-90m)} 2027-03-01T12:45:00+05"),
      ],
    })

    add_missing("A", [span(-110m, -70m)], keeps: 3h)
    wait(10s)
    expect requests() == [("A", span(-110m, -70m)), ("A", span(-95m, -70m))]
    expect outline("A") == [(-2h, "present"), (-95m, "pending"), (-70m, "present")]
  })
}

test "retrievals that overlap each fill just their own station, even where it was lost" {
  with_daemon(_ => {
    Exec.register("fetch", Script {})
    reported = "{between(-110m, -100m)}\n{between(-1h, 1h)}\n"
    Exec.register_once("fetch", Script {
      steps: [:stdout(reported[..9]), :sleep(5s), :stdout(reported[9..])],
    })

    Exec.register_once("fetch", Script { steps: [:stdout("{between(-2h, -115m)}\n"), :sleep(5s)] })

    add_missing("A", [span(-110m, -50m)], keeps: 3h)
    wait(2s)
    add_missing("B", [span(-2h, -30m)], keeps: 1h)
    wait(10s)
    expect outline("A") == [(-2h, "present"), (-100m, "pending"), (-50m, "present")]
    expect outline("B")
      == [(-2h, "present"), (-115m, "lost"), (-1h + 12s, "pending"), (-30m, "present")]
  })
}

test "a command that prints its data by mistake doesn't flood the log" {
  with_daemon(process => {
    Exec.register("fetch", Script { steps: [:stdout("-1042\n".repeat(2000))] })
    add_missing("A", [span(-110m, -70m)], keeps: 3h)
    wait(3s)
    expect process.stderr().count("-1042") == 10
    expect process.stderr().contains("ignored 2000 lines")
  })
}

type Printed =
  | span
  | junk
  | blank
  | backwards
  | in_future
  | too_long
  | none_backwards
  | none_in_future

fn Printed.line(self) -> Text {
  match self {
    :span => between(-110m, -100m)
    :junk => "junk"
    :blank => ""
    :backwards => between(-90m, -100m)
    :in_future => between(-100m, 14h)
    :too_long => "x".repeat(5000)
    :none_backwards => "none {between(-90m, -100m)}"
    :none_in_future => "none {between(-100m, 14h)}"
  }
}

type Bursts = List<Printed> where it.size <= 4

test "whatever a command prints, its log is short and its spans still count" (bursts: Bursts) {
  with_daemon(process => {
    output = bursts.map(printed => "{printed.line()}\n".repeat(20))
    Exec.register_once("fetch", Script {
      steps: output.map(burst => :stdout(burst)) + [:stdout("{between(-80m, -70m)}\n")],
    })

    earlier = process.stderr().lines().size
    add_missing("A", [span(-110m, -70m)], keeps: 3h)
    wait(3s)
    expect process.stderr().lines().size - earlier <= 14
    expect process.stderr().contains("ignoring") == bursts.any(printed => printed is not :span)
    reached = if bursts.has(:span) { -100m } else { -110m }
    expect outline("A") == [(-2h, "present"), (reached, "pending"), (-80m, "present")]
  })
}

test "a retrieval that hangs is killed, and one that can't start is tried again" {
  with_daemon(options: "--timeout 10s --retry 5s", scene: process => {
    Exec.register("fetch", Script { steps: [:sleep(24h)], ignores_signals: true })
    add_missing("A", [span(-110m, -70m)], keeps: 3h)
    expect becomes_true(20s, () => process.stderr().contains("took too long"))
    Exec.register("fetch", Script { runnable: false })
    expect becomes_true(20s, () => process.stderr().contains("couldn't start"))
    Exec.register("fetch", Script { steps: [:stdout("{between(-110m, -70m)}\n")] })
    expect becomes_true(20s, () => outline("A") == [(-2h, "present")])
  })
}

test "however a retrieval ends, its job goes to the next station" {
  ending = each(
    Script {},
    Script { code: 1 },
    Script { runnable: false },
    Script { steps: [:sleep(24h)] },
    Script { steps: [:stdout("junk"), :sleep(24h)], ignores_signals: true },
  )
  with_daemon(options: "--jobs 1 --timeout 10s", scene: _ => {
    Exec.register("fetch", Script { steps: [:stdout("{between(-110m, -70m)}\n")] })
    Exec.register_once("fetch", ending)
    add_missing("A", [span(-110m, -70m)], keeps: 3h)
    add_missing("B", [span(-110m, -70m)], keeps: 4h)
    wait(20s)
    expect outline("A") == [(-2h, "present"), (-110m, "pending"), (-70m, "present")]
    expect outline("B") == [(-2h, "present")]
    wait(1m)
    expect outline("A") == [(-2h, "present")]
  })
}
