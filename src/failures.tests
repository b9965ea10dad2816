// Tests when a retrieval has failed, and how its station's failures are counted.
import exec { Script }
import server/scenarios { becomes_true, run_command, wait }
import ./machine { add_missing, between, feed_for, missing_rows, printed_by, requests, with_daemon }
import ./offsets { at, span }
import ./protocol { Ending }
import ./scenes { Scene }
import ./spans { Span }
import ./station { Name }

with scenarios

fn exit(code: Int) -> Ending { :exit(protocol.Exit { code }) }

test "failures are counted until a retrieval ends having filled something" {
  var scene = Scene.new(jobs: 2, now: -30m)
  scene.add("A", [span(-10h, -7h)])
  scene.add("B", [span(-5h, -4h)])
  expect scene.start() == ("A", span(-10h, -9h)) and scene.start() == ("B", span(-5h, -4h))
  for now in [-15m, 0s] {
    scene.now = now
    scene.arrive(:live, "A", span(-30m, now))
    scene.finish("A", :timeout)
    expect scene.start() == if now < 0s { ("A", span(-9h, -8h)) } else { none }
  }

  expect scene.holes(["A"]) == [
    "A -10h0m0s -9h0m0s 1h0m0s 62h0m0s resting",
    "A -9h0m0s -8h0m0s 1h0m0s 63h0m0s waiting until 1m0s",
    "A -8h0m0s -7h0m0s 1h0m0s 64h0m0s resting",
  ]
  expect scene.check(["A"], 72h) == ["A 3h0m0s 62h0m0s live 2 timeout"]

  scene.finish("B")
  expect scene.start() == ("A", span(-10h, -9h))
  expect scene.tracker.record_retrieved("A", [span(-10h, -10h + 1s)], at(0s)).is_empty()
  expect scene.check(["A"], 72h) == ["A 2h59m59s 62h0m1s live 2 timeout"]
  scene.finish("A", exit(1))
  expect scene.check(["A"], 72h) == ["A 2h59m59s 62h0m1s live 0 -"]
}

test "a none line that closes none of its retrieval's own holes is still a failure" {
  var scene = Scene.new()
  scene.add("A", [span(-600m, -590m), span(-589m, -570m), span(-5h, -4h)])
  known = span(-580m, -579m)
  expect scene.tracker.record_absent("A", [known], at(0s)).is_empty()
  expect scene.start() == ("A", span(-600m, -570m))
  said = each(known, span(-590m, -589m), span(-5h, -4h))
  expect scene.tracker.record_absent("A", [said], at(0s)).is_empty()
  scene.finish("A")
  expect scene.holes()[0].ends_with("waiting until 1m0s")
  expect scene.check(within: 72h)[0].ends_with("live 1 timeout")
}

test "a none line only fills what wasn't yet overwritten when it came, to the microsecond" {
  was_kept = each(0us, 1us)
  var scene = Scene.new()
  scene.add("A", [span(-70m, -50m)], keeps: 1h)
  expect scene.start() == ("A", span(-1h, -50m))
  said = span(-70m, -1h + 300ms + was_kept)
  expect scene.tracker.record_absent("A", [said], at(300ms)).is_empty()
  scene.now = 10s
  scene.finish("A", exit(0))
  expect scene.check()[0].ends_with(if was_kept == 0us { "live 1 exit 0" } else { "live 0 -" })
}

test "saying that the start of a request is gone doesn't hide a failed link" {
  (really_keeps, code) = each((1h, 1), (1h, 0), (59m, 1))
  names: List<Name> = ["A1", "A2", "A3", "A4"]
  var scene = Scene.new(), asked = List<Name>()
  for name in names { scene.add(name, [span(-70m, -50m)], keeps: 1h) }
  scene.add("B", [span(-3580s, -3575s)], keeps: 1h)
  while scene.now < 30s {
    var running = List<(Name, Span)>()
    while scene.start() is some(retrieval) { running.push(retrieval) }
    scene.now += 1s
    scene.arrive(:live, "B", span(0s, scene.now))
    now = at(scene.now)
    for (name, request) in running {
      if name == "B" {
        expect scene.tracker.record_retrieved(name, [request], now).is_empty()
      } else {
        gone = Span { from: request.from, to: now - really_keeps }
        expect scene.tracker.record_absent(name, [gone], now).is_empty()
      }

      scene.finish(name, exit(code))
      asked.push(name)
    }
  }

  expect asked == ["A1", "A2", "A3", "A4", "B"]
  expect scene.show("B").map(segment => segment.state) == [:present]
  from = if really_keeps == 1h { "-59m30s" } else { "-58m59s" }
  for name in names {
    expect scene.check([name]) is [risk] and risk.ends_with("live 1 exit {code}")
    expect scene.holes([name]) is [hole]
      and hole.starts_with("{name} {from} -50m0s")
      and hole.ends_with("waiting until 1m1s")
  }
}

// The rest run the whole daemon.

test "closing part of its own hole ends a retrieval's failures, with data or an exit code of 0" {
  has_data = each(true, false)
  with_daemon(_ => {
    Exec.register("fetch", Script { code: 1 })
    add_missing("A", [span(-10h, -9h)])
    feed_for(2)
    expect printed_by("check --within 3d")[1].ends_with("live 2 exit 1")

    stored = if has_data { "{between(-600m, -580m)}\n" } else { "" }
    Exec.register("fetch", Script { steps: [:sleep(24h)] })
    Exec.register_once("fetch", Script {
      code: if has_data { 1 } else { 0 },
      steps: [:stdout("{stored}none {between(-580m, -560m)}\n")],
    })

    expect becomes_true(2m, () => requests().size >= 3)
    wait(1s)
    expect printed_by("show A --from {at(-10h)} --to {at(-9h)}") == [
      "-10h0m0s -9h40m0s 20m0s {if has_data { "present" } else { "pending" }}",
      "-9h40m0s -9h20m0s 20m0s lost",
      "-9h20m0s -9h0m0s 20m0s pending",
    ]
    expect printed_by("check --within 3d")[1].ends_with("live 0 -")
    expect requests()[3..] == [("A", if has_data { span(-560m, -9h) } else { span(-10h, -580m) })]
  })
}

test "a none line is enough if the command exits with 0, or leaves no hole open" {
  with_daemon(_ => {
    Exec.register_once("fetch", Script { steps: [:stdout("none {between(-600m, -580m)}\n")] })
    Exec.register_once("fetch", Script {
      code: 1,
      steps: [:sleep(5s), :stdout("none {between(-580m, -540m)}\n")],
    })

    add_missing("A", [span(-10h, -9h)])
    wait(2s)
    expect requests() == [("A", span(-10h, -9h)), ("A", span(-580m, -9h))]
    expect printed_by("check --within 3d")[1].ends_with("live 0 -")

    // `check` lists the station again once its feed is behind.
    wait(6m)
    expect missing_rows("A") == ["-10h0m0s -9h0m0s 1h0m0s lost"]
    expect printed_by("check --within 3d")[1].ends_with("behind 0 -")
  })
}

test "check says how the latest failure ended" {
  (script, last) = each(
    (Script {}, "exit 0"),
    (Script { code: 7 }, "exit 7"),
    (Script { runnable: false }, "unstarted"),
    (Script { steps: [:sleep(1h)] }, "timeout"),
    (Script { steps: [:sleep(1h)], ignores_signals: true }, "timeout"),
  )
  with_daemon(options: "--timeout 10s", scene: _ => {
    Exec.register("fetch", script)
    Exec.register_once("fetch", Script { code: 1 })
    add_missing("A", [span(-110m, -100m), span(-80m, -70m)], keeps: 3h)
    wait(20s)
    expect run_command("check").stdout.ends_with(" 2  {last}\n")
  })
}
