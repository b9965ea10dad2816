// Tests the rows of `holes` and `check`.
import system { FakeDisk, FakeLog }
import ./offsets { at, span }
import ./report
import ./scenes { Scene }
import ./spans { Span }
import ./station { Segment }

with Fs, Disk, FileInfo, FileControl = FakeDisk.new(), Log = FakeLog.new()

fn three_stations() -> Scene {
  var scene = Scene.new(jobs: 1)
  scene.add("C", [span(-70h, -69h)], lag: 1h)
  scene.add("B", [span(-22h - 30m, -22h)], keeps: 24h)
  scene.add("A", [span(-71h, -69h)])
  expect scene.start() == ("A", span(-71h, -70h))
  scene
}

test "holes go by least time left, and then by name" {
  var scene = three_stations()
  expect scene.holes() == [
    "A -71h0m0s -70h0m0s 1h0m0s 1h0m0s retrieving",
    "B -22h30m0s -22h0m0s 30m0s 1h30m0s queued",
    "A -70h0m0s -69h0m0s 1h0m0s 2h0m0s queued",
    "C -70h0m0s -69h0m0s 1h0m0s 2h0m0s behind",
    "C -1h0m0s 0s 1h0m0s 71h0m0s behind",
  ]
  expect scene.holes(["C", "B", "A", "C"]) == scene.holes()
  expect scene.holes(["B", "B"]) == ["B -22h30m0s -22h0m0s 30m0s 1h30m0s queued"]
  scene.promote("C", span(-2h, 1h))
  expect scene.holes()[4] == "C -1h0m0s 0s 1h0m0s 71h0m0s behind (promoted)"
}

test "a row is cut short where it has enough time left" {
  var scene = three_stations()
  expect scene.holes(within: 100m) == [
    "A -71h0m0s -70h20m0s 40m0s 1h0m0s retrieving",
    "B -22h30m0s -22h20m0s 10m0s 1h30m0s queued",
  ]
  expect scene.holes(within: 1h) == []
  expect scene.holes(within: forever) == scene.holes()
}

test "check sums up each station that has a hole with too little time left" {
  var scene = three_stations()
  expect scene.check()
    == ["A 2h0m0s 1h0m0s live 0 -", "B 30m0s 1h30m0s live 0 -", "C 1h0m0s 2h0m0s behind 0 -"]
  expect scene.check(within: 1h) == ["ok"] and scene.check(["C"], 2h) == ["ok"]
  scene.arrive(:late, "A", span(-71h, -70h))
  expect scene.check(["C", "A", "C"], 2h + 1s) == ["A 1s 2h0m0s live 0 -", "C 1s 2h0m0s behind 0 -"]
}

fn after_one_failure() -> Scene {
  var scene = Scene.new(jobs: 1, now: -11s)
  scene.add("A", [span(-10h, -9h)])
  scene.add("B", [span(-5h, -4h)])
  expect scene.start() == ("A", span(-10h, -9h))
  scene.now = -10.5s
  scene.finish("A", :exit(protocol.Exit { code: 7 }))
  expect scene.start() == ("B", span(-5h, -4h))
  scene.now = 0s
  scene
}

test "a promotion splits a hole that's waiting" {
  var scene = after_one_failure()
  expect scene.holes(["A"]) == ["A -10h0m0s -9h0m0s 1h0m0s 62h0m0s waiting until 50s"]
  scene.promote("A", span(-9h - 32m, -9h - 20m))
  expect scene.holes(["A"]) == [
    "A -10h0m0s -9h32m0s 28m0s 62h0m0s waiting until 50s",
    "A -9h32m0s -9h20m0s 12m0s 62h28m0s queued (promoted)",
    "A -9h20m0s -9h0m0s 20m0s 62h40m0s waiting until 50s",
  ]
}

test "a failure is still counted after a promotion or an add, but not after a restart" {
  var scene = after_one_failure()
  expect scene.check(["A"], 72h) == ["A 1h0m0s 62h0m0s live 1 exit 7"]
  scene.promote("A", span(-9h - 32m, -9h - 20m))
  expect scene.check(["A"], 72h) == ["A 1h0m0s 62h0m0s live 1 exit 7"]
  scene.send(:add(protocol.Add { station: "A", keeps_seconds: 24h }))
  expect scene.check(["A"], 72h) == ["A 1h0m0s 14h0m0s live 1 exit 7"]

  Disk.restart(0)
  scene = Scene.new()
  expect scene.check(["A"], 72h) == ["A 1h0m11s 14h0m0s unheard 0 -"]  // It last reported at -11s.
}

test "waits that touch are one row if they end in the same second" {
  var scene = Scene.new(now: -2s)
  scene.add("A", [span(-10h, -7h)])
  for failed_at in [-1.9s, -1s, -0.9s] {
    expect scene.start() is not none
    scene.now = failed_at
    scene.finish("A")
  }

  scene.now = 0s
  expect scene.holes() == [
    "A -10h0m0s -8h0m0s 2h0m0s 62h0m0s waiting until 59s",
    "A -8h0m0s -7h0m0s 1h0m0s 64h0m0s waiting until 1m0s",
  ]
}

test "within a second, the reason changes just when the scheduler's answer does" {
  var scene = Scene.new(now: 0.3s)
  scene.add("A", [span(-10h, -9h)], lag: 4m - 0.2s)
  expect scene.start() is not none
  scene.finish("A")
  expect scene.holes() == ["A -10h0m0s -9h0m0s 1h0m0s 62h0m0s waiting until 1m1s"]
  scene.now = each(60.2s, 60.3s, 60.6s)
  why = if scene.now < 60.3s { "1m1s" } else if scene.now <= 60.5s { "queued" } else { "behind" }
  expect scene.holes()[0].ends_with(why)
  expect (scene.start() is not none) == (why == "queued")
}

test "a running retrieval's holes go as they're filled, and outrank a feed that's behind" {
  var scene = Scene.new()
  scene.add("A", [span(-60m, -50m), span(-49m, -40m)])
  expect scene.start() == ("A", span(-60m, -40m))
  second = "A -49m0s -40m0s 9m0s 71h11m0s retrieving"
  expect scene.holes() == ["A -1h0m0s -50m0s 10m0s 71h0m0s retrieving", second]
  expect scene.tracker.record_retrieved("A", [span(-60m, -50m)], at(0s)).is_empty()
  expect scene.holes() == [second]

  scene.now = 6m
  expect scene.holes()
    == ["A -49m0s -40m0s 9m0s 71h5m0s retrieving", "A 0s 6m0s 6m0s 71h54m0s behind"]

  Disk.restart(0)
  scene = Scene.new(now: 6m)
  expect scene.holes()
    == ["A -49m0s -40m0s 9m0s 71h5m0s unheard", "A 0s 6m0s 6m0s 71h54m0s unheard"]
}

test "what's lost isn't a hole" {
  var scene = Scene.new()
  scene.add("A", [span(-70m, -50m)], keeps: 1h, lag: 10m)
  expect scene.holes() == ["A -1h0m0s -50m0s 10m0s 0s behind", "A -10m0s 0s 10m0s 50m0s behind"]
  expect scene.check(within: 30m) == ["A 10m0s 0s behind 0 -"]
  scene.arrive(:late, "A", span(-60m, -50m))
  expect scene.check(within: 30m) == ["ok"]
}

test "what a live feed has yet to report isn't a hole" {
  var scene = Scene.new()
  scene.add("A", [], keeps: 1h, lag: 2m)
  reply = scene.tracker.answer(:show(protocol.Show { station: "A" }), at(0s))
  expect reply is :timeline(shown) and report.timeline(shown).ends_with(" 2m0s  pending\n")
  expect scene.holes() == [] and scene.check() == ["ok"]
}

test "none for a request that began at the oldest moment kept leaves no sliver of a hole" {
  (asked_at, shown_at) = each((0s, 0s), (300ms, 300ms), (300ms, 900ms))
  hole = span(-70m, each(-50m, -1h + 500ms))
  var scene = Scene.new(now: asked_at)
  scene.add("A", [hole], keeps: 1h)
  asked = Span { from: at(asked_at - 1h), to: hole.to }
  expect scene.start() == ("A", asked)
  expect scene.tracker.record_absent("A", [asked], at(asked_at)).is_empty()
  scene.now = shown_at
  expect scene.show("A")[1..] == [
    Segment { span: hole, state: :lost },
    Segment { span: Span { from: hole.to, to: at(0s) }, state: :present },
  ]
  expect scene.holes() == [] and scene.check() == ["ok"]
}

test "a sliver that the station still has is a hole, even beside an absent span" {
  var scene = Scene.new(now: 300ms)
  scene.add("A", [span(-70m, -50m)], keeps: 1h)
  expect scene.tracker.record_absent("A", [span(-1h + 301ms, -50m)], at(300ms)).is_empty()
  expect scene.show("A")[2] == Segment { span: span(-1h, -1h + 301ms), state: :pending }
  expect scene.holes().size == 1 and scene.check() != ["ok"]
}
