// Tests that stations which keep failing leave turns for the others.
import system { FakeDisk, FakeLog }
import ./offsets { span }
import ./scenes { Scene }
import ./station { Name }

with Fs, Disk, FileInfo, FileControl = FakeDisk.new(), Log = FakeLog.new()

// Keeps every feed live, and fails each of these stations' retrievals after the time that's given
// for it. Returns how many start before station B is asked, or none if it isn't by `end`.
fn tries_before_b(edit scene: Scene, failing: Map<Name, Duration>, end: Duration) -> Int? {
  var tries = 0, ends = Map<Name, Duration>()
  while scene.now < end {
    while scene.start() is some((name, _)) {
      if name == "B" { return tries }
      tries += 1
      ends[name] = scene.now + failing[name]
    }

    scene.now += 5m
    scene.arrive(:live, "B", span(0s, scene.now))
    for name, _ in failing {
      scene.arrive(:live, name, span(0s, scene.now))
      if ends.get(name) is some(due) and due <= scene.now {
        ends.swap_remove(name)
        scene.finish(name)
      }
    }
  }

  none
}

test "two dozen stations that hang don't shut out a healthy one" {
  is_promoted = each(true, false)
  var scene = Scene.new(), failing = Map<Name, Duration>()
  for n in 0..24 {
    name: Name = "A{n}"
    failing[name] = 15m
    scene.add(name, [if is_promoted { span(-120m, -110m) } else { span(-73h, -60h) }])
    if is_promoted { scene.promote(name, span(-122m, -110m)) }
  }

  scene.add("B", [span(-60h, -59h)])
  expect tries_before_b(edit scene, failing, 4h) is not none
  expect scene.holes(["B"]) is [row] and row.ends_with("retrieving")
}

type Slowness = Int where 0 <= it <= 16
type Crowd = Int where 1 <= it <= 30
type FewJobs = Int where 1 <= it <= 4

// How a station fails. Each try takes five minutes for each step of its slowness.
data Trouble { slowness: Slowness, is_promoted: Bool, has_many_holes: Bool }

type Troubles = List<Trouble> where 1 <= it.size <= 3

test "however many stations keep failing, and however they do, a healthy one gets its turn" (
  troubles: Troubles,
  crowd: Crowd,
  jobs: FewJobs,
) {
  var scene = Scene.new(jobs), failing = Map<Name, Duration>()
  for n in 0..crowd {
    name: Name = "A{n}"
    trouble = troubles[n % troubles.size]
    hole = span(-90h, if trouble.has_many_holes { -10h } else { -89h })
    failing[name] = 5m * trouble.slowness
    scene.add(name, [hole], keeps: 1000h)
    if trouble.is_promoted { scene.promote(name, hole) }
  }

  // Each gets two tries for free. Any more cost a turn, which goes to B or to one that's untried.
  scene.add("B", [span(-2h, -1h)], keeps: 1000h)
  expect tries_before_b(edit scene, failing, 5h * crowd) is some(tries) and tries <= 3 * crowd
}

test "a turn that's given up goes to the fewest failures, and then by the usual order" {
  var scene = Scene.new(jobs: 1), turns = List<Text>()
  scene.add("B", [span(-60h, -10h)])
  expect scene.start() is some(("B", _))
  scene.finish("B")
  scene.add("A", [span(-20h, -10h)])
  scene.promote("A", span(-20h, -10h))
  scene.add("C", [span(-30h, -10h)])
  scene.add("D", [span(-40h, -10h)])
  for _ in 0..8 {
    (name, _) = scene.start() else panic("every station has a hole that isn't waiting")
    scene.finish(name)
    turns.push(name)
  }

  expect turns.join(" ") == "A A D A C A B A"
}
