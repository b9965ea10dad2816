// Helpers that let tests drive a Tracker, with no daemon around it.
import ./offsets { at, plain_lines }
import ./protocol { Arrival, Ending, Request, Via }
import ./report
import ./schedule { Jobs, Policy }
import ./spans { Span }
import ./station { Name, Segment }
import ./tracker { Tracker }

// A tracker with the default settings, and its clock.
pub data Scene { tracker: Tracker, now: Duration = 0s }

pub fn Scene.new(jobs: Jobs = 4, now: Duration = 0s) -> Scene {
  policy = Policy { max_running: jobs, max_lag: 5m, join: 2m, max_request: 1h, retry: 1m }
  Scene { tracker: Tracker.open("state", policy), now }
}

pub fn Scene.send(edit self, request: Request) {
  expect @tracker.answer(request, at(@now)) is not :failed(_)
}

pub fn Scene.arrive(edit self, via: Via, name: Name, arrived: Span) {
  arrival = Arrival { via, station: name, span: arrived }
  expect @tracker.record([arrival], at(@now)).refused.is_empty()
}

// Adds a station whose feed has delivered all but `missing`, up to `lag` ago.
pub fn Scene.add(
  edit self,
  name: Name,
  missing: [Span],
  keeps: Duration = 72h,
  lag: Duration = 0s,
) {
  var from = at(-100h)
  @send(:add(protocol.Add { station: name, keeps_seconds: keeps, since: from }))
  for hole in missing {
    @arrive(:live, name, Span { from, to: hole.from })
    from = hole.to
  }

  @arrive(:live, name, Span { from, to: at(@now - lag) })
}

pub fn Scene.promote(edit self, name: Name, promoted: Span) {
  @send(:promote(protocol.Promotion { stations: [name], span: promoted }))
}

pub fn Scene.start(edit self) -> (Name, Span)? {
  @tracker.start_retrieval(at(@now)).map(next => (next.station, next.span))
}

pub fn Scene.finish(edit self, name: Name, ending: Ending = :timeout) {
  _ = @tracker.finish_retrieval(name, ending, at(@now))
}

pub fn Scene.holes(edit self, stations: [Name] = [], within: Duration? = none) -> List<Text> {
  reply = @tracker.answer(:holes(protocol.Holes { stations, within_seconds: within }), at(@now))
  :holes(listed) = reply else panic("expected holes")
  plain_lines(report.holes(listed))[1..]
}

pub fn Scene.check(edit self, stations: [Name] = [], within: Duration = 6h) -> List<Text> {
  reply = @tracker.answer(:check(protocol.Check { stations, within_seconds: within }), at(@now))
  :risks(risks) = reply else panic("expected risks")
  printed = report.risks(risks)
  if printed == "ok\n" { ["ok"] } else { plain_lines(printed)[1..] }
}

pub fn Scene.show(edit self, name: Name) -> List<Segment> {
  reply = @tracker.answer(:show(protocol.Show { station: name }), at(@now))
  :timeline(shown) = reply else panic("expected a timeline")
  shown.segments
}
