// What's said over the socket. A client connects, sends one line of JSON, and gets one line back.
import json { Json }
import time
import ./spans { Span }
import ./station { Name, Segment }

pub type Request =
  | add(Add)
  | arrived(Arrived)
  | show(Show)
  | status(Status)
  | promote(Promotion)
  | demote(Promotion)

pub Request is Json { tag = :member("request") }

// Without `since`, a new station's timeline begins now, and a known one's stays where it was.
pub data Add { station: Name, keeps_seconds: time.Seconds, since: Moment? = none }
  where keeps_seconds > 0s, "a station has to keep its data for longer than 0s"

pub data Arrived { arrivals: List<Arrival> }
pub data Arrival { via: Via, station: Name, span: Span }

// Only data that came by the live feed shows that the feed is keeping up.
pub type Via = live | late

pub data Show { station: Name, from: Moment? = none, to: Moment? = none }

// An empty list of stations means all of them.
pub data Status { stations: List<Name> = [], from: Moment? = none, to: Moment? = none }
pub data Promotion { stations: List<Name> = [], span: Span }

pub type Reply =
  | done
  | failed(Failed)
  | recorded(Recorded)
  | timeline(Timeline)
  | summaries(Summaries)

pub Reply is Json { tag = :member("reply") }

pub data Failed { reason: Text }

// Every arrival was saved, apart from these.
pub data Recorded { refused: List<Refused> }
pub data Refused { index: Size, reason: Text }

pub data Timeline { segments: List<Segment> }

pub data Summaries { stations: List<Summary> }

pub data Summary {
  station: Name,
  is_behind: Bool,
  live_until: Moment?,  // none if the feed hasn't reported since the daemon started
  retrieving: Span?,
  present_seconds: time.Seconds,
  pending_seconds: time.Seconds,
  lost_seconds: time.Seconds,
}
