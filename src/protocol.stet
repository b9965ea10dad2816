// What's said over the socket. A client connects, sends one line of JSON, and gets one line back.
import json { Json }
import time
import ./spans { Span }
import ./station { Name, Segment }

pub type Request =
  | add(Add)
  | arrived(Arrived)
  | show(Show)
  | status(Status)
  | holes(Holes)
  | check(Check)
  | promote(Promotion)
  | demote(Promotion)

pub Request is Json { tag = :member("request") }

// Without `since`, a new station's timeline begins now, and a known one's stays where it was.
pub data Add { station: Name, keeps_seconds: time.Seconds, since: Moment? = none }
  where keeps_seconds > 0s, "a station has to keep its data for longer than 0s"

pub data Arrived { arrivals: List<Arrival> }
pub data Arrival { via: Via, station: Name, span: Span }

// Only data that came by the live feed shows that the feed is keeping up.
pub type Via = live | late

pub data Show { station: Name, from: Moment? = none, to: Moment? = none }

// An empty list of stations means all of them.
pub data Status { stations: List<Name> = [], from: Moment? = none, to: Moment? = none }
pub data Promotion { stations: List<Name> = [], span: Span }

pub data Holes { stations: List<Name> = [], within_seconds: time.Seconds? = none }
  where not (within_seconds is some(limit) and limit <= 0s), "within_seconds has to be over zero"

pub const default_notice = 6h

pub data Check { stations: List<Name> = [], within_seconds: time.Seconds = default_notice }
  where within_seconds > 0s, "within_seconds has to be over zero"

pub type Reply =
  | done
  | failed(Failed)
  | recorded(Recorded)
  | timeline(Timeline)
  | summaries(Summaries)
  | holes(HoleList)
  | risks(Risks)

pub Reply is Json { tag = :member("reply") }

pub data Failed { reason: Text }

// Every arrival was saved, apart from these.
pub data Recorded { refused: List<Refused> }
pub data Refused { index: Size, reason: Text }

pub data Timeline { segments: List<Segment> }

pub data Summaries { stations: List<Summary> }

pub data Summary {
  station: Name,
  is_behind: Bool,
  live_until: Moment?,  // none if the feed hasn't reported since the daemon started
  retrieving: Span?,
  present_seconds: time.Seconds,
  pending_seconds: time.Seconds,
  lost_seconds: time.Seconds,
}

pub data HoleList { holes: List<Hole> }

pub data Hole {
  station: Name,
  span: Span,
  length_seconds: time.Seconds,
  left_seconds: time.Seconds,  // until its first moment is overwritten
  why: Why,
  is_promoted: Bool,
}

// Why a hole isn't in yet, which is the first of these that fits.
pub type Why = retrieving | unheard | behind | waiting(Waiting) | resting | queued

pub Why is Json { tag = :member("reason") }

pub data Waiting { until: Moment }

// The stations that are at risk, so none if all is well.
pub data Risks { stations: List<Risk> }

pub data Risk {
  station: Name,
  at_risk_seconds: time.Seconds,
  left_seconds: time.Seconds,
  feed: Feed,
  failures: Int,  // how many retrievals in a row have failed
  last: Ending?,  // how the latest of those ended
}

pub type Feed = unheard | behind | live

pub fn Feed.new(live_until: Moment?, is_behind: Bool) -> Feed {
  if live_until is none { :unheard } else if is_behind { :behind } else { :live }
}

// How a retrieval's command ended.
pub type Ending = exit(Exit) | signal(Signal) | timeout | unstarted | stopped

pub Ending is Json { tag = :member("ending") }

pub data Exit { code: Int }
pub data Signal { number: Int }
