// How replies are shown to people.
import time
import unicode
import ./protocol { Ending, Feed, HoleList, Risks, Summaries, Timeline, Why }

// RFC 3339 in UTC, with a fraction of a second only where there is one.
pub fn timestamp(moment: Moment) -> Text { "{time.Timestamp.of(moment)}" }

pub fn timeline(shown: Timeline) -> Text {
  rows: List<List<Text>> = shown.segments.map(segment => [
    timestamp(segment.span.from),
    timestamp(segment.span.to),
    time.format_duration(segment.span.length()),
    if segment.is_promoted { "{segment.state.name} (promoted)" } else { segment.state.name },
  ])
  unicode.format_table(rows, [:left, :left, :right])
}

pub fn summaries(shown: Summaries) -> Text {
  var rows: List<List<Text>> = [["STATION", "FEED", "PRESENT", "PENDING", "LOST", "RETRIEVING"]]
  for summary in shown.stations {
    rows.push([
      summary.station,
      Feed.new(summary.live_until, summary.is_behind).name,
      time.format_duration(summary.present_seconds),
      time.format_duration(summary.pending_seconds),
      time.format_duration(summary.lost_seconds),
      if summary.retrieving is some(span) {
        "{timestamp(span.from)} {timestamp(span.to)}"
      } else {
        "-"
      },
    ])
  }

  unicode.format_table(rows, [:left, :left, :right, :right, :right])
}

pub fn holes(shown: HoleList) -> Text {
  var rows: List<List<Text>> = [["STATION", "FROM", "TO", "LENGTH", "LEFT", "WHY"]]
  for hole in shown.holes {
    rows.push([
      hole.station,
      timestamp(hole.span.from),
      timestamp(hole.span.to),
      time.format_duration(hole.length_seconds),
      time.format_duration(hole.left_seconds),
      if hole.is_promoted { "{reason(hole.why)} (promoted)" } else { reason(hole.why) },
    ])
  }

  unicode.format_table(rows, [:left, :left, :left, :right, :right])
}

fn reason(why: Why) -> Text {
  match why {
    :retrieving => "retrieving"
    :unheard => "unheard"
    :behind => "behind"
    :waiting(waiting) => "waiting until {timestamp(waiting.until)}"
    :resting => "resting"
    :queued => "queued"
  }
}

pub fn risks(shown: Risks) -> Text {
  if shown.stations.is_empty() { return "ok\n" }
  var rows: List<List<Text>> = [["STATION", "AT-RISK", "LEFT", "FEED", "FAILURES", "LAST"]]
  for risk in shown.stations {
    rows.push([
      risk.station,
      time.format_duration(risk.at_risk_seconds),
      time.format_duration(risk.left_seconds),
      risk.feed.name,
      "{risk.failures}",
      if risk.last is some(last) { ending(last) } else { "-" },
    ])
  }

  unicode.format_table(rows, [:left, :right, :right, :left, :right])
}

fn ending(last: Ending) -> Text {
  match last {
    :exit(exit) => "exit {exit.code}"
    :signal(signal) => "signal {signal.number}"
    :timeout => "timeout"
    :unstarted => "unstarted"
    :stopped => "stopped"
  }
}
