// How replies are shown to people.
import time
import unicode
import ./protocol { Timeline }

// RFC 3339 in UTC, with a fraction of a second only where there is one.
pub fn timestamp(moment: Moment) -> Text { "{time.Timestamp.of(moment)}" }

pub fn timeline(shown: Timeline) -> Text {
  rows: List<List<Text>> = shown.segments.map(segment => [
    timestamp(segment.span.from),
    timestamp(segment.span.to),
    time.format_duration(segment.span.length()),
    if segment.is_promoted { "{segment.state.name} (promoted)" } else { segment.state.name },
  ])
  unicode.format_table(rows, [:left, :left, :right])
}
