// How a log writes its numbers and its times.
import time

pub type DecimalMark = point | point_or_comma

pub fn number_of(cell: Str, mark: DecimalMark) -> F64? {
  match mark {
    :point => cell.trim().to_float()
    :point_or_comma => cell.trim().replace(",", ".").to_float()
  }
}

// A smaller number of seconds is taken to count from some start of the logger's own.
const least_unix_seconds = 1_000_000_000.0

// The reading's time, and the row's instant. Only the time between readings matters, so one without
// a date can be given any. A date without a zone is in UTC.
pub fn time_of(cell: Str, mark: DecimalMark) -> (Moment, Moment?)? {
  if number_of(cell, mark) is some(seconds) {
    moment = try Moment.checked_from_ms(try (seconds * 1000.0).round().to_int())
    if seconds < least_unix_seconds { return (moment, none) }

    // A timestamp is read to the microsecond, so this has to be too, for the two to match.
    instant = try Moment.checked_from_micros(try (seconds * 1_000_000.0).round().to_int())
    return (moment, instant)
  }

  var text = with_padded_hour(cell.trim())
  if mark is :point_or_comma { text = text.replace(",", ".") }
  if (time.parse(text) else time.parse("{text}Z")) is some(instant) { return (instant, instant) }
  (try time.parse("1970-01-01T{text}Z"), none)
}

// Spreadsheets write 9:13:20. The hour comes first, or else after a date and one more character.
fn with_padded_hour(text: Str) -> Text {
  for at in [0, "2026-09-21T".size] {
    if text.find(':') == at + 1 and text[at].is_digit() { return "{text[..at]}0{text[at..]}" }
  }

  text
}
