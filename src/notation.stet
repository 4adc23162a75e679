// How a log writes its cells, its numbers and its times.
import csv
import time

// Loggers write positions such as 41°22'15"N without quoting them.
const loose_quotes = csv.Leniency { quotes: :allow_stray, trim_around_quotes: true }

// Each line is parsed alone, so that a quote that's never closed can't swallow the rows after it.
pub fn cells_of(line: Str, separator: csv.Separator) -> List<Text>? {
  var rows = csv.rows(line, separator) catch _ {
    csv.rows(csv.repair(line, separator, loose_quotes), separator) catch _ { return none }
  }

  rows.pop()
}

pub type DecimalMark = point | point_or_comma

pub fn number_of(cell: Str, mark: DecimalMark) -> F64? {
  match mark {
    :point => cell.trim().to_float()
    :point_or_comma => cell.trim().replace(",", ".").to_float()
  }
}

// A smaller number of seconds is taken to count from some start of the logger's own.
const least_unix_seconds = 1_000_000_000.0

// A time as a log or `--skip` gives it. One with a date is an instant, and is in UTC unless it
// names a zone. One without may be from any day, so it's counted from the start of 1970.
pub data LoggedTime {
  moment: Moment,
  has_date: Bool,
  reading_time: Moment,  // the same, except that Unix seconds are rounded to the millisecond
}

fn LoggedTime.at(moment: Moment, has_date: Bool) -> LoggedTime {
  LoggedTime { moment, has_date, reading_time: moment }
}

pub fn time_of(cell: Str, mark: DecimalMark) -> LoggedTime? {
  if number_of(cell, mark) is some(seconds) {
    rounded = try Moment.checked_from_ms(try (seconds * 1000.0).round().to_int())
    if seconds < least_unix_seconds { return LoggedTime.at(rounded, has_date: false) }

    // A timestamp is read to the microsecond, so this has to be too, for the two to match.
    moment = try Moment.checked_from_micros(try (seconds * 1_000_000.0).round().to_int())
    return LoggedTime { moment, has_date: true, reading_time: rounded }
  }

  var text = with_padded_hour(cell.trim())
  if mark is :point_or_comma { text = text.replace(",", ".") }
  if (time.parse(text) else time.parse("{text}Z")) is some(moment) {
    return LoggedTime.at(moment, has_date: true)
  }

  LoggedTime.at(try time.parse("1970-01-01T{text}Z"), has_date: false)
}

// Spreadsheets write 9:13:20. The hour comes first, or else after a date and one more character.
fn with_padded_hour(text: Str) -> Text {
  for at in [0, "2026-09-21T".size] {
    if text.find(':') == at + 1 and text[at].is_digit() { return "{text[..at]}0{text[at..]}" }
  }

  text
}
