import ./log_text { reading_at, usual_header }
import ./sailing { logbook_of }

test "a quote in another column doesn't spoil a row" {
  cell = each("41°22'15\"N", " \"Ann, Bo\"")
  expect logbook_of("time,bsp,aws,awa,note\n7,5.5,12,-30,{cell}").readings == [reading_at(7000)]
}

table Piece | text: Str {
  word      | "jib"
  digit     | "4"
  space     | " "
  quote     | "\""
  comma     | ","
  semicolon | ";"
  tab       | "\t"
  bar       | "|"
}

type Position = Int where 0 <= it <= 4

// A spreadsheet quotes a cell, and a simple logger only keeps the separator out of it.
test "another column changes nothing, whatever is in it" (
  pieces: List<Piece>,
  position: Position,
  is_quoted: Bool,
) {
  separator = each(",", ";", "\t")
  words = "x" + pieces.map(piece => piece.text).join("")
  cell = if is_quoted {
    "\"" + words.replace("\"", "\"\"") + "\""
  } else {
    words.replace(separator, "")
  }

  var names: List<Text> = ["time", "bsp", "aws", "awa"], row: List<Text> = ["7", "5.5", "12", "-30"]
  names.insert(position, cell)
  row.insert(position, cell)
  expect logbook_of("{names.join(separator)}\n{row.join(separator)}").readings == [reading_at(7000)]
}

test "a time is a timestamp, a time of day or a number of seconds" {
  cell = each("1970-01-01T02:01:01.5+01:00", "1970-01-01 01:01:01.5", "01:01:01.500", "3661.5")
  expect logbook_of("{usual_header}{cell},5.5,12,-30").readings == [reading_at(3_661_500)]
}

type Digit = Int where 0 <= it <= 9
type Sixtieths = Int where 0 <= it <= 59

test "an hour of one digit means what it does with a leading zero" (
  hour: Digit,
  minute: Sixtieths,
  second: Sixtieths,
) {
  (date, zone) =
    each(("", ""), (" ", " "), ("2026-09-21 ", ""), ("2026-09-21T", "Z"), ("2026-09-21t", "-05:00"))
  rest = ":{minute.zero_pad(2)}:{second.zero_pad(2)}{each("", ".25")}{zone},5.5,12,-30\n"
  (short, padded) = ("{date}{hour}{rest}", "{date}0{hour}{rest}")
  expect logbook_of(usual_header + short).readings.size == 1
  expect logbook_of(usual_header + short).readings == logbook_of(usual_header + padded).readings

  // It has a date, or none, just as the padded one does. A row between them hides the other rules.
  later = "7,1,1,1\n" + padded.replace("5.5", "6")
  expect logbook_of(usual_header + short + later).readings
    == logbook_of(usual_header + padded + later).readings
}

test "a bad row is rejected for its reason, and the next row is still read" {
  (row, reason) = each(
    ("1,5.5,12", Reason.malformed),
    ("\u{200d}", Reason.malformed),
    ("\u{feff}", Reason.malformed),
    ("\u{0}\u{0}", Reason.malformed),
    ("\u{c}", Reason.malformed),
    ("1,5.5,12,30\r2,5.5,12,30", Reason.malformed),
    ("1,5,5,12,30", Reason.malformed),
    ("1,\"5.5,12,30", Reason.malformed),
    ("noon,5.5,12,30", Reason.bad_time),
    (":13:20,5.5,12,30", Reason.bad_time),
    ("9:3:20,5.5,12,30", Reason.bad_time),
    ("009:13:20,5.5,12,30", Reason.bad_time),
    ("9:13:20 PM,5.5,12,30", Reason.bad_time),
    ("2026-09-21é:13:20,5.5,12,30", Reason.bad_time),
    ("1e30,5.5,12,30", Reason.bad_time),
    ("time,bsp,aws,awa", Reason.later_header),
    ("time,sog,wind,angle", Reason.bad_time),
    ("time,utc,bsp x,was awash", Reason.bad_time),
    ("1,5.5,12,30,\"check time, bsp, aws", Reason.malformed),
    ("1,,12,30", Reason.missing_value),
    ("1,5.5,NaN,30", Reason.missing_value),
    ("1,5.5,12,inf", Reason.missing_value),
    ("1,-0.1,12,30", Reason.out_of_range),
    ("1,5.5,99.9,30", Reason.out_of_range),
    ("1,1e300,12,30", Reason.out_of_range),
    ("1,5.5,12,360.1", Reason.out_of_range),
    ("1,5.5,12,-180.1", Reason.out_of_range),
    ("1,5.5,0,", Reason.missing_value),
    ("1,99,0,30", Reason.out_of_range),
    ("1,5.5,0,999", Reason.out_of_range),
    ("1,5.5,0,0", Reason.no_wind),
    ("1,0,-0.0,180", Reason.no_wind),
    ("7,5.5,0.0004,-30", Reason.no_wind),
  )
  logbook = logbook_of("{usual_header}{row}\n7,5.5,12,-30\n")
  expect logbook.rejected.by_reason() == [(reason, 1)]
  expect logbook.readings == [reading_at(7000)]
}

test "the faintest wind is still a reading" {
  expect logbook_of("{usual_header}1,5.5,0.001,180").readings[0].apparent_speed == 1
}
