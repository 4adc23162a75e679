import ./header { is_other_unit }
import ./log_text { reading_at, refusal, usual_header }
import ./notation { cells_of }
import ./sailing { logbook_of }
import ./tally { Reason }

test "a log that's given twice adds nothing, and nor does a second row at the same time" {
  text = "{usual_header}1,5.5,12,-30\n1,5.6,12,-30\n2,5.5,12,-30\n"
  var logbook = logbook_of(text)
  logbook.add_log(text)
  expect logbook.readings == [reading_at(1000), reading_at(2000)]
  expect logbook.rejected.by_reason() == [(:repeated, 4)]
}

test "another day's log may use the same times" {
  var logbook = logbook_of("{usual_header}1,5.5,12,-30\n2,5.5,12,-30\n")
  logbook.add_log("{usual_header}1,4,9,50\n2,4,9,50\n")
  expect logbook.readings.size == 4
}

// So few that rows often meet. Numbers begin to have a date between the second and the third.
table Instant | micros: Int           | date: Str    | hour: Int | rest: Str {
  early       | 1_000_000             | "1970-01-01" | 0         | "00:01"
  last_plain  | 999_999_999_000_000   | "2001-09-09" | 1         | "46:39"
  first_unix  | 1_000_000_000_000_000 | "2001-09-09" | 1         | "46:40"
  recent      | 1_790_000_000_123_000 | "2026-09-21" | 14        | "13:20.123"
  just_after  | 1_790_000_000_123_456 | "2026-09-21" | 14        | "13:20.123456"
  next_day    | 1_790_086_400_123_000 | "2026-09-22" | 14        | "13:20.123"
}

type Spelling = number | utc | no_zone | other_zone | time_of_day

table Logged | speeds: Str {
  precise    | "5.52,12"
  rounded    | "5.5,12"
  impossible | "99,12"
  missing    | ",12"
  no_wind    | "5.5,0"
}

data WrittenRow { instant: Instant, spelling: Spelling, logged: Logged }

fn WrittenRow.line(self) -> Text {
  (micros, date, hour, rest) = (@instant.micros, @instant.date, @instant.hour, @instant.rest)
  cell = match @spelling {
    :number => "{micros / 1_000_000}.{(micros % 1_000_000).zero_pad(6)}"
    :utc => "{date}T{hour.zero_pad(2)}:{rest}Z"
    :no_zone => "{date} {hour.zero_pad(2)}:{rest}"
    :other_zone => "{date}T{(hour + 2).zero_pad(2)}:{rest}+02:00"
    :time_of_day => "{hour.zero_pad(2)}:{rest}"
  }

  "{cell},{@logged.speeds},-30\n"
}

fn WrittenRow.has_date(self) -> Bool {
  @spelling != :time_of_day and (@spelling != :number or @instant is not (:early | :last_plain))
}

// The reading's time in microseconds, and its boat speed.
fn WrittenRow.as_read(self) -> (Int, Int) {
  micros = match @spelling {
    :number => (@instant.micros + 500) / 1000 * 1000
    :time_of_day => @instant.micros % 86_400_000_000
    else => @instant.micros
  }

  (micros, if @logged == :precise { 5520 } else { 5500 })
}

test "a dated instant counts once, however it's written and the logs overlap" (
  logs: List<List<WrittenRow>>,
) {
  var logbook = Logbook.new()
  for log in logs {
    logbook.add_log(usual_header + log.map(row => row.line()).join(""))
  }

  given = logs.flat_map(log => copy log)
  possible = given.filter(row => row.logged is :precise | :rounded)
  var kept = List<(Int, Int)>()
  for at, row in possible {
    is_repeat = kept.last()?.0 == row.as_read().0 or possible[..at].any(earlier => {
      earlier.as_read() == row.as_read()
        or (earlier.has_date() and row.has_date() and earlier.instant == row.instant)
    })

    if not is_repeat { kept.push(row.as_read()) }
  }

  expect logbook.readings.map(reading => (reading.time.micros(), Int(reading.boat_speed))) == kept
  expect logbook.rejected.count(:repeated) == possible.size - kept.size
  expect logbook.rows == given.size
}

fn skip_of(text: Str) -> Skip { Skip.read(text) else panic("the stretch is valid") }

test "a stretch marks its rows in every log, and counts though another has them too" {
  var logbook = Logbook.new(["2/3", "3/3", "4/6", "2/3"].map(text => skip_of(text)))
  logbook.add_log("{usual_header}1,5.5,12,-30\n2,5.5,12,-30\n3,5.5,12,-30\n7,5.5,12,-30\n")
  logbook.add_log("{usual_header}0:00:02,4,9,50\n")
  expect logbook.readings.map(reading => logbook.skipped.has(reading))
    == [false, true, true, false, true]
  expect logbook.idle_skips == [skip_of("4/6")]
}

test "a row that's rejected for an earlier reason isn't skipped" {
  (row, reason) = each(
    ("5,5.5,12", Reason.malformed),
    ("5,,12,-30", Reason.missing_value),
    ("5,99,12,-30", Reason.out_of_range),
    ("5,5.5,0,-30", Reason.no_wind),
    ("1970-01-01T00:00:05Z,5.5,12,-30\n5,6,12,-30", Reason.repeated),
  )
  var logbook = Logbook.new([skip_of("5/5")])
  logbook.add_log(usual_header + row)
  expect logbook.rejected.by_reason() == [(reason, 1)]
  expect logbook.skipped.is_empty() and logbook.idle_skips == logbook.skips
}

table Dialect  | headings: Str                                     | under: Str {
  short        | "time,bsp,aws,awa"                                | ""
  long         | "Time Stamp,boat_speed,Apparent-Wind-Speed,A W A" | ""
  quoted       | `"UTC", "STW" ,"AWS","AWA"`                       | ""
  with_units   | "datetime (s),bsp [kn],aws (Kts),awa (°)"         | ""
  two_speeds   | "time,bsp (m/s),stw,aws,awa"                      | ""
  knots_under  | "time,bsp,aws,awa"                                | "utc,kn,kn,deg"
  metric       | "time (ms),bsp (km/h),aws (km/h),awa (rad)"       | ""
  metric_under | "time,bsp,aws,awa"                                | "s,kn,m/s,deg"
  two_names    | "time,sog,wind,apparent wind angle"               | ""
  unclosed     | `time,bsp,aws,awa,"note`                          | ""
}

type Few = Int where 0 <= it <= 3

data Export {
  dialect: Dialect,
  swapped: (Few, Few),
  separator: Few,
  has_byte_order_mark: Bool,
  has_cr_lf: Bool,
  seconds: List<Few>,
}

fn Export.text(self) -> Text {
  width = @dialect.headings.split(',').count()
  rows = @seconds.map(second => List.filled_by(width, at => "{second + at}").join(","))
  top: List<Text> = [@dialect.headings, @dialect.under]
  var text: Text = if @has_byte_order_mark { "\u{feff}" } else { "" }
  for line in top + rows {
    var cells = line.split(',').list()
    if cells.size == width { cells.swap(@swapped.0, @swapped.1) }
    text.add(cells.join([",", ";", "\t", "|"][@separator]))
    text.add(if @has_cr_lf { "\r\n" } else { "\n" })
  }

  text
}

fn logbook_of_all(files: [Text]) -> Logbook {
  var logbook = Logbook.new()
  for file in files { logbook.add_log(file) }
  logbook
}

fn Logbook.account(self) -> List<Text> {
  @rejected.by_reason().map(((reason, rows)) => "{reason.label}: {rows}")
}

test "joined logs are read, or refused, just as they are in separate files" (
  first: Export,
  second: Export,
  third: Export?,
) {
  var files: List<Text> = [first.text(), second.text()]
  if third is some(export) { files.push(export.text()) }
  separate = logbook_of_all(files) catch e {
    expect refusal(files.join("")) == e.message()
    return
  }

  joined = logbook_of(files.join(""))
  expect joined.readings == separate.readings
  expect joined.rows == separate.rows + files.size - 1
  expect joined.account() == ["header of another log: {files.size - 1}"] + separate.account()
}

test "a readable row isn't a header, whatever its notes say" {
  (cells, is_kept) = each(("7,5.5,12,-30", true), ("7,99,12,-30", false), ("7,5.5,0,-30", false))
  logbook = logbook_of("time,bsp,aws,awa,page,alarm\n{cells},bsp,aws")
  expect logbook.rejected.count(:later_header) == 0 and logbook.readings.is_empty() != is_kept
}

test "two names are enough to begin another log" {
  expect logbook_of("{usual_header}aws,awa") fails :missing(:time)
}

test "a header straight under another isn't taken for its row of units" {
  logbook = logbook_of("{usual_header}time,bsp (m/s),stw,aws,awa\n7,2.8,5.5,12,-30")
  expect logbook.readings == [reading_at(7000)]
}

test "a header that's joined to the end of a row is still noticed" {
  expect logbook_of("{usual_header}7,5.5,12,-30time,aws,bsp,awa\n8,12,5.5,-30") fails :missing(
    :time
  )
}

const padding = ascii_set(" \t\r")

test "any text after the header is counted, line by line" (lines: List<Text>) {
  body = lines.join("\n")
  logbook = logbook_of(usual_header + body) catch e {
    // Only a first row of other units can stop the count, or a header that's refused by itself.
    first_row = cells_of(filled_lines(usual_header + body)[1], ',') else []
    if [1, 2].any(at => first_row.get(at) is some(cell) and is_other_unit(cell))
        and e is :not_in_knots(_) {
      return
    }

    headers = body.lines().filter(line => names_two_columns(line.trim_prefix("\u{feff}")))
    expect headers.first_where(line => not is_log(line)) is some(line)
      and refusal(line) == e.message()
    return
  }

  counted = logbook.readings.size + logbook.rejected.by_reason().sum(((_, rows)) => rows)
  expect counted == body.split('\n').filter(line => not line.trim_chars(padding).is_empty()).size
}
