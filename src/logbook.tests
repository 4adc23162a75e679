import ./log_text { reading_at, usual_header }
import ./sailing { logbook_of }
import ./tally { Reason }

test "a log that's given twice adds nothing, and nor does a second row at the same time" {
  text = "{usual_header}1,5.5,12,-30\n1,5.6,12,-30\n2,5.5,12,-30\n"
  var logbook = logbook_of(text)
  logbook.add_file(text)
  expect logbook.readings == [reading_at(1000), reading_at(2000)]
  expect logbook.rejected.by_reason() == [(:repeated, 4)]
}

test "another day's log may use the same times" {
  var logbook = logbook_of("{usual_header}1,5.5,12,-30\n2,5.5,12,-30\n")
  logbook.add_file("{usual_header}1,4,9,50\n2,4,9,50\n")
  expect logbook.readings.size == 4
}

// So few that rows often meet. Numbers begin to have a date between the second and the third.
table Instant | micros: Int           | date: Str    | hour: Int | rest: Str {
  early       | 1_000_000             | "1970-01-01" | 0         | "00:01"
  last_plain  | 999_999_999_000_000   | "2001-09-09" | 1         | "46:39"
  first_unix  | 1_000_000_000_000_000 | "2001-09-09" | 1         | "46:40"
  recent      | 1_790_000_000_123_000 | "2026-09-21" | 14        | "13:20.123"
  just_after  | 1_790_000_000_123_456 | "2026-09-21" | 14        | "13:20.123456"
  next_day    | 1_790_086_400_123_000 | "2026-09-22" | 14        | "13:20.123"
}

type Spelling = number | utc | no_zone | other_zone | time_of_day

table Logged | speeds: Str {
  precise    | "5.52,12"
  rounded    | "5.5,12"
  impossible | "99,12"
  missing    | ",12"
  no_wind    | "5.5,0"
}

data WrittenRow { instant: Instant, spelling: Spelling, logged: Logged }

fn WrittenRow.line(self) -> Text {
  (micros, date, hour, rest) = (@instant.micros, @instant.date, @instant.hour, @instant.rest)
  cell = match @spelling {
    :number => "{micros / 1_000_000}.{(micros % 1_000_000).zero_pad(6)}"
    :utc => "{date}T{hour.zero_pad(2)}:{rest}Z"
    :no_zone => "{date} {hour.zero_pad(2)}:{rest}"
    :other_zone => "{date}T{(hour + 2).zero_pad(2)}:{rest}+02:00"
    :time_of_day => "{hour.zero_pad(2)}:{rest}"
  }

  "{cell},{@logged.speeds},-30\n"
}

fn WrittenRow.has_date(self) -> Bool {
  @spelling != :time_of_day and (@spelling != :number or @instant is not (:early | :last_plain))
}

// The reading's time in microseconds, and its boat speed.
fn WrittenRow.as_read(self) -> (Int, Int) {
  micros = match @spelling {
    :number => (@instant.micros + 500) / 1000 * 1000
    :time_of_day => @instant.micros % 86_400_000_000
    else => @instant.micros
  }

  (micros, if @logged == :precise { 5520 } else { 5500 })
}

test "a dated instant counts once, however it's written and the logs overlap" (
  logs: List<List<WrittenRow>>,
) {
  var logbook = Logbook.new()
  for log in logs {
    logbook.add_file(usual_header + log.map(row => row.line()).join(""))
  }

  given = logs.flat_map(log => copy log)
  possible = given.filter(row => row.logged is :precise | :rounded)
  var kept = List<(Int, Int)>()
  for at, row in possible {
    is_repeat = kept.last()?.0 == row.as_read().0 or possible[..at].any(earlier => {
      earlier.as_read() == row.as_read()
        or (earlier.has_date() and row.has_date() and earlier.instant == row.instant)
    })

    if not is_repeat { kept.push(row.as_read()) }
  }

  expect logbook.readings.map(reading => (reading.time.micros(), Int(reading.boat_speed))) == kept
  expect logbook.rejected.count(:repeated) == possible.size - kept.size
  expect logbook.rows == given.size
}

fn skip_of(text: Str) -> Skip { Skip.read(text) else panic("the stretch is valid") }

test "a stretch marks its rows in every log, and counts though another has them too" {
  var logbook = Logbook.new(["2/3", "3/3", "4/6", "2/3"].map(text => skip_of(text)))
  logbook.add_file("{usual_header}1,5.5,12,-30\n2,5.5,12,-30\n3,5.5,12,-30\n7,5.5,12,-30\n")
  logbook.add_file("{usual_header}0:00:02,4,9,50\n")
  expect logbook.readings.map(reading => logbook.skipped.has(reading))
    == [false, true, true, false, true]
  expect logbook.idle_skips == [skip_of("4/6")]
}

test "a row that's rejected for an earlier reason isn't skipped" {
  (row, reason) = each(
    ("5,5.5,12", Reason.malformed),
    ("5,,12,-30", Reason.missing_value),
    ("5,99,12,-30", Reason.out_of_range),
    ("5,5.5,0,-30", Reason.no_wind),
    ("1970-01-01T00:00:05Z,5.5,12,-30\n5,6,12,-30", Reason.repeated),
  )
  var logbook = Logbook.new([skip_of("5/5")])
  logbook.add_file(usual_header + row)
  expect logbook.rejected.by_reason() == [(reason, 1)]
  expect logbook.skipped.is_empty() and logbook.idle_skips == logbook.skips
}
