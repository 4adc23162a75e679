import ./header { is_other_unit }
import ./log_text { reading_at, refusal, usual_header }
import ./logbook as log { Logbook }
import ./notation { cells_of }
import ./sailing { logbook_of }

table Dialect  | headings: Str                                     | under: Str {
  short        | "time,bsp,aws,awa"                                | ""
  long         | "Time Stamp,boat_speed,Apparent-Wind-Speed,A W A" | ""
  quoted       | `"UTC", "STW" ,"AWS","AWA"`                       | ""
  with_units   | "datetime (s),bsp [kn],aws (Kts),awa (°)"         | ""
  two_speeds   | "time,bsp (m/s),stw,aws,awa"                      | ""
  knots_under  | "time,bsp,aws,awa"                                | "utc,kn,kn,deg"
  metric       | "time (ms),bsp (km/h),aws (km/h),awa (rad)"       | ""
  metric_under | "time,bsp,aws,awa"                                | "s,kn,m/s,deg"
  two_names    | "time,sog,wind,apparent wind angle"               | ""
  unclosed     | `time,bsp,aws,awa,"note`                          | ""
}

type Few = Int where 0 <= it <= 3

data Export {
  dialect: Dialect,
  swapped: (Few, Few),
  separator: Few,
  has_byte_order_mark: Bool,
  has_cr_lf: Bool,
  seconds: List<Few>,
}

fn Export.text(self) -> Text {
  width = @dialect.headings.split(',').count()
  rows = @seconds.map(second => List.filled_by(width, at => "{second + at}").join(","))
  top: List<Text> = [@dialect.headings, @dialect.under]
  var text: Text = if @has_byte_order_mark { "\u{feff}" } else { "" }
  for line in top + rows {
    var cells = line.split(',').list()
    if cells.size == width { cells.swap(@swapped.0, @swapped.1) }
    text.add(cells.join([",", ";", "\t", "|"][@separator]))
    text.add(if @has_cr_lf { "\r\n" } else { "\n" })
  }

  text
}

fn logbook_of_all(files: [Text]) -> Logbook {
  var logbook = Logbook.new()
  for file in files { logbook.add_file(file) }
  logbook
}

fn Logbook.account(self) -> List<Text> {
  @rejected.by_reason().map(((reason, rows)) => "{reason.label}: {rows}")
}

test "joined logs are read, or refused, just as they are in separate files" (
  first: Export,
  second: Export,
  third: Export?,
) {
  var files: List<Text> = [first.text(), second.text()]
  if third is some(export) { files.push(export.text()) }
  separate = logbook_of_all(files) catch e {
    expect refusal(files.join("")) == e.message()
    return
  }

  joined = logbook_of(files.join(""))
  expect joined.readings == separate.readings
  expect joined.rows == separate.rows + files.size - 1
  expect joined.account() == ["header of another log: {files.size - 1}"] + separate.account()
}

test "a readable row isn't a header, whatever its notes say" {
  (cells, is_kept) = each(("7,5.5,12,-30", true), ("7,99,12,-30", false), ("7,5.5,0,-30", false))
  logbook = logbook_of("time,bsp,aws,awa,page,alarm\n{cells},bsp,aws")
  expect logbook.rejected.count(:later_header) == 0 and logbook.readings.is_empty() != is_kept
}

test "two names are enough to begin another log" {
  expect logbook_of("{usual_header}aws,awa") fails :missing(:time)
}

test "a header straight under another isn't taken for its row of units" {
  logbook = logbook_of("{usual_header}time,bsp (m/s),stw,aws,awa\n7,2.8,5.5,12,-30")
  expect logbook.readings == [reading_at(7000)]
}

test "a header that's joined to the end of a row is still noticed" {
  expect logbook_of("{usual_header}7,5.5,12,-30time,aws,bsp,awa\n8,12,5.5,-30") fails :missing(
    :time
  )
}

const padding = ascii_set(" \t\r")

test "any text after the header is counted, line by line" (lines: List<Text>) {
  body = lines.join("\n")
  logbook = logbook_of(usual_header + body) catch e {
    // Only a first row of other units can stop the count, or a header that's refused by itself.
    first_row = cells_of(filled_lines(usual_header + body)[1], ',') else []
    if [1, 2].any(at => first_row.get(at) is some(cell) and is_other_unit(cell))
        and e is :not_in_knots(_) {
      return
    }

    headers = body.lines().filter(line => names_two_columns(line.trim_prefix("\u{feff}")))
    expect headers.first_where(line => not is_log(line)) is some(line)
      and refusal(line) == e.message()
    return
  }

  counted = logbook.readings.size + logbook.rejected.by_reason().sum(((_, rows)) => rows)
  expect counted == body.split('\n').filter(line => not line.trim_chars(padding).is_empty()).size
}
