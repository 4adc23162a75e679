import ./log_file { is_log }
import ./log_text { reading_at, refusal, usual_header }
import ./sailing { logbook_of }

test "columns are found by name, whatever the spreadsheet's habits" {
  text = each(
    "time,bsp,aws,awa\n7,5.5,12,-30",
    "\u{feff}UTC,STW,AWS,AWA\r\n\r\n7,5.5,12,330\r\n",
    "AWA, crew ,Apparent Wind Speed, boat_speed ,Time\n -30 ,\"Ann, Bo\",12, 5.5 ,7\n",
    "\u{feff}\ntime,bsp,aws,awa\n7,5.5,12,-30",
    "time;bsp;aws;awa\n7,0;5,5;12;-30\n",
    "time\tbsp\taws\tawa\n7\t5.5\t12\t-30\n",
  )
  logbook = logbook_of(text)
  expect logbook.readings == [reading_at(7000)]
  expect logbook.rows == 1
}

test "commas in another column's name aren't taken for the separator" {
  text = "time;bsp;aws;awa;sails (main, jib, kite, reef, code 0, storm)\n7;5,5;12;-30;main"
  expect logbook_of(text).readings == [reading_at(7000)]
}

test "a log needs a header with all four columns" {
  expect logbook_of(" \n") fails :empty
  expect logbook_of("time,\"bsp") fails :malformed
  expect logbook_of("time,sog,aws,awa") fails :missing(:boat_speed)
}

table Unit | text: Str | fits: Str {
  kn       | "kn"      | "bsp aws"
  kt       | "kt"      | "bsp aws"
  kts      | "kts"     | "bsp aws"
  knots    | "knots"   | "bsp aws"
  deg      | "deg"     | "awa"
  degrees  | "degrees" | "awa"
  sign     | "°"       | "awa"
  seconds  | "s"       | "time"
  utc      | "utc"     | "time"
  metric   | "m/s"     | ""
  road     | "km/h"    | ""
  miles    | "mph"     | ""
  tenths   | "0.1 kn"  | ""
  negated  | "-deg"    | ""
  radians  | "rad"     | ""
  zoned    | "utc+1"   | ""
  blank    | ""        | ""
}

data Label { unit: Unit?, is_square: Bool, is_spaced: Bool, is_upper: Bool }

fn Label.heading(self, name: Str) -> Text {
  unit = @unit else return name
  space = if @is_spaced { " " } else { "" }
  heading = if @is_square { "{name}{space}[{unit.text}]" } else { "{name}{space}({unit.text})" }
  if @is_upper { heading.upper_ascii() } else { heading }
}

fn Label.fits(self, name: Str) -> Bool { @unit.map(unit => unit.fits.words().has(name)) else true }

// One value has several columns, and each holds its own number, so the reading shows which won.
test "a value is read from the first column whose unit fits, and never from another" (
  first: Label,
  others: List<Label>,
) {
  (names, at, separator) = (["time", "bsp", "aws", "awa"], each(0..4), each(",", ";", "\t"))
  labels = [first] + others.first_items(8)
  headings = labels.map(label => label.heading(names[at]))
    + names.filter(name => name != names[at]).map(name => copy name)
  cells = List.filled_by(headings.size, position => "{position + 1}")
  text = "{headings.join(separator)}\n{cells.join(separator)}"
  if labels.find_where(label => label.fits(names[at])) is some(position) {
    reading = logbook_of(text).readings[0]
    values: [Int; 4] = [
      reading.time.ms(),
      reading.boat_speed,
      reading.apparent_speed,
      reading.apparent_angle * 10,
    ]
    expect values[at] == (position + 1) * 1000
  } else {
    expect refusal(text).contains("speeds must be in knots") == (names[at] is "bsp" | "aws")
  }
}

test "a speed in another unit is reported, whatever else the header lacks" {
  text = each("time,sog,aws (m/s),awa", "time (ms);bsp (m/s);aws (m/s);awa (rad)", "stw [mph]")
  expect refusal(text).contains("speeds must be in knots")
}

test "knots beside another unit, or in the wrong brackets, don't make a column" {
  heading = each("bsp (m/s) (kn)", "bsp (kn) [m/s]", "bsp m/s [kn]", "bsp (kn) x10", "bsp (kn]")
  expect not is_log("time,{heading},aws,awa")
}

test "a speed with another unit under the header is refused, however that's written" {
  unit = each("m/s", "M/S", "km/h", "Km/H", "mph", "MPH")
  cell = each("{unit}", " {unit} ", "({unit})", "[ {unit} ]", "\"{unit}\"")
  expect logbook_of("{usual_header}s,{cell},kn,deg\n7,5.5,12,-30") fails :not_in_knots(:boat_speed)
  expect logbook_of("aws (kn);awa;time;bsp\r\n\r\n{cell};;;\r\n") fails :not_in_knots(
    :apparent_speed
  )
}

test "a row of units needn't be as wide as the header" {
  expect logbook_of(usual_header + each("s,m/s", ",km/h", "s,m/s,kn,deg,")) fails :not_in_knots(
    :boat_speed
  )
}

test "knots under the header, or another unit for a column that isn't read, cost just that row" {
  units = each("s,m/s,kn,[kts],deg,mph", "s,m/s")
  logbook = logbook_of("time,bsp (m/s),stw,aws,awa,sog\n{units}\n7,2.8,5.5,12,-30,6")
  expect logbook.readings == [reading_at(7000)] and logbook.rows == 2
}

test "a unit further down is just a bad row" {
  logbook = logbook_of("{usual_header}7,5.5,12,-30\ns,m/s,kn,deg")
  expect logbook.rejected.by_reason() == [(:bad_time, 1)]
}
