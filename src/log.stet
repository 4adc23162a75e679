// Reads instrument logs, which are CSV with a header. A file may hold several, one after another.
// A bad row costs only itself.
import csv
import ./notation { DecimalMark, LoggedTime, number_of, time_of }
import ./skip { Skip }
import ./tally { Reason, Tally }
import ./units { knot, nearest }
import ./wind { LoggedSpeed, Reading, VaneAngle }

// The names and units are in the form that `heading_of` gives.
pub table Column | title: Str            | names: Str                    | units: Str {
  time           | "time"                | "time timestamp datetime utc" | "s utc"
  boat_speed     | "boat speed"          | "bsp stw boatspeed"           | "kn kt kts knots"
  apparent_speed | "apparent wind speed" | "aws apparentwindspeed"       | "kn kt kts knots"
  apparent_angle | "apparent wind angle" | "awa apparentwindangle"       | "deg degrees °"
}

// A cell of the header.
data Heading { name: Text, unit: Text? }

fn Column.is_named_by(self, heading: Heading) -> Bool { @names.words().has(heading.name) }

fn Column.fits(self, heading: Heading) -> Bool {
  @is_named_by(heading) and if heading.unit is some(unit) { @units.words().has(unit) } else { true }
}

pub type HeaderError = empty | malformed | missing(Column) | not_in_knots(Column)

pub fn HeaderError.message(self) -> Text {
  match self {
    :empty => "the log is empty"
    :malformed => "the header isn't valid CSV"
    :missing(column) => {
      names = column.names.replace(" ", ", ")
      "no column has the {column.title}: name it one of {names}"
    }
    :not_in_knots(column) => "speeds must be in knots, and the {column.title} has another unit"
  }
}

// Where a log keeps each value.
type Layout {
  separator: csv.Separator,
  width: Size,
  time: Size,
  boat_speed: Size,
  apparent_speed: Size,
  apparent_angle: Size,
}

data Row { reading: Reading, time: LoggedTime }

// The readings of all the logs so far, in the order that they were read.
pub type Logbook {
  pub readonly rows: Size,
  pub readonly readings: List<Reading>,
  pub readonly rejected: Tally,
  pub readonly skips: List<Skip>,
  pub readonly idle_skips: List<Skip>,  // those that cover none of the readings
  pub readonly skipped: Set<Reading>,   // the readings that any of them covers
  seen: Set<Reading>,
  instants: Set<Moment>,
  kept: ProofOnly<List<Row>>,
}
  claim @readings.size + @rejected.total() == @rows
  // A dead wind sensor logs 0, which would pass for a run at the wind's own speed.
  claim every reading in @readings { reading.apparent_speed > 0 }
  // No reading is kept twice, however the logs overlap.
  claim every at, reading in @readings { not @readings[..at].has(reading) }
  claim every reading in @readings { @seen.has(reading) }
  // Nor is a dated instant, whatever its values.
  claim @readings == @kept.map(row => row.reading)
  claim every at, row in @kept {
    if row.time.has_date {
      @instants.has(row.time.moment) and every earlier in @kept[..at] {
        not earlier.time.has_date or earlier.time.moment != row.time.moment
      }
    }
  }
  // The skipped readings are just those that were logged in a stretch.
  claim every row in @kept {
    @skipped.has(row.reading) == any skip in @skips { was_logged_in(row, skip) }
  }
  claim every reading in @skipped { @seen.has(reading) }
  // The idle stretches are just those that skip nothing.
  claim every skip in @skips { @idle_skips.has(skip) == not @has_row_in(skip) }
  claim every skip in @idle_skips { @skips.has(skip) }

// This shares nothing with `Skip.covers`, so that a slip there can't change it too.
spec fn was_logged_in(row: Row, skip: Skip) -> Bool {
  moment = if row.time.has_date { row.time.moment } else { row.reading.time }
  row.time.has_date == skip.from.has_date and skip.from.moment <= moment <= skip.to.moment
}

pub spec fn Logbook.has_row_in(self, skip: Skip) -> Bool {
  any row in @kept { was_logged_in(row, skip) }
}

pub fn Logbook.new(take skips: List<Skip> = []) -> Logbook {
  claim result.skips == skips

  Logbook {
    rows: 0,
    readings: [],
    rejected: Tally.new(),
    skips,
    idle_skips: skips,
    skipped: Set(),
    seen: Set(),
    instants: Set(),
    kept: proof_only([]),
  }
}

// Only spaces, tabs and line endings make a line empty. One of other invisible characters is a
// damaged row, which has to be counted.
spec fn has_content(line: [u8]) -> Bool {
  any byte in line { byte != ' ' and byte != '\t' and byte != '\r' }
}

// The number of rows in a log: the lines with content, less the header. This goes by the bytes
// alone, and shares nothing with the reader, so that it can't miss a line that the reader misses.
pub spec fn rows_in(text: [u8]) -> Int {
  body = if text.starts_with("\u{feff}") { text[3..] } else { text }
  body.parts('\n').count(line => has_content(line)) - 1
}

fn filled_lines(text: Str) -> List<Str> {
  claim result.size == rows_in(text) + 1

  var lines = List<Str>()
  for line in text.trim_prefix("\u{feff}").split('\n') {
    invariant lines.size + _rest.remaining().count(line => has_content(line)) == rows_in(text) + 1

    if line.bytes.any(byte => byte is not (' ' | '\t' | '\r')) {
      lines.push(line.trim_suffix("\r"))
    }
  }

  lines
}

pub fn Logbook.add_log(edit self, text: Str) {
  claim if succeeds { @rows == old @rows + rows_in(text) }
  claim if fails { identical(self, old self) }
  claim @skips == old @skips

  lines = filled_lines(text)
  header = lines.first() else fail HeaderError.empty
  var layout = layout_of(header)

  // Every header is read before any row is added, so that a refused file adds nothing.
  later = later_layouts(layout, lines[1..])
  for at, line in lines[1..] {
    if later.get(at) is some(next) {
      layout = next
      @rows += 1
      @rejected.reject(:later_header)
    } else {
      @add_row(layout, line)
    }
  }
}

fn Logbook.add_row(edit self, layout: Layout, line: Str) {
  claim @rows == old @rows + 1
  claim @skips == old @skips

  @rows += 1
  row = row_of(layout, line) catch reason {
    @rejected.reject(reason)
    return
  }

  // Exports that overlap, or a log that's named twice, mustn't make thin data look plentiful.
  is_new_reading = @seen.add(row.reading)
  is_new_instant = not row.time.has_date or @instants.add(row.time.moment)
  if not is_new_reading or not is_new_instant or @readings.last()?.time == row.reading.time {
    @rejected.reject(:repeated)
  } else {
    @readings.push(row.reading)
    @kept = proof_only(@kept + [row])
    if @skips.any(skip => skip.covers(row.time)) {
      @skipped.add(row.reading)
      @idle_skips.retain(skip => not skip.covers(row.time))
    }
  }
}

// Whether the text begins with a log's header.
pub fn is_log(text: Str) -> Bool {
  header = filled_lines(text).first() else return false
  _ = layout_of(header) catch _ { return false }
  true
}

const separators: [csv.Separator; 4] = [',', ';', '\t', '|']

// The layout of each log after the first, by its header's position in `lines`, which follow the
// first header. This fails if any of the logs is refused, as it would be in a file of its own.
fn later_layouts(first: Layout, lines: [Str]) -> Map<Int, Layout> {
  var layouts = Map<Int, Layout>(), layout = first, first_row = 0
  for at, line in lines {
    header = line.trim_prefix("\u{feff}")
    if names_two_columns(header) and not is_readable(layout, line) {
      layout = layout_of(header)
      layouts[at] = layout
      first_row = at + 1
    } else if at == first_row {
      refuse_other_units(layout, line)
    }
  }

  layouts
}

// A quote that's never closed doesn't hide the names before it, or the rows under such a header
// would be read by the last one.
fn names_two_columns(line: Str) -> Bool {
  may_name_two_columns(line) and separators.any(separator => {
    columns_found(line, separator) >= 2 or columns_found("{line}\"", separator) >= 2
  })
}

const column_names: List<Text> =
  Column.all.flat_map(column => column.names.words().map(name => copy name))

const shortest_name = column_names.map(name => name.size).min() else panic("there are names")

// A quick look, which saves parsing every row with every separator. However a name is spaced or
// quoted, its letters come one after another.
fn may_name_two_columns(line: Str) -> Bool {
  if line.bytes.count(byte => byte.is_letter()) < 2 * shortest_name { return false }

  letters = line.bytes.filter(byte => byte.is_letter()).lower_ascii()
  column_names.count(name => letters.contains(name)) >= 2
}

fn is_readable(layout: Layout, line: Str) -> Bool {
  _ = row_of(layout, line) catch reason {
    return reason is not (:malformed | :bad_time | :missing_value)
  }

  true
}

fn layout_of(header: Str) -> Layout {
  // The right separator is the one that reveals the columns, since other names may hold any of
  // them.
  separator = separators.max_by(it => columns_found(header, it)) else panic("there are separators")
  headings = headings_in(header, separator) else fail HeaderError.malformed
  for speed in [Column.boat_speed, :apparent_speed] {
    if headings.any(it => speed.is_named_by(it)) and not headings.any(it => speed.fits(it)) {
      fail HeaderError.not_in_knots(speed)
    }
  }

  Layout {
    separator,
    width: headings.size,
    time: position_of(:time, headings),
    boat_speed: position_of(:boat_speed, headings),
    apparent_speed: position_of(:apparent_speed, headings),
    apparent_angle: position_of(:apparent_angle, headings),
  }
}

fn columns_found(header: Str, separator: csv.Separator) -> Int {
  headings = headings_in(header, separator) else return 0
  Column.all.count(column => headings.any(heading => column.is_named_by(heading)))
}

fn headings_in(header: Str, separator: csv.Separator) -> List<Heading>? {
  (try cells_of(header, separator)).map(cell => heading_of(cell))
}

// A unit follows the name, in round or square brackets.
fn heading_of(cell: Str) -> Heading {
  for (open, close) in [("(", ")"), ("[", "]")] {
    if cell.trim().strip_suffix(close) is some(rest) and rest.cut_text(open) is (name, some(unit)) {
      return Heading { name: plain_name(name), unit: unit.trim().lower_ascii() }
    }
  }

  Heading { name: plain_name(cell), unit: none }
}

// "Boat Speed" and "boat_speed" are both "boatspeed".
fn plain_name(cell: Str) -> Text {
  cell.trim().lower_ascii().replace(" ", "").replace("_", "").replace("-", "")
}

fn position_of(column: Column, headings: [Heading]) -> Size {
  headings.find_where(heading => column.fits(heading)) else fail HeaderError.missing(column)
}

// Some loggers give their units in a row under the header, which may stop short of the last column.
fn refuse_other_units(layout: Layout, first_row: Str) {
  cells = cells_of(first_row, layout.separator) else return
  speeds = [(Column.boat_speed, layout.boat_speed), (Column.apparent_speed, layout.apparent_speed)]
  for (speed, at) in speeds {
    if cells.get(at) is some(cell) and is_other_unit(cell) { fail HeaderError.not_in_knots(speed) }
  }
}

// The unit may be bare, or in brackets as it is in a heading.
fn is_other_unit(cell: Str) -> Bool {
  heading = heading_of(cell)
  (heading.unit else heading.name) is "m/s" | "km/h" | "mph"
}

// Loggers write positions such as 41°22'15"N without quoting them.
const loose_quotes = csv.Leniency { quotes: :allow_stray, trim_around_quotes: true }

// Each line is parsed alone, so that a quote that's never closed can't swallow the rows after it.
fn cells_of(line: Str, separator: csv.Separator) -> List<Text>? {
  var rows = csv.rows(line, separator) catch _ {
    csv.rows(csv.repair(line, separator, loose_quotes), separator) catch _ { return none }
  }

  rows.pop()
}

fn row_of(layout: Layout, line: Str) -> Row {
  cells = cells_of(line, layout.separator) else fail Reason.malformed
  if cells.size != layout.width { fail Reason.malformed }

  // A log that isn't separated by commas may use them as decimal marks.
  mark: DecimalMark = if layout.separator == ',' { :point } else { :point_or_comma }
  time = time_of(cells[layout.time], mark) else fail Reason.bad_time
  boat_speed = number_of(cells[layout.boat_speed], mark) else fail Reason.missing_value
  apparent_speed = number_of(cells[layout.apparent_speed], mark) else fail Reason.missing_value
  apparent_angle = number_of(cells[layout.apparent_angle], mark) else fail Reason.missing_value
  reading = Reading {
    time: time.reading_time,
    boat_speed: speed_of(boat_speed) else fail Reason.out_of_range,
    apparent_speed: speed_of(apparent_speed) else fail Reason.out_of_range,
    apparent_angle: angle_of(apparent_angle) else fail Reason.out_of_range,
  }

  if reading.apparent_speed == 0 { fail Reason.no_wind }
  Row { reading, time }
}

fn speed_of(knots: F64) -> LoggedSpeed? { LoggedSpeed.of(try (knots * F64(knot)).round().to_int()) }

// Some instruments count from -180 to 180, and others from 0 to 360.
fn angle_of(degrees: F64) -> VaneAngle? {
  if -180.0 <= degrees <= 360.0 { nearest(degrees * 100.0).floor_mod(36_000) } else { none }
}
