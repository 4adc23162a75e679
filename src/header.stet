// Reads a log's header: which columns hold its values, and whether its speeds are in knots.
import csv
import ./notation { cells_of }

// The names and units are in the form that `heading_of` gives.
pub table Column | title: Str            | names: Str                    | units: Str {
  time           | "time"                | "time timestamp datetime utc" | "s utc"
  boat_speed     | "boat speed"          | "bsp stw boatspeed"           | "kn kt kts knots"
  apparent_speed | "apparent wind speed" | "aws apparentwindspeed"       | "kn kt kts knots"
  apparent_angle | "apparent wind angle" | "awa apparentwindangle"       | "deg degrees °"
}

// A cell of the header.
data Heading { name: Text, unit: Text? }

fn Column.is_named_by(self, heading: Heading) -> Bool { @names.words().has(heading.name) }

fn Column.fits(self, heading: Heading) -> Bool {
  @is_named_by(heading) and if heading.unit is some(unit) { @units.words().has(unit) } else { true }
}

pub type HeaderError = empty | malformed | missing(Column) | not_in_knots(Column)

pub fn HeaderError.message(self) -> Text {
  match self {
    :empty => "the log is empty"
    :malformed => "the header isn't valid CSV"
    :missing(column) => {
      names = column.names.replace(" ", ", ")
      "no column has the {column.title}: name it one of {names}"
    }
    :not_in_knots(column) => "speeds must be in knots, and the {column.title} has another unit"
  }
}

// Where a log keeps each value.
pub type Layout {
  pub readonly separator: csv.Separator,
  pub readonly width: Size,
  pub readonly time: Size,
  pub readonly boat_speed: Size,
  pub readonly apparent_speed: Size,
  pub readonly apparent_angle: Size,
}

const separators: [csv.Separator; 4] = [',', ';', '\t', '|']

pub fn layout_of(header: Str) -> Layout {
  // The right separator is the one that reveals the columns, since other names may hold any of
  // them.
  separator = separators.max_by(it => columns_found(header, it)) else panic("there are separators")
  headings = headings_in(header, separator) else fail HeaderError.malformed
  for speed in [Column.boat_speed, :apparent_speed] {
    if headings.any(it => speed.is_named_by(it)) and not headings.any(it => speed.fits(it)) {
      fail HeaderError.not_in_knots(speed)
    }
  }

  Layout {
    separator,
    width: headings.size,
    time: position_of(:time, headings),
    boat_speed: position_of(:boat_speed, headings),
    apparent_speed: position_of(:apparent_speed, headings),
    apparent_angle: position_of(:apparent_angle, headings),
  }
}

fn columns_found(header: Str, separator: csv.Separator) -> Int {
  headings = headings_in(header, separator) else return 0
  Column.all.count(column => headings.any(heading => column.is_named_by(heading)))
}

fn headings_in(header: Str, separator: csv.Separator) -> List<Heading>? {
  (try cells_of(header, separator)).map(cell => heading_of(cell))
}

// A unit follows the name, in round or square brackets.
fn heading_of(cell: Str) -> Heading {
  for (open, close) in [("(", ")"), ("[", "]")] {
    if cell.trim().strip_suffix(close) is some(rest) and rest.cut_text(open) is (name, some(unit)) {
      return Heading { name: plain_name(name), unit: unit.trim().lower_ascii() }
    }
  }

  Heading { name: plain_name(cell), unit: none }
}

// "Boat Speed" and "boat_speed" are both "boatspeed".
fn plain_name(cell: Str) -> Text {
  cell.trim().lower_ascii().replace(" ", "").replace("_", "").replace("-", "")
}

fn position_of(column: Column, headings: [Heading]) -> Size {
  headings.find_where(heading => column.fits(heading)) else fail HeaderError.missing(column)
}

// Some loggers give their units in a row under the header, which may stop short of the last column.
pub fn refuse_other_units(layout: Layout, first_row: Str) {
  cells = cells_of(first_row, layout.separator) else return
  speeds = [(Column.boat_speed, layout.boat_speed), (Column.apparent_speed, layout.apparent_speed)]
  for (speed, at) in speeds {
    if cells.get(at) is some(cell) and is_other_unit(cell) { fail HeaderError.not_in_knots(speed) }
  }
}

// The unit may be bare, or in brackets as it is in a heading.
pub fn is_other_unit(cell: Str) -> Bool {
  heading = heading_of(cell)
  (heading.unit else heading.name) is "m/s" | "km/h" | "mph"
}

// A quote that's never closed doesn't hide the names before it, or the rows under such a header
// would be read by the last one.
pub fn names_two_columns(line: Str) -> Bool {
  may_name_two_columns(line) and separators.any(separator => {
    columns_found(line, separator) >= 2 or columns_found("{line}\"", separator) >= 2
  })
}

const column_names: List<Text> =
  Column.all.flat_map(column => column.names.words().map(name => copy name))

const shortest_name = column_names.map(name => name.size).min() else panic("there are names")

// A quick look, which saves parsing every row with every separator. However a name is spaced or
// quoted, its letters come one after another.
fn may_name_two_columns(line: Str) -> Bool {
  if line.bytes.count(byte => byte.is_letter()) < 2 * shortest_name { return false }

  letters = line.bytes.filter(byte => byte.is_letter()).lower_ascii()
  column_names.count(name => letters.contains(name)) >= 2
}
