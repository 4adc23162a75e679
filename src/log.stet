// Reads instrument logs, which are CSV with a header. A file may hold several, one after another.
// A bad row costs only itself.
import ./header { HeaderError, Layout, layout_of, names_two_columns, refuse_other_units }
import ./notation { LoggedTime }
import ./row { Row, is_readable }
import ./skip { Skip }
import ./tally { Tally }
import ./wind { Reading }

// A reading, and the time that its row gave.
data Entry { reading: Reading, time: LoggedTime }

// The readings of all the logs so far, in the order that they were read.
pub type Logbook {
  pub readonly rows: Size,
  pub readonly readings: List<Reading>,
  pub readonly rejected: Tally,
  pub readonly skips: List<Skip>,
  pub readonly idle_skips: List<Skip>,  // those that cover none of the readings
  pub readonly skipped: Set<Reading>,   // the readings that any of them covers
  seen: Set<Reading>,
  instants: Set<Moment>,
  kept: ProofOnly<List<Entry>>,
}
  claim @readings.size + @rejected.total() == @rows
  // A dead wind sensor logs 0, which would pass for a run at the wind's own speed.
  claim every reading in @readings { reading.apparent_speed > 0 }
  // No reading is kept twice, however the logs overlap.
  claim every at, reading in @readings { not @readings[..at].has(reading) }
  claim every reading in @readings { @seen.has(reading) }
  // Nor is a dated instant, whatever its values.
  claim @readings == @kept.map(entry => entry.reading)
  claim every at, entry in @kept {
    if entry.time.has_date {
      @instants.has(entry.time.moment) and every earlier in @kept[..at] {
        not earlier.time.has_date or earlier.time.moment != entry.time.moment
      }
    }
  }
  // The skipped readings are just those that were logged in a stretch.
  claim every entry in @kept {
    @skipped.has(entry.reading) == any skip in @skips { was_logged_in(entry, skip) }
  }
  claim every reading in @skipped { @seen.has(reading) }
  // The idle stretches are just those that skip nothing.
  claim every skip in @skips { @idle_skips.has(skip) == not @has_row_in(skip) }
  claim every skip in @idle_skips { @skips.has(skip) }

// This shares nothing with `Skip.covers`, so that a slip there can't change it too.
spec fn was_logged_in(entry: Entry, skip: Skip) -> Bool {
  moment = if entry.time.has_date { entry.time.moment } else { entry.reading.time }
  entry.time.has_date == skip.from.has_date and skip.from.moment <= moment <= skip.to.moment
}

pub spec fn Logbook.has_row_in(self, skip: Skip) -> Bool {
  any entry in @kept { was_logged_in(entry, skip) }
}

pub fn Logbook.new(take skips: List<Skip> = []) -> Logbook {
  claim result.skips == skips

  Logbook {
    rows: 0,
    readings: [],
    rejected: Tally.new(),
    skips,
    idle_skips: skips,
    skipped: Set(),
    seen: Set(),
    instants: Set(),
    kept: proof_only([]),
  }
}

// Only spaces, tabs and line endings make a line empty. One of other invisible characters is a
// damaged row, which has to be counted.
spec fn has_content(line: [u8]) -> Bool {
  any byte in line { byte != ' ' and byte != '\t' and byte != '\r' }
}

// The number of rows in a log: the lines with content, less the header. This goes by the bytes
// alone, and shares nothing with the reader, so that it can't miss a line that the reader misses.
pub spec fn rows_in(text: [u8]) -> Int {
  body = if text.starts_with("\u{feff}") { text[3..] } else { text }
  body.parts('\n').count(line => has_content(line)) - 1
}

fn filled_lines(text: Str) -> List<Str> {
  claim result.size == rows_in(text) + 1

  var lines = List<Str>()
  for line in text.trim_prefix("\u{feff}").split('\n') {
    invariant lines.size + _rest.remaining().count(line => has_content(line)) == rows_in(text) + 1

    if line.bytes.any(byte => byte is not (' ' | '\t' | '\r')) {
      lines.push(line.trim_suffix("\r"))
    }
  }

  lines
}

pub fn Logbook.add_log(edit self, text: Str) {
  claim if succeeds { @rows == old @rows + rows_in(text) }
  claim if fails { identical(self, old self) }
  claim @skips == old @skips

  lines = filled_lines(text)
  header = lines.first() else fail HeaderError.empty
  var layout = layout_of(header)

  // Every header is read before any row is added, so that a refused file adds nothing.
  later = later_layouts(layout, lines[1..])
  for at, line in lines[1..] {
    if later.get(at) is some(next) {
      layout = next
      @rows += 1
      @rejected.reject(:later_header)
    } else {
      @add_row(layout, line)
    }
  }
}

fn Logbook.add_row(edit self, layout: Layout, line: Str) {
  claim @rows == old @rows + 1
  claim @skips == old @skips

  @rows += 1
  entry = {
    row = Row.read(layout, line)
    Entry { reading: row.reading(), time: row.time }
  } catch reason {
    @rejected.reject(reason)
    return
  }

  // Exports that overlap, or a log that's named twice, mustn't make thin data look plentiful.
  is_new_reading = @seen.add(entry.reading)
  is_new_instant = not entry.time.has_date or @instants.add(entry.time.moment)
  if not is_new_reading or not is_new_instant or @readings.last()?.time == entry.reading.time {
    @rejected.reject(:repeated)
  } else {
    @readings.push(entry.reading)
    @kept = proof_only(@kept + [entry])
    if @skips.any(skip => skip.covers(entry.time)) {
      @skipped.add(entry.reading)
      @idle_skips.retain(skip => not skip.covers(entry.time))
    }
  }
}

// Whether the text begins with a log's header.
pub fn is_log(text: Str) -> Bool {
  header = filled_lines(text).first() else return false
  _ = layout_of(header) catch _ { return false }
  true
}

// The layout of each log after the first, by its header's position in `lines`, which follow the
// first header. This fails if any of the logs is refused, as it would be in a file of its own.
fn later_layouts(first: Layout, lines: [Str]) -> Map<Int, Layout> {
  var layouts = Map<Int, Layout>(), layout = first, first_row = 0
  for at, line in lines {
    header = line.trim_prefix("\u{feff}")
    if names_two_columns(header) and not is_readable(layout, line) {
      layout = layout_of(header)
      layouts[at] = layout
      first_row = at + 1
    } else if at == first_row {
      refuse_other_units(layout, line)
    }
  }

  layouts
}
