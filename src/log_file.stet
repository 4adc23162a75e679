// Finds the logs in a file. A log is CSV with a header, and a file may hold several, one after
// another.
import ./header { HeaderError, Layout, layout_of, names_two_columns, refuse_other_units }
import ./row { is_readable }

const byte_order_mark = "\u{feff}"

// The lines between one header and the next, and how to read them.
pub data SingleLog { layout: Layout, rows: [Str] }

// This fails if any of the logs is refused, as it would be in a file of its own.
pub fn split_into_logs(lines: [Str]) -> List<SingleLog> {
  claim if succeeds {
    result.size > 0 and result.sum(log => 1 + log.rows.size) == lines.size
  }

  if lines.is_empty() { fail HeaderError.empty }

  var logs = List<SingleLog>(), start = 0
  while start < lines.size {
    // The first log's byte order mark is the file's, which `filled_lines` has removed.
    header = if start == 0 { lines[start] } else { lines[start].trim_prefix(byte_order_mark) }
    layout = layout_of(header)
    rest = lines[start + 1..]
    rows = rest[..rest.find_where(line => begins_another_log(layout, line)) else rest.size]
    if rows.first() is some(first_row) { refuse_other_units(layout, first_row) }

    logs.push(SingleLog { layout, rows })
    start += 1 + rows.size
  }

  logs
}

// A row's notes may name columns too.
fn begins_another_log(current: Layout, line: Str) -> Bool {
  names_two_columns(line.trim_prefix(byte_order_mark)) and not is_readable(current, line)
}

// Whether the text begins with a log's header.
pub fn is_log(text: Str) -> Bool {
  header = filled_lines(text).first() else return false
  _ = layout_of(header) catch _ { return false }
  true
}

// Only spaces, tabs and line endings make a line empty. One of other invisible characters is a
// damaged row, which has to be counted.
spec fn has_content(line: [u8]) -> Bool {
  any byte in line { byte != ' ' and byte != '\t' and byte != '\r' }
}

// The number of rows in a log: the lines with content, less the header. This goes by the bytes
// alone, and shares nothing with the reader, so that it can't miss a line that the reader misses.
pub spec fn rows_in(text: [u8]) -> Int {
  body = if text.starts_with("\u{feff}") { text[3..] } else { text }
  body.parts('\n').count(line => has_content(line)) - 1
}

pub fn filled_lines(text: Str) -> List<Str> {
  claim result.size == rows_in(text) + 1

  var lines = List<Str>()
  for line in text.trim_prefix(byte_order_mark).split('\n') {
    invariant lines.size + _rest.remaining().count(line => has_content(line)) == rows_in(text) + 1

    if line.bytes.any(byte => byte is not (' ' | '\t' | '\r')) {
      lines.push(line.trim_suffix("\r"))
    }
  }

  lines
}
