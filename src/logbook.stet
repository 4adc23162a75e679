// Keeps the readings of all the logs, less the repeats, and counts every row. A bad row costs only
// itself.
import ./header { Layout }
import ./log_file { SingleLog, filled_lines, rows_in, split_into_logs }
import ./notation { LoggedTime }
import ./row { Row }
import ./skip { Skip }
import ./tally { Tally }
import ./wind { Reading }

// A reading, and the time that its row gave.
data Entry { reading: Reading, time: LoggedTime }

// The readings of all the logs so far, in the order that they were read.
pub type Logbook {
  pub readonly rows: Size,
  pub readonly readings: List<Reading>,
  pub readonly rejected: Tally,
  pub readonly skips: List<Skip>,
  pub readonly idle_skips: List<Skip>,  // those that cover none of the readings
  pub readonly skipped: Set<Reading>,   // the readings that any of them covers
  seen: Set<Reading>,
  instants: Set<Moment>,
  kept: ProofOnly<List<Entry>>,
}
  claim @readings.size + @rejected.total() == @rows
  // A dead wind sensor logs 0, which would pass for a run at the wind's own speed.
  claim every reading in @readings { reading.apparent_speed > 0 }
  // No reading is kept twice, however the logs overlap.
  claim every at, reading in @readings { not @readings[..at].has(reading) }
  claim every reading in @readings { @seen.has(reading) }
  // Nor is a dated instant, whatever its values.
  claim @readings == @kept.map(entry => entry.reading)
  claim every at, entry in @kept {
    if entry.time.has_date {
      @instants.has(entry.time.moment) and every earlier in @kept[..at] {
        not earlier.time.has_date or earlier.time.moment != entry.time.moment
      }
    }
  }
  // The skipped readings are just those that were logged in a stretch.
  claim every entry in @kept {
    @skipped.has(entry.reading) == any skip in @skips { was_logged_in(entry, skip) }
  }
  claim every reading in @skipped { @seen.has(reading) }
  // The idle stretches are just those that skip nothing.
  claim every skip in @skips { @idle_skips.has(skip) == not @has_row_in(skip) }
  claim every skip in @idle_skips { @skips.has(skip) }

// This shares nothing with `Skip.covers`, so that a slip there can't change it too.
spec fn was_logged_in(entry: Entry, skip: Skip) -> Bool {
  moment = if entry.time.has_date { entry.time.moment } else { entry.reading.time }
  entry.time.has_date == skip.from.has_date and skip.from.moment <= moment <= skip.to.moment
}

pub spec fn Logbook.has_row_in(self, skip: Skip) -> Bool {
  any entry in @kept { was_logged_in(entry, skip) }
}

pub fn Logbook.new(take skips: List<Skip> = []) -> Logbook {
  claim result.skips == skips

  Logbook {
    rows: 0,
    readings: [],
    rejected: Tally.new(),
    skips,
    idle_skips: skips,
    skipped: Set(),
    seen: Set(),
    instants: Set(),
    kept: proof_only([]),
  }
}

pub fn Logbook.add_file(edit self, text: Str) {
  claim if succeeds { @rows == old @rows + rows_in(text) }
  claim if fails { identical(self, old self) }
  claim @skips == old @skips

  // Every header is read before any row is added, so that a refused file adds nothing.
  lines = filled_lines(text)
  logs = split_into_logs(lines)
  for at, log in logs {
    invariant @rows == old @rows + logs[..at].sum(done => 1 + done.rows.size) - min(at, 1)

    // Each header but the file's first counts as a row.
    if at > 0 {
      @rows += 1
      @rejected.reject(:later_header)
    }

    @add_rows(log)
  }
}

fn Logbook.add_rows(edit self, log: SingleLog) {
  claim @rows == old @rows + log.rows.size
  claim @skips == old @skips

  for line in log.rows { @add_row(log.layout, line) }
}

fn Logbook.add_row(edit self, layout: Layout, line: Str) {
  claim @rows == old @rows + 1
  claim @skips == old @skips

  @rows += 1
  entry = {
    row = Row.read(layout, line)
    Entry { reading: row.reading(), time: row.time }
  } catch reason {
    @rejected.reject(reason)
    return
  }

  // Exports that overlap, or a log that's named twice, mustn't make thin data look plentiful.
  is_new_reading = @seen.add(entry.reading)
  is_new_instant = not entry.time.has_date or @instants.add(entry.time.moment)
  if not is_new_reading or not is_new_instant or @readings.last()?.time == entry.reading.time {
    @rejected.reject(:repeated)
  } else {
    @readings.push(entry.reading)
    @kept = proof_only(@kept + [entry])
    if @skips.any(skip => skip.covers(entry.time)) {
      @skipped.add(entry.reading)
      @idle_skips.retain(skip => not skip.covers(entry.time))
    }
  }
}
