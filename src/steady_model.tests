// A slow, plain model of NOTES.md's rules for steady sailing, which steady.tests compares with the
// real code. It looks at every pair of rows, keeps no running sums, and calls nothing in
// steady.stet.
import ./steady { Sample }
import ./tally { Reason }
import ./units { nearest }
import ./wind { Reading }

pub type Verdict = steady(Sample) | rejected(Reason)

pub fn model_verdicts(readings: [Reading], tolerance: Int, skipped: [Reading]) -> List<Verdict> {
  var stints = List<List<Row>>()
  for at, reading in readings {
    if at == 0 or reading.time.ms() - readings[at - 1].time.ms() is not 1..=5000 { stints.push([]) }

    wind = reading.true_wind()
    stints[stints.size - 1].push(Row {
      ms: reading.time.ms(),
      boat: reading.boat_speed,
      wind: wind.speed(),
      ahead: wind.ahead,
      abeam: wind.abeam,
      is_skipped: skipped.has(reading),
    })
  }

  stints.flat_map(rows => verdicts_of(rows, tolerance))
}

data Row { ms: Int, boat: Int, wind: Int, ahead: Int, abeam: Int, is_skipped: Bool }
data Mean { boat: Int, wind: Int, degrees: F64 }

fn mean_of(rows: [Row]) -> Mean {
  Mean {
    boat: rows.sum(row => row.boat) / rows.size,
    wind: rows.sum(row => row.wind) / rows.size,
    degrees: F64(rows.sum(row => row.abeam)).atan2(F64(rows.sum(row => row.ahead))).to_degrees(),
  }
}

fn rows_between(rows: [Row], from_ms: Int, to_ms: Int) -> List<Row> {
  rows.filter(row => from_ms <= row.ms <= to_ms)
}

// Whether the angle, the boat's speed and the wind's speed each differ by more than their limits.
fn changes(a: Mean, b: Mean, percent: Int) -> (Bool, Bool, Bool) {
  degrees = (a.degrees - b.degrees).abs()
  (boat, wind) = ((a.boat - b.boat).abs() * 100, (a.wind - b.wind).abs() * 100)
  (
    [degrees, 360.0 - degrees].all(turn => turn * 100.0 > F64(10 * percent)),
    boat > 300 * percent and boat > min(a.boat, b.boat) / 20 * percent,
    wind > 1500 * percent and wind > min(a.wind, b.wind) * 3 / 20 * percent,
  )
}

fn changes_at(rows: [Row], row: Row, percent: Int) -> (Bool, Bool, Bool) {
  before = rows_between(rows, row.ms - 5000, row.ms - 1)
  after = rows_between(rows, row.ms + 1, row.ms + 5000)
  if before.is_empty() or after.is_empty() { return (false, false, false) }

  (from, to) = (mean_of(before), mean_of(after))
  changes_side = (from.degrees < 0.0) != (to.degrees < 0.0)
  is_tack = changes_side and max(from.degrees.abs(), to.degrees.abs()) < 90.0
  is_gybe = changes_side and changes(from, to, 100).0
  (angle, boat, wind) = changes(from, to, percent)
  (angle or is_tack or is_gybe, boat, wind)
}

fn turns_slowly_at(rows: [Row], row: Row, percent: Int) -> Bool {
  before = mean_of(rows_between(rows, row.ms - 15_000, row.ms - 1))
  after = mean_of(rows_between(rows, row.ms + 1, row.ms + 15_000))
  degrees = (before.degrees - after.degrees).abs()
  [degrees, 360.0 - degrees].all(turn => turn * 100.0 > F64(12 * percent))
}

// What's wrong with each row, by the seconds around it. The rows have no gap between them.
fn faults_of(rows: [Row], percent: Int) -> List<Reason?> {
  turns = rows.filter(row => changes_at(rows, row, percent).0)
  inner = rows_between(rows, rows[0].ms + 15_000, rows[rows.size - 1].ms - 5000)
  clear = inner.filter(row => not turns.any(turn => turn.ms - 5000 <= row.ms <= turn.ms + 15_000))
  rows.map(row => {
    if not inner.has(row) { return some(Reason.near_gap) }
    whole = mean_of(rows_between(rows, row.ms - 5000, row.ms + 5000))
    if whole.boat < 500 { return :stopped }
    if whole.wind < 2000 { return :calm }
    if turns.has(row) { return :turning }
    if not clear.has(row) { return :near_turn }
    if changes(mean_of([row]), whole, 3 * percent) != (false, false, false) { return :spike }
    if changes_at(rows, row, percent).1 { return :changing_speed }
    if changes_at(rows, row, percent).2 { return :changing_wind }
    if turns_slowly_at(rows, row, percent) { return :turning_slowly }
    none
  })
}

fn verdicts_of(rows: [Row], percent: Int) -> List<Verdict> {
  faults = faults_of(rows, percent)
  var faultless = List<Row>(), faulty = List<Row>()
  for at, row in rows {
    if faults[at] is none { faultless.push(row) } else { faulty.push(row) }
  }

  steady = faultless.filter(row => {
    not row.is_skipped
      and rows_between(faultless, row.ms - 5000, row.ms + 5000).size
        > rows_between(faulty, row.ms - 5000, row.ms + 5000).size
  })

  List.filled_by(rows.size, at => {
    if rows[at].is_skipped { return Verdict.rejected(:skipped) }
    if faults[at] is some(reason) { return :rejected(reason) }
    if not steady.has(rows[at]) { return :rejected(:unsettled) }
    mean = mean_of(rows_between(steady, rows[at].ms - 5000, rows[at].ms + 5000))
    if mean.degrees.abs() < 24.5 { return :rejected(:head_to_wind) }
    :steady(Sample {
      side: if mean.degrees < 0.0 { :port } else { :starboard },
      angle: nearest(mean.degrees.abs()),
      boat_speed: mean.boat,
      wind_speed: mean.wind,
    })
  })
}
