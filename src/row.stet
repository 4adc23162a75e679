// Reads one row of a log, in two steps: its cells as numbers, and then those as a reading. Each
// step fails with the reason that the row is rejected for.
import ./header { Layout }
import ./notation { DecimalMark, LoggedTime, cells_of, number_of, time_of }
import ./tally { Reason }
import ./units { knot, nearest }
import ./wind { LoggedSpeed, Reading, VaneAngle }

// A readable row. Its values are in knots and degrees, and may be impossible.
pub data Row { time: LoggedTime, boat_speed: F64, apparent_speed: F64, apparent_angle: F64 }

pub fn Row.read(layout: Layout, line: Str) -> Row {
  cells = cells_of(line, layout.separator) else fail Reason.malformed
  if cells.size != layout.width { fail Reason.malformed }

  // A log that isn't separated by commas may use them as decimal marks.
  mark: DecimalMark = if layout.separator == ',' { :point } else { :point_or_comma }
  Row {
    time: time_of(cells[layout.time], mark) else fail Reason.bad_time,
    boat_speed: number_of(cells[layout.boat_speed], mark) else fail Reason.missing_value,
    apparent_speed: number_of(cells[layout.apparent_speed], mark) else fail Reason.missing_value,
    apparent_angle: number_of(cells[layout.apparent_angle], mark) else fail Reason.missing_value,
  }
}

pub fn is_readable(layout: Layout, line: Str) -> Bool {
  _ = Row.read(layout, line) catch _ { return false }
  true
}

pub fn Row.reading(self) -> Reading {
  reading = Reading {
    time: @time.reading_time,
    boat_speed: speed_of(@boat_speed) else fail Reason.out_of_range,
    apparent_speed: speed_of(@apparent_speed) else fail Reason.out_of_range,
    apparent_angle: angle_of(@apparent_angle) else fail Reason.out_of_range,
  }

  if reading.apparent_speed == 0 { fail Reason.no_wind }
  reading
}

fn speed_of(knots: F64) -> LoggedSpeed? { LoggedSpeed.of(try (knots * F64(knot)).round().to_int()) }

// Some instruments count from -180 to 180, and others from 0 to 360.
fn angle_of(degrees: F64) -> VaneAngle? {
  if -180.0 <= degrees <= 360.0 { nearest(degrees * 100.0).floor_mod(36_000) } else { none }
}
