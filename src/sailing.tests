// Readings and logs for other modules' tests. They're made from the true wind, so that a test can
// say what was sailed, and leave out what the instruments showed.
import ./logbook as log { Logbook }
import ./units { nearest }
import ./wind { Reading }

// What's really happening at one moment, in knots and in degrees off the bow. The angle is negative
// on port tack.
pub data Truth { boat: F64 = 6.0, wind: F64 = 10.0, angle: F64 = 45.0 }

// The speed and the angle of the wind that's felt on board. This uses nothing from wind.stet, which
// the tests have to check.
pub fn Truth.apparent_wind(self) -> (F64, F64) {
  ahead = @wind * @angle.to_radians().cos() + @boat
  abeam = @wind * @angle.to_radians().sin()
  (ahead.hypot(abeam), abeam.atan2(ahead).to_degrees())
}

pub fn reading_of(ms: Int, truth: Truth) -> Reading {
  (speed, angle) = truth.apparent_wind()
  Reading {
    time: Moment.from_ms(ms),
    boat_speed: nearest(truth.boat * 1000.0),
    apparent_speed: nearest(speed * 1000.0),
    apparent_angle: nearest(angle * 100.0).floor_mod(36_000),
  }
}

// A row's cells after its time, rounded as a logger would round them.
pub fn cells(truth: Truth) -> Text {
  (speed, angle) = truth.apparent_wind()
  "{truth.boat.to_fixed(2)},{speed.to_fixed(2)},{angle.to_fixed(1)}"
}

pub fn log_of(rows: Size, row_at: fn(Int) -> Text, header: Str = "time,bsp,aws,awa") -> Text {
  "{header}\n{List.filled_by(rows, row_at).join("\n")}\n"
}

// Each leg has a row a second, and a gap follows it. 40 rows leave 20 steady samples.
pub fn log_of_legs(legs: [Truth], rows: Size = 40) -> Text {
  log_of(legs.size * rows, at => "{at / rows * 100 + at % rows},{cells(legs[at / rows])}")
}

pub fn logbook_of(text: Str) -> Logbook {
  var logbook = Logbook.new()
  logbook.add_file(text)
  logbook
}
