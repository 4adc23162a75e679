// The wind triangle: the true wind is the wind felt on board, less the boat's own motion.
import ./units { Angle, Speed, knot, nearest }

// No boat sails at 90 knots, or in a wind of 90, so anything higher is an instrument's error code.
pub type LoggedSpeed = Int where 0 <= it <= 90 * knot

// Hundredths of a degree, clockwise from the bow.
pub type VaneAngle = Int where 0 <= it < 36_000

// What the instruments showed at one moment.
pub data Reading {
  time: Moment,
  boat_speed: LoggedSpeed,
  apparent_speed: LoggedSpeed,
  apparent_angle: VaneAngle,
}

// A wind in thousandths of a knot, split into the part that comes from dead ahead and the part that
// comes from starboard. Winds are averaged in this form, since angles wrap around astern.
pub data Wind { ahead: Int, abeam: Int }

pub fn Reading.true_wind(self) -> Wind {
  radians = (F64(@apparent_angle) / 100.0).to_radians()
  Wind {
    ahead: nearest(F64(@apparent_speed) * radians.cos()) - @boat_speed,
    abeam: nearest(F64(@apparent_speed) * radians.sin()),
  }
}

pub fn Wind.speed(self) -> Int { nearest(F64(@ahead).hypot(F64(@abeam))) }

// From -180 to 180, and negative for a wind over the port side.
pub fn Wind.degrees(self) -> F64 { F64(@abeam).atan2(F64(@ahead)).to_degrees() }

// The angle between two winds, the short way round.
pub fn Wind.degrees_from(self, other: Wind) -> F64 {
  apart = (@degrees() - other.degrees()).abs()
  min(apart, 360.0 - apart)
}

// The triangle in reverse: the angle of the wind that's felt on board, to the nearest degree.
// There's none if the boat just keeps up with a following wind.
pub fn apparent_angle(wind_speed: Speed, angle: Angle, boat_speed: Speed) -> Int? {
  if angle == 180 and boat_speed == wind_speed { return none }

  radians = F64(angle).to_radians()
  ahead = F64(wind_speed) * radians.cos() + F64(boat_speed)
  abeam = F64(wind_speed) * radians.sin()
  nearest(abeam.atan2(ahead).to_degrees())
}
