// Speeds and angles are whole numbers, so that sums are exact and rules about them can be proved.

// One knot, as a Speed.
pub const knot = 1000

// Thousandths of a knot. The limit leaves room for the true wind of the fastest reading.
pub type Speed = Int where 0 <= it <= 200 * knot

// Whole degrees between the bow and the true wind, on either side.
pub type Angle = Int where 0 <= it <= 180

// The side of the boat that the wind comes over.
pub table Side | title: Str {
  port         | "Port"
  starboard    | "Starboard"
}

pub fn knots(speed: Int) -> F64 { F64(speed) / F64(knot) }

// Rounds a number that was worked out from speeds and angles, and so is finite and small.
pub fn nearest(number: F64) -> Int { number.round().to_int() else panic("the number is finite") }
