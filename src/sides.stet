// Compares the boat's two sides, in one strength of wind.
import ./curve_pair { CurvePair }
import ./units { Angle, Side }

// How much faster the boat is on starboard than on port.
pub fn lead_at(curves: CurvePair, angle: Int) -> Int? {
  claim (result is none)
    == (curves.port.speed_at(angle) is none or curves.starboard.speed_at(angle) is none)
  claim if result is some(lead) and curves.port.speed_at(angle) is some(port) {
    curves.starboard.speed_at(angle) is some(starboard) and starboard == port + lead
  }

  port = try curves.port.speed_at(angle)
  starboard = try curves.starboard.speed_at(angle)
  starboard - port
}

pub table PointOfSail | title: Str | first: Angle | last: Angle {
  beating             | "Beating"  | 0            | 60
  reaching            | "Reaching" | 61           | 129
  running             | "Running"  | 130          | 180
}

spec fn is_shared(curves: CurvePair, angle: Int) -> Bool {
  0 <= angle <= 180
    and curves.port.speed_at(angle) is not none
    and curves.starboard.speed_at(angle) is not none
}

spec fn shared_lead(curves: CurvePair, angle: Int) -> Int {
  if not is_shared(curves, angle) { return 0 }

  (curves.starboard.speed_at(angle) else 0) - (curves.port.speed_at(angle) else 0)
}

// The average lead over the angles that were measured on both sides, or none if there aren't any.
pub fn mean_lead(curves: CurvePair, point: PointOfSail) -> Int? {
  claim (result is none)
    == every angle in point.first..=point.last { lead_at(curves, angle) is none }
  claim if result is some(mean) {
    angles = range_list(point.first, point.last + 1)
    shared = angles.count(angle => is_shared(curves, angle))
    shared > 0 and mean == angles.sum(angle => shared_lead(curves, angle)) / shared
  }

  var total = 0, count = 0
  for angle in point.first..point.last + 1 {
    total += lead_at(curves, angle) else continue
    count += 1
  }

  if count == 0 { none } else { total / count }
}

// More wind would pass for a faster side. This is averaged by angle, as the leads are, so that it's
// the wind behind them, however long was spent at each.
pub fn mean_wind(curves: CurvePair, side: Side) -> Int? {
  var total = 0, count = 0
  for angle in 0..=180 {
    if lead_at(curves, angle) is none { continue }
    total += curves.on(side).wind_at(angle) else panic("a curve rests on samples")
    count += 1
  }

  if count == 0 { none } else { total / count }
}
