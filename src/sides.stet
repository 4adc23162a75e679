// Compares the boat's two sides, in one band of wind.
import ./polar { Band }
import ./units { Angle, Side }

// How much faster the boat is on starboard than on port.
pub fn lead_at(band: Band, angle: Int) -> Int? {
  claim (result is none)
    == (band.port.speed_at(angle) is none or band.starboard.speed_at(angle) is none)
  claim if result is some(lead) and band.port.speed_at(angle) is some(port) {
    band.starboard.speed_at(angle) is some(starboard) and starboard == port + lead
  }

  port = try band.port.speed_at(angle)
  starboard = try band.starboard.speed_at(angle)
  starboard - port
}

pub table PointOfSail | title: Str | first: Angle | last: Angle {
  beating             | "Beating"  | 0            | 60
  reaching            | "Reaching" | 61           | 129
  running             | "Running"  | 130          | 180
}

spec fn is_shared(band: Band, angle: Int) -> Bool {
  0 <= angle <= 180
    and band.port.speed_at(angle) is not none
    and band.starboard.speed_at(angle) is not none
}

spec fn shared_lead(band: Band, angle: Int) -> Int {
  if not is_shared(band, angle) { return 0 }

  (band.starboard.speed_at(angle) else 0) - (band.port.speed_at(angle) else 0)
}

// The average lead over the angles that were measured on both sides, or none if there aren't any.
pub fn mean_lead(band: Band, point: PointOfSail) -> Int? {
  claim (result is none) == every angle in point.first..=point.last { lead_at(band, angle) is none }
  claim if result is some(mean) {
    angles = range_list(point.first, point.last + 1)
    shared = angles.count(angle => is_shared(band, angle))
    shared > 0 and mean == angles.sum(angle => shared_lead(band, angle)) / shared
  }

  var total = 0, count = 0
  for angle in point.first..point.last + 1 {
    total += lead_at(band, angle) else continue
    count += 1
  }

  if count == 0 { none } else { total / count }
}

// More wind would pass for a faster side. This is averaged by angle, as the leads are, so that it's
// the wind behind them, however long was spent at each.
pub fn mean_wind(band: Band, side: Side) -> Int? {
  var total = 0, count = 0
  for angle in 0..=180 {
    if lead_at(band, angle) is none { continue }
    total += band.curve(side).wind_at(angle) else panic("a curve rests on samples")
    count += 1
  }

  if count == 0 { none } else { total / count }
}
