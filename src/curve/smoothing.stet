// Draws a smooth line along the marks of one segment.
part of curve

fn Segment.smooth(self) -> List<Speed?> {
  claim keeps_to(result, @marks)

  fits = List.filled_by(181, angle => @fit_at(angle))
  List.filled_by(181, angle => speed_within_limits(fits, angle))
}

// A smooth line can overshoot the marks, so it comes with a ceiling: the fastest mark in this
// sector and the two beside it. On a steep slope it can fall far short of them too, so its floor
// is a tenth below the slowest. That leaves room for ordinary smoothing.
data Limits { floor: Speed, ceiling: Speed } where floor <= ceiling

fn Limits.of(a: Mark, b: Mark, c: Mark) -> Limits {
  slowest = min(a.speed, min(b.speed, c.speed))
  Limits { floor: slowest - slowest / 10, ceiling: max(a.speed, max(b.speed, c.speed)) }
}

fn Limits.nearest(self, speed: F64) -> Speed { speed.round().to_int_clamped(@floor, @ceiling) }

data Fit { speed: F64, limits: Limits }

// The line goes from the segment's first mark to its last, and no further.
fn Segment.fit_at(self, angle: Angle) -> Fit? {
  claim (result is not none) == reaches(@marks, angle)
  claim if result is some(fit) {
    is_within_limits(@marks, angle, fit.limits.floor)
      and is_within_limits(@marks, angle, fit.limits.ceiling)
  }

  sector = sector_of(angle)
  own = try @marks[sector]
  below = mark_at(@marks, sector - 1)
  above = mark_at(@marks, sector + 1)
  if angle < own.angle and below is none { return none }
  if angle > own.angle and above is none { return none }

  Fit {
    speed: trend_speed(@marks.filter_map(mark => mark), angle),
    limits: Limits.of(below else own, own, above else own),
  }
}

// Cutting off an overshoot would leave a corner, which could pass for a best angle. So the curve
// around it is eased down too.
fn speed_within_limits(fits: [Fit?], angle: Angle) -> Speed? {
  require fits.size == 181
  claim (result is none) == (fits[angle] is none)
  claim if result is some(speed) and fits[angle] is some(fit) {
    fit.limits.floor <= speed <= fit.limits.ceiling
  }

  own = try fits[angle]
  var easing = 0.0
  for direction in [-1, 1] {
    var at = Int(angle)
    while fits.get(at) is some(some(fit)) {
      easing = max(easing, (fit.speed - F64(fit.limits.ceiling)) * nearness(at, angle))
      at += direction
    }
  }

  own.limits.nearest(own.speed - easing)
}

// Fits a straight line to the marks, in which the nearest count the most, and returns its speed at
// this angle. A weighted average would be simpler, but would lift the slow end of a curve, and so
// tell the helm to pinch.
fn trend_speed(marks: [Mark], angle: Angle) -> F64 {
  total = marks.sum(mark => weight(mark, angle))
  mean_angle = marks.sum(mark => weight(mark, angle) * F64(mark.angle)) / total
  mean_speed = marks.sum(mark => weight(mark, angle) * F64(mark.speed)) / total
  if marks.size == 1 { return mean_speed }

  spread = marks.sum(mark => weight(mark, angle) * (F64(mark.angle) - mean_angle).powi(2))
  trend = marks.sum(mark => {
    weight(mark, angle) * (F64(mark.angle) - mean_angle) * (F64(mark.speed) - mean_speed)
  })

  mean_speed + trend / spread * (F64(angle) - mean_angle)
}

fn weight(mark: Mark, angle: Angle) -> F64 {
  F64(mark.samples).sqrt() * nearness(mark.angle, angle)
}

// A bell curve around `angle`. Speed changes quickly with angle when close-hauled and slowly off
// the wind, so it widens from 5° at a wind angle of 40° to 12° on a run.
fn nearness(other: Int, angle: Angle) -> F64 {
  distance = F64(other - angle) / (3.0 + F64(angle) / 20.0)
  (-0.5 * distance * distance).exp()
}
