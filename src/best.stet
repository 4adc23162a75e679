// The angles at which a curve makes the fastest progress upwind and downwind.
import ./curve { Curve }
import ./units { Angle, Speed, nearest }

// Between the two is a beam reach. A boat that has only reached hasn't tried to go either way, so
// it has no best angle.
pub table Goal | title: Str | first: Angle | last: Angle {
  upwind       | "Upwind"   | 0            | 70
  downwind     | "Downwind" | 110          | 180
}

// `is_at_edge` says that the curve, or the search, ends here, so a better angle may lie just beyond
// it.
pub data Best { angle: Angle, speed: Speed, is_at_edge: Bool }

// The share of the boat's speed that's along the wind, in millionths, for each Angle.
const along_wind: List<u32> =
  List.filled_by(181, angle => u32(nearest(F64(angle).to_radians().cos().abs() * 1_000_000.0)))

fn progress(angle: Angle, speed: Speed) -> Int { speed * Int(along_wind[angle]) }

// Velocity made good: the speed straight toward the wind, or straight away from it.
pub fn Best.vmg(self) -> Int { progress(@angle, @speed) / 1_000_000 }

pub fn best_angle(curve: Curve, goal: Goal) -> Best? {
  claim (result is none) == every angle in goal.first..=goal.last { curve.speed_at(angle) is none }
  claim if result is some(best) {
    goal.first <= best.angle <= goal.last and curve.speed_at(best.angle) == best.speed
  }

  claim if result is some(best) {
    every angle in goal.first..=goal.last {
      if curve.speed_at(angle) is some(speed) {
        progress(angle, speed) <= progress(best.angle, best.speed)
      }
    }
  }

  // A tie goes to the angle nearer the bow.
  claim if result is some(best) {
    every angle in goal.first..best.angle {
      if curve.speed_at(angle) is some(speed) {
        progress(angle, speed) < progress(best.angle, best.speed)
      }
    }
  }

  // A best angle is only called certain if it's been compared with the angles on both sides of it.
  claim if result is some(best) {
    best.is_at_edge
      == (best.angle == 0
        or best.angle == 70
        or best.angle == 110
        or curve.speed_at(best.angle - 1) is none
        or (best.angle < 180 and curve.speed_at(best.angle + 1) is none))
  }

  var best: Best? = none
  for angle in goal.first..goal.last + 1 {
    speed = curve.speed_at(angle) else continue
    if best is some(so_far) and progress(angle, speed) <= progress(so_far.angle, so_far.speed) {
      continue
    }

    best = Best { angle, speed, is_at_edge: is_at_edge(curve, goal, angle) }
  }

  best
}

// Nothing lies beyond dead downwind, so that's no edge.
fn is_at_edge(curve: Curve, goal: Goal, angle: Angle) -> Bool {
  [angle - 1, min(angle + 1, 180)].any(beside => {
    beside < goal.first or beside > goal.last or curve.speed_at(beside) is none
  })
}
