import ./curve { Recipe }
import ./samples { Offset, Start, bunched, curve_over }

test "the best angles are where calculus puts them" {
  // x cos x peaks at 49.3°.
  upwind = best_angle(curve_over([(30, 90)], angle => 100 * angle), :upwind)
  expect upwind == Best { angle: 49, speed: 4900, is_at_edge: false }
  expect upwind?.vmg() == 3214

  // (270 - x) cos x is lowest at 153.7°.
  downwind = best_angle(curve_over([(90, 180)], angle => 50 * (270 - angle)), :downwind)
  expect downwind == Best { angle: 154, speed: 5800, is_at_edge: false }
  expect downwind?.vmg() == 5213
}

test "if the real best angle wasn't measured, the nearest end of a curve is marked as an edge" {
  curve = curve_over([(30, 40), (55, 90)], angle => 100 * angle)
  expect best_angle(curve, :upwind) == Best { angle: 55, speed: 5500, is_at_edge: true }
}

test "dead downwind isn't an edge" {
  curve = curve_over([(150, 180)], _ => 5000)
  expect best_angle(curve, :downwind) == Best { angle: 180, speed: 5000, is_at_edge: false }
}

test "a beam reach has no best angle" {
  curve = curve_over([(75, 105)], _ => 5000)
  expect best_angle(curve, each(Goal.all)) is none
}

test "a best angle that's cut short by the reach is marked as an edge" {
  curve = curve_over([(90, 120)], angle => max(400 * (115 - angle), 0))
  expect best_angle(curve, :downwind) is some(Best { angle: 110, is_at_edge: true, .. })
}

test "no drawn point beats the best, by plain trigonometry" (
  start: Start,
  points: List<(Offset, Speed)>,
  goal: Goal,
) {
  curve = Curve.fit(bunched(start, points), Recipe { min_samples: 1 })
  (first, last) = if goal == :upwind { (0, 70) } else { (110, 180) }
  for angle in first..=last {
    speed = curve.speed_at(angle) else continue
    made_good = F64(speed) * F64(angle).to_radians().cos().abs()
    expect best_angle(curve, goal) is some(best) and F64(best.vmg()) > made_good - 1.5
  }
}

test "progress is the speed along the wind, at every angle" {
  for angle in 0..=180 {
    made_good = 10_000.0 * F64(angle).to_radians().cos().abs()
    expect (F64(Best { angle, speed: 10_000, is_at_edge: false }.vmg()) - made_good).abs() < 1.01
  }
}
