import ./samples { curve_over, curves_in }

test "a target is the mean of the two curves, or the only one, and no break is filled in" {
  (port, starboard) =
    (curve_over([(40, 50)], _ => 5000), curve_over([(45, 55), (65, 70)], _ => 6000))
  curves = CurvePair { port, starboard }
  expect target_at(curves, 40) == Target { speed: 5000, only_side: :port }
  expect target_at(curves, 45) == Target { speed: 5500, only_side: none }
  expect target_at(curves, 55) == Target { speed: 6000, only_side: :starboard }
  expect target_at(curves, 60) is none
  expect Targets.of([curves_in(10, port, starboard)]).angles == [40, 45, 50, 55, 65, 70]
}

test "a wind whose curves miss every multiple of 5° is left out" {
  nothing = curve_over([], _ => 0)
  targets = Targets.of([
    curves_in(6, curve_over([(47, 47)], _ => 4000), nothing),
    curves_in(8, nothing, curve_over([(180, 180)], _ => 5000)),
  ])
  expect targets.winds.map(fitted => fitted.title()) == ["8 kn"] and targets.angles == [180]
}
