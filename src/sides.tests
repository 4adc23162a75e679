import ./samples { curve_over }

test "the sides are compared only where both were measured" {
  curves = CurvePair {
    port: curve_over([(40, 100)], angle => 4000 + 20 * angle),
    starboard: curve_over([(50, 55), (90, 170)], angle => 4500 + 10 * angle),
  }

  expect lead_at(curves, 55) == -50
  expect lead_at(curves, each(49, 56, 89, 101)) is none
  expect mean_lead(curves, :beating) == -25
  expect mean_lead(curves, :reaching) == -450
  expect mean_lead(curves, :running) is none
}

test "each angle belongs to one point of sail" {
  for angle in 0..=180 {
    expect PointOfSail.all.count(point => point.first <= angle <= point.last) == 1
  }
}

test "beating is up to 60°, and running is from 130°" {
  expect (PointOfSail.beating.last, PointOfSail.running.first) == (60, 130)
}
