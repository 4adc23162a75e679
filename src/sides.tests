import ./samples { curve_over }

test "the sides are compared only where both were measured" {
  band = Band {
    low: 8,
    high: 12,
    port: curve_over([(40, 100)], angle => 4000 + 20 * angle),
    starboard: curve_over([(50, 55), (90, 170)], angle => 4500 + 10 * angle),
  }

  expect lead_at(band, 55) == -50
  expect lead_at(band, each(49, 56, 89, 101)) is none
  expect mean_lead(band, :beating) == -25
  expect mean_lead(band, :reaching) == -450
  expect mean_lead(band, :running) is none
}

test "each angle belongs to one point of sail" {
  for angle in 0..=180 {
    expect PointOfSail.all.count(point => point.first <= angle <= point.last) == 1
  }
}

test "beating is up to 60°, and running is from 130°" {
  expect (PointOfSail.beating.last, PointOfSail.running.first) == (60, 130)
}
