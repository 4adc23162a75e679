import ./curve { Curve, Recipe }
import ./samples { curve_over }
import ./steady { Sample }

test "each point of sail has its own lead, and each side its own wind" {
  band = Band {
    low: 8,
    high: 12,
    port: curve_over([(40, 55), (80, 110), (140, 170)], _ => 5000),
    starboard: Curve.fit(
      [(45, 5100), (90, 4800), (150, 5300)].map(((angle, boat_speed)) => Sample {
        side: :starboard,
        angle,
        boat_speed,
        wind_speed: 11_500,
      }),
      Recipe { min_samples: 1 },
    ),
  }

  expect side_headings() == ["Beating", "Reaching", "Running", "Mean wind, P / S"]
  expect side_cells(band) == ["+0.10", "−0.20", "+0.30", "10.0 / 11.5"]
}
