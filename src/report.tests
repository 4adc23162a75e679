import ./curve { Curve, Recipe }
import ./samples { Offset, curve_over }
import ./steady { Sample }
import ./units { Side, Speed }

test "each point of sail has its own lead, and each side its own wind" {
  curves = CurvePair {
    port: curve_over([(40, 55), (80, 110), (140, 170)], _ => 5000),
    starboard: Curve.fit(
      [(45, 5100), (90, 4800), (150, 5300)].map(((angle, boat_speed)) => Sample {
        side: :starboard,
        angle,
        boat_speed,
        wind_speed: 11_500,
      }),
      Recipe { min_samples: 1 },
    ),
  }

  expect side_headings() == ["Beating", "Reaching", "Running", "Mean wind, P / S"]
  expect side_cells(curves) == ["+0.10", "−0.20", "+0.30", "10.0 / 11.5"]
}

fn curves_of(port: [Sample], starboard: [Sample]) -> CurvePair {
  recipe = Recipe { min_samples: 1 }
  CurvePair { port: Curve.fit(port, recipe), starboard: Curve.fit(starboard, recipe) }
}

test "a reach on one side doesn't hide that it had less wind on the beat" {
  beat = Sample { side: :port, angle: 45, boat_speed: 5000, wind_speed: 8200 }
  reach = Sample { side: :port, angle: 100, boat_speed: 7000, wind_speed: 11_800 }
  other_beat = Sample { side: :starboard, angle: 45, boat_speed: 5500, wind_speed: 10_000 }
  expect side_cells(curves_of([beat, reach], [other_beat])) == ["+0.50", "–", "–", "8.2 / 10.0"]
}

fn sailed(side: Side, first: Int, points: [(Offset, Speed, Speed)]) -> List<Sample> {
  points.map(((offset, boat_speed, wind_speed)) => Sample {
    side,
    angle: first + offset,
    boat_speed,
    wind_speed,
  })
}

test "sailing that the other side never did changes no cell of the comparison" (
  port_beats: List<(Offset, Speed, Speed)>,
  starboard_beats: List<(Offset, Speed, Speed)>,
  port_reaches: List<(Offset, Speed, Speed)>,
  starboard_runs: List<(Offset, Speed, Speed)>,
) {
  (port, starboard) = (sailed(:port, 30, port_beats), sailed(:starboard, 30, starboard_beats))
  with_more = curves_of(
    port + sailed(:port, 80, port_reaches),
    starboard + sailed(:starboard, 140, starboard_runs),
  )
  expect side_cells(with_more) == side_cells(curves_of(port, starboard))
}

test "the time spent at each angle doesn't make the same winds look different" {
  beat = Sample { side: :port, angle: 45, boat_speed: 5000, wind_speed: 8000 }
  reach = Sample { side: :port, angle: 100, boat_speed: 7000, wind_speed: 11_000 }
  starboard = [beat, reach, reach].map(sample => Sample { ..sample, side: :starboard })
  expect side_cells(curves_of([beat, beat, reach], starboard))[3] == "9.5 / 9.5"
}
