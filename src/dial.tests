import ./curve { Curve }
import ./curve_pair { CurvePair }
import ./samples { curve_over }

fn port_only(take port: Curve) -> WindGroup {
  WindGroup { title: "8–12 kn", curves: CurvePair { port, starboard: curve_over([], _ => 0) } }
}

fn group_at(speed: Int) -> WindGroup { port_only(curve_over([(40, 50), (60, 90)], _ => speed)) }

test "the rings are round numbers, and reach past the fastest curve" {
  expect Scale.fitting([group_at(500)]) == Scale { step: 1000, rings: 1 }
  expect Scale.fitting([group_at(7500), group_at(3000)]) == Scale { step: 1000, rings: 8 }
  expect Scale.fitting([group_at(8000)]) == Scale { step: 1000, rings: 9 }
  expect Scale.fitting([group_at(23_000)]) == Scale { step: 5000, rings: 5 }
  expect Scale.fitting([group_at(90_000)]) == Scale { step: 10_000, rings: 10 }
}

test "the rings reach past a sector that's far faster than the smoothed curve" {
  port = curve_over([(70, 110)], angle => if angle == 90 { 14_000 } else { 6000 })
  expect Scale.fitting([port_only(port)]) == Scale { step: 2000, rings: 8 }
}

test "upwind is up, and port is on the left" {
  scale = Scale { step: 1000, rings: 8 }
  expect scale.place(:starboard, 0, 8000) == Point { x: 490.0, y: 170.0 }
  expect scale.place(:port, 90, 4000) == Point { x: 290.0, y: 570.0 }
}

test "a curve with a gap is two lines, and a side with no samples is none" {
  scale = Scale { step: 1000, rings: 8 }
  expect curve(group_at(5000), :port, scale, "red").text().count("<polyline") == 2
  expect curve(group_at(5000), :starboard, scale, "red").text().count("<polyline") == 0
}

test "a best angle is marked on its curve, and nowhere if it wasn't measured" {
  scale = Scale { step: 1000, rings: 8 }
  found = markers([group_at(5000)], scale)
  expect found.map(marker => marker.title) == ["8–12 kn, port tack, best upwind: 40°"]
  expect found[0].at == scale.place(:port, 40, 5000) and found[0].best.is_at_edge
}
