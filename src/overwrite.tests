// The tests of `-o` itself are in commands/saving.tests.
import ./curve { Curve, Recipe }
import ./samples { Offset, Start, bunched, curve_over, curves_in }
import ./target_winds { TargetWind }
import ./targets { Targets }
import ./units { Speed }

test "any card or polar file can be replaced, with either line ending" (
  wind: TargetWind,
  start: Start,
  port: List<(Offset, Speed)>,
  starboard: List<(Offset, Speed)>,
) {
  curves =
    [port, starboard].map(points => Curve.fit(bunched(start, points), Recipe { min_samples: 1 }))

  // A run at the wind's own speed has no AWA.
  run = curve_over([(180, 180)], _ => 2000)
  targets = Targets.of([curves_in(2, run, run), curves_in(wind, curves[0], curves[1])])
  for text in [card.card(targets), polar_file.polar_file(targets)] {
    expect holds_targets(text) and holds_targets(text.replace("\n", "\r\n"))
  }
}
