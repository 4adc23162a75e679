// The targets as a table for a navigator's software. overwrite.stet recognizes an earlier one by
// the forms of its lines, so it has to follow any change to them.
import ./target_curves { TargetCurves }
import ./targets { Targets, target_at }
import ./units { Angle, knots }

pub const corner = `TWA\TWS`

pub fn polar_file(targets: Targets) -> Text {
  var text = line(corner, targets.winds.map(fitted => "{fitted.wind}"))
  for angle in targets.angles {
    text.add(line("{angle}", targets.winds.map(fitted => target_cell(fitted, angle))))
  }

  text
}

fn line(heading: Str, cells: [Text]) -> Text { "{heading}\t{cells.join("\t")}\n" }

// A missing target is left empty, since 0 would say that the boat stops there.
fn target_cell(fitted: TargetCurves, angle: Angle) -> Text {
  target = target_at(fitted.curves, angle) else return ""
  knots(target.speed).to_fixed(2)
}
