// The targets as a table for a navigator's software. overwrite.stet recognizes an earlier one by
// the forms of its lines, so it has to follow any change to them.
import ./polar { Band }
import ./targets { Targets, target_at }
import ./units { Angle, knots }

pub const corner = `TWA\TWS`

pub fn polar_file(targets: Targets) -> Text {
  var text = line(corner, targets.bands.map(band => wind_cell(band)))
  for angle in targets.angles {
    text.add(line("{angle}", targets.bands.map(band => target_cell(band, angle))))
  }

  text
}

fn line(heading: Str, cells: [Text]) -> Text { "{heading}\t{cells.join("\t")}\n" }

fn wind_cell(band: Band) -> Text {
  wind = band.wind else panic("a polar file is made from target winds")
  "{wind}"
}

// A missing target is left empty, since 0 would say that the boat stops there.
fn target_cell(band: Band, angle: Angle) -> Text {
  target = target_at(band.curves, angle) else return ""
  knots(target.speed).to_fixed(2)
}
