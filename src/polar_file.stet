// The targets as a table for a navigator's software.
import ./polar { Band }
import ./targets { Targets, target_at }
import ./units { Angle, knots }

const corner = `TWA\TWS`

pub fn polar_file(targets: Targets) -> Text {
  var text = line(corner, targets.bands.map(band => wind_cell(band)))
  for angle in targets.angles {
    text.add(line("{angle}", targets.bands.map(band => target_cell(band, angle))))
  }

  text
}

// The corner alone isn't enough, since a log's other columns may have any names.
pub fn is_polar_file_header(first_line: [u8]) -> Bool {
  winds = first_line.strip_prefix("{corner}\t") else return false
  winds.split('\t').all(wind => wind.parse_digits(10) is not none)
}

fn line(heading: Str, cells: [Text]) -> Text { "{heading}\t{cells.join("\t")}\n" }

fn wind_cell(band: Band) -> Text {
  wind = band.wind else panic("a polar file is made from target winds")
  "{wind}"
}

// A missing target is left empty, since 0 would say that the boat stops there.
fn target_cell(band: Band, angle: Angle) -> Text {
  target = target_at(band, angle) else return ""
  knots(target.speed).to_fixed(2)
}
