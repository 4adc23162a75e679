// The targets as a table for a navigator's software.
import ./figures { is_speed, is_target_angle, is_whole_number }
import ./polar { Band }
import ./targets { Targets, target_at }
import ./units { Angle, knots }

const corner = `TWA\TWS`

pub fn polar_file(targets: Targets) -> Text {
  var text = line(corner, targets.bands.map(band => wind_cell(band)))
  for angle in targets.angles {
    text.add(line("{angle}", targets.bands.map(band => target_cell(band, angle))))
  }

  text
}

// The corner alone isn't enough, since a log's other columns may have any names.
pub fn is_polar_file_header(first_line: [u8]) -> Bool {
  winds = first_line.strip_prefix("{corner}\t") else return false
  winds.split('\t').all(wind => is_whole_number(wind))
}

// Whether a polar file could have a line of this form. A log's row may be numbers and tabs too, so
// not just any number will do.
pub fn is_polar_file_line(text: Str) -> Bool {
  (angle, some(cells)) = text.cut('\t') else return false
  is_polar_file_header(text)
    or (is_target_angle(angle)
      and not cells.is_blank()
      and cells.split('\t').all(cell => cell.is_empty() or is_speed(cell)))
}

fn line(heading: Str, cells: [Text]) -> Text { "{heading}\t{cells.join("\t")}\n" }

fn wind_cell(band: Band) -> Text {
  wind = band.wind else panic("a polar file is made from target winds")
  "{wind}"
}

// A missing target is left empty, since 0 would say that the boat stops there.
fn target_cell(band: Band, angle: Angle) -> Text {
  target = target_at(band, angle) else return ""
  knots(target.speed).to_fixed(2)
}
