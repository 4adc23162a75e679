// Lays out the whole picture.
import ./dial { dial }
import ./polar { Polar, Settings }
import ./svg { Pen, Point }

const width = 980
const height = 1060

pub fn diagram(polar: Polar, settings: Settings, title: Str) -> Text {
  recipe = settings.recipe
  subtitle = "Boat speed by true wind angle: percentile {recipe.percentile} of steady sailing, in each 5° sector with {recipe.min_samples} or more samples"
  var shapes = dial(polar.bands)
  shapes.push(svg.text(Point { x: 48.0, y: 54.0 }, title, Pen { size: 30, is_bold: true }))
  shapes.push(svg.text(Point { x: 48.0, y: 90.0 }, subtitle, Pen { size: 15, color: svg.muted }))
  svg.document(title, width, height, shapes)
}
