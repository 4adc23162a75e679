// Lays out the whole picture.
import markup
import ./dial { best_symbol, dial }
import ./panels { Column }
import ./polar { Polar, Settings }
import ./report { edge_note }
import ./svg { Pen, Point }
import ./units { nearest }

const width = 1548
const least_height = 1110
const margin = 48.0

pub fn diagram(polar: Polar, settings: Settings, title: Str) -> Text {
  column = Column.of(polar)
  shapes = heading(title, settings) + dial(polar.groups) + key() + column.shapes
  svg.document(title, width, max(least_height, nearest(column.y + margin / 2.0)), shapes)
}

fn heading(title: Str, settings: Settings) -> List<Html> {
  method = "Boat speed by true wind angle. Curves follow percentile {settings.recipe.percentile}"
    + " of steady sailing, and break wherever a 5° sector has fewer than"
    + " {settings.recipe.min_samples.with_noun("sample", "samples")}."
  [
    svg.text(Point { x: margin, y: 54.0 }, title, Pen { size: 30, is_bold: true }),
    svg.text(Point { x: margin, y: 90.0 }, method, Pen { size: 15, color: svg.muted }),
  ]
}

fn key() -> List<Html> {
  y = 1056.0
  pen = Pen { size: 13, color: svg.muted }
  [
    svg.circle(Point { x: 110.0, y }, 2.2, svg.muted),
    svg.text(Point { x: 122.0, y }, "one sector's speed", pen),
    best_symbol(Point { x: 272.0, y }, svg.muted, false),
    svg.text(Point { x: 286.0, y }, "best angle", pen),
    best_symbol(Point { x: 390.0, y }, svg.muted, true),
    svg.text(Point { x: 404.0, y }, "best angle (*) {edge_note}", pen),
  ]
}
