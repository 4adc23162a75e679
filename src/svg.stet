// The shapes, lettering and colors that the diagram is drawn with.
import markup
import ./units { nearest }

pub const ink = "#1c2b39"
pub const muted = "#62717f"
pub const rule = "#d3dbe2"
pub const paper = "#ffffff"

// In pixels, from the top left.
pub data Point { x: F64, y: F64 }

pub type Anchor = start | middle | end

pub data Pen { size: Int = 14, color: Text = ink, anchor: Anchor = :start, is_bold: Bool = false }

fn pixels(length: F64) -> F64 { length.round_to(1) }

// The text is centered on `at` from top to bottom.
pub fn text(at: Point, words: Str, pen: Pen) -> Html {
  weight = if pen.is_bold { 700 } else { 400 }
  baseline = pixels(at.y + 0.35 * F64(pen.size))
  """
    <text x="{pixels(at.x)}" y="{baseline}" font-size="{pen.size}" font-weight="{weight}" text-anchor="{pen.anchor.name}" fill="{pen.color}">{words}</text>

    """
}

fn path(points: [Point]) -> Text {
  points.map(point => "{pixels(point.x)},{pixels(point.y)}").join(" ")
}

pub fn polygon(points: [Point], fill: Str) -> Html {
  "<polygon points=\"{path(points)}\" fill=\"{fill}\"/>\n"
}

pub fn line(points: [Point], color: Str, width: F64) -> Html {
  // A lone point is written twice, so that the line's round ends make a dot of it.
  drawn = if points.size == 1 { points + points } else { copy points }
  "<polyline points=\"{path(drawn)}\" fill=\"none\" stroke=\"{color}\" stroke-width=\"{width}\"/>\n"
}

pub fn circle(
  center: Point,
  radius: F64,
  fill: Str,
  outline: Str = "none",
  width: F64 = 1.0,
) -> Html {
  """
    <circle cx="{pixels(center.x)}" cy="{pixels(center.y)}" r="{pixels(radius)}" fill="{fill}" stroke="{outline}" stroke-width="{width}"/>

    """
}

pub fn box(corner: Point, width: F64, height: F64, fill: Str) -> Html {
  """
    <rect x="{pixels(corner.x)}" y="{pixels(corner.y)}" width="{pixels(width)}" height="{pixels(height)}" fill="{fill}"/>

    """
}

// A browser shows the title when the pointer rests on the shapes.
pub fn group(title: Str, shapes: [Html]) -> Html { "<g><title>{title}</title>\n{shapes}</g>\n" }

pub fn document(title: Str, width: Int, height: Int, shapes: [Html]) -> Text {
  background = box(Point { x: 0.0, y: 0.0 }, F64(width), F64(height), paper)
  page: Html = """
    <svg xmlns="http://www.w3.org/2000/svg" width="{width}" height="{height}" viewBox="0 0 {width} {height}" font-family="Helvetica, Arial, sans-serif" stroke-linecap="round" stroke-linejoin="round">
    <title>{title}</title>
    {background}{shapes}</svg>

    """
  page.xml()
}

// Blue for the lightest wind, through green, amber and red, to purple for the strongest.
const ramp = [[47, 143, 214], [19, 153, 128], [214, 148, 0], [217, 72, 43], [125, 46, 150]]

pub fn wind_color(index: Int, count: Int) -> Text {
  require 0 <= index < count

  position = F64(index * (ramp.size - 1)) / F64(max(count - 1, 1))
  below = min(nearest(position.floor()), ramp.size - 2)
  var color = "#"
  for channel in 0..3 {
    (from, to) = (F64(ramp[below][channel]), F64(ramp[below + 1][channel]))
    color.add(nearest(from + (to - from) * (position - F64(below))).hex(2))
  }

  color
}

// The positions from `start` up to, but not including, `end`.
pub data Stroke { start: Size, end: Size }

// Splits a series into the strokes that draw it, so that the pen is lifted at every hole.
pub fn strokes(values: [Int?]) -> List<Stroke> {
  claim every stroke in result {
    stroke.start < stroke.end <= values.size
      and every at in stroke.start..stroke.end { values[at] is not none }
  }

  // Each value is drawn, and is joined to the next if there's one.
  claim every at, value in values {
    if value is not none {
      any stroke in result { stroke.start <= at < stroke.end }
    }
  }

  claim every stroke in result { stroke.end == values.size or values[stroke.end] is none }

  var found = List<Stroke>(), start = 0
  while start < values.size {
    invariant every at, value in values {
      if at < start and value is not none {
        any stroke in found { stroke.start <= at < stroke.end }
      }
    }

    var end = start
    while end < values.size and values[end] is not none { end += 1 }
    if end > start { found.push(Stroke { start, end }) }
    start = end + 1
  }

  found
}

// Draws a series that has holes in it. `place` is given a position and the value there.
pub fn broken_line(
  values: [Int?],
  color: Str,
  width: F64,
  place: fn(Int, Int) -> Point,
) -> List<Html> {
  strokes(values).map(stroke => {
    var points = List<Point>()
    for at in stroke.start..stroke.end {
      points.push(place(at, values[at] else panic("a stroke has no holes")))
    }

    line(points, color, width)
  })
}
