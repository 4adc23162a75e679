// Reads a diagram back as a sailor would: by its own rings, labels and colors. It uses none of the
// drawing code, and relies only on each element having a line to itself.

// `group` is the title of the group that the element is in, if any.
pub data Element { tag: Text, source: Text, words: Text, group: Text }

pub fn Element.get(self, attribute: Str) -> Str {
  (@source.cut_text(" {attribute}=\"").1 else "").cut('"').0
}

pub fn Element.number(self, attribute: Str) -> F64 { number_in(@get(attribute)) }

// This tells the name of a target wind from the label of a ring.
fn Element.is_bold(self) -> Bool { @get("font-weight") == "700" }

// Where a circle or a text is centered.
pub fn Element.center(self) -> (F64, F64) {
  if @tag == "circle" { return (@number("cx"), @number("cy")) }

  (@number("x"), @number("y") - 0.35 * @number("font-size"))
}

// A dot is written as the same point twice.
pub fn Element.points(self) -> List<(F64, F64)> {
  var pairs = @get("points").words().list()
  pairs.dedup()
  pairs.map(pair => (number_in(pair.cut(',').0), number_in(pair.cut(',').1 else "")))
}

pub fn number_in(text: Str) -> F64 { text.to_float() else panic("the picture has a bad number") }

pub data Sheet { elements: List<Element>, center: (F64, F64), radius: F64, knots_per_pixel: F64 }

pub fn Sheet.read(picture: Str) -> Sheet {
  var elements = List<Element>(), group = ""
  for line in picture.lines() {
    if line.strip_prefix("<g><title>") is some(rest) {
      group = rest.cut('<').0
    } else if line == "</g>" {
      group = ""
    } else {
      words = (line.cut('>').1 else "").cut('<').0
      elements.push(Element { tag: line[1..].cut(' ').0, source: line, words, group })
    }
  }

  face = elements.first_where(element => element.tag == "circle") else panic("there's no grid")
  rings = elements
    .filter(element => not element.is_bold())
    .filter_map(element => (try element.words.strip_suffix(" kn")).to_int())
  outer_knots = F64(rings.max() else panic("no ring has a label"))
  radius = face.number("r")
  Sheet { center: face.center(), radius, knots_per_pixel: outer_knots / radius, elements }
}

pub fn Sheet.find(self, group: Str, tag: Str) -> List<Element> {
  @elements.filter(element => element.group == group and element.tag == tag)
}

// Whether a point is on the grid, and shows this angle, which is negative to port, and this speed.
// Coordinates are rounded to a tenth of a pixel.
pub fn Sheet.shows(self, point: (F64, F64), degrees: Int, knots: F64) -> Bool {
  (pixels, radians) = (knots / @knots_per_pixel, F64(degrees).to_radians())
  pixels < @radius
    and (point.0 - @center.0 - pixels * radians.sin()).abs() < 0.051
    and (@center.1 - point.1 - pixels * radians.cos()).abs() < 0.051
}

// The color of the line beside a band's name.
pub fn Sheet.legend_color(self, band: Str) -> Str {
  at = @elements.find_where(element => element.words == band and element.is_bold())
    else panic("a band has no legend")
  @elements[at - 1].get("stroke")
}

// The words that follow a heading.
pub fn Sheet.words_after(self, heading: Str) -> List<Text> {
  words = @elements.filter(element => element.tag == "text").map(element => element.words)
  words[(words.find(heading) else panic("a heading is missing")) + 1..]
}

// The angle and the lead in knots at each point of each line of one color in the chart of the
// sides.
pub fn Sheet.lead_lines(self, color: Str) -> List<List<(F64, F64)>> {
  start = @elements.find_where(element => element.words.starts_with("Starboard minus port"))
  rest = @elements[(start else panic("there's no chart"))..]
  chart = rest[..rest.find_where(element => element.words == "True wind") else rest.size]
  (x30, x180, zero) =
    (label(chart, "30°").center().0, label(chart, "180°").center().0, label(chart, "0"))
  top = label(chart, "+")
  knots_per_pixel = number_in(top.words) / (zero.center().1 - top.center().1)
  chart.filter(element => element.get("stroke") == color).map(line => {
    line.points().map(((x, y)) => {
      (30.0 + 150.0 * (x - x30) / (x180 - x30), (zero.center().1 - y) * knots_per_pixel)
    })
  })
}

fn label(elements: [Element], start: Str) -> Element {
  elements.first_where(element => element.words.starts_with(start)) else panic("a label is missing")
}
