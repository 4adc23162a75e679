test "the pen is lifted at each hole, and a lone value is a dot" {
  values: List<Int?> = [none, 5, 6, none, none, 7]
  lines = broken_line(values, "red", 1.0, (at, value) => Point { x: F64(at), y: F64(value) })
  expect lines.map(shape => copy shape.text()) == [
    "<polyline points=\"1,5 2,6\" fill=\"none\" stroke=\"red\" stroke-width=\"1\"/>\n",
    "<polyline points=\"5,7 5,7\" fill=\"none\" stroke=\"red\" stroke-width=\"1\"/>\n",
  ]
}

test "strokes cover every value, and don't stop short" (values: List<Int?>) {
  found = strokes(values)
  expect found.sum(stroke => stroke.end - stroke.start) == values.count(value => value is not none)
  for at in 1..found.size { expect found[at - 1].end < found[at].start }
}

test "each wind has a color of its own" {
  count = each(1..40)
  colors = List.filled_by(count, index => wind_color(index, count))
  expect Set.of(colors).size == count and colors.all(color => color.size == 7)
}

test "words can't break the file" {
  page = document("<a> & \u{1}", 10, 10, [text(Point { x: 0.0, y: 0.0 }, "</text>", Pen {})])
  expect page.contains("<title>&lt;a&gt; &amp; \u{fffd}</title>") and page.count("</text>") == 1
}
