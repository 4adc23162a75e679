import ./curve_pair { CurvePair }
import ./samples { curve_over }

test "the plot is tall enough for the largest lead on either side" {
  expect limit_for([]) == 500 and limit_for([499, -20]) == 500 and limit_for([100, -1200]) == 1500
}

test "a faster starboard side is drawn above the axis, and only where both sides were measured" {
  curves = CurvePair {
    port: curve_over([(25, 25), (90, 120)], _ => 5000),
    starboard: curve_over([(25, 60)], _ => 5250),
  }

  shapes = lead_chart([WindGroup { title: "8–12 kn", curves }], Point { x: 0.0, y: 0.0 }, 500.0)
  lines = shapes.filter(shape => shape.text().contains(svg.wind_color(0, 1)))
  expect lines.size == 1 and lines[0].text().contains("points=\"38,40 38,40\"")
}
