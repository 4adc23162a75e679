// A chart of starboard's lead over port, by true wind angle, with a line for each wind.
import markup
import ./polar { WindGroup }
import ./sides { lead_at }
import ./steady { closest_sailing_angle }
import ./svg { Pen, Point }
import ./units { knot, knots }

pub const plot_height = 160.0
const label_width = 38.0

// `limit` is the lead at the top of the plot. Its negative is at the bottom.
data Plot { corner: Point, width: F64, limit: Int }

fn Plot.place(self, angle: Int, lead: Int) -> Point {
  across = F64(angle - closest_sailing_angle) / F64(180 - closest_sailing_angle)
  Point {
    x: @corner.x + label_width + (@width - label_width) * across,
    y: @corner.y + plot_height / 2.0 * (1.0 - F64(lead) / F64(@limit)),
  }
}

pub fn lead_chart(groups: [WindGroup], corner: Point, width: F64) -> List<Html> {
  series = groups.map(group => List.filled_by(181, angle => lead_at(group.curves, angle)))
  leads = series.flat_map(line => line.filter_map(lead => lead))
  plot = Plot { corner, width, limit: limit_for(leads) }
  var shapes = axes(plot)
  for index, line in series {
    color = svg.wind_color(index, groups.size)
    shapes.extend(svg.broken_line(line, color, 2.2, (angle, lead) => plot.place(angle, lead)))
  }

  if leads.is_empty() {
    pen = Pen { size: 13, anchor: :middle }
    shapes.push(
      svg.text(plot.place(105, plot.limit / 4), "No angle was measured on both sides.", pen)
    )
  }

  shapes
}

// The next half knot above every lead, so that a tiny difference looks tiny.
fn limit_for(leads: [Int]) -> Int {
  ((leads.map(lead => lead.abs()).max() else 0) + 1).round_up(knot / 2)
}

fn axes(plot: Plot) -> List<Html> {
  pen = Pen { size: 12, color: svg.muted }
  var shapes = List<Html>()
  for angle in 30..=180 by 30 {
    bottom = plot.place(angle, -plot.limit)
    shapes.push(svg.line([plot.place(angle, plot.limit), bottom], svg.rule, 0.6))
    shapes.push(svg.text(Point { ..bottom, y: bottom.y + 12.0 }, "{angle}°", Pen {
      ..pen,
      anchor: :middle,
    }))
  }

  for lead in [-plot.limit, 0, plot.limit] {
    start = plot.place(closest_sailing_angle, lead)
    label = if lead == 0 { "0" } else if lead < 0 { "−{knots(-lead)}" } else { "+{knots(lead)}" }
    shapes.push(
      svg.line([start, plot.place(180, lead)], if lead == 0 { svg.muted } else { svg.rule }, 1.0)
    )
    shapes.push(svg.text(Point { ..start, x: start.x - 6.0 }, label, Pen { ..pen, anchor: :end }))
  }

  inset = plot.limit * 5 / 6
  shapes.push(svg.text(plot.place(105, inset), "starboard faster", Pen { ..pen, anchor: :middle }))
  shapes.push(svg.text(plot.place(105, -inset), "port faster", Pen { ..pen, anchor: :middle }))
  shapes
}
