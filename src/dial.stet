// The circular grid and the curves on it. The boat is in the middle with its bow up, so a point's
// direction is where the true wind comes from, and its distance is the boat's speed.
import markup
import ./best { Best, Goal, best_angle }
import ./labels { place_labels }
import ./polar { WindGroup }
import ./steady { closest_sailing_angle }
import ./svg { Pen, Point }
import ./units { Side, knot }

const center = Point { x: 490.0, y: 570.0 }
const radius = 400.0
const face = "#f7fafc"

// The speed between one ring and the next, and how many rings there are.
pub data Scale { step: Int, rings: Int }

// The fewest rings, at a round step, that leave some room outside every curve and mark.
pub fn Scale.fitting(groups: [WindGroup]) -> Scale {
  var fastest = 0
  for group in groups {
    for side in Side.all {
      for angle in 0..=180 {
        fastest = max(fastest, group.curves.on(side).speed_at(angle) else 0)
      }

      for mark in group.curves.on(side).marks { fastest = max(fastest, mark.speed) }
    }
  }

  step = knot * ([1, 2, 5].first_where(size => fastest < 10 * size * knot) else 10)
  Scale { step, rings: (fastest + step / 4) / step + 1 }
}

pub fn Scale.place(self, side: Side, angle: Int, speed: Int) -> Point {
  from_center(side, angle, radius * F64(speed) / F64(@step * @rings))
}

fn from_center(side: Side, angle: Int, distance: F64) -> Point {
  radians = F64(if side == :port { -angle } else { angle }).to_radians()
  Point { x: center.x + distance * radians.sin(), y: center.y - distance * radians.cos() }
}

pub fn dial(groups: [WindGroup]) -> List<Html> {
  scale = Scale.fitting(groups)
  var shapes = grid(scale) + ring_labels(scale) + boat()
  for index, group in groups {
    color = svg.wind_color(index, groups.size)
    for side in Side.all { shapes.push(curve(group, side, scale, color)) }
  }

  shapes + best_markers(groups, scale)
}

data Marker { at: Point, best: Best, color: Text, title: Text }

fn markers(groups: [WindGroup], scale: Scale) -> List<Marker> {
  var found = List<Marker>()
  for index, group in groups {
    for side in Side.all {
      for goal in Goal.all {
        best = best_angle(group.curves.on(side), goal) else continue
        found.push(Marker {
          at: scale.place(side, best.angle, best.speed),
          best,
          color: svg.wind_color(index, groups.size),
          title: "{group.title}, {side.name} tack, best {goal.name}: {best.angle}°",
        })
      }
    }
  }

  found
}

fn best_markers(groups: [WindGroup], scale: Scale) -> List<Html> {
  found = markers(groups, scale)
  spots = place_labels(found.map(marker => marker.at), curve_points(groups, scale))
  var shapes = List<Html>()
  for index, marker in found {
    pen = Pen { size: 13, color: marker.color, anchor: :middle, is_bold: true }
    shapes.push(svg.group(marker.title, [
      svg.line([marker.at, spots[index]], marker.color, 0.8),
      svg.box(Point { x: spots[index].x - 14.0, y: spots[index].y - 7.0 }, 28.0, 14.0, "{face}b0"),
      svg.text(spots[index], "{marker.best.angle}°", pen),
      best_symbol(marker.at, marker.color, marker.best.is_at_edge),
    ]))
  }

  shapes
}

pub fn best_symbol(at: Point, color: Str, is_at_edge: Bool) -> Html {
  if is_at_edge {
    svg.circle(at, 5.0, svg.paper, color, 2.2)
  } else {
    svg.circle(at, 6.5, color, svg.paper, 1.5)
  }
}

fn curve_points(groups: [WindGroup], scale: Scale) -> List<Point> {
  var points = List<Point>()
  for group in groups {
    for side in Side.all {
      for angle in 0..=180 {
        if group.curves.on(side).speed_at(angle) is some(speed) {
          points.push(scale.place(side, angle, speed))
        }
      }
    }
  }

  points
}

fn curve(group: WindGroup, side: Side, scale: Scale, color: Str) -> Html {
  speeds: List<Int?> =
    List.filled_by(181, angle => group.curves.on(side).speed_at(angle).map(speed => Int(speed)))
  lines = svg.broken_line(speeds, color, 3.0, (angle, speed) => scale.place(side, angle, speed))
  dots = group.curves.on(side).marks.map(mark => {
    svg.circle(scale.place(side, mark.angle, mark.speed), 2.2, "{color}70")
  })

  svg.group("{group.title}, {side.name} tack", dots + lines)
}

fn grid(scale: Scale) -> List<Html> {
  var shapes: List<Html> = [svg.circle(center, radius, face), no_go_zone()]
  for ring in 1..=scale.rings {
    shapes.push(svg.circle(center, radius * F64(ring) / F64(scale.rings), "none", svg.rule))
  }

  for side in Side.all {
    for angle in 0..=180 by 10 {
      if side == :port and angle % 180 == 0 { continue }
      shapes.extend(spoke(side, angle))
    }

    color = if side == :port { "#b3261e" } else { "#1b7a3d" }
    corner = from_center(side, 45, radius + 130.0)
    shapes.push(svg.text(corner, "{side.title} tack", Pen {
      size: 18,
      color,
      anchor: :middle,
      is_bold: true,
    }))
  }

  shapes.push(svg.circle(center, radius, "none", svg.muted, 1.5))
  shapes
}

fn spoke(side: Side, angle: Int) -> List<Html> {
  is_major = angle % 30 == 0
  ends = [from_center(side, angle, 36.0), from_center(side, angle, radius + 6.0)]
  pen = Pen {
    size: if is_major { 15 } else { 12 },
    color: svg.muted,
    anchor: :middle,
    is_bold: is_major,
  }

  [
    svg.line(ends, svg.rule, if is_major { 1.2 } else { 0.6 }),
    svg.text(from_center(side, angle, radius + 26.0), "{angle}°", pen),
  ]
}

fn no_go_zone() -> Html {
  var outline: List<Point> = [center]
  for angle in -closest_sailing_angle..=closest_sailing_angle {
    outline.push(from_center(:starboard, angle, radius))
  }

  svg.polygon(outline, "#e9eff4")
}

// These go up the middle of the no-go zone, where no curve can cover them.
fn ring_labels(scale: Scale) -> List<Html> {
  List.filled_by(scale.rings, index => {
    speed = (index + 1) * scale.step
    ring = scale.place(:starboard, 0, speed)
    svg.text(Point { x: ring.x + 4.0, y: ring.y + 10.0 }, "{speed / knot} kn", Pen {
      size: 12,
      color: svg.muted,
    })
  })
}

fn boat() -> List<Html> {
  half = [(0.0, -21.0), (4.0, -14.0), (6.5, -6.0), (7.5, 2.0), (7.0, 10.0), (5.5, 17.0)]
  starboard = half.map(((x, y)) => Point { x: center.x + x, y: center.y + y })
  port = half.reversed().map(((x, y)) => Point { x: center.x - x, y: center.y + y })
  [svg.polygon(starboard + port, svg.ink)]
}
