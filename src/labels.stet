// Finds room for small labels among the curves.
import ./svg { Point }

// Half the size of a label such as "165°".
const half_width = 17.0
const half_height = 9.0

// Returns the center of a label for each anchor. It's the nearest spot that's clear of `obstacles`,
// the anchors and the other labels, and isn't nearer to another anchor. Failing that, it's the
// least crowded.
pub fn place_labels(anchors: [Point], obstacles: [Point]) -> List<Point> {
  var placed = List<Point>()
  for anchor in anchors {
    spot = spots_around(anchor).min_by(spot => {
      (
        placed.count(label => covers(spot, label, half_width, half_height)),
        anchors.count(other => covers(spot, other, 5.0, 5.0)),
        anchors.count(other => distance(spot, other) < distance(spot, anchor)),
        obstacles.count(obstacle => covers(spot, obstacle, 0.0, 0.0)),
      )
    })

    placed.push(spot else panic("there are always spots"))
  }

  placed
}

// Nearest first.
fn spots_around(anchor: Point) -> List<Point> {
  var spots = List<Point>()
  for away in [16.0, 24.0, 34.0, 46.0] {
    for degrees in [0, 180, 90, 270, 30, 330, 150, 210, 60, 300, 120, 240] {
      radians = F64(degrees).to_radians()
      spots.push(Point {
        x: anchor.x + (away + half_width - half_height) * radians.sin(),
        y: anchor.y - away * radians.cos(),
      })
    }
  }

  spots
}

fn distance(a: Point, b: Point) -> F64 { (a.x - b.x).hypot(a.y - b.y) }

// Whether a label at `spot` overlaps a box around `point`.
fn covers(spot: Point, point: Point, reach_x: F64, reach_y: F64) -> Bool {
  (spot.x - point.x).abs() < half_width + reach_x
    and (spot.y - point.y).abs() < half_height + reach_y
}

test "a label goes just above its anchor, or below if a curve is there" {
  anchor = Point { x: 100.0, y: 100.0 }
  expect place_labels([anchor], [])[0].y == 84.0
  expect place_labels([anchor], [Point { x: 100.0, y: 85.0 }])[0].y == 116.0
}

test "labels for the same spot keep apart" {
  labels = place_labels(List.filled(5, Point { x: 100.0, y: 100.0 }), [])
  for label in labels {
    expect labels.count(
      other => (other.x - label.x).abs() < 34.0 and (other.y - label.y).abs() < 18.0
    ) == 1
  }
}
