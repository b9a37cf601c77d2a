// A pattern's still lines, traced by marching squares.
import ./point { Point }
import ./shape { Shape }

// The cells along each side. An odd number keeps their corners off the axes, where lines often lie.
const cells = 61
const cell_size = 2.0 / F64(cells)

pub data Stroke { from: Point, to: Point }

pub fn still_lines(shape: Shape) -> List<Stroke> {
  var strokes = List<Stroke>()
  for row in 0..cells {
    for column in 0..cells {
      corner = Point { x: F64(column) * cell_size - 1.0, y: F64(row) * cell_size - 1.0 }
      match crossings(shape, corner) {
        [from, to] => strokes.push(Stroke { from, to })
        [top, right, bottom, left] => {
          strokes.extend([Stroke { from: top, to: bottom }, Stroke { from: left, to: right }])
        }
        else => {}
      }
    }
  }

  strokes.filter(stroke => stroke.from.is_on_gong() and stroke.to.is_on_gong())
}

// Where still lines cross the sides of the cell that has this top left corner, going clockwise.
fn crossings(shape: Shape, corner: Point) -> List<Point> {
  (across, down) = (Point { x: cell_size }, Point { y: cell_size })
  corners = [corner, corner + across, corner + across + down, corner + down]
  rises = corners.map(place => shape.rise_at(place))
  var found = List<Point>()
  for i in 0..4 {
    next = (i + 1) % 4
    if (rises[i] < 0.0) != (rises[next] < 0.0) {
      found.push(corners[i] + (corners[next] - corners[i]) * (rises[i] / (rises[i] - rises[next])))
    }
  }

  found
}

// The strokes as the `d` of an SVG path, in the gong's radii.
pub fn svg_path(strokes: [Stroke]) -> Text {
  strokes.map(stroke => "M{coordinates(stroke.from)}L{coordinates(stroke.to)}").join("")
}

fn coordinates(place: Point) -> Text { "{place.x.to_fixed(3)} {place.y.to_fixed(3)}" }
