// A pattern worked out on a grid, since thousands of grains ask about it in every frame.
import ./patterns { Pattern, Swing }
import ./point { Point }

// The grid has this many cells along each side of the square that holds the gong.
const cells = 128
const nodes = cells + 1

// The swings are worked out on circles that are this close together, out to the square's corners.
const circles_per_radius = 128.0
const circle_count = 184

pub type Shape { rises: List<F64> }
  claim @rises.size == nodes * nodes

pub fn Shape.new(pattern: Pattern) -> Shape {
  swings = List.filled_by(circle_count, i => pattern.swing_at(F64(i) / circles_per_radius))
  rises = List.filled_by(nodes * nodes, node => {
    place = Point { x: from_grid(node % nodes), y: from_grid(node / nodes) }
    pattern.rise(swing_between(swings, place.length()), place.bearing())
  })

  Shape { rises }
}

fn from_grid(line: Int) -> F64 { F64(line) * 2.0 / F64(cells) - 1.0 }

fn to_grid(coordinate: F64) -> F64 { (coordinate + 1.0) * F64(cells) / 2.0 }

fn mix(from: F64, to: F64, part: F64) -> F64 { from + (to - from) * part }

fn swing_between(swings: [Swing], radius: F64) -> Swing {
  circle = radius * circles_per_radius
  inner = circle.to_int_clamped(0, circle_count - 2)
  part = circle - F64(inner)
  Swing {
    first: mix(swings[inner].first, swings[inner + 1].first, part),
    second: mix(swings[inner].second, swings[inner + 1].second, part),
  }
}

// This is `Pattern.rise` at any place on the gong. It's never much beyond 1.4 either way.
pub fn Shape.rise_at(self, place: Point) -> F64 {
  (x, y) = (to_grid(place.x), to_grid(place.y))
  (column, row) = (x.to_int_clamped(0, cells - 1), y.to_int_clamped(0, cells - 1))
  node = row * nodes + column
  upper = mix(@rises[node], @rises[node + 1], x - F64(column))
  lower = mix(@rises[node + nodes], @rises[node + nodes + 1], x - F64(column))
  mix(upper, lower, y - F64(row))
}

// Every pattern's shape. It takes a moment to make, and nothing to copy.
pub type Atlas { shapes: List<Frozen<Shape>> }
  claim @shapes.size == Pattern.all.size

pub fn Atlas.new() -> Atlas {
  Atlas { shapes: Pattern.all.map(pattern => Frozen.of(Shape(pattern))) }
}

pub fn Atlas.shape(self, pattern: Pattern) -> Frozen<Shape> { @shapes[Int(pattern)] }

test "the grid agrees with the formula all over the gong" {
  atlas = Atlas()
  for pattern in Pattern.all {
    for step in 0..=200 {
      (bearing, radius) = (F64(step) * 2.4, 0.1 + 0.9 * F64(step) / 200.0)
      exact = pattern.rise(pattern.swing_at(radius), bearing)
      expect atlas.shape(pattern).rise_at(Point.at(bearing, radius)).is_near(exact, 0.03)
    }
  }
}

// The fine patterns crowd together there, so the grid is at its worst.
test "the grid agrees with the formula in the very middle too" {
  atlas = Atlas()
  for pattern in Pattern.all {
    for step in 0..100 {
      (bearing, radius) = (F64(step) * 2.4, F64(step) / 1000.0)
      exact = pattern.rise(pattern.swing_at(radius), bearing)
      expect atlas.shape(pattern).rise_at(Point.at(bearing, radius)).is_near(exact, 0.035)
    }
  }
}
