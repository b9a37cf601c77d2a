// How the table is framed in the square canvas.
import ./point { Point }

// The canvas reaches this many of the gong's radii from the middle, to leave room for the bow and
// for what's spilled.
pub const reach = 1.22

// The canvas's pixels to each of the gong's radii.
pub fn scale(side: Int) -> F64 { F64(side) / (2.0 * reach) }

// The place that's drawn at `x` and `y` in a canvas that's `side` across.
pub fn place_at(x: F64, y: F64, side: F64) -> Point {
  Point { x: 2.0 * x / side - 1.0, y: 2.0 * y / side - 1.0 } * reach
}

expect place_at(300.0, 0.0, 600.0) == Point { x: 0.0, y: -reach }
