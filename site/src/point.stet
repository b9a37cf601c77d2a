// A place on the table, or a step across it. The gong's middle is the origin, its radius is the
// unit, and y grows toward the guest, which is down the screen.
pub data Point { x: F64 = 0.0, y: F64 = 0.0 }
pub Point is vector

// A bearing is in radians, clockwise from twelve o'clock.
pub fn Point.at(bearing: F64, radius: F64) -> Point {
  Point { x: radius * bearing.sin(), y: -radius * bearing.cos() }
}

pub fn Point.bearing(self) -> F64 { @x.atan2(-@y) }

pub fn Point.length(self) -> F64 { (@x * @x + @y * @y).sqrt() }

pub fn Point.distance_to(self, other: Point) -> F64 { (self - other).length() }

pub fn Point.is_on_gong(self) -> Bool { @x * @x + @y * @y <= 1.0 }

// The nearest point that's within `radius` of the middle.
pub fn Point.kept_within(self, radius: F64) -> Point {
  if @length() <= radius { self } else { self * (radius / @length()) }
}

expect Point { x: 0.0, y: -1.0 }.bearing() == 0.0
expect Point.at(1.0, 2.0).bearing().is_near(1.0, 1e-12)
expect Point { x: 3.0, y: 4.0 }.kept_within(2.5) == Point { x: 1.5, y: 2.0 }
expect Point { x: 1.0, y: 0.0 }.is_on_gong() and not Point { x: 0.8, y: 0.8 }.is_on_gong()

// Every claim about the metal and the cloth rests on this.
test "the gong ends at a radius of 1, all the way round" {
  for step in 0..63 {
    bearing = F64(step) / 10.0
    expect Point.at(bearing, 0.9999).is_on_gong() and not Point.at(bearing, 1.0001).is_on_gong()
  }
}
