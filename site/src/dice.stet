// Cheap random numbers, by xorshift. The standard generator works in 64 bits, which is slow in a
// browser, and a stampede rolls thousands of times in a frame.
import math { tau }
import ./point { Point }

pub type Dice { state: u32 }

// The state must never be zero, or it would stay so.
pub fn Dice.new(seed: u32) -> Dice { Dice { state: seed | 1 } }

// From 0 up to 1.
pub fn Dice.fraction(edit self) -> F64 {
  claim 0.0 <= result <= 1.0

  @state = @state ^ (@state <<% 13)
  @state = @state ^ (@state >> 17)
  @state = @state ^ (@state <<% 5)
  F64(@state) / 4294967296.0
}

pub fn Dice.between(edit self, low: F64, high: F64) -> F64 { low + (high - low) * @fraction() }

// Any point within `radius` of the origin, each as likely as another.
pub fn Dice.in_disc(edit self, radius: F64) -> Point {
  bearing = tau * @fraction()
  Point.at(bearing, radius * @fraction().sqrt())
}

test "points fall evenly over the disc" {
  var dice = Dice(0)
  points = List.filled_by(4000, _ => dice.in_disc(2.0))
  expect points.all(point => point.length() <= 2.0)
  expect 900 < points.count(point => point.length() < 1.0) < 1100
  expect 900 < points.count(point => point.x > 0.0 and point.y < 0.0) < 1100
}
