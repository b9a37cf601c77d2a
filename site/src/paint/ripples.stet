// The rings that spread from a blow of the mallet.
import browser
import math { tau }
import ../point { Point }

pub const lifetime = 0.6

// `age` is in seconds.
pub data Ripple { middle: Point, age: F64 = 0.0 }

pub fn paint(pen: CanvasRenderingContext2D, ripples: [Ripple]) {
  pen.save()
  pen.begin_path()
  pen.arc(0, 0, 1, 0, tau)
  pen.clip()
  for ripple in ripples {
    part = ripple.age / lifetime
    pen.stroke_style = "rgb(255 244 210 / {(0.5 * (1.0 - part) * (1.0 - part)).to_fixed(2)})"
    for reach in [1.5, 1.0, 0.55] {
      pen.line_width = 0.03 * reach
      pen.begin_path()
      pen.arc(ripple.middle.x, ripple.middle.y, 0.03 + reach * part, 0, tau)
      pen.stroke()
    }
  }

  pen.restore()
}
