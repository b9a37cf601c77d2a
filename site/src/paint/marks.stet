// Chalk marks on the gong: a hint's lines and rings, and the keyboard's cursor.
import browser
import math { tau }
import ../hands { Notch }
import ../outline { Stroke }
import ../point { Point }
import ../rings

type Pen = CanvasRenderingContext2D

const chalk = "#8ff0e0"

pub fn paint_hint(pen: Pen, lines: [Stroke], bow: Notch?, fingers: [Point]) {
  pen.begin_path()
  for stroke in lines {
    pen.move_to(stroke.from.x, stroke.from.y)
    pen.line_to(stroke.to.x, stroke.to.y)
  }

  pen.stroke_style = "rgb(143 240 224 / 0.6)"
  pen.line_width = 0.005
  pen.stroke()
  if bow is some(notch) { paint_ring(pen, hands.spot_of(notch), "bow") }
  for place in fingers { paint_ring(pen, place, "finger") }
}

fn paint_ring(pen: Pen, middle: Point, label: Str) {
  pen.save()
  pen.translate(middle.x, middle.y)
  pen.begin_path()
  pen.arc(0, 0, rings.radius, 0, tau)
  pen.fill_style = "rgb(10 40 36 / 0.85)"
  pen.fill()
  pen.stroke_style = chalk
  pen.line_width = 0.009
  pen.stroke()

  // Browsers round a font that's a fraction of a pixel high, so the text has its own scale.
  pen.scale(0.003, 0.003)
  pen.font = "17px sans-serif"
  pen.text_align = :center
  pen.text_baseline = :middle
  pen.fill_style = chalk
  pen.fill_text(label, 0, 0)
  pen.restore()
}

pub fn paint_cursor(pen: Pen, middle: Point) {
  pen.begin_path()
  pen.arc(middle.x, middle.y, hands.finger_radius, 0, tau)
  pen.stroke_style = "#0a2824"
  pen.line_width = 0.02
  pen.stroke()
  pen.stroke_style = chalk
  pen.line_width = 0.009
  pen.stroke()
}
