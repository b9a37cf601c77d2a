// The mallet, which drums in one place during a roll. Its handle fades out, as the fingers do.
import browser
import math { pi, tau }
import ../point { Point }

type Pen = CanvasRenderingContext2D

const head_radius = 0.058
const handle_length = 0.36
const beats_a_second = 6.0

// The head rises by less than its radius, so that it always covers the place that it beats.
const bounce = 0.04

// The handle reaches in from the guest's other hand.
const wrist = Point { x: 1.7, y: 2.0 }

pub fn paint(pen: Pen, spot: Point, seconds: F64) {
  beat = (beats_a_second * seconds).floor_mod(1.0)
  height = (pi * beat).sin()
  pen.save()
  pen.translate(spot.x, spot.y)
  paint_beat(pen, beat, height)
  pen.translate(0, -bounce * height)
  paint_handle(pen, (spot - wrist).bearing())
  paint_head(pen)
  pen.restore()
}

// Each beat sends out a small ripple, and the shadow pales as the head rises.
fn paint_beat(pen: Pen, beat: F64, height: F64) {
  pen.begin_path()
  pen.arc(0, 0, head_radius + 0.045 * beat, 0, tau)
  pen.stroke_style = "rgb(255 244 210 / {(0.8 * (1.0 - beat)).to_fixed(2)})"
  pen.line_width = 0.012
  pen.stroke()
  pen.begin_path()
  pen.arc(0.008, 0.012, head_radius, 0, tau)
  pen.fill_style = "rgb(30 12 0 / {(0.5 - 0.25 * height).to_fixed(2)})"
  pen.fill()
}

fn paint_handle(pen: Pen, bearing: F64) {
  pen.save()
  pen.rotate(bearing)
  for (half_width, color) in [(0.014, "104 48 20"), (0.006, "186 110 60")] {
    fade = pen.create_linear_gradient(0, 0.6 * handle_length, 0, handle_length)
    fade.add_color_stop(0, "rgb({color})")
    fade.add_color_stop(1, "rgb({color} / 0)")
    pen.fill_style = fade
    pen.fill_rect(-half_width, 0, 2.0 * half_width, handle_length)
  }

  pen.restore()
}

// The head is wound with red felt.
fn paint_head(pen: Pen) {
  felt = pen.create_radial_gradient(-0.02, -0.022, 0, 0, 0, head_radius)
  felt.add_color_stop(0, "#e2584c")
  felt.add_color_stop(0.6, "#b92a2c")
  felt.add_color_stop(1, "#82161e")
  pen.fill_style = felt
  pen.begin_path()
  pen.arc(0, 0, head_radius, 0, tau)
  pen.fill()
}
