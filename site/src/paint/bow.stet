// The bow, which glides round the rim to its notch, and saws to and fro while it rubs.
import browser
import math { pi, tau }

type Pen = CanvasRenderingContext2D

const half_length = 0.36
const stroke_length = 0.11
const strokes_a_second = 0.8
const lifted_gap = 0.06

// The rate, per second, at which the bow closes the distance to where it should be.
const glide_rate = 16.0

// `contact` runs from 0, when the bow is lifted, to 1, when it's on the rim.
pub data Pose { bearing: F64, contact: F64 = 0.0, strokes: F64 = 0.0 }

pub fn Pose.follow(edit self, bearing: F64, is_rubbing: Bool, seconds: F64) {
  part = 1.0 - (-glide_rate * seconds).exp()
  shorter_way = (bearing - @bearing + pi).floor_mod(tau) - pi
  @bearing += part * shorter_way
  @contact += part * ((if is_rubbing { 1.0 } else { 0.0 }) - @contact)
  @strokes += @contact * strokes_a_second * seconds
}

pub fn paint(pen: Pen, pose: Pose) {
  pen.save()
  pen.rotate(pose.bearing)
  pen.translate(0, -1.022)
  paint_spark(pen, pose.contact)
  slide = pose.contact * stroke_length * (tau * pose.strokes).sin()
  pen.translate(slide, -lifted_gap * (1.0 - pose.contact))
  pen.line_cap = :round
  paint_hair(pen)
  paint_stick(pen)
  paint_frog(pen)
  pen.restore()
}

// A glint marks the spot that's being rubbed.
fn paint_spark(pen: Pen, contact: F64) {
  glint = pen.create_radial_gradient(0, 0, 0, 0, 0, 0.1)
  glint.add_color_stop(0, "rgb(255 244 205 / {(0.85 * contact).to_fixed(2)})")
  glint.add_color_stop(0.3, "rgb(255 214 120 / {(0.3 * contact).to_fixed(2)})")
  glint.add_color_stop(1, "rgb(255 214 120 / 0)")
  pen.fill_style = glint
  pen.fill_rect(-0.1, -0.1, 0.2, 0.2)
}

fn paint_hair(pen: Pen) {
  pen.stroke_style = "#f6efdc"
  pen.line_width = 0.009
  pen.begin_path()
  pen.move_to(-half_length, 0)
  pen.line_to(half_length - 0.06, 0)
  pen.stroke()
}

fn paint_stick(pen: Pen) {
  pen.begin_path()
  pen.move_to(-half_length, -0.002)
  pen.quadratic_curve_to(-half_length + 0.012, -0.05, -half_length + 0.04, -0.052)
  pen.quadratic_curve_to(-0.02, -0.026, half_length + 0.02, -0.058)
  pen.stroke_style = "#8e3f1c"
  pen.line_width = 0.02
  pen.stroke()
  pen.stroke_style = "#d9834a"
  pen.line_width = 0.007
  pen.stroke()
}

// The frog is the ebony block that holds the hair, and has an eye of pearl.
fn paint_frog(pen: Pen) {
  pen.begin_path()
  pen.round_rect(half_length - 0.11, -0.044, 0.09, 0.05, 0.012)
  pen.fill_style = "#1b1210"
  pen.fill()
  pen.stroke_style = "#c9c2b0"
  pen.line_width = 0.003
  pen.stroke()
  pen.begin_path()
  pen.arc(half_length - 0.062, -0.019, 0.008, 0, tau)
  pen.fill_style = "#eaf2ee"
  pen.fill()
}
