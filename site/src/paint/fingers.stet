// The fingers that rest on the gong. They wear white dinner gloves, and fade out past the knuckle
// so that they hide little of the figure.
import browser
import math { pi, tau }
import ../hands { finger_radius }
import ../point { Point }

type Pen = CanvasRenderingContext2D

const length = 0.3
const half_width = 0.85 * finger_radius

// The fingers all reach in from where the guest is sitting.
const wrist = Point { x: -0.5, y: 2.2 }

pub fn paint(pen: Pen, places: [Point]) {
  for place in places {
    pen.save()
    pen.translate(place.x, place.y)
    paint_shadow(pen)
    pen.rotate((place - wrist).bearing())
    paint_glove(pen)
    pen.restore()
  }
}

fn paint_shadow(pen: Pen) {
  radius = 1.7 * finger_radius
  shade = pen.create_radial_gradient(0, 0, 0.5 * finger_radius, 0.008, 0.012, radius)
  shade.add_color_stop(0, "rgb(30 12 0 / 0.65)")
  shade.add_color_stop(1, "rgb(30 12 0 / 0)")
  pen.fill_style = shade
  pen.begin_path()
  pen.arc(0.008, 0.012, radius, 0, tau)
  pen.fill()
}

// A narrow bright layer on wider dull ones makes the finger look round.
fn paint_glove(pen: Pen) {
  paint_layer(pen, 1.0, "176 164 146")
  paint_layer(pen, 0.9, "219 211 196")
  paint_layer(pen, 0.72, "241 236 225")
  paint_layer(pen, 0.45, "253 251 245")

  pen.stroke_style = "rgb(120 104 84 / 0.4)"
  pen.line_width = 0.004
  for knuckle in [0.085, 0.105] {
    pen.begin_path()
    pen.move_to(-0.55 * half_width, knuckle)
    pen.quadratic_curve_to(0, knuckle - 0.016, 0.55 * half_width, knuckle)
    pen.stroke()
  }
}

fn paint_layer(pen: Pen, part: F64, color: Str) {
  fade = pen.create_linear_gradient(0, 0.08, 0, length)
  fade.add_color_stop(0, "rgb({color})")
  fade.add_color_stop(0.55, "rgb({color} / 0.25)")
  fade.add_color_stop(1, "rgb({color} / 0)")
  pen.fill_style = fade
  pen.begin_path()
  pen.arc(0, 0, part * half_width, pi, tau)
  pen.line_to(1.2 * part * half_width, length)
  pen.line_to(-1.2 * part * half_width, length)
  pen.fill()
}
