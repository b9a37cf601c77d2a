// The gong itself, which never changes, and so is kept on a sheet of its own.
import browser
import math { tau }
import ../dice { Dice }
import ../framing
import ../hands
import ../point { Point }

type Pen = OffscreenCanvasRenderingContext2D

// The metal is painted a little wider than the rules have it, so that no grain overhangs the edge.
const edge = 1.012

// When the browser's graphics restart, the sheet comes back blank.
pub fn new_sheet() -> OffscreenCanvas {
  sheet = OffscreenCanvas(1, 1)
  sheet.on_contextrestored(_ => paint(sheet, sheet.width))
  sheet
}

pub fn paint(sheet: OffscreenCanvas, side: Int) {
  sheet.width = side
  sheet.height = side
  pen = sheet.get_context("2d") else panic("a sheet has a 2D context")
  scale = framing.scale(side)
  pen.set_transform(scale, 0, 0, scale, F64(side) / 2.0, F64(side) / 2.0)

  var dice = Dice(1787)
  paint_shadow(pen)
  paint_metal(pen)
  paint_dents(pen, edit dice)
  paint_lathe_marks(pen, edit dice)
  paint_rim(pen)
  paint_notches(pen)
}

fn circle(pen: Pen, middle: Point, radius: F64) {
  pen.begin_path()
  pen.arc(middle.x, middle.y, radius, 0, tau)
}

fn paint_shadow(pen: Pen) {
  middle = Point { x: 0.02, y: 0.04 }
  shade = pen.create_radial_gradient(middle.x, middle.y, 0.95, middle.x, middle.y, 1.13)
  shade.add_color_stop(0, "rgb(0 0 0 / 0.7)")
  shade.add_color_stop(0.5, "rgb(0 0 0 / 0.22)")
  shade.add_color_stop(1, "rgb(0 0 0 / 0)")
  pen.fill_style = shade
  circle(pen, middle, 1.13)
  pen.fill()
}

// Spun metal catches the light in a bow tie.
fn paint_metal(pen: Pen) {
  sheen = pen.create_conic_gradient(0.9, 0, 0)
  tones = ["#cf9f4e", "#b07c34", "#96642a", "#a5722f", "#bd8a3d"]
  for i in 0..=2 * tones.size {
    sheen.add_color_stop(F64(i) / F64(2 * tones.size), tones[i % tones.size])
  }

  pen.fill_style = sheen
  circle(pen, Point {}, edge)
  pen.fill()

  candlelight = pen.create_radial_gradient(-0.3, -0.4, 0, -0.1, -0.1, 1.25)
  candlelight.add_color_stop(0, "rgb(255 226 150 / 0.26)")
  candlelight.add_color_stop(0.6, "rgb(190 130 50 / 0.1)")
  candlelight.add_color_stop(1, "rgb(70 32 6 / 0.34)")
  pen.fill_style = candlelight
  pen.fill()
}

fn paint_dents(pen: Pen, edit dice: Dice) {
  for _ in 0..700 {
    middle = dice.in_disc(0.96)
    radius = dice.between(0.02, 0.045)
    light = pen.create_linear_gradient(
      middle.x - radius,
      middle.y - radius,
      middle.x + radius,
      middle.y + radius,
    )
    light.add_color_stop(0.1, "rgb(50 24 0 / 0.07)")
    light.add_color_stop(0.5, "rgb(160 120 60 / 0)")
    light.add_color_stop(0.9, "rgb(255 236 180 / 0.08)")
    pen.fill_style = light
    circle(pen, middle, radius)
    pen.fill()
  }
}

fn paint_lathe_marks(pen: Pen, edit dice: Dice) {
  pen.line_width = 0.002
  for i in 1..200 {
    tone = if dice.fraction() < 0.5 { "255 236 190" } else { "50 24 0" }
    pen.stroke_style = "rgb({tone} / {dice.between(0.01, 0.08)})"
    circle(pen, Point {}, F64(i) / 200.0)
    pen.stroke()
  }
}

fn paint_rim(pen: Pen) {
  bevel = pen.create_linear_gradient(-0.7, -0.7, 0.7, 0.7)
  bevel.add_color_stop(0, "#fbe6a8")
  bevel.add_color_stop(0.5, "#a9772f")
  bevel.add_color_stop(1, "#5a3610")
  pen.stroke_style = bevel
  pen.line_width = 0.013
  circle(pen, Point {}, edge)
  pen.stroke()
}

fn paint_notches(pen: Pen) {
  pen.stroke_style = "rgb(56 28 4 / 0.6)"
  pen.line_width = 0.007
  pen.line_cap = :round
  pen.begin_path()
  for notch in 0..hands.notch_count {
    inner = hands.spot_of(notch) * (if notch % 2 == 0 { 0.965 } else { 0.987 })
    outer = hands.spot_of(notch) * edge
    pen.move_to(inner.x, inner.y)
    pen.line_to(outer.x, outer.y)
  }

  pen.stroke()
}
