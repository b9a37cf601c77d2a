// Paints all that's on the table, a layer at a time, and saves it as a picture on request.
import browser
import widgets/toasts
import ./dinner
import ./framing
import ./hint
import ./keys
import ./paint/bow
import ./paint/fingers
import ./paint/glow
import ./paint/mallet
import ./paint/marks
import ./paint/ripples
import ./paint/seeds

// The canvas is clear round the gong, and lets the page's cloth show through.
const cloth_color = "#1c3831"

pub var shows_shaking = false

pub fn toggle_shaking() { @shows_shaking = not @shows_shaking }

// What the painter keeps from one frame to the next.
pub data Easel {
  backdrop: OffscreenCanvas,
  glow_sheet: OffscreenCanvas,
  pose: bow.Pose,
  gong_seconds: F64 = 0.0,
}

pub fn paint(pen: CanvasRenderingContext2D, easel: Easel) {
  side = easel.backdrop.width
  pen.reset_transform()
  pen.clear_rect(0, 0, side, side)
  pen.draw_image(easel.backdrop, 0, 0)

  scale = framing.scale(side)
  pen.set_transform(scale, 0, 0, scale, F64(side) / 2.0, F64(side) / 2.0)
  if @shows_shaking { glow.paint(pen, easel.glow_sheet, dinner.plate.shaking()) }
  ripples.paint(pen, dinner.blows)
  seeds.paint(pen, dinner.grains.grains)
  if dinner.is_rolling { mallet.paint(pen, dinner.roll_spot, easel.gong_seconds) }
  if not hint.is_met and hint.wanted is some(pattern) {
    marks.paint_hint(pen, dinner.outlines[Int(pattern)], hint.recipe?.notch, hint.rings)
  }

  fingers.paint(pen, dinner.hand.places())
  bow.paint(pen, easel.pose)
  if keys.shows_cursor { marks.paint_cursor(pen, keys.cursor) }
}

pub action save() {
  skip if running

  canvas = document.element("canvas#gong")
  photo = OffscreenCanvas(canvas.width, canvas.height)
  pen = photo.get_context("2d") else return
  pen.fill_style = cloth_color
  pen.fill_rect(0, 0, photo.width, photo.height)
  pen.draw_image(canvas, 0, 0)
  png = await photo.convert_to_blob() catch _ {
    return toasts.show("This browser wouldn’t make the picture.", kind: :error)
  }

  Files.download(File([png], "stampede-on-the-gong.png", type: "image/png"))
}
