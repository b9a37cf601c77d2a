// Makes the shaking visible, as a red heat that leaves the still lines bare.
import browser
import math { tau }
import ../point { Point }
import ../shaking { Shaking }

// The heat is worked out coarsely, and the browser smooths it as it's enlarged.
const side = 96

const greatest_opacity = 200.0

pub fn new_sheet() -> OffscreenCanvas { OffscreenCanvas(side, side) }

pub fn paint(pen: CanvasRenderingContext2D, sheet: OffscreenCanvas, shaking: Shaking) {
  sheet_pen = sheet.get_context("2d") else return
  image = sheet_pen.create_image_data(side, side)
  image.data.update((edit pixels) => fill(edit pixels, shaking))
  sheet_pen.put_image_data(image, 0, 0)

  pen.save()
  pen.begin_path()
  pen.arc(0, 0, 1, 0, tau)
  pen.clip()
  pen.draw_image(sheet, -1, -1, 2, 2)
  pen.restore()
}

fn fill(edit pixels: [u8], shaking: Shaking) {
  for i in 0..side * side {
    strength = shaking.at(Point { x: middle_of(i % side), y: middle_of(i / side) })
    pixels[4 * i] = 190
    pixels[4 * i + 1] = 20
    pixels[4 * i + 2] = 30
    pixels[4 * i + 3] = u8((greatest_opacity * min(strength, 1.0)).to_int_clamped(0, 255))
  }
}

fn middle_of(pixel: Int) -> F64 { (2.0 * F64(pixel) + 1.0) / F64(side) - 1.0 }
