// The canvas, and the loop that keeps it moving.
import browser
import ./dinner
import ./framing
import ./paint/brass
import ./paint/seeds

// A hidden tab gets no frames, so a long gap counts as a short one.
const longest_frame_ms = 50.0

// More pixels than this would slow the painting, and nobody would see them.
const most_pixels = 1600

pub view Stage() {
  <canvas id="gong" role="img" aria-label="The gong" on.mount={await animate(element)}></canvas>
}

fn animate(canvas: HTMLCanvasElement) {
  pen = canvas.get_context("2d") else return
  var backdrop = brass.picture(1)
  var last_frame = await Window.next_frame()
  loop {
    now = await Window.next_frame()
    dinner.advance(min(now - last_frame, longest_frame_ms) / 1000.0)
    last_frame = now

    side = (F64(canvas.client_width) * window.device_pixel_ratio).to_int_clamped(1, most_pixels)
    if side != backdrop.width {
      canvas.width = side
      canvas.height = side
      backdrop = brass.picture(side)
    }

    paint(pen, backdrop)
  }
}

fn paint(pen: CanvasRenderingContext2D, backdrop: OffscreenCanvas) {
  side = backdrop.width
  pen.reset_transform()
  pen.clear_rect(0, 0, side, side)
  pen.draw_image(backdrop, 0, 0)
  scale = framing.scale(side)
  pen.set_transform(scale, 0, 0, scale, F64(side) / 2.0, F64(side) / 2.0)
  seeds.paint(pen, dinner.grains.grains)
}
