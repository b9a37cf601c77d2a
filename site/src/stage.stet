// The canvas, and the loop that keeps it moving.
import browser
import ./collection
import ./dinner
import ./framing
import ./gestures
import ./hands
import ./hint
import ./paint/bow
import ./paint/brass
import ./paint/fingers
import ./paint/marks
import ./paint/ripples
import ./paint/seeds
import ./words

// A hidden tab gets no frames, so a long gap counts as a short one.
const longest_frame_ms = 50.0

// More pixels than this would slow the painting, and nobody would see them.
const most_pixels = 1600

pub view Stage() {
  <div class="stage">
    <canvas
      id="gong"
      role="img"
      aria-label="The gong"
      on.mount={await animate(element)}
      on.pointerdown={gestures.press(event)}
      on.pointermove={gestures.drag(event)}
      on.pointerup={gestures.release(event)}
      on.pointercancel={gestures.cancel(event)}
    ></canvas>
    <p class="caption" role="status">
      if dinner.is_rubbing {
        {words.rubbing(dinner.notch, dinner.hand.fingers.size, dinner.favorite)}
      } else {
        {words.lifted(dinner.is_ringing)}
      }
    </p>
  </div>
}

fn animate(canvas: HTMLCanvasElement) {
  pen = canvas.get_context("2d") else return
  var backdrop = brass.picture(1)
  var pose = bow.Pose { bearing: hands.bearing_of(dinner.notch) }
  var last_frame = await Window.next_frame()
  loop {
    now = await Window.next_frame()
    seconds = min(now - last_frame, longest_frame_ms) / 1000.0
    last_frame = now
    dinner.advance(seconds)
    pose.follow(hands.bearing_of(dinner.notch), dinner.is_rubbing, seconds)

    side = (F64(canvas.client_width) * window.device_pixel_ratio).to_int_clamped(1, most_pixels)
    if side != backdrop.width {
      canvas.width = side
      canvas.height = side
      backdrop = brass.picture(side)
    }

    paint(pen, backdrop, pose)
  }
}

fn paint(pen: CanvasRenderingContext2D, backdrop: OffscreenCanvas, pose: bow.Pose) {
  side = backdrop.width
  pen.reset_transform()
  pen.clear_rect(0, 0, side, side)
  pen.draw_image(backdrop, 0, 0)
  scale = framing.scale(side)
  pen.set_transform(scale, 0, 0, scale, F64(side) / 2.0, F64(side) / 2.0)
  ripples.paint(pen, dinner.blows)
  seeds.paint(pen, dinner.grains.grains)
  if not hint.is_met and hint.wanted is some(pattern) and hint.recipe is some(recipe) {
    marks.paint_hint(pen, collection.outlines[Int(pattern)], recipe)
  }

  fingers.paint(pen, dinner.hand.places())
  bow.paint(pen, pose)
}
