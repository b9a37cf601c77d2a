// The canvas, and the loop that keeps it moving.
import browser
import ./dinner
import ./gestures
import ./hands
import ./keys
import ./paint/bow
import ./paint/brass
import ./paint/glow
import ./picture { Easel }
import ./words

// A hidden tab gets no frames, so a long gap counts as a short one.
const longest_frame_ms = 50.0

// More pixels than this would slow the painting, and nobody would see them.
const most_pixels = 1600

pub view Stage() {
  <div class="stage">
    <canvas
      id="gong"
      role="application"
      aria-label="The gong. Aim with the arrow keys, and press Enter to use your tool."
      tabindex="0"
      on.keydown={keys.press(event, keys.on_the_gong)}
      on.blur={keys.hide_cursor()}
      on.mount={await animate(element)}
      on.pointerdown={
        keys.hide_cursor()
        gestures.press(event)
      }
      on.pointermove={gestures.drag(event)}
      on.pointerup={gestures.release(event)}
      on.pointercancel={gestures.cancel(event)}
      on.lostpointercapture={gestures.cancel(event)}
    ></canvas>
    <p class="caption" role="status">
      if dinner.is_rubbing {
        {
          words.rubbing(
            dinner.notch, dinner.hand.fingers.size, dinner.favorite, dinner.is_nearly_choked,
            dinner.needs_pressure,
          )
        }
      } else if dinner.is_rolling {
        {
          words.rolling(
            dinner.hand.fingers.size, dinner.chord, dinner.is_nearly_choked, dinner.needs_pressure,
          )
        }
      } else {
        {words.lifted(dinner.is_ringing)}
      }
    </p>
  </div>
}

fn animate(canvas: HTMLCanvasElement) {
  pen = canvas.get_context("2d") else return
  var easel = Easel {
    backdrop: brass.new_sheet(),
    glow_sheet: glow.new_sheet(),
    pose: bow.Pose { bearing: hands.bearing_of(dinner.notch) },
  }

  var last_frame = await Window.next_frame()
  loop {
    now = await Window.next_frame()
    seconds = min(now - last_frame, longest_frame_ms) / 1000.0
    last_frame = now
    easel.gong_seconds += dinner.advance(seconds)

    // The bow is in the guest's hand, so it isn't slowed.
    easel.pose.follow(hands.bearing_of(dinner.notch), dinner.is_rubbing, seconds)
    fit(canvas, easel)
    picture.paint(pen, easel)
  }
}

// Gives the canvas a pixel for each of the screen's.
fn fit(canvas: HTMLCanvasElement, easel: Easel) {
  side = (F64(canvas.client_width) * window.device_pixel_ratio).to_int_clamped(1, most_pixels)
  if side == easel.backdrop.width { return }
  canvas.width = side
  canvas.height = side
  brass.paint(easel.backdrop, side)
}
