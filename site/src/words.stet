// What the page says about the gong.
import ./hands { Notch }
import ./patterns { Pattern }

// `favorite` is the pattern that the bow drives, or would if it were down.
pub fn status(is_rubbing: Bool, notch: Notch, finger_count: Int, favorite: Pattern?) -> Text {
  if not is_rubbing { return "The bow is lifted. Press the rim to rub it." }
  place = hands.clock_time(notch)
  pattern = favorite else return "The fingers choke every pattern at {place}. Move one, or lift it."
  fingers = if finger_count == 0 {
    ""
  } else {
    " with {finger_count.with_noun("finger", "fingers")} down"
  }

  "Rubbing at {place}{fingers}: {pattern.title}, {pattern.pitch().to_fixed(0)} Hz"
}
