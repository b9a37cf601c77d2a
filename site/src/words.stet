// What the page says about the gong.
import ./hands { Notch }
import ./patterns { Pattern }
import ./recipes { Recipe }

// `favorite` is the pattern that the bow drives, if the fingers spare any.
pub fn rubbing(
  notch: Notch,
  finger_count: Int,
  favorite: Pattern?,
  is_nearly_choked: Bool,
  needs_pressure: Bool,
) -> Text {
  place = hands.clock_time(notch)
  pattern = favorite else return "The fingers choke every pattern at {place}. Move one, or lift it."
  how = with_fingers(finger_count)
  "Rubbing at {place}{how}: {pattern.title}, {note(pattern, is_nearly_choked, needs_pressure)}"
}

// `chord` has the patterns that the roll drives, most favored first.
pub fn rolling(
  finger_count: Int,
  chord: [Pattern],
  is_nearly_choked: Bool,
  needs_pressure: Bool,
) -> Text {
  sounding = match chord {
    [] => return "The fingers choke every pattern under the mallet. Move one, or lift it."
    [only] => "{only.title} alone, {note(only, is_nearly_choked, needs_pressure)}"
    [first, second] => "{first.title} and {second.title}"
    [first, ..] => "{first.title} and {chord.size - 1} others"
  }

  "Rolling{with_fingers(finger_count)}: {sounding}"
}

fn with_fingers(count: Int) -> Text {
  fingers = count.with_noun("finger", "fingers")
  if count == 0 { "" } else { " with {fingers} down" }
}

fn note(pattern: Pattern, is_nearly_choked: Bool, needs_pressure: Bool) -> Text {
  advice = if needs_pressure { ". Press harder for sharper lines." } else { "" }
  if is_nearly_choked { "nearly choked" } else { "{pattern.pitch().to_fixed(0)} Hz{advice}" }
}

pub table lifted(is_ringing: Bool) -> Str {
  true  => "The gong rings on by itself, and its high notes fade first."
  false => "The bow is lifted. Press the rim to rub it."
}

// What a screen reader calls an entry in the book.
pub fn entry(pattern: Pattern, is_drawn: Bool, is_rolled: Bool) -> Text {
  if is_rolled { return "{pattern.title}, drawn and rolled" }
  if is_drawn { "{pattern.title}, drawn" } else { "{pattern.title}" }
}

// A hint's rolling side has no recipe.
pub fn directions(recipe: Recipe?, needs_pressure: Bool, needs_grains: Bool) -> Text {
  var text: Text = recipe.map(how_to_rub)
    else "Roll the mallet, and rest fingers on or near the lines until nothing else sounds."
  if needs_pressure { text += " Press harder." }
  if needs_grains { text += " Pour more grains." }
  text
}

fn how_to_rub(recipe: Recipe) -> Text {
  fingers = if recipe.fingers.is_empty() {
    "no fingers down"
  } else {
    "just one finger, in the ring"
  }

  "Rub at {hands.clock_time(recipe.notch)}, with {fingers}."
}
