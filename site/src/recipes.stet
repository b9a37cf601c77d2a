// Finds where to put the bow, and a finger if one is needed, to bring out a pattern.
import ./gong
import ./hands { Notch }
import ./outline
import ./patterns { Pattern }
import ./point { Point }
import ./rings
import ./shape { Atlas }

// Only one in this many places along the still lines is tried.
const place_stride = 5

// `fingers` has one place, or none.
pub data Recipe { notch: Notch, fingers: List<Point> }

// The bow alone will do for about half of the patterns. For the rest, a finger on one of the
// pattern's own still lines kills its rivals.
pub fn find(atlas: Atlas, pattern: Pattern) -> Recipe? {
  if best_notch(atlas, pattern, []) is some(recipe) { return recipe }
  finger_places(atlas, pattern)
    .filter_map(place => best_notch(atlas, pattern, [place]))
    .max_by(recipe => lead(atlas, pattern, recipe))
}

fn best_notch(atlas: Atlas, pattern: Pattern, fingers: [Point]) -> Recipe? {
  List
    .filled_by(hands.notch_count, steps => Recipe { notch: hands.notch_at(steps), fingers })
    .filter(recipe => lead(atlas, pattern, recipe) > 0)
    .max_by(recipe => lead(atlas, pattern, recipe))
}

fn finger_places(atlas: Atlas, pattern: Pattern) -> List<Point> {
  strokes = outline.still_lines(atlas.shape(pattern))
  places = strokes.chunks(place_stride).map(run => run[0].from)
  places.filter(place => place.length() <= rings.furthest_middle)
}

// How far the pattern is ahead of its closest rival, or of silence if they're all dead.
fn lead(atlas: Atlas, pattern: Pattern, recipe: Recipe) -> Int {
  contacts = gong.contacts(atlas, hands.spot_of(recipe.notch), recipe.fingers)
  var rival = 0
  for i, contact in contacts {
    if i != Int(pattern) { rival = max(rival, contact.favor()) }
  }

  contacts[Int(pattern)].favor() - rival
}
