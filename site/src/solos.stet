// Finds where to roll the mallet, and where to rest fingers, to leave one pattern alone.
import ./contact { ample_favor }
import ./gong
import ./patterns { Pattern }
import ./point { Point }
import ./rings
import ./rolling
import ./shape { Atlas }

const most_fingers = 3

// The places that are tried lie on a square grid, with this many steps to a radius.
const steps_per_radius = 25

// Rings this far apart don't overlap, and a tap in one can't lift the finger in another.
const least_gap = 0.2

// The bun shares both of its still lines with other patterns, so a finger may have to be a bit off.
const near_a_line = 0.25

// The fingers are in the order that a hint shows them.
pub data Solo { spot: Point, fingers: List<Point> }

// The favor that's left to a pattern, and to all the others that sound.
data Balance { own: Int, rivals: Int }

// The mallet goes where the pattern has the greatest share of the chord. Each finger in turn then
// goes where it takes the most from its rivals, while leaving it enough to take the whole roll.
pub fn find(atlas: Atlas, pattern: Pattern) -> Solo? {
  places = grid(pattern)
  spot = try places.max_by(place => rolling.shares(gong.contacts(atlas, place, []))[Int(pattern)])
  rests = places.filter(place => atlas.shape(pattern).rise_at(place).abs() < near_a_line)
  var solo = Solo { spot, fingers: [] }
  while balance(atlas, pattern, spot, solo.fingers).rivals > 0 {
    if solo.fingers.size == most_fingers { return none }
    solo.fingers.push(try next_finger(atlas, pattern, solo, rests))
  }

  solo
}

// Each pattern's grid is shifted a little, so that no two share a spot. A roll that's left over
// from one hint would otherwise count as started for another, with the wrong fingers down.
fn grid(pattern: Pattern) -> List<Point> {
  shift = F64(Int(pattern)) / F64(Pattern.all.size * steps_per_radius)
  steps = List.filled_by(2 * steps_per_radius, i => F64(i) / F64(steps_per_radius) - 1.0)
  places = steps.flat_map(y => steps.map(x => Point { x: x + shift, y }))
  places.filter(place => place.length() <= rings.furthest_middle)
}

fn next_finger(atlas: Atlas, pattern: Pattern, solo: Solo, rests: [Point]) -> Point? {
  taken = solo.fingers + [solo.spot]
  (best, _) = try rests
    .filter(rest => taken.all(place => place.distance_to(rest) >= least_gap))
    .map(rest => (rest, balance(atlas, pattern, solo.spot, (copy solo.fingers) + [rest])))
    .filter(((_, left)) => left.own >= ample_favor)
    .min_by(((_, left)) => (left.rivals, -left.own))
  best
}

fn balance(atlas: Atlas, pattern: Pattern, spot: Point, fingers: [Point]) -> Balance {
  favors = gong.contacts(atlas, spot, fingers).map(contact => max(contact.favor(), 0))
  Balance { own: favors[Int(pattern)], rivals: favors.sum() - favors[Int(pattern)] }
}
