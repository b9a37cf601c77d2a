// The figure that the guest has asked about, and how to draw it.
import ./collection
import ./dinner
import ./patterns { Pattern }
import ./point { Point }
import ./recipes
import ./rubbing

// A herd that isn't stuck draws any figure in the first of these times. Together, they leave five
// of the promised twenty seconds for a last scattering.
const time_to_draw = 6s
const time_after_a_knock = 3s
const most_knocks = 3

pub var wanted: Pattern? = none

pub live recipe = if @wanted is some(pattern) { recipes.find(dinner.atlas, pattern) } else { none }

// The middles of the rings that the hint shows for fingers.
pub live rings: List<Point> = @recipe?.fingers else []

live is_sounding =
  @wanted is not none and dinner.is_rubbing and dinner.favorite == @wanted and not dinner.is_muffled

pub live is_met = @is_sounding and not dinner.needs_pressure and not dinner.needs_grains

// The guest is told to watch them run only while the bow drives that figure at least half as hard
// as it can.
tested claim if @is_met and @wanted is some(pattern) {
  dinner.is_rubbing and 2 * rubbing.shares(dinner.contacts)[Int(pattern)] >= rubbing.full
}

// Nor are they told so while the bow is too light, or there's too little on the metal to run.
tested claim if @is_met {
  dinner.pressure >= 50 and dinner.grains.grains.count(grain => grain.place.is_on_gong()) >= 2000
}

// However the guest came to do as the hint says, they get the figure.
tested claim if @recipe is some(steps) and dinner.is_rubbing and dinner.notch == steps.notch {
  places = dinner.hand.places()
  is_each_in_its_ring = places.size == steps.fingers.size and every i, place in places {
    place.distance_to(steps.fingers[i]) <= recipes.snapping_distance
  }

  if is_each_in_its_ring {
    @is_sounding and @is_met == (dinner.pressure >= 50 and dinner.tally.on_gong >= 2000)
  }
}

// Asking about the same figure again puts the hint away.
pub fn toggle(pattern: Pattern) {
  if @wanted == pattern { return put_away() }
  @wanted = pattern
  dinner.pick_up(:finger)
  for finger in copy dinner.hand.fingers { dinner.slide_finger(finger.id, snapped(finger.place)) }
}

pub fn put_away() { @wanted = none }

task put_away_once_met {
  run while @is_met
  restart on @wanted

  await sleep(3s)
  put_away()
}

pub fn follow() {
  // Whatever the table was like, the bow is left rubbing firmly, with grains enough for a figure.
  claim if old @recipe is not none {
    dinner.press_firmly.calls.size == 1 and dinner.prepare_grains.calls.size == 1
  }

  // The prover loses track of the vars across a toast or an action.
  tested claim if @recipe is not none { @is_met }

  (some(pattern), some(steps)) = (@wanted, @recipe) else return
  dinner.lift_all_fingers()
  for place in steps.fingers { _ = dinner.rest_finger(place) }
  dinner.rub_at(steps.notch)
  dinner.press_firmly()
  dinner.prepare_grains()
  see_through(pattern)
}

// A bunched herd can stop on just the nearest lines, and never draw the rest. A few knocks nearly
// always spread it, and leave the spilled grains where they are.
action see_through(pattern: Pattern) {
  restart if running

  as_left = copy dinner.setting
  for knocks in 0..=most_knocks {
    await sleep(if knocks == 0 { time_to_draw } else { time_after_a_knock })

    // The grains stand still in a hidden tab, so this waits with them.
    _ = await Window.next_frame()
    if collection.drawn.has(pattern) or dinner.setting != as_left { return }
    if knocks < most_knocks { dinner.knock(Point {}) } else { dinner.scatter_afresh() }
  }
}

// A fine pattern needs its finger within a few pixels of the line, so the hint's ring draws it in.
pub fn snapped(place: Point) -> Point { recipes.snapped(place, @rings) }
