// The figure that the guest has asked about, and how to draw it or earn its mark.
import ./contact { full }
import ./dinner
import ./patterns { Pattern }
import ./point { Point }
import ./recipes
import ./rings
import ./rolling
import ./rubbing
import ./solos

pub table Side | title: Str {
  rub          | "Rub it"
  roll         | "Roll it"
}

pub var wanted: Pattern? = none
pub var side = Side.rub

// The places in `solo` that the guest has asked to be shown.
var shown: List<Point> = []

pub live recipe = if @side == :rub and @wanted is some(pattern) {
  recipes.find(dinner.atlas, pattern)
} else {
  none
}

live solo = if @side == :roll and @wanted is some(pattern) {
  solos.find(dinner.atlas, pattern)
} else {
  none
}

pub live is_roll_in_place = dinner.is_rolling and @solo?.spot == some(dinner.roll_spot)

pub live next_ring: Point? = if @solo is some(steps) {
  steps.fingers.get(@shown.size)
} else {
  none
}

// The middles of the rings that the hint shows for fingers.
pub live rings: List<Point> = if @is_roll_in_place { @shown } else { @recipe?.fingers else [] }

live is_sounding = @wanted is some(pattern) and match @side {
  :rub => dinner.is_rubbing and dinner.favorite == pattern and not dinner.is_nearly_choked
  :roll => dinner.is_solo(pattern)
}

pub live is_met = @is_sounding and not dinner.needs_pressure and not dinner.needs_grains

// The guest is told to watch them run only while the bow drives that figure at least half as hard
// as it can.
tested claim if @is_met and @side == :rub and @wanted is some(pattern) {
  dinner.is_rubbing and 2 * rubbing.shares(dinner.contacts)[Int(pattern)] >= full
}

// On the other side, the roll has to do that, and drive nothing else.
tested claim if @is_met and @side == :roll and @wanted is some(pattern) {
  dinner.is_rolling and every i, share in rolling.shares(dinner.contacts) {
    if i == Int(pattern) { 2 * share >= full } else { share == 0 }
  }
}

// Nor are they told so while the pressure is too light, or there's too little on the metal to run.
tested claim if @is_met {
  dinner.pressure >= 50 and dinner.grains.grains.count(grain => grain.place.is_on_gong()) >= 2000
}

// However the guest came to do as the hint says, they get the figure.
tested claim if @recipe is some(steps) and dinner.is_rubbing and dinner.notch == steps.notch {
  places = dinner.hand.places()
  is_each_in_its_ring = places.size == steps.fingers.size
    and every i, place in places { place.distance_to(steps.fingers[i]) <= rings.radius }

  if is_each_in_its_ring {
    @is_sounding and @is_met == (dinner.pressure >= 50 and dinner.tally.on_gong >= 2000)
  }
}

// The same goes for a roll, once there are no more rings to show.
tested claim if @is_roll_in_place and @next_ring is none {
  places = dinner.hand.places()
  is_one_in_each_ring = places.size == @rings.size
    and @rings.all(ring => places.any(place => place.distance_to(ring) <= rings.radius))
  if is_one_in_each_ring { @is_sounding }
}

// Asking about the same figure again puts the hint away.
pub fn toggle(pattern: Pattern) {
  if @wanted == pattern { return put_away() }
  @wanted = pattern
  dinner.pick_up(:finger)
  turn_to(if dinner.is_rolling { :roll } else { :rub })
}

pub fn turn_to(chosen: Side) {
  @side = chosen
  draw_fingers_in()
}

fn draw_fingers_in() {
  for finger in copy dinner.hand.fingers { dinner.slide_finger(finger.id, snapped(finger.place)) }
}

pub fn put_away() { @wanted = none }

task put_away_once_met {
  run while @is_met
  restart on @wanted

  await sleep(3s)
  put_away()
}

pub fn follow() {
  // Whatever the table was like, the bow is left rubbing firmly, with grains enough for a figure.
  claim if old @recipe is not none {
    dinner.press_firmly.calls.size == 1 and dinner.prepare_grains.calls.size == 1
  }

  // The prover loses track of the vars across a toast or an action.
  tested claim if @recipe is not none { @is_met }

  steps = @recipe else return
  dinner.lift_all_fingers()
  for place in steps.fingers { _ = dinner.rest_finger(place) }
  dinner.rub_at(steps.notch)
  dinner.press_firmly()
  dinner.prepare_grains()
}

pub fn start_roll() {
  // Marks are to be earned, so this places no finger.
  claim dinner.rest_finger never called
  claim if old @solo is not none {
    dinner.lift_all_fingers.calls.size == 1
      and dinner.press_firmly.calls.size == 1
      and dinner.prepare_grains.calls.size == 1
  }

  steps = @solo else return
  dinner.lift_all_fingers()
  dinner.roll_at(steps.spot)
  dinner.press_firmly()
  dinner.prepare_grains()
}

pub fn show_finger() {
  claim dinner.rest_finger never called

  @shown.push(@next_ring else return)

  // A tap in the ring with the mallet still in hand would end the roll.
  dinner.pick_up(:finger)
  draw_fingers_in()
}

// The rings are right for just one spot and one figure.
task forget_rings {
  run while not @is_roll_in_place

  @shown.clear()
}

// A fine pattern needs its finger within a few pixels of the line, so the hint's ring draws it in.
pub fn snapped(place: Point) -> Point { rings.snapped(place, @rings) }
