// The figure that the guest has asked about, and how to draw it or earn its mark.
import ./collection
import ./contact { full }
import ./dinner
import ./nudges { Nudge }
import ./patterns { Pattern }
import ./point { Point }
import ./recipes
import ./rings
import ./rolling
import ./rubbing
import ./solos

pub table Side | title: Str {
  rub          | "Rub it"
  roll         | "Roll it"
}

pub var wanted: Pattern? = none
pub var side = Side.rub

// The places in `solo` that the guest has asked to be shown.
var shown: List<Point> = []

// How the gong was left, when a figure or a mark was last seen through.
var as_left: dinner.Setting? = none

// Whether slow motion has been on at all since then.
var was_slowed = false

pub live recipe = if @side == :rub and @wanted is some(pattern) {
  recipes.find(dinner.atlas, pattern)
} else {
  none
}

live solo = if @side == :roll and @wanted is some(pattern) {
  solos.find(dinner.atlas, pattern)
} else {
  none
}

pub live is_roll_in_place = dinner.is_rolling and @solo?.spot == some(dinner.roll_spot)

pub live next_ring: Point? = if @solo is some(steps) {
  steps.fingers.get(@shown.size)
} else {
  none
}

// The middles of the rings that the hint shows for fingers.
pub live rings: List<Point> = if @is_roll_in_place { @shown } else { @recipe?.fingers else [] }

live is_sounding = @wanted is some(pattern) and match @side {
  :rub => dinner.is_rubbing and dinner.favorite == pattern and not dinner.is_nearly_choked
  :roll => dinner.is_solo(pattern)
}

pub live is_met = @is_sounding and not dinner.needs_pressure and not dinner.needs_grains

// The guest is told to watch them run only while the bow drives that figure at least half as hard
// as it can.
tested claim if @is_met and @side == :rub and @wanted is some(pattern) {
  dinner.is_rubbing and 2 * rubbing.shares(dinner.contacts)[Int(pattern)] >= full
}

// On the other side, the roll has to do that, and drive nothing else.
tested claim if @is_met and @side == :roll and @wanted is some(pattern) {
  dinner.is_rolling and every i, share in rolling.shares(dinner.contacts) {
    if i == Int(pattern) { 2 * share >= full } else { share == 0 }
  }
}

// Nor are they told so while the pressure is too light, or there's too little on the metal to run.
tested claim if @is_met {
  dinner.pressure >= 50 and dinner.grains.grains.count(grain => grain.place.is_on_gong()) >= 2000
}

// However the guest came to do as the hint says, they get the figure.
tested claim if @recipe is some(steps) and dinner.is_rubbing and dinner.notch == steps.notch {
  places = dinner.hand.places()
  is_each_in_its_ring = places.size == steps.fingers.size
    and every i, place in places { place.distance_to(steps.fingers[i]) <= rings.radius }

  if is_each_in_its_ring {
    @is_sounding and @is_met == (dinner.pressure >= 50 and dinner.tally.on_gong >= 2000)
  }
}

// The same goes for a roll, once there are no more rings to show.
tested claim if @is_roll_in_place and @next_ring is none {
  places = dinner.hand.places()
  is_one_in_each_ring = places.size == @rings.size
    and @rings.all(ring => places.any(place => place.distance_to(ring) <= rings.radius))
  if is_one_in_each_ring { @is_sounding }
}

// No help outlasts a change by the guest, whatever it is and however soon it's put back.
tested claim if see_through.running { @as_left == dinner.setting }

// Asking about the same figure again puts the hint away.
pub fn toggle(pattern: Pattern) {
  if @wanted == pattern { return put_away() }
  @wanted = pattern
  dinner.pick_up(:finger)
  turn_to(if dinner.is_rolling { :roll } else { :rub })
}

pub fn turn_to(chosen: Side) {
  @side = chosen
  draw_fingers_in()
}

fn draw_fingers_in() {
  for finger in copy dinner.hand.fingers { dinner.slide_finger(finger.id, snapped(finger.place)) }
}

pub fn put_away() { @wanted = none }

task put_away_once_met {
  run while @is_met
  restart on @wanted

  await sleep(3s)
  put_away()
}

pub fn follow() {
  // Whatever the table was like, the bow is left rubbing firmly, with grains enough for a figure.
  claim if old @recipe is not none {
    dinner.press_firmly.calls.size == 1 and dinner.prepare_grains.calls.size == 1
  }

  // The prover loses track of the vars across a toast or an action.
  tested claim if @recipe is not none { @is_met }

  (some(pattern), some(steps)) = (@wanted, @recipe) else return
  dinner.lift_all_fingers()
  for place in steps.fingers { _ = dinner.rest_finger(place) }
  dinner.rub_at(steps.notch)
  dinner.press_firmly()
  dinner.prepare_grains()
  see_through(pattern, :rub)
}

pub fn start_roll() {
  // Marks are to be earned, so this places no finger.
  claim dinner.rest_finger never called
  claim if old @solo is not none {
    dinner.lift_all_fingers.calls.size == 1
      and dinner.press_firmly.calls.size == 1
      and dinner.prepare_grains.calls.size == 1
  }

  steps = @solo else return
  dinner.lift_all_fingers()
  dinner.roll_at(steps.spot)
  dinner.press_firmly()
  dinner.prepare_grains()
}

pub fn show_finger() {
  claim dinner.rest_finger never called

  @shown.push(@next_ring else return)

  // A tap in the ring with the mallet still in hand would end the roll.
  dinner.pick_up(:finger)
  draw_fingers_in()
}

// The rings are right for just one spot and one figure.
task forget_rings {
  run while not @is_roll_in_place

  @shown.clear()
}

// This runs at the change itself, since the guest may have put things back before a nudge is due.
task call_off_help {
  run while @as_left != dinner.setting

  see_through.stop()
}

// The guest rests the fingers, so a mark's time starts at their last touch while the hint is met.
task see_a_mark_through {
  run while @is_met and @side == :roll
  restart on @wanted, dinner.setting

  // Asking for the same hint again mustn't put off what's under way.
  if see_through.running and @as_left == dinner.setting { return }
  if @wanted is some(pattern) { see_through(pattern, :roll) }
}

// A bunched herd can stop on just the nearest lines, and never draw the rest. A few knocks nearly
// always spread it, and leave the spilled grains where they are.
action see_through(pattern: Pattern, way: Side) {
  restart if running

  @as_left = dinner.setting
  @was_slowed = dinner.is_slow
  var waited = 0s
  loop {
    // A light roll isn't promised the 20 seconds, so its usual nudges are slowed with the gong.
    if dinner.is_firm {
      await sleep(nudges.time_between_nudges)
    } else {
      await sleep_with_the_gong(nudges.time_between_nudges)
    }

    waited += nudges.time_between_nudges
    if nudge_for(pattern, waited) is none { continue }

    // The grains stand still in a hidden tab, so this waits with them.
    _ = await Window.next_frame()
    done = if way == :roll { collection.rolled } else { collection.drawn }
    if done.has(pattern) { return }

    // Slow motion may have been turned on since the last frame.
    nudge = nudge_for(pattern, waited) else continue
    dinner.urge_on(pattern)
    match nudge {
      :urge => {}
      :knock => dinner.knock(Point {})
      :scatter => return dinner.scatter_afresh()
    }
  }
}

fn nudge_for(pattern: Pattern, waited: Duration) -> Nudge? {
  nudges.due(waited, pattern, dinner.has_heap, @was_slowed and dinner.is_firm)
}

// A herd that has lost time to slow motion is still behind once that's turned off.
task notice_slow_motion {
  run while dinner.is_slow

  @was_slowed = true
}

// Each moment in slow motion counts a quarter toward `time`, and every other counts in full.
fn sleep_with_the_gong(time: Duration) {
  var left = time
  while left > 0s {
    (start, was_slow) = (Clock.monotonic(), dinner.is_slow)
    stretch = if was_slow { dinner.slowness } else { 1 }
    await race(() => await sleep(left * stretch), () => { await until dinner.is_slow != was_slow })
    if dinner.is_slow == was_slow { return }
    left -= (Clock.monotonic() - start) / stretch
  }
}

// A roll is urged on only until it has its mark, or the guest takes over.
task stop_urging {
  restart on dinner.setting, collection.rolled

  dinner.ease_off()
}

// A fine pattern needs its finger within a few pixels of the line, so the hint's ring draws it in.
pub fn snapped(place: Point) -> Point { rings.snapped(place, @rings) }
