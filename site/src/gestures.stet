// What pressing and dragging on the canvas do. Each pointer has its own hold, so on a touch screen
// one hand can work the bow while the other moves fingers.
import ./dinner
import ./framing
import ./grain { Kind }
import ./hands { Finger, Notch }
import ./hint
import ./point { Point }
import ./rings

// A press this far from the middle, or further, is on the rim.
const rim_start = 0.91

// A press that wanders less than this is a tap.
const tap_slop = 0.025

// The bow keeps its notch until the pointer is this far round from it, which is a little over half
// way to the next. A hand that scrubs to and fro then doesn't flick between two figures.
const notch_stickiness = 0.19

// Nearer the middle than this, the pointer's bearing says little about where the bow should go.
const hub_radius = 0.25

// A jar can be carried over the cloth, but not out of the picture.
pub const pouring_reach = 1.15
const time_between_pinches = 50ms

const time_to_roll = 500ms

// A mallet that's still held after its blow becomes a roll.
type Held = bow | finger(id: Int) | jar(kind: Kind, place: Point) | mallet(place: Point) | roll

// A tap lifts the bow or a finger, but not if that same press has just put it down.
data Hold {
  held: Held,
  start: Point,
  lifts_on_release: Bool,
  had_pressure: Bool = false,
  // A mouse has the same id at every press, so the presses are counted too.
  serial: Int = 0,
  // The rings that have drawn its finger in, latest first. They go on doing so after their hints.
  rings: List<Point> = [],
}

var holds = Map<Int, Hold>()
var presses = 0

fn place_of(event: PointerEvent) -> Point { framing.place_at(event.x, event.y, event.width) }

pub fn press(event: PointerEvent) {
  if event.button != 0 { return }
  hold = take_hold(place_of(event)) else return
  @presses += 1
  @holds[event.id] = Hold { ..hold, had_pressure: event.pressure > 0.0, serial: @presses }
  if hold.held is :mallet(_) { roll_if_held(event.id, @presses) }
}

action roll_if_held(id: Int, serial: Int) {
  overlap if running

  await sleep(time_to_roll)
  hold = copy @holds.get(id) else return
  if hold.serial == serial and hold.held is :mallet(place) {
    let_go_of_the_roll()
    @holds[id].held = :roll
    dinner.roll_at(place)
  }
}

fn let_go_of_the_roll() { @holds.retain((_, hold) => hold.held != :roll) }

// A pointer that's still down mustn't bring back a roll that has ended, or steer the next one.
task forget_an_ended_roll {
  run while not dinner.is_rolling

  let_go_of_the_roll()
}

// A press and a release in one, for the keyboard.
pub fn tap_face(place: Point) {
  if finger_to_take(place) is some(finger) { return dinner.lift_finger(finger.id) }
  _ = use_tool(place)
}

// With any other tool in hand, a press on a finger uses that tool.
fn finger_to_take(place: Point) -> Finger? {
  if dinner.tool == :finger { dinner.hand.finger_at(place) } else { none }
}

fn take_hold(start: Point) -> Hold? {
  if finger_to_take(start) is some(finger) {
    return Hold { held: :finger(finger.id), start, lifts_on_release: true }
  }

  if start.length() > framing.reach { return none }
  if start.length() >= rim_start {
    notch = hands.nearest_notch(start)
    lifts_on_release = dinner.is_rubbing and dinner.notch == notch
    dinner.rub_at(notch)
    return Hold { held: :bow, start, lifts_on_release }
  }

  Hold { held: try use_tool(start), start, lifts_on_release: false }
}

// Returns what the pointer goes on holding afterward.
fn use_tool(place: Point) -> Held? {
  if dinner.tool.pours is some(kind) {
    return if dinner.pour_pinch(kind, place) { Held.jar(kind, place) } else { none }
  }

  if dinner.tool == :finger {
    return Held.finger(try dinner.rest_finger(hint.snapped(place)))
  }

  dinner.strike(place)
  Held.mallet(place)
}

task keep_pouring {
  run while @holds.any((_, hold) => hold.held is :jar(..))

  loop {
    await sleep(time_between_pinches)
    for id, hold in copy @holds {
      if hold.held is :jar(kind, place) and not dinner.pour_pinch(kind, place) {
        _ = @holds.swap_remove(id)
      }
    }
  }
}

// A held finger comes to a ring by a press, by a drag, or when a hint is asked for around it.
task remember_rings {
  restart on @holds.size, dinner.hand.fingers, hint.rings

  for id, hold in copy @holds {
    finger =
      dinner.hand.fingers.first_where(finger => hold.held == :finger(finger.id)) else continue
    if hint.rings.has(finger.place) {
      @holds[id].rings = [finger.place] + hold.rings.filter(ring => ring != finger.place)
    }
  }
}

// A button that's let go in another window may never be reported.
task let_go_on_blur {
  loop {
    await Window.wait_for(["blur"])
    @holds.clear()
  }
}

pub fn drag(event: PointerEvent) {
  place = place_of(event)
  hold = copy @holds.get(event.id) else return
  if has_let_go(hold, event) { return cancel(event) }
  if hold.lifts_on_release and place.distance_to(hold.start) < tap_slop { return }
  @holds[event.id] = Hold { ..hold, lifts_on_release: false }
  match hold.held {
    :bow => if has_left(dinner.notch, place) { dinner.rub_at(hands.nearest_notch(place)) }
    :finger(id) => dinner.slide_finger(id, rings.snapped(place, hint.rings + hold.rings))
    :jar(kind, _) => @holds[event.id].held = :jar(kind, place.kept_within(pouring_reach))
    :mallet(_) => @holds[event.id].held = :mallet(place)
    :roll => dinner.roll_at(place)
  }
}

// A menu can swallow a mouse's release. Its next move then has no pressure, if it ever reports any.
fn has_let_go(hold: Hold, event: PointerEvent) -> Bool {
  hold.had_pressure and event.pressure == 0.0 and not event.touch and not event.pen
}

fn has_left(notch: Notch, place: Point) -> Bool {
  place.length() > hub_radius
    and (place / place.length()).distance_to(hands.spot_of(notch)) > notch_stickiness
}

pub fn release(event: PointerEvent) {
  hold = @holds.swap_remove(event.id) else return
  if not hold.lifts_on_release { return }
  match hold.held {
    :bow => dinner.lift_bow()
    :finger(id) => dinner.lift_finger(id)
    :jar(..) | :mallet(_) | :roll => {}
  }
}

// A gesture that's interrupted leaves things as they are.
pub fn cancel(event: PointerEvent) { _ = @holds.swap_remove(event.id) }
