// What's on the table, and all that the guest can do to it.
import widgets/toasts
import ./dice { Dice }
import ./gong { Gong, Rub }
import ./grain { Kind }
import ./hands { Hand, Notch }
import ./herd { Herd }
import ./paint/ripples { Ripple }
import ./point { Point }
import ./rubbing
import ./shape { Atlas }
import ./tools { Tool }

// The bow starts where it draws one of the prettiest figures.
const first_notch = 5

const pouring_spread = 0.06

pub live atlas = Atlas()

pub var plate = Gong(@atlas)
pub var grains = Herd()
pub var hand = Hand()
pub var tool = Tool.finger
pub var notch: Notch = first_notch
pub var is_rubbing = false
pub var blows: List<Ripple> = []

// The bow's pressure, in percent.
pub var pressure = 80

var rolls = Dice(u32(Random.below(1_000_000_000)))

pub live tally = @grains.tally()
pub live contacts = gong.contacts(@atlas, @notch, @hand.places())
pub live favorite = gong.favorite(@atlas, @notch, @hand.places())
pub live is_muffled = rubbing.shares(@contacts).all(share => share < rubbing.full / 2)
pub live is_ringing = @plate.loudest() is not none

task lay_the_table {
  scatter_afresh()

  // The page opens with a stampede, unless the guest has asked for less motion.
  @is_rubbing = not Window.matches_media("(prefers-reduced-motion: reduce)")
}

pub fn advance(seconds: F64) {
  // In every frame, the gong is given every finger, and the bow exactly while it's rubbing.
  claim Gong.ring.calls.size == 1
  claim before Gong.ring(_, elapsed, bow, fingers) {
    held = Rub { notch: old @notch, pressure: F64(old @pressure) / 100.0 }
    identical(elapsed, seconds)
      and identical(fingers, (old @hand).places())
      and identical(bow, if old @is_rubbing { some(held) } else { none })
  }

  // The grains then feel the gong's own shaking, for the same time.
  claim Herd.advance.calls.size == 1
  claim before Herd.advance(_, elapsed, felt) {
    identical(elapsed, seconds) and last Gong.shaking returned now and identical(felt, now)
  }

  claim before Gong.shaking(_) { Gong.ring returned _ }

  rub = Rub { notch: @notch, pressure: F64(@pressure) / 100.0 }
  @plate.ring(seconds, if @is_rubbing { some(rub) } else { none }, @hand.places())
  @grains.advance(seconds, @plate.shaking(), edit @rolls)
  for edit blow in @blows { blow.age += seconds }
  @blows.retain(blow => blow.age < ripples.lifetime)
}

pub fn pick_up(chosen: Tool) { @tool = chosen }

pub fn set_pressure(percent: Int) { @pressure = percent }

pub fn rub_at(spot: Notch) {
  @notch = spot
  @is_rubbing = true
}

pub fn lift_bow() { @is_rubbing = false }

pub fn toggle_bow() { @is_rubbing = not @is_rubbing }

// Returns the finger's id, if there was one to spare.
pub fn rest_finger(place: Point) -> Int? {
  if @hand.fingers.size == hands.max_fingers {
    toasts.show("That hand has only five fingers. Tap one to lift it.")
  }

  @hand.rest(place)
}

pub fn slide_finger(id: Int, place: Point) { @hand.slide(id, place) }

pub fn lift_finger(id: Int) { @hand.lift(id) }

pub fn lift_all_fingers() { @hand.lift_all() }

// The hand that swings the mallet can't hold the bow as well.
pub fn strike(place: Point) {
  claim before Gong.strike(_, landing) { identical(landing, place) }
  claim Gong.strike.calls.size == 1
  claim not @is_rubbing

  lift_bow()
  @plate.strike(place)
  @blows.push(Ripple { middle: place })
}

// Returns false if the jar was empty.
pub fn pour_pinch(kind: Kind, place: Point) -> Bool {
  claim before Herd.pour(_, poured, wanted, middle) {
    poured == kind and wanted == tools.pinch(kind) and identical(middle, place)
  }

  claim result == ((old @grains).left_in_jar(kind) > 0)
  claim Herd.pour.calls.size == if result { 1 } else { 0 }

  if @grains.left_in_jar(kind) == 0 {
    toasts.show("That jar is empty. Clear the grains away to refill it.")
    return false
  }

  @grains.pour(kind, tools.pinch(kind), place, pouring_spread, edit @rolls)
  true
}

// Spreads all the grains over the gong again, or a new helping if there are none.
pub fn scatter_afresh() {
  claim if old @grains.poured > 0 {
    @grains.poured == old @grains.poured and Herd.sweep_up.calls.size == 1
  }

  if @grains.poured > 0 { return @grains.sweep_up(edit @rolls) }
  for kind in Kind.all { @grains.scatter(kind, tools.helping(kind), edit @rolls) }
}

pub fn clear_away() {
  // The grains all go, and the bow and the fingers stay as they are.
  claim @grains.poured == 0
  claim identical(@hand, old @hand) and @notch == old @notch and @is_rubbing == old @is_rubbing

  @grains = Herd()
}
