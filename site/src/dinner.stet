// What's on the table, and all that the guest can do to it.
import widgets/toasts
import ./dice { Dice }
import ./gong { Gong, Rub }
import ./grain { Kind }
import ./hands { Hand, Notch }
import ./herd { Herd }
import ./paint/ripples { Ripple }
import ./point { Point }
import ./rubbing
import ./shape { Atlas }
import ./tools { Tool }

// The bow starts where it draws one of the prettiest figures.
const first_notch = 5

const pouring_spread = 0.06

pub live atlas = Atlas()

pub var plate = Gong(@atlas)
pub var grains = Herd()
pub var hand = Hand()
pub var tool = Tool.finger
pub var notch: Notch = first_notch
pub var is_rubbing = false
pub var blows: List<Ripple> = []

// The bow's pressure, in percent.
pub var pressure = 80

var rolls = Dice(u32(Random.below(1_000_000_000)))

pub live tally = @grains.tally()
pub live contacts = gong.contacts(@atlas, @notch, @hand.places())
pub live favorite = gong.favorite(@atlas, @notch, @hand.places())
pub live is_muffled = rubbing.shares(@contacts).all(share => share < rubbing.full / 2)
pub live is_ringing = @plate.loudest() is not none

task lay_the_table {
  scatter_afresh()

  // The page opens with a stampede, unless the guest has asked for less motion.
  @is_rubbing = not Window.matches_media("(prefers-reduced-motion: reduce)")
}

pub fn advance(seconds: F64) {
  rub = Rub { notch: @notch, pressure: F64(@pressure) / 100.0 }
  @plate.ring(seconds, if @is_rubbing { some(rub) } else { none }, @hand.places())
  @grains.advance(seconds, @plate.shaking(), edit @rolls)
  for edit blow in @blows { blow.age += seconds }
  @blows.retain(blow => blow.age < ripples.lifetime)
}

pub fn pick_up(chosen: Tool) { @tool = chosen }

pub fn set_pressure(percent: Int) { @pressure = percent }

pub fn rub_at(spot: Notch) {
  @notch = spot
  @is_rubbing = true
}

pub fn lift_bow() { @is_rubbing = false }

pub fn toggle_bow() { @is_rubbing = not @is_rubbing }

// Returns the finger's id, if there was one to spare.
pub fn rest_finger(place: Point) -> Int? {
  if @hand.fingers.size == hands.max_fingers {
    toasts.show("That hand has only five fingers. Tap one to lift it.")
  }

  @hand.rest(place)
}

pub fn slide_finger(id: Int, place: Point) { @hand.slide(id, place) }

pub fn lift_finger(id: Int) { @hand.lift(id) }

pub fn lift_all_fingers() { @hand.lift_all() }

// The hand that swings the mallet can't hold the bow as well.
pub fn strike(place: Point) {
  lift_bow()
  @plate.strike(place)
  @blows.push(Ripple { middle: place })
}

// Returns false if the jar was empty.
pub fn pour_pinch(kind: Kind, place: Point) -> Bool {
  if @grains.left_in_jar(kind) == 0 {
    toasts.show("That jar is empty. Clear the grains away to refill it.")
    return false
  }

  @grains.pour(kind, tools.pinch(kind), place, pouring_spread, edit @rolls)
  true
}

// Spreads all the grains over the gong again, or a new helping if there are none.
pub fn scatter_afresh() {
  if @grains.poured > 0 { return @grains.sweep_up(edit @rolls) }
  for kind in Kind.all { @grains.scatter(kind, tools.helping(kind), edit @rolls) }
}

pub fn clear_away() { @grains = Herd() }
