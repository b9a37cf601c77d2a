// What's on the table, and all that the guest can do to it.
import widgets/toasts
import ./dice { Dice }
import ./gong { Gong, Rub }
import ./grain { Kind }
import ./hands { Hand, Notch }
import ./herd { Herd }
import ./point { Point }
import ./shape { Atlas }

// The bow starts where it draws one of the prettiest figures.
const first_notch = 5

pub live atlas = Atlas()

pub var plate = Gong(@atlas)
pub var grains = Herd()
pub var hand = Hand()
pub var notch: Notch = first_notch
pub var is_rubbing = false

var rolls = Dice(u32(Random.below(1_000_000_000)))

pub live tally = @grains.tally()
pub live favorite = gong.favorite(@atlas, @notch, @hand.places())

table helping(kind: Kind) -> Size {
  :poppy  => 6000
  :salt   => 4000
  :pepper => 24
}

task lay_the_table {
  for kind in Kind.all { @grains.scatter(kind, helping(kind), edit @rolls) }
  @is_rubbing = true
}

pub fn advance(seconds: F64) {
  rub = if @is_rubbing { some(Rub { notch: @notch, pressure: 0.8 }) } else { none }
  @plate.ring(seconds, rub, @hand.places())
  @grains.advance(seconds, @plate.shaking(), edit @rolls)
}

pub fn rub_at(spot: Notch) {
  @notch = spot
  @is_rubbing = true
}

pub fn lift_bow() { @is_rubbing = false }

// Returns the finger's id, if there was one to spare.
pub fn rest_finger(place: Point) -> Int? {
  if @hand.fingers.size == hands.max_fingers {
    toasts.show("That hand has only five fingers. Tap one to lift it.")
  }

  @hand.rest(place)
}

pub fn slide_finger(id: Int, place: Point) { @hand.slide(id, place) }

pub fn lift_finger(id: Int) { @hand.lift(id) }
