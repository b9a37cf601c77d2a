// What's on the table, and all that the guest can do to it.
import ./dice { Dice }
import ./gong { Gong, Rub }
import ./grain { Kind }
import ./hands { Hand, Notch }
import ./herd { Herd }
import ./shape { Atlas }

// The bow starts where it draws one of the prettiest figures.
const first_notch = 5

pub var plate = Gong(Atlas())
pub var grains = Herd()
pub var hand = Hand()
pub var notch: Notch = first_notch
pub var is_rubbing = false

var rolls = Dice(u32(Random.below(1_000_000_000)))

pub live tally = @grains.tally()

table helping(kind: Kind) -> Size {
  :poppy  => 6000
  :salt   => 4000
  :pepper => 24
}

task lay_the_table {
  for kind in Kind.all { @grains.scatter(kind, helping(kind), edit @rolls) }
  @is_rubbing = true
}

pub fn advance(seconds: F64) {
  rub = if @is_rubbing { some(Rub { notch: @notch, pressure: 0.8 }) } else { none }
  @plate.ring(seconds, rub, @hand.places())
  @grains.advance(seconds, @plate.shaking(), edit @rolls)
}
