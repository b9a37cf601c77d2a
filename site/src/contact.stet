// What a pattern meets where the gong is played and under the fingers, and the favor that this
// leaves it. The bow and the roll both go by that.
//
// All of this is in whole millionths, so that the claims needn't allow for rounding.

pub const full = 1_000_000

// This much favor takes all that the bow or the roll has to give, and less takes its part of that.
pub const ample_favor = full / 5

// A finger drains this many times as much as the bow or the roll feeds.
const grip = 2

// A pattern that moves less than this at the spot is as good as still there. Even a finger on its
// own still line might outweigh that, since motion is read from a grid.
const least_to_kill = 80_000

pub type Motion = Int where 0 <= it <= 100 * full
pub type Share = Int where 0 <= it <= full

// How much one pattern moves at the spot that's played, and under all the fingers together.
pub data Contact { at_spot: Motion, under_fingers: Motion }

// The claims' own measure of a pattern, which is kept apart from `favor` so that it checks it.
pub spec fn margin(contact: Contact) -> Int { contact.at_spot - 2 * contact.under_fingers }

// A pattern can sound only while this is above zero.
pub fn Contact.favor(self) -> Int {
  claim result == margin(self)

  @at_spot - grip * @under_fingers
}

// Whether the fingers are to blame for its silence.
pub fn Contact.is_killed(self) -> Bool {
  // It can't sound, and it would if the fingers were lifted.
  claim if result {
    margin(self) <= 0 and margin(Contact { ..self, under_fingers: 0 }) > 0
  }

  // Any pattern that's lively at the spot and can't sound has been killed.
  claim if 10 * @at_spot >= full and margin(self) <= 0 { result }

  @at_spot >= least_to_kill and @favor() <= 0
}

// Even the favorite of a rub, or a pattern that has a roll to itself, then gets less than half.
pub fn Contact.is_nearly_choked(self) -> Bool {
  claim result == (margin(self) < 100_000)

  @favor() < ample_favor / 2
}
