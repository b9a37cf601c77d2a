// Which patterns a rub favors. The bow feeds a pattern by as much as it moves at the bow, and the
// fingers drain it by as much as it moves under them. The bow locks on to the pattern that comes
// out best, and its close rivals murmur along.
//
// All of this is in whole millionths, so that the claims needn't allow for rounding.

pub const full = 1_000_000

// The most that a pattern gets unless it's the favorite.
pub const loudest_murmur = 60_000

// A finger drains this many times as much as the bow feeds.
const grip = 2

// A pattern with a fifth of `full` to spare gets all that the bow can give.
const gain = 5

// For each step by which a rival's murmur falls, it trails the favorite by this much more.
const murmur_falloff = 4

pub type Motion = Int where 0 <= it <= 100 * full
pub type Share = Int where 0 <= it <= full

// How much one pattern moves at the bow, and under all the fingers together.
pub data Contact { at_bow: Motion, under_fingers: Motion }

// A pattern can sound only while this is above zero.
pub fn Contact.favor(self) -> Int { @at_bow - grip * @under_fingers }

// It moves no less at the bow than the other does, and no more under the fingers.
spec fn is_as_well_placed(one: Contact, other: Contact) -> Bool {
  one.at_bow >= other.at_bow and one.under_fingers <= other.under_fingers
}

// How strongly the bow drives each pattern.
pub fn shares(contacts: [Contact]) -> List<Share> {
  claim result.size == contacts.size

  // Rubbing favors the patterns that move most at that spot, and least under the fingers.
  claim every i, one in contacts {
    every j, other in contacts {
      if is_as_well_placed(one, other) { result[i] >= result[j] }
    }
  }

  // A pattern that another one beats outright is never more than a murmur.
  claim every one in contacts {
    every j, other in contacts {
      if is_as_well_placed(one, other) and one != other { result[j] <= loudest_murmur }
    }
  }

  // A pattern gets nothing if it's still at the bow, or moves half as much under the fingers.
  claim every i, contact in contacts {
    if 2 * contact.under_fingers >= contact.at_bow { result[i] == 0 }
  }

  // The gong never sulks: while the fingers spare some lively pattern, one is driven in full.
  claim every contact in contacts {
    if contact.at_bow - 2 * contact.under_fingers >= 200_000 { result.has(full) }
  }

  best = contacts.map(contact => contact.favor()).max() else return []
  contacts.map(contact => share(contact.favor(), best))
}

fn share(favor: Int, best: Int) -> Share {
  ceiling = if favor == best { full } else { loudest_murmur - (best - favor) / murmur_falloff }
  min(gain * favor, ceiling).clamp(0, full)
}
