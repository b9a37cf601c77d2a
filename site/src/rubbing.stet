// Which patterns a rub favors. The bow feeds a pattern by as much as it moves at the bow, and the
// fingers drain it by as much as it moves under them. The bow locks on to the pattern that comes
// out best, and its close rivals murmur along.
import ./contact { Contact, Share, ample_favor, full, margin }

// The most that a pattern gets unless it's the favorite.
const loudest_murmur = 60_000

// The favorite's share is this many times its favor, until that's ample.
const gain = full / ample_favor

// For each step by which a rival's murmur falls, it trails the favorite by this much more.
const murmur_falloff = 4

// It moves no less at the bow than the other does, and no more under the fingers.
spec fn is_as_well_placed(one: Contact, other: Contact) -> Bool {
  one.at_spot >= other.at_spot and one.under_fingers <= other.under_fingers
}

// How strongly the bow drives each pattern.
pub fn shares(contacts: [Contact]) -> List<Share> {
  claim result.size == contacts.size

  // Rubbing favors the patterns that move most at that spot, and least under the fingers.
  claim every i, one in contacts {
    every j, other in contacts {
      if is_as_well_placed(one, other) { result[i] >= result[j] }
    }
  }

  // A pattern that another one beats outright is never more than a murmur.
  claim every one in contacts {
    every j, other in contacts {
      if is_as_well_placed(one, other) and one != other { 100 * result[j] <= 6 * full }
    }
  }

  // Where each is better on one count, the fingers count double.
  claim every i, one in contacts {
    every j, other in contacts {
      if margin(one) > margin(other) { result[i] >= result[j] and 100 * result[j] <= 6 * full }
    }
  }

  // The best placed pattern is the loudest, unless the fingers have choked it too.
  claim every i, one in contacts {
    if margin(one) > 0 and contacts.all(other => margin(other) <= margin(one)) {
      result[i] > 0
        and every j, other in contacts { margin(other) == margin(one) or result[j] < result[i] }
    }
  }

  // A pattern gets nothing if it's still at the bow, or moves half as much under the fingers.
  claim every i, contact in contacts {
    if 2 * contact.under_fingers >= contact.at_spot { result[i] == 0 }
  }

  // The gong never sulks: while the fingers spare some lively pattern, one is driven in full.
  claim every contact in contacts {
    if contact.at_spot - 2 * contact.under_fingers >= 200_000 { result.has(full) }
  }

  // A rub is called nearly choked exactly when it drives nothing half as hard as it can.
  claim contacts.all(contact => contact.is_nearly_choked()) == result.all(part => 2 * part < full)

  best = contacts.map(contact => contact.favor()).max() else return []
  contacts.map(contact => share(contact.favor(), best))
}

// The position of the pattern that's driven hardest, or none if the fingers choke them all.
pub fn leader(contacts: [Contact]) -> Int? {
  claim (result is none) == every contact in contacts { margin(contact) <= 0 }
  claim if result is some(i) {
    0 <= i < contacts.size and every contact in contacts { margin(contact) <= margin(contacts[i]) }
  }

  best = try contacts.map(contact => contact.favor()).max()
  if best <= 0 { return none }
  contacts.find_where(contact => contact.favor() == best)
}

fn share(favor: Int, best: Int) -> Share {
  ceiling = if favor == best { full } else { loudest_murmur - (best - favor) / murmur_falloff }
  min(gain * favor, ceiling).clamp(0, full)
}
