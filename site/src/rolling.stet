// Which patterns a roll of the mallet drives. It doesn't lock on as the bow does, but shares itself
// among all that the fingers spare.
import ./contact { Contact, Share, ample_favor, full, margin }
import ./patterns { Pattern }

spec fn total_margin(contacts: [Contact]) -> Int {
  contacts.sum(contact => max(margin(contact), 0))
}

// How strongly the roll drives each pattern.
pub fn shares(contacts: [Contact]) -> List<Share> {
  claim result.size == contacts.size

  // A roll drives just the patterns that the fingers spare.
  claim every i, contact in contacts { (result[i] > 0) == (margin(contact) > 0) }

  // A more favored one is never driven less hard.
  claim every i, one in contacts {
    every j, other in contacts {
      if margin(one) >= margin(other) { result[i] >= result[j] }
    }
  }

  // Each gets its favor over the total, or over 0.2 if that's more, rounded up to a millionth.
  claim every i, contact in contacts {
    whole = max(total_margin(contacts), 200_000)
    if margin(contact) > 0 {
      (result[i] - 1) * whole < margin(contact) * full <= result[i] * whole
    }
  }

  total = contacts.sum(contact => max(contact.favor(), 0))
  contacts.map(contact => share(contact.favor(), max(total, ample_favor)))
}

// Rounding down could silence a pattern that's only just spared.
fn share(favor: Int, whole: Int) -> Share {
  require whole > 0 and favor <= whole

  if favor > 0 { (favor * full).ceil_div(whole) } else { 0 }
}

// The patterns that the roll drives, most favored first, and in the book's order on a tie.
pub fn chord(contacts: [Contact]) -> List<Pattern> {
  require contacts.size == Pattern.all.size
  claim is_permutation(result, Pattern.all.filter(pattern => margin(contacts[Int(pattern)]) > 0))
  claim every later in 1..result.size {
    (one, next) = (Int(result[later - 1]), Int(result[later]))
    margin(contacts[one]) > margin(contacts[next])
      or (margin(contacts[one]) == margin(contacts[next]) and one <= next)
  }

  spared = Pattern.all.filter(pattern => contacts[Int(pattern)].favor() > 0)
  spared.sorted_by(pattern => (-contacts[Int(pattern)].favor(), Int(pattern)))
}

// Whether the roll drives this pattern and no other, and it isn't nearly choked.
pub fn is_solo(contacts: [Contact], pattern: Pattern) -> Bool {
  require contacts.size == Pattern.all.size
  claim result
    == (margin(contacts[Int(pattern)]) >= 100_000
      and every i, other in contacts { i == Int(pattern) or margin(other) <= 0 })

  not contacts[Int(pattern)].is_nearly_choked()
    and Pattern.all.all(other => other == pattern or contacts[Int(other)].favor() <= 0)
}
