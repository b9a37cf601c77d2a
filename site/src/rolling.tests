import ./contact { Motion }
import ./rubbing

fn contact(at_spot: Motion, under_fingers: Motion) -> Contact { Contact { at_spot, under_fingers } }

// The fingers kill every pattern but these, which have these favors.
fn sparing(favors: [(Pattern, Int)]) -> List<Contact> {
  var contacts = List.filled(Pattern.all.size, contact(full, full))
  for (pattern, favor) in favors { contacts[Int(pattern)] = contact(favor + 200_000, 100_000) }
  contacts
}

test "a roll is shared by favor, and what the fingers kill doesn't count toward the total" {
  expect shares([contact(900_000, 0), contact(500_000, 100_000), contact(full, full)])
    == [750_000, 250_000, 0]
}

test "favors that total less than 0.2 get less than the whole roll" {
  expect shares([contact(50_000, 0), contact(100_000, 0)]) == [250_000, 500_000]
  expect shares([contact(200_000, 0)]) == [full]
}

test "a pattern that's only just spared is driven, and one that's only just killed isn't" {
  expect shares([contact(9 * full, 0), contact(201, 100), contact(200, 100)]) == [full, 1, 0]
}

expect shares([]).is_empty()

test "a chord has the most favored first, and the earlier in the book on a tie" {
  favors = [(Pattern.bun, 5), (Pattern.pie, 0), (Pattern.onion, 7), (Pattern.cake, 5)]
  expect chord(sparing(favors)) == [:onion, :bun, :cake]
  expect chord(sparing([])).is_empty()
}

test "a solo has no other pattern at all, and isn't nearly choked by a rub's measure" {
  for favor in [0, 99_999, 100_000, full] {
    alone = sparing([(Pattern.onion, favor)])
    expect is_solo(alone, :onion) == rubbing.shares(alone).any(part => part >= full / 2)
    expect not is_solo(alone, :bun)
  }

  expect is_solo(sparing([(Pattern.onion, 100_000), (Pattern.cake, 0)]), :onion)
  expect not is_solo(sparing([(Pattern.onion, full), (Pattern.cake, 1)]), :onion)
}
