import ./contact { Motion }

fn contact(at_spot: Motion, under_fingers: Motion) -> Contact { Contact { at_spot, under_fingers } }

test "with no fingers, the pattern that moves most at the bow leads, and a close one murmurs" {
  expect shares([contact(900_000, 0), contact(full, 0), contact(100_000, 0), contact(0, 0)])
    == [35_000, full, 0, 0]
}

test "a finger kills the favorite, and hands the lead to a pattern that's still beneath it" {
  expect shares([contact(full, 600_000), contact(400_000, 0)]) == [0, full]
}

test "a pattern that the fingers barely spare is driven weakly" {
  expect shares([contact(full, 450_000)]) == [500_000]
}

test "fingers can choke every pattern" {
  expect shares([contact(full, full), contact(500_000, 250_000)]) == [0, 0]
}

test "patterns that tie share the lead" {
  expect shares([contact(full, 0), contact(full, 0)]) == [full, full]
}

expect shares([]).is_empty()
