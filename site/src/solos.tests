import ./contact { full }
import ./hands

fn every_solo(atlas: Atlas) -> List<Solo> {
  Pattern.all.map(pattern => find(atlas, pattern) else panic("there's no solo for {pattern.title}"))
}

test "every figure takes the whole roll with one to three fingers, and needs each of them" {
  atlas = Atlas()
  for i, solo in every_solo(atlas) {
    contacts = gong.contacts(atlas, solo.spot, solo.fingers)
    expect 1 <= solo.fingers.size <= 3
    expect rolling.chord(contacts) == [Pattern.all[i]] and rolling.shares(contacts)[i] == full
    for lifted in solo.fingers {
      others = solo.fingers.filter(place => place != lifted)
      expect rolling.chord(gong.contacts(atlas, solo.spot, others)).size > 1
    }
  }
}

test "a tap anywhere in a ring misses the rim, the other rings and their fingers" {
  reach = rings.radius
  for solo in every_solo(Atlas()) {
    expect solo.spot.length() <= 0.9
    for i, place in solo.fingers {
      expect place.length() + reach < 0.91
      for other in solo.fingers[..i] + [solo.spot] {
        expect place.distance_to(other) > reach + max(reach, 1.3 * hands.finger_radius)
      }
    }
  }
}

test "no two figures are rolled at the same spot" {
  spots = every_solo(Atlas()).map(solo => solo.spot)
  expect spots.all(spot => spots.count(other => other == spot) == 1)
}
