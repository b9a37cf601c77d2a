import ./dice { Dice }
import ./discovery { drawn_figures }
import ./gong { Drive, Gong }
import ./herd { Herd }

test "every figure has a recipe, and following them in turn draws each one and no other" {
  set_time_limit(3m)
  atlas = Atlas()
  var plate = Gong(atlas), herd = Herd(), dice = Dice(7)
  herd.scatter(:poppy, 1200, edit dice)
  herd.scatter(:salt, 800, edit dice)
  for pattern in Pattern.all {
    recipe = find(atlas, pattern) else panic("there's no recipe for {pattern.title}")
    expect gong.favorite(atlas, recipe.notch, recipe.fingers) == pattern
    for _ in 0..8 * 20 {
      plate.ring(0.05, Drive.rub(recipe.notch, 0.8), recipe.fingers)
      herd.advance(0.05, plate.shaking(), edit dice)
    }

    expect drawn_figures(herd, atlas) == [pattern]
  }
}

test "nine figures come from the bow alone, as “How it works” says" {
  atlas = Atlas()
  favorites = List.filled_by(24, steps => gong.favorite(atlas, hands.notch_at(steps), []))
  expect Pattern.all.count(pattern => favorites.has(pattern)) == 9
}

test "a recipe asks for a finger only if the bow alone won't do, and keeps it off the rim" {
  set_time_limit(2m)
  atlas = Atlas()
  by_bow = List.filled_by(24, steps => gong.favorite(atlas, hands.notch_at(steps), []))
  for pattern in Pattern.all {
    recipe = find(atlas, pattern) else panic("there's no recipe for {pattern.title}")
    expect recipe.fingers.size == if by_bow.has(pattern) { 0 } else { 1 }

    // The rim starts at 0.91, and the whole of the hint's ring has to be inside that.
    expect recipe.fingers.all(place => place.length() + rings.radius < 0.91)
  }
}
