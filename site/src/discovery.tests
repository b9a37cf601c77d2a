import ./dice { Dice }
import ./gong { Gong, Rub }
import ./herd { Herd }
import ./outline { still_lines }
import ./patterns { Pattern }
import ./recipes
import ./shape { Atlas }
import ./hands

fn drawn_figures(herd: Herd, atlas: Atlas) -> List<Pattern> {
  Pattern.all.filter(pattern => {
    shape = atlas.shape(pattern)
    is_drawn(herd.grains, shape, still_lines(shape))
  })
}

test "every figure has a recipe, and following them in turn draws each one and no other" {
  set_time_limit(3m)
  atlas = Atlas()
  var plate = Gong(atlas), herd = Herd(), dice = Dice(7)
  herd.scatter(:poppy, 1200, edit dice)
  herd.scatter(:salt, 800, edit dice)
  for pattern in Pattern.all {
    recipe = recipes.find(atlas, pattern) else panic("there's no recipe for {pattern.title}")
    expect gong.favorite(atlas, recipe.notch, recipe.fingers) == pattern
    for _ in 0..8 * 20 {
      plate.ring(0.05, Rub { notch: recipe.notch, pressure: 0.8 }, recipe.fingers)
      herd.advance(0.05, plate.shaking(), edit dice)
    }

    expect drawn_figures(herd, atlas) == [pattern]
  }
}

test "a bare gong, an even scattering and one heap in the middle draw nothing" {
  atlas = Atlas()
  var scattered = Herd(), heaped = Herd(), dice = Dice(7)
  scattered.scatter(:poppy, 3000, edit dice)
  heaped.pour(:poppy, 3000, Point {}, 0.02, edit dice)
  for herd in [Herd(), scattered, heaped] { expect drawn_figures(herd, atlas).is_empty() }
}

test "nine figures come from the bow alone, as the help says" {
  atlas = Atlas()
  favorites = List.filled_by(24, steps => gong.favorite(atlas, hands.notch_at(steps), []))
  expect Pattern.all.count(pattern => favorites.has(pattern)) == 9
}
