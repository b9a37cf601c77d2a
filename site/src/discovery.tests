import math { pi }
import ./dice { Dice }
import ./gong { Drive, Gong }
import ./herd { Herd }
import ./outline { still_lines }
import ./patterns { Pattern }
import ./recipes
import ./shape { Atlas }

pub fn drawn_figures(herd: Herd, atlas: Atlas) -> List<Pattern> {
  Pattern.all.filter(pattern => {
    shape = atlas.shape(pattern)
    is_drawn(herd.grains, shape, still_lines(shape))
  })
}

test "a bare gong, an even scattering and one heap in the middle draw nothing" {
  atlas = Atlas()
  var scattered = Herd(), heaped = Herd(), dice = Dice(7)
  scattered.scatter(:poppy, 3000, edit dice)
  heaped.pour(:poppy, 3000, Point {}, 0.02, edit dice)
  for herd in [Herd(), scattered, heaped] { expect drawn_figures(herd, atlas).is_empty() }
}

// The fewest of these leave most of the gong bare, and the most leave none of it.
const sprinklings: List<Size> = [0, 50, 100, 200, 400, 800, 1500, 2200]

test "no heap draws a figure, wherever it is on the lines and however thick the sprinkling" {
  set_time_limit(3m)
  var dice = Dice(7)
  for pattern in Pattern.all {
    shape = Shape(pattern)
    lines = still_lines(shape)
    for sprinkled in sprinklings {
      for spread in [0.01, 0.06, 0.15] {
        anywhere = dice.between(0.0, F64(lines.size)).to_int_clamped(0, lines.size - 1)
        for middle in [Point {}, lines[anywhere].from] {
          var herd = Herd()
          herd.scatter(:salt, sprinkled, edit dice)
          herd.pour(:poppy, 9000, middle, spread, edit dice)
          expect not is_drawn(herd.grains, shape, lines)
        }
      }
    }
  }
}

test "no figure passes for another, as it forms or with strays sprinkled round it" {
  set_time_limit(3m)
  atlas = Atlas()
  outlines = Pattern.all.map(pattern => still_lines(atlas.shape(pattern)))
  var dice = Dice(7)
  for pattern in Pattern.all {
    recipe = recipes.find(atlas, pattern) else panic("there's no recipe for {pattern.title}")
    var plate = Gong(atlas), herd = Herd()
    herd.scatter(:poppy, 6000, edit dice)
    for _ in 0..6 {
      for _ in 0..20 {
        plate.ring(0.05, Drive.rub(recipe.notch, 1.0), recipe.fingers)
        herd.advance(0.05, plate.shaking(), edit dice)
      }

      for sprinkled in sprinklings {
        var strewn = copy herd
        strewn.scatter(:salt, sprinkled, edit dice)
        for i, other in Pattern.all {
          expect other == pattern or not is_drawn(strewn.grains, atlas.shape(other), outlines[i])
        }
      }
    }

    expect drawn_figures(herd, atlas) == [pattern]
  }
}

fn grains_at(places: [Point]) -> List<Grain> {
  var dice = Dice(7)
  places.map(place => Grain(:salt, place, edit dice))
}

// Counts a hundred places along the bun's diagonals, an arm at a time.
fn on_the_bun(count: Size) -> List<Point> {
  List.filled_by(count, i => Point.at(F64(2 * (i / 25) + 1) * pi / 4.0, F64(i % 25) / 25.0 + 0.02))
}

fn draws_the_bun(places: [Point]) -> Bool {
  shape = Shape(:bun)
  is_drawn(grains_at(places), shape, still_lines(shape))
}

test "a figure needs four grains in five on its lines, not counting those that have spilled" {
  (stray, spilled) = (Point { y: 0.7 }, Point { y: 1.1 })
  expect draws_the_bun(on_the_bun(100) + List.filled(24, stray))
  expect not draws_the_bun(on_the_bun(100) + List.filled(26, stray))
  expect draws_the_bun(on_the_bun(100) + List.filled(500, spilled))
}

test "a figure needs grains on most of its lines" {
  expect draws_the_bun(on_the_bun(85))
  expect not draws_the_bun(on_the_bun(60))
}

// The gong has 452 patches, so each 90 strays call for one more grain in a patch. The heap is there
// to keep four grains in five on the lines.
test "a line has to be five times as thick as the strays, and a few strays don't count against it" {
  (thickness, too_many) = each((1, 91), (3, 272), (10, 905))
  ends = still_lines(Shape(:bun)).map(stroke => stroke.from)
  one_to_a_patch = Map.of(ends, end => (patch_of(end), end)).values()
  figure = one_to_a_patch.flat_map(end => List.filled(thickness, end)) + List.filled(4000, Point {})
  expect draws_the_bun(figure + List.filled(too_many - 1, Point { y: 0.7 }))
  expect not draws_the_bun(figure + List.filled(too_many, Point { y: 0.7 }))
}
