import ./patterns { Pattern }
import ./shaking { Voice }
import ./shape { Shape }

fn sounding(pattern: Pattern, level: F64) -> Shaking {
  Shaking { voices: [Voice { shape: Frozen.of(Shape(pattern)), level }] }
}

fn shake(edit herd: Herd, shaking: Shaking, seconds: Int, edit dice: Dice, frame_rate: Int = 60) {
  for _ in 0..seconds * frame_rate { herd.advance(1.0 / F64(frame_rate), shaking, edit dice) }
}

// The bun's still lines are the two diagonals.
fn is_near_a_diagonal(grain: Grain) -> Bool {
  (grain.place.x.abs() - grain.place.y.abs()).abs() < 0.1
}

test "seeds collect on the still lines, and few spill, whatever the frame rate" {
  var herd = Herd(), dice = Dice(7)
  herd.scatter(:poppy, 500, edit dice)
  expect herd.grains.count(is_near_a_diagonal) < 150
  shake(edit herd, sounding(:bun, 1.0), 10, edit dice, frame_rate: each(20, 60, 144))
  expect herd.grains.count(grain => is_on_gong(grain) and is_near_a_diagonal(grain)) > 400
  expect 0 < herd.tally().spilled < 25
}

test "a gentle shaking stirs poppy seeds, and leaves salt and peppercorns where they lie" {
  var herd = Herd(), dice = Dice(7)
  for kind in Kind.all { herd.scatter(kind, 50, edit dice) }
  before = copy herd.grains
  shake(edit herd, sounding(:bun, 0.069), 1, edit dice)
  expect herd.grains[50..] == before[50..]
  expect herd.grains[..50].count(grain => not before.has(grain)) > 5
}

test "every grain comes to rest once the shaking stops, and the spilled ones stay near" {
  var herd = Herd(), dice = Dice(7)
  for kind in Kind.all { herd.pour(kind, 90, Point { y: 0.95 }, 0.04, edit dice) }
  shake(edit herd, sounding(:bun, 1.0), 2, edit dice)
  shake(edit herd, Shaking {}, 1, edit dice)
  at_rest = copy herd.grains
  shake(edit herd, Shaking {}, 1, edit dice)
  expect herd.grains == at_rest and herd.tally().spilled > 10
  expect herd.grains.all(grain => grain.height() == 0.0 and grain.place.length() < 1.25)
}

test "pouring stops when the jar is empty, and what misses the gong is spilled" {
  var herd = Herd(), dice = Dice(7)
  herd.pour(:pepper, 60, Point {}, 0.1, edit dice)
  herd.pour(:pepper, 60, Point { x: 1.15 }, 0.1, edit dice)
  expect herd.tally() == Tally { on_gong: 60, spilled: 30, poured: 90 }
  expect herd.left_in_jar(:pepper) == 0 and herd.left_in_jar(:salt) == 6000
  herd.sweep_up(edit dice)
  expect herd.tally() == Tally { on_gong: 90, spilled: 0, poured: 90 }
  expect herd.left_in_jar(:pepper) == 0
}

test "a jolt flings a heap much further than steady shaking does" {
  var steady = Herd(), dice = Dice(7)
  heap = Point { y: 0.5 }
  steady.pour(:poppy, 200, heap, 0.01, edit dice)
  var jolted = copy steady
  shaking = sounding(:bun, 1.0)
  for _ in 0..20 {
    steady.advance(0.02, shaking, edit dice)
    jolted.advance(0.02, Shaking { ..shaking, jolt: 1.0 }, edit dice)
  }

  expect steady.grains.count(grain => grain.place.distance_to(heap) > 0.2) < 5
  expect jolted.grains.count(grain => grain.place.distance_to(heap) > 0.2) > 100
}

// How many grains lie in each quarter of the gong.
fn quarters(grains: [Grain]) -> List<Int> {
  [(false, false), (false, true), (true, false), (true, true)].map(side => {
    grains.count(grain => (grain.place.x > 0.0, grain.place.y > 0.0) == side)
  })
}

test "a pour lands round the place that it's aimed at" (seed: u32, kind: Kind) {
  var herd = Herd(), dice = Dice(seed)
  middle = Point { x: 0.5, y: -0.2 }
  herd.pour(kind, 90, middle, 0.06, edit dice)
  expect herd.grains.all(grain => grain.place.distance_to(middle) < 0.0601)
  expect herd.grains.count(grain => grain.place.distance_to(middle) > 0.03) > 45
}

test "scattering afresh spreads each kind over the whole gong, spilled grains too" {
  var herd = Herd(), dice = Dice(7)
  herd.pour(:poppy, 1000, Point { x: 1.15 }, 0.05, edit dice)
  herd.pour(:salt, 800, Point { y: 0.5 }, 0.05, edit dice)
  herd.pour(:pepper, 80, Point { y: -1.0 }, 0.05, edit dice)
  herd.sweep_up(edit dice)
  expect herd.tally() == Tally { on_gong: 1880, spilled: 0, poured: 1880 }
  for (kind, poured) in [(Kind.poppy, 1000), (:salt, 800), (:pepper, 80)] {
    grains = herd.grains.filter(grain => grain.kind == kind)
    expect grains.size == poured and quarters(grains).all(count => count > poured / 8)
    expect grains.count(grain => grain.place.length() > 0.7) > poured / 3
  }
}

test "salt takes more shaking than poppy seeds, and peppercorns more again" {
  var herd = Herd(), dice = Dice(7)
  for kind in Kind.all { herd.scatter(kind, 90, edit dice) }
  means = herd.grains.chunks(90).map(grains => grains.sum(grain => grain.threshold) / 90.0)
  expect 1.5 * means[0] < means[1] and 1.5 * means[1] < means[2]
}

test "in the wildest shaking, every hop leaves the metal and is over within 0.6 seconds" {
  var herd = Herd(), dice = Dice(7)
  herd.pour(each(Kind.all), 90, Point { y: 0.5 }, 0.05, edit dice)
  herd.advance(0.02, Shaking { ..sounding(:bun, 1.0), jolt: 1.0 }, edit dice)
  herd.advance(0.02, Shaking {}, edit dice)
  expect herd.grains.all(grain => grain.stage == :hopping and 0.0 < grain.height() < 0.12)
  for _ in 0..28 { herd.advance(0.02, Shaking {}, edit dice) }
  expect herd.grains.all(grain => grain.stage != :hopping)
}

test "a hop lands in the same place, whatever the frame rate" {
  var slow = Herd(), dice = Dice(7)
  slow.pour(:poppy, 50, Point { y: 0.5 }, 0.05, edit dice)
  slow.advance(0.02, sounding(:bun, 1.0), edit dice)
  var fast = copy slow
  shake(edit slow, Shaking {}, 1, edit dice, frame_rate: 2)
  shake(edit fast, Shaking {}, 1, edit dice, frame_rate: 144)
  for i, grain in slow.grains { expect grain.place.distance_to(fast.grains[i].place) < 1e-9 }
}

test "topping up brings each kind to the opening helping, spilled grains and all, and takes none back" {
  var herd = Herd(), dice = Dice(7)
  herd.pour(:pepper, 90, Point {}, 0.05, edit dice)
  herd.pour(:salt, 500, Point { x: 1.15 }, 0.05, edit dice)
  herd.top_up(edit dice)
  expect Kind.all.map(kind => herd.grains.count(grain => grain.kind == kind)) == [6000, 4000, 90]
}

test "a hop that's given a quarter of each frame goes through the same places, at the same heights" {
  var fast = Herd(), dice = Dice(7)
  fast.pour(each(Kind.all), 50, Point { y: 0.5 }, 0.05, edit dice)
  fast.advance(0.02, sounding(:bun, 1.0), edit dice)
  var slow = copy fast
  for _ in 0..15 {
    fast.advance(0.02, Shaking {}, edit dice)
    for _ in 0..4 { slow.advance(0.005, Shaking {}, edit dice) }
    for i, grain in fast.grains {
      expect grain.place.distance_to(slow.grains[i].place) < 1e-9
      expect grain.height().is_near(slow.grains[i].height(), 1e-9)
    }
  }
}
