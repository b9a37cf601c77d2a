import math { pi }
import ./outline

fn ring_for(edit gong: Gong, seconds: Int, drive: Drive?, fingers: [Point]) {
  for _ in 0..seconds * 20 { gong.ring(0.05, drive, fingers) }
}

// This goes by the formula, and not by the grid that the gong reads.
fn exact_motion(pattern: Pattern, place: Point) -> F64 {
  pattern.rise(pattern.swing_at(place.length()), place.bearing()).abs()
}

test "a rub brings out the pattern that moves most at the bow and least under the fingers" {
  atlas = Atlas()
  for notch in 0..hands.notch_count {
    for count in 0..=2 {
      fingers = List.filled_by(count, i => Point.at(F64(notch + 3 * i), 0.3 + F64(i) * 0.4))
      var gong = Gong(atlas)
      ring_for(edit gong, 2, Drive.rub(notch, 1.0), fingers)
      favors = Pattern.all.map(pattern => {
        exact_motion(pattern, hands.spot_of(notch))
          - 2.0 * fingers.sum(finger => exact_motion(pattern, finger))
      })

      best = favors.max() else 0.0
      if gong.loudest() is some(loudest) {
        expect favors[Int(loudest)] > best - 0.05
      } else {
        expect best < 0.05
      }
    }
  }
}

test "the bow holds its favorite at the level of its pressure, and the note dies once it's lifted" {
  var gong = Gong(Atlas())
  expect gong.loudest() is none and gong.shaking().at(Point { x: 0.5 }) == 0.0
  ring_for(edit gong, 2, Drive.rub(0, 0.6), [])
  favorite = gong.loudest() else panic("the gong is sounding")
  expect gong.level(favorite).is_near(0.6, 0.001)
  ring_for(edit gong, 1, none, [])
  expect 0.05 < gong.level(favorite) < 0.5
  ring_for(edit gong, 10, none, [])
  expect gong.loudest() is none
}

test "a blow wakes the patterns that move where it lands, and no others" {
  var gong = Gong(Atlas())
  gong.strike(Point { x: 1.2 })
  expect gong.loudest() is none
  gong.strike(Point.at(pi / 4.0, 0.7))
  expect gong.level(:bun) < 1e-6 and gong.level(:pie) > 0.1
  expect Pattern.all.count(pattern => gong.level(pattern) > 0.1) > 5
}

test "a finger kills a ringing pattern that moves beneath it, and spares one that doesn't" {
  var free = Gong(Atlas())
  free.strike(Point.at(0.0, 0.8))
  var touched = copy free
  ring_for(edit free, 1, none, [])
  ring_for(edit touched, 1, none, [Point.at(pi / 4.0, 0.7)])
  expect free.level(:pie) > 0.1 and touched.level(:pie) == 0.0
  expect free.level(:bun) > 0.1 and touched.level(:bun).is_near(free.level(:bun), 1e-6)
}

test "hammering never takes a pattern past its full level" {
  var gong = Gong(Atlas())
  for _ in 0..50 { gong.strike(Point { y: 0.9 }) }
  expect Pattern.all.all(pattern => 0.0 <= gong.level(pattern) <= 1.0)
}

test "downhill leads toward a still line" {
  shaking = Shaking { voices: [Voice { shape: Atlas().shape(:bun), level: 1.0 }] }
  way = shaking.downhill(Point { x: 0.4, y: -0.6 })
  expect way.x > 0.0 and way.y > 0.0
}

test "a new note jolts the gong, and a steady one doesn't" {
  var gong = Gong(Atlas())
  gong.ring(0.1, Drive.rub(0, 1.0), [])
  expect gong.shaking().jolt > 0.9
  ring_for(edit gong, 2, Drive.rub(0, 1.0), [])
  expect gong.shaking().jolt < 0.01
}

test "the shaking adds up the patterns' energies, each at its own level" {
  atlas = Atlas()
  place = Point { y: -0.8 }
  voices = [
    Voice { shape: atlas.shape(:bun), level: 0.5 },
    Voice { shape: atlas.shape(:onion), level: 0.3 },
  ]
  expected = (0.5 * exact_motion(:bun, place)).hypot(0.3 * exact_motion(:onion, place))
  expect Shaking { voices }.at(place).is_near(expected, 0.005)
}

test "every one of five fingers counts, for every pattern at every notch" {
  atlas = Atlas()
  for notch in 0..hands.notch_count {
    fingers = List.filled_by(5, i => Point.at(F64(notch + 4 * i), 0.15 + 0.2 * F64(i)))
    for count in 0..=5 {
      for i, contact in contacts(atlas, hands.spot_of(notch), fingers[..count]) {
        pattern = Pattern.all[i]
        at_spot = exact_motion(pattern, Point.at(F64(notch) * pi / 12.0, 1.0))
        under_fingers = fingers[..count].sum(finger => exact_motion(pattern, finger))
        expect (F64(contact.at_spot) / 1e6).is_near(at_spot, 0.02)
        expect (F64(contact.under_fingers) / 1e6).is_near(under_fingers, 0.02 * F64(count))
      }
    }
  }
}

test "any one of five fingers kills the bun, rubbed or ringing, though the other four spare it" {
  var gong = Gong(Atlas())
  rub = Drive.rub(6, 1.0)
  var fingers = List.filled_by(5, i => Point.at(pi / 4.0, 0.2 + 0.15 * F64(i)))
  ring_for(edit gong, 1, rub, fingers)
  expect gong.loudest() == :bun and gong.level(:bun) > 0.9
  fingers[each(0..5)] = Point { y: 0.7 }
  ring_for(edit gong, 1, each(some(rub), none), fingers)
  expect gong.level(:bun) == 0.0
}

test "the pattern that the caption names is the one that sounds loudest" {
  atlas = Atlas()
  var gong = Gong(atlas)
  for notch in 0..hands.notch_count {
    fingers = List.filled_by(notch % 3, i => Point.at(F64(notch + 3 * i), 0.3 + F64(i) * 0.4))
    ring_for(edit gong, 2, Drive.rub(notch, 0.8), fingers)
    expect gong.loudest() == favorite(atlas, notch, fingers)
  }
}

fn levels_of(gong: Gong) -> List<F64> { Pattern.all.map(pattern => gong.level(pattern)) }

test "left to themselves, the notes fall silent from the highest to the lowest" {
  var gong = Gong { ..Gong(Atlas()), levels: List.filled(Pattern.all.size, 1.0) }
  ring_for(edit gong, 1, none, [])
  levels = levels_of(gong)
  expect every i in 1..levels.size { levels[i] < levels[i - 1] }
  ring_for(edit gong, 3, none, [])
  expect gong.level(:cake) == 0.0 and gong.level(:bun) > 0.05
  ring_for(edit gong, 8, none, [])
  expect gong.loudest() is none and gong.shaking().voices.is_empty()
}

test "a blow wakes each pattern by the square of its motion there" {
  place = each(Point { x: 0.3, y: -0.6 }, Point { x: 0.3, y: 0.6 }, Point { x: -0.85, y: 0.1 })
  var gong = Gong(Atlas())
  gong.strike(place)
  for pattern in Pattern.all {
    expect gong.level(pattern).is_near(0.55 * exact_motion(pattern, place).pow(2.0), 0.02)
  }
}

test "a steady rub holds every pattern at its share, and silences what was ringing before" {
  atlas = Atlas()
  var gong = Gong(atlas)
  fingers = [Point { x: 0.2, y: -0.5 }]
  for notch in 0..hands.notch_count {
    gong.strike(Point { x: 0.3, y: 0.6 })
    ring_for(edit gong, 2, Drive.rub(notch, 0.5), fingers)
    for i, share in rubbing.shares(contacts(atlas, hands.spot_of(notch), fingers)) {
      expect levels_of(gong)[i].is_near(0.5 * F64(share) / 1e6, 1e-4)
    }
  }
}

test "the ringing keeps the same time, whatever the frame rate" {
  drive = each(some(Drive.rub(5, 0.8)), some(Drive.roll(Point { x: 0.4, y: 0.5 }, 0.8)), none)
  var slow = Gong(Atlas())
  slow.strike(Point { x: 0.3, y: 0.6 })
  var fast = copy slow
  for _ in 0..4 { slow.ring(0.05, drive, [Point { x: 0.5 }]) }
  for _ in 0..40 { fast.ring(0.005, drive, [Point { x: 0.5 }]) }
  expect slow.loudest() is not none
  for pattern in Pattern.all {
    expect slow.level(pattern).is_near(fast.level(pattern), 1e-9)
  }
}

type Percent = Int where 0 <= it <= 100
type FrameMs = Int where 0 <= it <= 50
data Spot { around: Percent, out: Percent }
type Spots = List<Spot> where it.size <= 5

type Move =
  | rub(Notch, Percent, Spots, FrameMs)
  | roll(Spot, Percent, Spots, FrameMs)
  | ring_on(Spots, FrameMs)
  | strike(Spot)

type Moves = List<Move> where it.size <= 12

fn place_of(spot: Spot) -> Point {
  Point.at(F64(spot.around) * pi / 50.0, F64(spot.out) / 100.0)
}

test "whatever is played, only the bow and the mallet add sound, and no finger ever does" (
  moves: Moves,
) {
  var gong = Gong(Atlas())
  for move in moves {
    before = copy gong
    match move {
      :rub(notch, percent, fingers, ms) => {
        pressure = F64(percent) / 100.0
        gong.ring(F64(ms) / 1000.0, Drive.rub(notch, pressure), fingers.map(place_of))
        for pattern in Pattern.all {
          expect gong.level(pattern) <= max(before.level(pattern), pressure) + 1e-12
        }
      }
      :roll(spot, percent, fingers, ms) => {
        pressure = F64(percent) / 100.0
        gong.ring(F64(ms) / 1000.0, Drive.roll(place_of(spot), pressure), fingers.map(place_of))
        for pattern in Pattern.all {
          expect gong.level(pattern) <= max(before.level(pattern), pressure) + 1e-12
        }
      }
      :ring_on(fingers, ms) => {
        var untouched = copy gong
        untouched.ring(F64(ms) / 1000.0, none, [])
        gong.ring(F64(ms) / 1000.0, none, fingers.map(place_of))
        for pattern in Pattern.all {
          expect gong.level(pattern) <= untouched.level(pattern) <= before.level(pattern)
        }
      }
      :strike(spot) => {
        gong.strike(place_of(spot))
        for pattern in Pattern.all { expect gong.level(pattern) >= before.level(pattern) }
      }
    }

    expect levels_of(gong).all(level => 0.0 <= level <= 1.0) and 0.0 <= gong.shaking().jolt <= 1.0
  }
}

test "the shaking of a struck gong counts every pattern that's ringing" {
  var gong = Gong(Atlas())
  gong.strike(Point { x: 0.3, y: 0.6 })
  for step in 0..50 {
    place = Point.at(F64(step) * 2.4, F64(step) / 49.0)
    energy =
      Pattern.all.sum(pattern => (gong.level(pattern) * exact_motion(pattern, place)).pow(2.0))
    expect gong.shaking().at(place).is_near(energy.sqrt(), 0.01)
  }
}

test "a finger on any of a pattern's still lines never kills it, wherever the bow is" {
  set_time_limit(2m)
  atlas = Atlas()
  for pattern in Pattern.all {
    strokes = outline.still_lines(atlas.shape(pattern))
    places =
      strokes.map(stroke => stroke.from).filter(place => exact_motion(pattern, place) < 0.005)
    expect places.size >= 20
    for run in places.chunks(places.size / 10) {
      for notch in 0..hands.notch_count {
        expect not contacts(atlas, hands.spot_of(notch), [run[0]])[Int(pattern)].is_killed()
      }
    }
  }
}

test "a steady roll holds each spared pattern at its part of the favor, and silences the rest" (
  spot: Spot,
  percent: Percent,
  fingers: Spots,
) {
  atlas = Atlas()
  (mallet, pressure, places) = (place_of(spot), F64(percent) / 100.0, fingers.map(place_of))
  favors = Pattern.all.map(pattern => {
    shape = atlas.shape(pattern)
    max(shape.rise_at(mallet).abs() - 2.0 * places.sum(place => shape.rise_at(place).abs()), 0.0)
  })

  var gong = Gong(atlas)
  gong.strike(Point { x: 0.3, y: 0.6 })
  ring_for(edit gong, 2, Drive.roll(mallet, pressure), places)
  for i, level in levels_of(gong) {
    expect level.is_near(pressure * favors[i] / max(favors.sum(), 0.2), 1e-4)
  }
}

test "two fingers leave the starfish and the cake to share a roll" {
  var gong = Gong(Atlas())
  spot = Point { x: 0.38, y: 0.54 }
  fingers = [Point { x: -0.31, y: 0.09 }, Point { x: 0.27, y: -0.17 }]
  met = contacts(gong.atlas, spot, fingers)
  ring_for(edit gong, 2, Drive.roll(spot, 0.8), fingers)
  for (pattern, favor, level) in [(Pattern.starfish, 0.93, 0.52), (Pattern.cake, 0.49, 0.28)] {
    expect (F64(met[Int(pattern)].favor()) / 1e6).is_near(favor, 0.01)
    expect gong.level(pattern).is_near(level, 0.01)
  }

  expect gong.shaking().voices.size == 2
}
