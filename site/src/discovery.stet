// Judges whether the grains have drawn a figure well enough for it to go in the book.
import ./grain { Grain }
import ./outline { Stroke }
import ./point { Point }
import ./shape { Shape }

// A grain is on a line if the pattern moves less than this beneath it.
const stillness = 0.25

// This share of the grains on the gong have to be on the lines.
const least_settled = 0.8

// This share of the lines have to have grains on them, so that one heap on a line isn't a figure.
const least_covered = 0.7

// Cover is judged by square patches, this many to a radius.
const patches_per_radius = 12.0

spec fn is_on_gong(grain: Grain) -> Bool { grain.place.is_on_gong() }

spec fn is_settled(grain: Grain, shape: Shape) -> Bool {
  is_on_gong(grain) and shape.rise_at(grain.place).abs() < 0.25
}

pub fn is_drawn(grains: [Grain], shape: Shape, lines: [Stroke]) -> Bool {
  // No figure is drawn while over a quarter of the grains on the gong are off its lines.
  claim if result {
    4 * grains.count(grain => is_settled(grain, shape)) >= 3 * grains.count(is_on_gong)
  }

  var on_gong = 0, settled = 0, patches = Set<Int>()
  for grain in grains {
    if grain.stage == :spilled { continue }
    on_gong += 1
    if shape.rise_at(grain.place).abs() < stillness {
      settled += 1
      patches.add(patch_of(grain.place))
    }
  }

  covered = lines.count(stroke => patches.has(patch_of(stroke.from)))
  F64(settled) >= least_settled * F64(on_gong) and F64(covered) >= least_covered * F64(lines.size)
}

fn patch_of(place: Point) -> Int {
  column = ((place.x + 1.0) * patches_per_radius).to_int_clamped(0, 99)
  row = ((place.y + 1.0) * patches_per_radius).to_int_clamped(0, 99)
  100 * row + column
}
