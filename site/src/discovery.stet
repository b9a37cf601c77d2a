// Judges whether the grains have drawn a figure well enough for it to go in the book.
import math { pi }
import ./grain { Grain }
import ./outline { Stroke }
import ./point { Point }
import ./shape { Shape }

// A grain is on a line if the pattern moves less than this beneath it.
const stillness = 0.25

// This share of the grains on the gong have to be on the lines.
const least_settled = 0.8

// The grains have to stand out along this share of the lines, so that a heap isn't a figure.
const least_covered = 0.7

// Cover is judged by square patches, this many to a radius.
const patches_per_radius = 12.0
const patches_on_gong = pi * patches_per_radius * patches_per_radius

// A patch stands out if it has over this many times as many grains on the lines as the average
// patch has off them. With much less, the chance clumps of a thin sprinkling would pass.
const least_contrast = 5.0

spec fn is_on_gong(grain: Grain) -> Bool { grain.place.is_on_gong() }

spec fn is_settled(grain: Grain, shape: Shape) -> Bool {
  is_on_gong(grain) and shape.rise_at(grain.place).abs() < 0.25
}

pub fn is_drawn(grains: [Grain], shape: Shape, lines: [Stroke]) -> Bool {
  // No figure is drawn while over a quarter of the grains on the gong are off its lines.
  claim if result {
    4 * grains.count(grain => is_settled(grain, shape)) >= 3 * grains.count(is_on_gong)
  }

  var on_gong = 0, settled = 0, patches = Map<Int, Int>()
  for grain in grains {
    if grain.stage == :spilled { continue }
    on_gong += 1
    if shape.rise_at(grain.place).abs() < stillness {
      settled += 1
      patches.get_or_insert(patch_of(grain.place), 0) += 1
    }
  }

  strays_per_patch = F64(on_gong - settled) / patches_on_gong
  covered = lines.count(stroke => {
    F64(patches.get(patch_of(stroke.from)) else 0) > least_contrast * strays_per_patch
  })

  F64(settled) >= least_settled * F64(on_gong) and F64(covered) >= least_covered * F64(lines.size)
}

fn patch_of(place: Point) -> Int {
  column = ((place.x + 1.0) * patches_per_radius).to_int_clamped(0, 99)
  row = ((place.y + 1.0) * patches_per_radius).to_int_clamped(0, 99)
  100 * row + column
}
