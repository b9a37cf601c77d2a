import math { pi, tau }

test "the bun is still along its diagonals, and moves between them" {
  swing = Pattern.bun.swing_at(each(0.3, 0.6, 1.0))
  expect Pattern.bun.rise(swing, pi / 4.0).abs() < 1e-9
  expect Pattern.bun.rise(swing, 0.0) > 0.4
  expect Pattern.bun.rise(swing, pi / 2.0) < -0.4
}

test "the onion's still rings are at the zeros of J0" {
  zero = each(2.404826, 5.520078, 8.653728)
  expect Pattern.onion.rise(Pattern.onion.swing_at(zero / 9.7), 1.0).abs() < 1e-5
}

test "the patterns go up in pitch, and stay easy on the ear" {
  pitches = Pattern.all.map(pattern => pattern.pitch())
  expect every i in 1..pitches.size { pitches[i - 1] < pitches[i] }
  expect pitches.all(pitch => 100.0 < pitch < 900.0)
}

// Bessel's integral, which has nothing in common with the series that the gong uses.
fn bessel_by_integral(order: Size, x: F64) -> F64 {
  angles = List.filled_by(64, i => tau * F64(i) / 64.0)
  angles.sum(angle => (F64(order) * angle - x * angle.sin()).cos()) / 64.0
}

fn plain_wave(order: Size, x: F64, bearing: F64) -> F64 {
  bessel_by_integral(order, x) * (F64(order) * bearing).cos()
}

test "each pattern is its two plain waves, evened out by a factor that depends only on the radius" {
  for pattern in Pattern.all {
    for radius in [0.3, 0.55, 0.8, 1.0] {
      x = pattern.wave_number * radius
      bearings = List.filled_by(40, i => 0.17 * F64(i))
      rises = bearings.map(bearing => pattern.rise(pattern.swing_at(radius), bearing))
      waves = bearings.map(bearing => {
        plain_wave(pattern.first, x, bearing)
          + pattern.blend * plain_wave(pattern.second, x, bearing)
      })

      factor = rises.sum(rise => rise.abs()) / waves.sum(wave => wave.abs())
      for i, rise in rises {
        expect rise.is_near(factor * waves[i], 1e-6) and rise.abs() < 1.42
      }

      expect factor > 0.5
    }
  }
}
