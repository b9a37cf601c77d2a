import math { pi }

test "the bun is still along its diagonals, and moves between them" {
  swing = Pattern.bun.swing_at(each(0.3, 0.6, 1.0))
  expect Pattern.bun.rise(swing, pi / 4.0).abs() < 1e-9
  expect Pattern.bun.rise(swing, 0.0) > 0.4
  expect Pattern.bun.rise(swing, pi / 2.0) < -0.4
}

test "the onion's still rings are at the zeros of J0" {
  zero = each(2.404826, 5.520078, 8.653728)
  expect Pattern.onion.rise(Pattern.onion.swing_at(zero / 9.7), 1.0).abs() < 1e-5
}

test "the patterns go up in pitch, and stay easy on the ear" {
  pitches = Pattern.all.map(pattern => pattern.pitch())
  expect every i in 1..pitches.size { pitches[i - 1] < pitches[i] }
  expect pitches.all(pitch => 100.0 < pitch < 900.0)
}
