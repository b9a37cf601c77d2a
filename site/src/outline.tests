import ./patterns { Pattern }

test "the onion's outline is three whole rings, at the zeros of J0" {
  strokes = still_lines(Shape(:onion))
  radii = [2.4048 / 9.7, 5.5201 / 9.7, 8.6537 / 9.7]
  expect strokes.all(stroke => radii.any(radius => stroke.from.length().is_near(radius, 0.003)))
  expect strokes
    .sum(stroke => stroke.from.distance_to(stroke.to))
    .is_near(6.283 * radii.sum(), 0.05)
}

expect svg_path([Stroke { from: Point { x: 0.5 }, to: Point { y: -1.0 } }])
  == "M0.500 0.000L0.000 -1.000"

test "every pattern's outline lies on its still lines, and leaves none of them out" {
  for pattern in Pattern.all {
    ends = still_lines(Shape(pattern)).flat_map(stroke => [stroke.from, stroke.to])
    for end in ends {
      expect pattern.rise(pattern.swing_at(end.length()), end.bearing()).abs() < 0.06
    }

    // Wherever the metal turns from rising to dipping round a circle, there's a line.
    for radius in [0.25, 0.5, 0.7, 0.9] {
      swing = pattern.swing_at(radius)
      for step in 0..315 {
        bearing = 0.02 * F64(step)
        if pattern.rise(swing, bearing) * pattern.rise(swing, bearing + 0.02) < 0.0 {
          expect ends.any(end => end.distance_to(Point.at(bearing, radius)) < cell_size)
        }
      }
    }
  }
}
