// Bessel functions, which are to a round plate what sines are to a string.

// This many terms give eight good digits while x is under 20, which is all that the gong needs.
const terms = 45

// The Bessel function of the first kind, by its power series.
pub fn j(order: Size, x: F64) -> F64 {
  half = x / 2.0
  var term = 1.0
  for factor in 1..=order { term *= half / F64(factor) }

  var total = term
  for i in 1..terms {
    term *= -half * half / F64(i * (i + order))
    total += term
  }

  total
}

// The derivative of `j`.
pub fn slope(order: Size, x: F64) -> F64 {
  if order == 0 { -j(1, x) } else { (j(order - 1, x) - j(order + 1, x)) / 2.0 }
}

test "the values and the zeros match the published tables" {
  expect j(0, 0.0) == 1.0 and j(3, 0.0) == 0.0
  expect j(0, 1.0).is_near(0.7651976866, 1e-8)
  expect j(2, 5.0).is_near(0.0465651163, 1e-8)
  expect j(10, 10.0).is_near(0.2074861066, 1e-8)
  expect j(0, 18.0710639679).is_near(0.0, 1e-8)
  expect slope(2, 3.0542369282).is_near(0.0, 1e-8)
  expect slope(0, 1.0).is_near(-0.4400505857, 1e-8)
}
