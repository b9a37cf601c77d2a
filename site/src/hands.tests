test "the notches read as a clock does" {
  expect clock_time(0) == "12 o’clock" and clock_time(1) == "half past 12"
  expect clock_time(6) == "3 o’clock" and clock_time(23) == "half past 11"
  expect spot_of(6).distance_to(Point { x: 1.0, y: 0.0 }) < 1e-9
  expect notch_at(-1) == 23 and notch_at(24) == 0
}

test "a notch is the nearest to its own spot" (notch: Notch) {
  expect nearest_notch(spot_of(notch) * 1.1) == notch
}

test "a hand has five fingers, and none rests off the gong" {
  var hand = Hand()
  expect hand.rest(Point { x: 1.1 }) is none
  for i in 0..5 { expect hand.rest(Point { x: F64(i) / 5.0 }) == i }
  expect hand.rest(Point { y: 0.5 }) is none
}

test "a finger keeps its id when another is lifted, and is lifted by sliding off" {
  var hand = Hand()
  _ = hand.rest(Point { x: 0.5 })
  _ = hand.rest(Point { y: 0.5 })
  hand.lift(0)
  hand.slide(0, Point {})
  hand.slide(1, Point { y: -0.5 })
  expect hand.places() == [Point { y: -0.5 }]
  expect hand.finger_at(Point { x: 0.05, y: -0.5 })?.id == 1
  expect hand.finger_at(Point { x: 0.2, y: -0.5 }) is none
  hand.slide(1, Point { y: -1.2 })
  expect hand.fingers.is_empty()
}

test "a press goes to the nearer notch on either side" (notch: Notch) {
  degrees = 15.0 * F64(notch) + each(-7.0, 7.0)
  expect nearest_notch(Point.at(degrees * tau / 360.0, 0.95)) == notch
}

test "of two fingers that both cover a place, the nearer is taken" {
  var hand = Hand()
  _ = hand.rest(Point { x: 0.5 })
  _ = hand.rest(Point { x: 0.6 })
  expect hand.finger_at(Point { x: 0.54 })?.id == 0 and hand.finger_at(Point { x: 0.56 })?.id == 1
}
