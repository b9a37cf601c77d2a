import test_tabs { becomes_true, css, wait }
import ./driving {
  canvas, color, open_bare_gong, open_gong, pixel_at, point, shows_mallet, status, tally, tap,
}

with test_tabs

test "a press on the rim moves the bow there, and a second lifts it" {
  set_time_limit(2m)
  tab = open_gong()
  expect status(tab) == "Rubbing at half past 2: Star anise, 564 Hz"
  tap(tab, 1.0, 0.0)
  expect status(tab) == "Rubbing at 3 o’clock: Hot cross bun, 111 Hz"
  tap(tab, 1.05, 0.0)
  wait(6s)
  expect status(tab) == "The bow is lifted. Press the rim to rub it."
  tap(tab, 1.0, 0.0)
  expect status(tab).starts_with("Rubbing at 3 o’clock")
}

test "scrubbing keeps the bow in its notch, and a longer drag takes it round" {
  tab = open_gong()
  tap(tab, 1.0, 0.0)
  tab.pointer_down()
  for y in [0.16, -0.16, 0.0] {
    point(tab, 1.0, y)
    expect status(tab).starts_with("Rubbing at 3 o’clock")
  }

  point(tab, -0.05, 0.0)
  expect status(tab).starts_with("Rubbing at 3 o’clock")
  point(tab, 0.0, 0.8)
  tab.pointer_up()
  point(tab, -1.0, 0.0)
  expect status(tab).starts_with("Rubbing at 6 o’clock")
}

test "a finger spares the bun on its still line, and kills it elsewhere" {
  tab = open_gong()
  tap(tab, 1.0, 0.0)
  tap(tab, 0.4, 0.4)
  expect status(tab) == "Rubbing at 3 o’clock with 1 finger down: Hot cross bun, 111 Hz"
  tab.pointer_down()
  point(tab, 0.0, -0.7)
  tab.pointer_up()
  expect status(tab).contains("1 finger down") and not status(tab).contains("bun")
  wait(100ms)
  expect color(tab, 0.0, -0.7).b > 230
  tap(tab, 0.0, -0.7)
  expect status(tab) == "Rubbing at 3 o’clock: Hot cross bun, 111 Hz"
}

test "a finger that's dragged off the gong is lifted, and doesn't come back" {
  tab = open_gong()
  point(tab, 0.3, 0.0)
  tab.pointer_down()
  expect status(tab).contains("1 finger")
  point(tab, 1.15, 0.3)
  point(tab, 0.3, 0.0)
  tab.pointer_up()
  expect status(tab) == "Rubbing at half past 2: Star anise, 564 Hz"
}

test "the caption says when the fingers barely spare a pattern, since little will move" {
  tab = open_gong()
  tab.type("Pressure", each("80", "30"))
  tap(tab, 0.3, 0.3)
  tap(tab, -0.5, -0.3)
  expect status(tab).contains("2 fingers down") and status(tab).ends_with(", nearly choked")
}

test "five fingers choke the gong, and a sixth is refused" {
  tab = open_gong()
  for i in 0..5 { tap(tab, -0.7 + 0.3 * F64(i), 0.35) }
  expect status(tab) == "The fingers choke every pattern at half past 2. Move one, or lift it."
  tap(tab, 0.0, -0.5)
  expect tab.is_visible("That hand has only five fingers. Tap one to lift it.")
}

test "two touches work at once, and an interruption lifts neither" {
  tab = open_gong()
  tap(tab, 0.4, 0.4)
  (rim_x, rim_y) = pixel_at(tab, 0.0, 1.0)
  (face_x, face_y) = pixel_at(tab, 0.4, 0.4)
  (to_x, to_y) = pixel_at(tab, 1.0, 0.0)
  tab.finger_down(css(canvas), rim_x, rim_y, finger: 1)
  tab.finger_down(css(canvas), face_x, face_y, finger: 2)
  tab.finger_move(css(canvas), to_x, to_y, finger: 1)
  tab.cancel_touch()
  expect status(tab) == "Rubbing at 3 o’clock with 1 finger down: Hot cross bun, 111 Hz"
}

test "the rim is the bow's with any tool in hand, and the face just inside it is the tool's" {
  tab = open_bare_gong()
  tab.click("Salt")
  tap(tab, -0.93, 0.0)
  expect status(tab).starts_with("Rubbing at 9 o’clock") and tally(tab)[2] == 0
  tap(tab, 0.89, 0.0)
  expect status(tab).starts_with("Rubbing at 9 o’clock") and tally(tab)[2] == 60
}

test "a tap that wobbles still lifts a finger, and a jar pours over one without lifting it" {
  tab = open_bare_gong()
  tap(tab, 0.3, 0.3)
  tab.click("Salt")
  tap(tab, 0.3, 0.3)
  expect tab.is_enabled("Lift fingers") and tally(tab) == [60, 0, 60]
  tab.click("Finger")
  point(tab, 0.3, 0.3)
  tab.pointer_down()
  point(tab, 0.315, 0.3)
  tab.pointer_up()
  expect tab.is_disabled("Lift fingers")
}

test "a right click does nothing" {
  tab = open_bare_gong()
  tab.right_click(css(canvas))
  expect tab.is_disabled("Lift fingers")
  tab.click(css(canvas))
  expect tab.is_enabled("Lift fingers")
}

test "two touches drag two fingers at once, and each keeps its own when the other slides off" {
  tab = open_bare_gong()
  for (finger, x) in [(1, -0.5), (2, 0.5)] {
    (left, top) = pixel_at(tab, x, 0.0)
    tab.finger_down(css(canvas), left, top, finger: finger)
  }

  for (finger, x, y) in [(2, 0.5, 0.4), (1, -1.1, 0.0), (2, 0.2, -0.6), (1, -0.5, 0.0)] {
    (left, top) = pixel_at(tab, x, y)
    tab.finger_move(css(canvas), left, top, finger: finger)
  }

  wait(100ms)
  expect color(tab, 0.2, -0.6).b > 230
  expect color(tab, -0.5, 0.0).b < 150 and color(tab, 0.5, 0.4).b < 150
}

test "two touches that empty one jar between them pour just what it held" {
  tab = open_bare_gong()
  tab.click("Pepper")
  for (finger, x) in [(1, -0.5), (2, 0.5)] {
    (left, top) = pixel_at(tab, x, 0.0)
    tab.finger_down(css(canvas), left, top, finger: finger)
  }

  wait(520ms)
  expect tally(tab) == [22, 0, 22]
  wait(2s)
  expect tally(tab) == [90, 0, 90]
  tab.finger_up(finger: 1)
  tab.finger_up(finger: 2)
  tap(tab, 0.0, 0.5)
  expect tally(tab) == [90, 0, 90]
}

test "a pour stops if the browser takes the pointer away without a release" {
  tab = open_bare_gong()
  tab.click("Salt")
  point(tab, 0.0, 0.0)
  tab.pointer_down()
  tab.fire_event(css(canvas), "lostpointercapture")
  wait(500ms)
  expect tally(tab) == [60, 0, 60]
}

test "however a press is cut short, the pointer no longer holds the bow, a finger or a jar" {
  set_time_limit(3m)
  (tool, x) = each(("Finger", 1.0), ("Finger", 0.4), ("Salt", 0.4))
  tab = open_bare_gong()
  tab.click(tool)
  point(tab, x, 0.0)
  tab.pointer_down()

  // A move that's fired like this has no button down.
  tab.fire_event(css(canvas), each("lostpointercapture", "pointercancel", "pointermove"))
  before = tab.screen()
  point(tab, 0.0, 1.1)
  wait(200ms)
  expect tab.screen() == before
}

test "a held finger stays on its line when the hint goes, until it's dragged out of the ring" {
  set_time_limit(2m)
  tab = open_gong()
  tab.click("Wedding cake")
  tap(tab, 0.966, 0.259)
  point(tab, -0.657, -0.094)
  tab.pointer_down()
  cake = "Rubbing at half past 3 with 1 finger down: Wedding cake, 841 Hz"
  expect not becomes_true(4s, () => status(tab) != cake)
  expect tab.count(css(".hint")) == 0
  point(tab, -0.654, -0.094)
  expect status(tab) == cake
  drags_on = each(false, true)
  if drags_on { point(tab, 0.3, 0.3) }
  tab.pointer_up()
  wait(100ms)
  expect if drags_on {
    color(tab, 0.3, 0.3).b > 230 and status(tab) != cake
  } else {
    status(tab) == cake
  }
}

type WayIn = pressed | dragged | taken_up | held_first
type HintEnd = met | put_away | replaced

test "however a ring drew a finger in, and however its hint goes, it holds for just that press" {
  set_time_limit(5m)
  (way_in, hint_end) = (each(WayIn.all), each(HintEnd.all))
  tab = open_bare_gong()
  if hint_end == :met { tab.click("Scatter afresh") }
  tap(tab, 0.966, 0.259)
  if way_in != :held_first { tab.click("Wedding cake") }
  if way_in == :taken_up { tap(tab, -0.657, -0.094) }
  if way_in == :dragged { point(tab, 0.3, 0.3) } else { point(tab, -0.6, -0.1) }
  tab.pointer_down()
  if way_in == :dragged { point(tab, -0.6, -0.1) }
  if way_in == :held_first { tab.press_in("Wedding cake", "enter") }
  match hint_end {
    :met => wait(3100ms)
    :put_away => tab.press_in("Put away", "enter")
    :replaced => tab.press_in("Doily", "enter")
  }

  expect tab.count(css(".hint"), showing: "Wedding cake") == 0

  // This place in the ring gives another figure, unless the finger is drawn in.
  for (x, y, is_in_ring) in [(-0.657, -0.094, true), (0.3, 0.3, false), (-0.657, -0.094, true)] {
    point(tab, x, y)
    expect status(tab).ends_with("Wedding cake, 841 Hz") == is_in_ring
  }

  tab.pointer_up()
  point(tab, -0.6, -0.1)
  tab.pointer_down()
  point(tab, -0.657, -0.094)
  expect status(tab).contains("1 finger down: Sunflower")
}

test "a tap of the mallet is one blow, and a longer press is a roll that goes on once it's let go" {
  set_time_limit(2m)
  tab = open_gong()
  tab.click("Mallet")
  tap(tab, 0.38, 0.54)
  wait(1s)
  rings_on = "The gong rings on by itself, and its high notes fade first."
  expect status(tab) == rings_on and not shows_mallet(tab, 0.38, 0.54)
  tab.pointer_down()
  wait(490ms)
  expect status(tab) == rings_on
  wait(20ms)
  expect status(tab) == "Rolling: Tomato and 19 others"
  wait(490ms)
  tab.pointer_up()
  tab.click("Salt")
  point(tab, -0.5, 0.0)
  wait(5s)
  expect status(tab) == "Rolling: Tomato and 19 others" and shows_mallet(tab, 0.38, 0.54)
  expect tab.is_visible("Rub the rim") and tab.is_visible("Stop the roll")
}

test "a roll follows the pointer as far as 0.9 radii, and a tap of the mallet ends it" {
  set_time_limit(2m)
  tab = open_bare_gong()
  tab.click("Mallet")
  point(tab, 0.2, 0.5)
  tab.pointer_down()
  point(tab, -0.4, -0.6)
  wait(600ms)
  expect shows_mallet(tab, -0.4, -0.6) and not shows_mallet(tab, 0.2, 0.5)
  point(tab, 1.1, 0.0)
  tab.pointer_up()
  expect shows_mallet(tab, 0.865, -0.02) and shows_mallet(tab, 0.935, -0.02)
  expect not shows_mallet(tab, 0.97, -0.02) and tab.is_visible("Rub the rim")
  tap(tab, -0.3, 0.3)
  expect tab.is_visible("Roll the mallet") and not shows_mallet(tab, 0.9, 0.0)
  tab.click("Roll the mallet")
  expect shows_mallet(tab, 0.9, 0.0)
}

test "a tap of the mallet doesn't count toward the next press's half second" {
  tab = open_bare_gong()
  tab.click("Mallet")
  tap(tab, 0.3, 0.3)
  wait(300ms)
  tab.pointer_down()
  wait(400ms)
  expect tab.is_visible("Roll the mallet")
  wait(110ms)
  expect tab.is_visible("Stop the roll")
}

test "a press of the mallet that's cut short starts no roll" {
  set_time_limit(2m)
  tab = open_bare_gong()
  tab.click("Mallet")
  point(tab, 0.3, 0.3)
  tab.pointer_down()
  tab.fire_event(css(canvas), each("lostpointercapture", "pointercancel", "pointermove"))
  wait(1s)
  expect tab.is_visible("Roll the mallet")
}

test "a pointer that's still down neither brings back a roll that has ended, nor steers the next" {
  set_time_limit(2m)
  tab = open_bare_gong()
  tab.click("Mallet")
  point(tab, 0.3, 0.3)
  tab.pointer_down()
  wait(600ms)
  tab.press(each("b", "r"))
  point(tab, -0.5, 0.3)
  expect tab.is_visible("Roll the mallet")
  tab.press("r")
  point(tab, -0.5, -0.5)
  expect shows_mallet(tab, 0.0, 0.0) and not shows_mallet(tab, -0.5, -0.5)
}

test "of two touches that hold the mallet at once, the later one has the roll" {
  tab = open_bare_gong()
  tab.click("Mallet")
  for (finger, x) in [(1, -0.5), (2, 0.5)] {
    (left, top) = pixel_at(tab, x, 0.0)
    tab.finger_down(css(canvas), left, top, finger: finger)
    wait(200ms)
  }

  wait(400ms)
  for (finger, x, y) in [(2, 0.5, -0.4), (1, -0.5, 0.4)] {
    (left, top) = pixel_at(tab, x, y)
    tab.finger_move(css(canvas), left, top, finger: finger)
  }

  expect shows_mallet(tab, 0.5, -0.4) and not shows_mallet(tab, -0.5, 0.4)
}

test "a tap that would have lifted the bow leaves alone a roll that has started meanwhile" {
  tab = open_bare_gong()
  tap(tab, 1.0, 0.0)
  tab.pointer_down()
  tab.press("r")
  tab.pointer_up()
  expect tab.is_visible("Stop the roll")
}
