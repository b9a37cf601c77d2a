// A hint's "Rub it" side, and "Set it up for me".
import test_tabs { becomes_true, css, wait }
import ./driving { color, open_bare_gong, open_gong, point, pour, status, tally, tap }
import ./hands
import ./hinting { advice, pressure, reaches_the_book, recipe_of, set_up, watch_them_run }

with test_tabs

test "a hint names the notch, marks it on the rim, and goes once it has been followed" {
  tab = open_gong()
  tab.click("Hot cross bun")
  expect advice(tab) == "Rub at 3 o’clock, with no fingers down."
  wait(100ms)
  expect color(tab, 0.96, 0.05).r < 60
  tap(tab, 1.0, 0.0)
  expect advice(tab) == watch_them_run
  wait(3100ms)
  expect tab.count(css(".hint")) == 0 and color(tab, 0.96, 0.05).r > 120
}

test "asking again puts a hint away" {
  tab = open_gong()
  tab.click("Onion")
  expect tab.count(css(".hint")) == 1
  tab.click("Onion")
  expect tab.count(css(".hint")) == 0
}

test "a hint's rings are painted where the recipe puts the bow and the finger" {
  steps = recipe_of(:cake)
  tab = open_bare_gong()
  tab.click("Wedding cake")
  wait(100ms)

  // A ring is filled with dark green, which shows just above its label.
  for place in [hands.spot_of(steps.notch), steps.fingers[0]] {
    pixel = color(tab, place.x, place.y - 0.05)
    expect pixel.r < 60 and pixel.a > 200 and pixel.g > 30
  }
}

test "a finger that lands anywhere in the hint's ring brings out the figure" {
  steps = recipe_of(:cake)
  tab = open_gong()
  tab.click("Mallet")
  tab.click("Wedding cake")
  rim = hands.spot_of(steps.notch)
  tap(tab, rim.x, rim.y)

  // The first of these would do even if the ring didn't draw it in.
  (right, down) = each((0.05, -0.04), (-0.05, 0.04))
  tap(tab, steps.fingers[0].x + right, steps.fingers[0].y + down)
  expect status(tab).ends_with("with 1 finger down: Wedding cake, 841 Hz")
}

test "a finger that's in the ring before the hint is asked for brings out the figure too" {
  steps = recipe_of(:cake)
  tab = open_bare_gong()
  rim = hands.spot_of(steps.notch)
  tap(tab, rim.x, rim.y)
  tap(tab, steps.fingers[0].x - 0.05, steps.fingers[0].y + 0.04)
  expect not status(tab).contains("Wedding cake")
  tab.click("Wedding cake")
  expect status(tab).ends_with("with 1 finger down: Wedding cake, 841 Hz")
}

test "a hint isn't met while the fingers all but choke its figure" {
  set_time_limit(2m)
  tab = open_bare_gong()
  tab.click("Scatter afresh")
  tab.click("Rub the rim")
  tap(tab, 0.3, 0.3)
  tap(tab, 0.1, -0.3)
  tab.click("Hot cross bun")
  expect status(tab).ends_with("Hot cross bun, nearly choked")
  expect advice(tab) == "Rub at 3 o’clock, with no fingers down."
  wait(3100ms)
  tab.click("Set it up for me")
  expect advice(tab) == watch_them_run
}

test "below half pressure, a hint stays up, and it and the caption say to press harder" {
  set_time_limit(2m)
  tab = open_gong()
  tab.type("Pressure", "30")
  tab.click("Hot cross bun")
  tap(tab, 1.0, 0.0)
  for percent in ["30", "45"] {
    tab.type("Pressure", percent)
    wait(5s)
    expect advice(tab) == "Rub at 3 o’clock, with no fingers down. Press harder."
    expect tab.is_enabled("Set it up for me")
    expect status(tab)
      == "Rubbing at 3 o’clock: Hot cross bun, 111 Hz. Press harder for sharper lines."
  }

  tab.type("Pressure", "50")
  expect advice(tab) == watch_them_run
  expect status(tab) == "Rubbing at 3 o’clock: Hot cross bun, 111 Hz"
}

test "a hint needs 2,000 grains on the gong, and spilled ones don't count" {
  set_time_limit(2m)
  tab = open_bare_gong()
  pour(tab, "Poppy", 23, 0.0, 0.0)
  pour(tab, "Pepper", 79, 0.0, 0.0)
  tab.click("Poppy")
  point(tab, 0.0, 0.0)
  tab.pointer_down()
  point(tab, 0.0, 1.15)
  wait(120ms)
  tab.pointer_up()
  tab.click("Hot cross bun")
  tap(tab, 1.0, 0.0)
  expect tally(tab) == [1999, 160, 2159]
  expect advice(tab) == "Rub at 3 o’clock, with no fingers down. Pour more grains."
  if each(true, false) {
    pour(tab, "Pepper", 1, 0.0, 0.0)
  } else {
    tab.click("Set it up for me")
    expect tally(tab) == [10_079, 0, 10_079]
  }

  expect advice(tab) == watch_them_run
}

test "setting a figure up replaces the fingers, and starts a lifted bow" {
  set_time_limit(2m)
  tab = open_gong()
  tap(tab, 0.2, 0.5)
  tap(tab, -0.4, 0.1)
  tab.click("Lift the bow")
  tab.click("Waffle")
  tab.click("Set it up for me")
  expect status(tab).ends_with("with 1 finger down: Waffle, 448 Hz")
  expect becomes_true(6s, () => tab.is_visible("Waffle is in your book."))
}

test "setting a figure up on a bare gong pours a helping, and presses hard enough" {
  set_time_limit(2m)
  (before, ending, after) = each(
    ("30", "ring. Press harder. Pour more grains.", "80%"),
    ("60", "ring. Pour more grains.", "80%"),
    ("100", "ring. Pour more grains.", "100%"),
  )
  tab = open_gong()
  tab.type("Pressure", before)
  tab.click("Clear away")
  tab.click("Waffle")
  expect advice(tab).ends_with(ending)
  tab.click("Set it up for me")
  expect pressure(tab) == after and tally(tab)[2] == 10_024
  expect reaches_the_book(tab, :waffle)
}

test "setting a figure up counts the grains that have been poured already" {
  set_time_limit(2m)
  tab = open_bare_gong()
  pour(tab, "Pepper", 90, 0.0, 0.0)
  set_up(tab, :onion)
  expect tally(tab) == [10_090, 0, 10_090]
}

test "setting a figure up scatters a heap, and the herd then runs from that figure to the next" {
  set_time_limit(2m)
  tab = open_bare_gong()
  pour(tab, "Poppy", 50, 0.3, 0.2)
  expect tally(tab) == [4000, 0, 4000]
  set_up(tab, :cake)
  expect reaches_the_book(tab, :cake)
  spilled = tally(tab)[1]
  set_up(tab, :waffle)
  expect tally(tab)[1] >= spilled > 0 and tally(tab)[2] == 4000
  expect reaches_the_book(tab, :waffle)
}

test "neither a pour that has been scattered nor an empty jar makes setting up scatter again" {
  set_time_limit(2m)
  tab = open_gong()
  pour(tab, "Pepper", 66, 0.0, 0.0)
  tab.click("Scatter afresh")
  tap(tab, 0.0, 0.0)
  expect tab.count(css(".toast"), showing: "That jar is empty.") == 1
  tap(tab, 1.0, 0.0)
  wait(1s)
  before = tally(tab)
  set_up(tab, :waffle)
  expect tally(tab) == before and before[1] > 0
}
