// A hint's "Roll it" side, with "Start the roll" and "Show me a finger".
import test_tabs { BrowserTab, css, wait }
import ./driving {
  color, open_bare_gong, open_gong, rest_three_fingers, shows_mallet, status, tally, tap,
}
import ./hands
import ./hinting {
  advice, follow_the_rings, pressure, recipe_of, solo_of, start_rolling, watch_them_run,
}
import ./point { Point }

with test_tabs

const how_to_roll =
  "Roll the mallet, and rest fingers on or near the lines until nothing else sounds."

fn open_side(tab: BrowserTab) -> Text { tab.texts(css("[role=tab][aria-selected=true]")).join("") }

fn shows_ring(tab: BrowserTab, place: Point) -> Bool {
  wait(100ms)
  [-0.05, 0.05].all(down => {
    pixel = color(tab, place.x, place.y + down)
    pixel.r < 60 and pixel.a > 200 and pixel.g > pixel.r
  })
}

test "a hint opens on Roll it only during a roll, and that side traces the lines with no ring" {
  set_time_limit(2m)
  steps = recipe_of(:bun)
  tab = open_bare_gong()
  tab.click("Scatter afresh")
  tab.click("Onion")
  expect open_side(tab) == "Rub it"
  tab.click("Roll the mallet")
  expect open_side(tab) == "Rub it"
  tab.click("Hot cross bun")
  expect open_side(tab) == "Roll it" and advice(tab) == how_to_roll
  tab.click("Clear away")
  expect not shows_ring(tab, hands.spot_of(steps.notch))
    and not shows_ring(tab, solo_of(:bun).fingers[0])
  expect color(tab, -0.4, -0.4).b > 110 and color(tab, -0.4, 0.0).b < 110
  tab.click("Rub it")
  expect shows_ring(tab, hands.spot_of(steps.notch)) and advice(tab).starts_with("Rub at 3")
  for label in ["Roll it", "Stop the roll", "Onion"] { tab.click(label) }
  expect open_side(tab) == "Rub it"
}

test "starting the roll provides pressure and grains, and lifts the fingers but places none" {
  set_time_limit(2m)
  steps = solo_of(:bun)
  tab = open_gong()
  tap(tab, 0.3, 0.3)
  tab.type("Pressure", "30")
  for label in ["Clear away", "Hot cross bun", "Roll it"] { tab.click(label) }
  expect advice(tab) == "{how_to_roll} Press harder. Pour more grains."
  tab.click("Start the roll")
  expect pressure(tab) == "80%" and tally(tab)[2] == 10_024 and tab.is_disabled("Lift fingers")
  expect shows_mallet(tab, steps.spot.x, steps.spot.y) and not shows_ring(tab, steps.fingers[0])
  expect advice(tab) == how_to_roll and tab.is_focused("Show me a finger")
  follow_the_rings(tab, :bun)
  expect status(tab).ends_with("Hot cross bun alone, 111 Hz")
  expect advice(tab) == watch_them_run
  wait(3100ms)
  expect tab.count(css(".hint")) == 0 and tab.is_visible("Stop the roll")
}

test "each press shows one more ring, and the rings go when the roll leaves its place" {
  set_time_limit(3m)
  [first, second] = solo_of(:onion).fingers else panic("the onion takes two fingers")
  tab = open_bare_gong()
  start_rolling(tab, :onion)
  tab.click("Clear away")
  tab.click("Show me a finger")
  expect shows_ring(tab, first) and not shows_ring(tab, second)
  tab.click("Show me a finger")
  expect shows_ring(tab, first) and shows_ring(tab, second) and tab.is_disabled("Show me a finger")
  expect tab.is_disabled("Lift fingers")
  for key in each(["r"], ["r", "r"], ["b"]) { tab.press(key) }
  expect not shows_ring(tab, first)
  tab.click("Start the roll")
  tab.click("Clear away")
  expect not shows_ring(tab, first) and tab.is_enabled("Show me a finger")
}

test "a ring draws in a finger that was there first, and puts the mallet down" {
  set_time_limit(2m)
  place = solo_of(:cake).fingers[0]
  tab = open_bare_gong()
  start_rolling(tab, :cake)
  tap(tab, place.x - 0.06, place.y - 0.03)
  expect not status(tab).contains("Wedding cake alone")
  tab.click("Mallet")
  tab.click("Show me a finger")
  expect status(tab).ends_with("Wedding cake alone, 841 Hz")
  expect tab.texts(css(".tools [aria-pressed='true']")) == ["Finger"]
}

test "a rolling hint is met anywhere, but only by a clear solo with pressure and grains" {
  set_time_limit(2m)
  tab = open_bare_gong()
  rest_three_fingers(tab)
  tap(tab, 0.966, 0.259)
  for label in ["Scatter afresh", "Starfish", "Roll it"] { tab.click(label) }
  expect status(tab).ends_with("Starfish, 298 Hz") and advice(tab) == how_to_roll
  tab.click("Roll the mallet")
  expect advice(tab) == watch_them_run and tab.is_disabled("Start the roll")
  tab.type("Pressure", "45")
  expect advice(tab) == "{how_to_roll} Press harder."
  tab.type("Pressure", "50")
  for (x, y) in [(0.5, -0.388), (-0.23, -0.69)] {
    tap(tab, x, y)
    expect advice(tab) == how_to_roll
    tap(tab, x, y)
    expect advice(tab) == watch_them_run
  }

  tab.click("Clear away")
  expect advice(tab) == "{how_to_roll} Pour more grains."
}
