import test_tabs { css, wait }
import ./driving { canvas, open_gong, pixel_at, point, status, tally, tap }

with test_tabs

test "pouring adds pinches for as long as the pointer is down, and what misses is spilled" {
  tab = open_gong()
  tab.click("Lift the bow")
  tab.click("Clear away")
  expect tally(tab) == [0, 0, 0] and tab.is_disabled("Clear away")
  tab.click("Salt")
  tap(tab, 0.0, 0.0)
  expect tally(tab) == [60, 0, 60]
  tab.pointer_down()
  point(tab, 0.0, 1.15)
  wait(520ms)
  tab.pointer_up()
  wait(1s)
  expect tally(tab) == [120, 600, 720]
  tab.click("Scatter afresh")
  expect tally(tab) == [720, 0, 720]
}

test "an interrupted pour stops" {
  tab = open_gong()
  tab.click("Poppy")
  (x, y) = pixel_at(tab, 0.0, 0.0)
  tab.finger_down(css(canvas), x, y)
  tab.cancel_touch()
  wait(500ms)
  expect tally(tab)[2] == 10_024 + 80
}

test "an empty jar says so once, and is refilled by clearing away" {
  tab = open_gong()
  tab.click("Pepper")
  point(tab, 0.0, 0.0)
  tab.pointer_down()
  wait(4s)
  tab.pointer_up()
  expect tally(tab)[2] == 10_090
  expect tab.count(css(".toast"), showing: "That jar is empty.") == 1
  tab.click("Clear away")
  tap(tab, 0.0, 0.0)
  expect tally(tab)[2] == 1
}

test "scattering on a bare gong brings out a fresh helping" {
  tab = open_gong()
  tab.click("Clear away")
  tab.click("Scatter afresh")
  expect tally(tab) == [10_024, 0, 10_024]
}

test "the mallet lifts the bow, and the gong rings until it fades" {
  set_time_limit(2m)
  tab = open_gong()
  tab.click("Lift the bow")
  wait(6s)
  expect status(tab) == "The bow is lifted. Press the rim to rub it."
  tab.click("Mallet")
  tab.click("Rub the rim")
  tap(tab, 0.5, 0.3)
  wait(2s)
  expect status(tab) == "The gong rings on by itself, and its high notes fade first."
  wait(10s)
  expect status(tab) == "The bow is lifted. Press the rim to rub it."
}

test "the tally adds up all through a stampede that spills" {
  tab = open_gong()
  tab.type("Pressure", "100")
  expect tab.texts(css("output")) == ["100%"]
  for _ in 0..10 {
    wait(200ms)
    [on_gong, spilled, poured] = tally(tab) else panic("the tally has three figures")
    expect on_gong + spilled == poured and poured == 10_024
  }

  expect 0 < tally(tab)[1] < 500
}

test "the fingers can all be lifted at once" {
  tab = open_gong()
  expect tab.is_disabled("Lift fingers")
  tap(tab, 0.3, 0.3)
  tap(tab, -0.3, 0.3)
  tab.click("Lift fingers")
  expect status(tab) == "Rubbing at half past 2: Star anise, 564 Hz"
}
