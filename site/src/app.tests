import test_tabs { css, open_blank_tab, wait }
import ./driving { canvas, open_bare_gong, open_gong, status, tally, tap }

with test_tabs

test "the table is laid with a helping of each kind of grain" {
  expect tally(open_gong())[2] == 10_024
}

test "for a guest who wants less motion, nothing moves until they rub" {
  tab = open_blank_tab()
  tab.set_reduced_motion(true)
  tab.visit("/")
  wait(500ms)
  expect status(tab) == "The bow is lifted. Press the rim to rub it."
  expect tally(tab) == [10_024, 0, 10_024]
}

test "the whole gong is in view and can be played, on screens of every shape" {
  set_time_limit(3m)
  (width, height) = each((320, 640), (390, 800), (800, 390), (820, 1180), (1366, 650), (1920, 1080))
  tab = open_gong()
  tab.resize(width, height)
  expect not tab.overflows_horizontally(css("html"))
  tap(tab, 1.0, 0.0)
  expect status(tab).starts_with("Rubbing at 3 o’clock")
  tab.click("Wedding cake")
  tab.click("Set it up for me")
  gong = tab.bounding_box(css(canvas))
  expect gong.width.is_near(gong.height, 1.0) and gong.width > 280.0
  expect gong.y >= 0.0 and gong.y + gong.height <= F64(height)
}

test "nothing that a guest does at random breaks the page or the tally" {
  set_time_limit(3m)
  tab = open_gong()
  tab.run_random_steps(40)
  [on_gong, spilled, poured] = tally(tab) else panic("the tally has three figures")
  expect on_gong + spilled == poured
}

test "on a phone that's on its side, a long caption doesn't move the gong" {
  tab = open_bare_gong()
  tab.resize(667, 375)
  tab.press("b")
  before = tab.bounding_box(css(canvas))
  for i in 0..5 { tap(tab, -0.7 + 0.3 * F64(i), 0.35) }
  expect status(tab).starts_with("The fingers choke every pattern")
  expect tab.bounding_box(css(canvas)) == before
}

test "the gong stays put while it's played and while hints come and go, on screens of every shape" {
  set_time_limit(3m)
  (width, height) = each((320, 640), (568, 320), (800, 390), (820, 1180), (1100, 700), (1366, 650))
  tab = open_bare_gong()
  tab.resize(width, height)
  tap(tab, 1.0, 0.0)
  for i in 0..3 { tap(tab, -0.7 + 0.3 * F64(i), 0.35) }

  // The page may scroll to the book, but from then on the gong's place mustn't change.
  tab.click("Hot cross bun")
  place = tab.bounding_box(css(canvas))
  for key in ["enter", "l", "]", "b", "2", "3", "s", "b"] {
    tab.press(key)
    expect tab.bounding_box(css(canvas)) == place
  }
}
