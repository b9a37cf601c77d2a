import test_tabs { wait }
import ./driving { open_bare_gong, status, tap }
import ./patterns { Pattern }
import ./reading { glow }

with test_tabs

test "the mallet wakes the patterns that move where it lands" {
  place = each(Point { x: 0.3, y: -0.6 }, Point { x: -0.5, y: 0.5 })
  tab = open_bare_gong()
  tab.click("Mallet")
  tap(tab, place.x, place.y)
  for pattern in Pattern.all {
    rise = pattern.rise(pattern.swing_at(place.length()), place.bearing())
    expect glow(tab, pattern).is_near(0.55 * rise * rise, 0.07)
  }
}

test "with the bow lifted, a finger kills a struck note that moves beneath it, and spares another" {
  tab = open_bare_gong()
  tab.click("Mallet")
  tap(tab, 0.0, -0.8)
  wait(200ms)
  expect glow(tab, :bun) >= 0.3 and glow(tab, :pie) >= 0.3

  // The diagonals are still in the bun, and move in the pie.
  tab.click("Finger")
  tap(tab, 0.5, -0.5)
  wait(400ms)
  expect glow(tab, :bun) >= 0.3 and glow(tab, :pie) == 0.0
}

test "the fifth finger kills the bun that the first four spared" {
  tab = open_bare_gong()
  tap(tab, 1.0, 0.0)
  for (x, y) in [(0.4, 0.4), (-0.4, 0.4), (0.4, -0.4), (-0.4, -0.4)] { tap(tab, x, y) }
  wait(1s)
  expect status(tab) == "Rubbing at 3 o’clock with 4 fingers down: Hot cross bun, 111 Hz"
  expect glow(tab, :bun) == 0.8
  tap(tab, 0.0, 0.7)
  wait(500ms)
  expect not status(tab).contains("bun") and glow(tab, :bun) == 0.0
}

test "a long gap between frames counts as a short one" {
  tab = open_bare_gong()
  tab.click("Mallet")
  wait(100ms)
  tap(tab, 0.0, -0.8)
  tab.set_frame_rate(1)
  wait(4s)
  expect glow(tab, :bun) >= 0.3
}
