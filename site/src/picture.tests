import test_tabs { BrowserTab, wait }
import ./driving { color, open_gong, tap }

with test_tabs

// Brass is never as dark as a poppy seed, or as blue as salt.
fn has_grain(tab: BrowserTab, x: F64, y: F64) -> Bool {
  pixel = color(tab, x, y)
  pixel.r < 100 or pixel.b > 150
}

// Tries twenty places along a straight line out from the middle.
fn grains_toward(tab: BrowserTab, x: F64, y: F64) -> Int {
  List.filled_by(20, i => 0.45 + 0.02 * F64(i)).count(far => has_grain(tab, far * x, far * y))
}

test "rubbing at 3 o’clock piles grains along the diagonals, and bares the metal between" {
  set_time_limit(2m)
  tab = open_gong()
  tap(tab, 1.0, 0.0)
  wait(8s)
  expect grains_toward(tab, 0.7, 0.7) > 10 and grains_toward(tab, 0.7, -0.7) > 10
  expect grains_toward(tab, 1.0, 0.0) + grains_toward(tab, 0.0, -1.0) <= 1
}

test "the shaking shows red where the metal moves, and not on a still line" {
  tab = open_gong()
  tab.click("Clear away")
  tap(tab, 1.0, 0.0)
  wait(1s)
  (moving, still) = (color(tab, 0.0, 0.8), color(tab, 0.5, 0.5))
  tab.click("Show the shaking")
  wait(100ms)
  expect color(tab, 0.0, 0.8).g < moving.g - 40
  expect color(tab, 0.5, 0.5).g > still.g - 10
}

test "the picture is saved as a PNG" {
  tab = open_gong()
  wait(100ms)
  tab.click("Save a picture")
  wait(500ms)
  [file] = tab.downloads() else panic("there's one download")
  expect file.name == "stampede-on-the-gong.png" and file.body[1..4] == "PNG".bytes
  expect file.body.size > 100_000
}

test "the bow is painted at its notch, and backs away when it's lifted" {
  tab = open_gong()
  tab.click("Clear away")
  tap(tab, 1.0, 0.0)
  wait(500ms)
  expect color(tab, 1.022, 0.12).b > 150 and color(tab, -1.022, 0.12).b < 60
  tab.click("Lift the bow")
  wait(500ms)
  expect color(tab, 1.022, 0.12).b < 60 and color(tab, 1.082, 0.12).b > 150
}

test "a hint chalks the figure's own lines on the gong" {
  tab = open_gong()
  tab.click("Clear away")
  tab.click("Hot cross bun")
  wait(100ms)
  for far in [0.2, 0.4, 0.6] {
    expect color(tab, far, far).b > 110 and color(tab, far, 0.0).b < 110
  }
}
