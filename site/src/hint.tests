import test_tabs { becomes_true, css, wait }
import ./driving { color, open_bare_gong, open_gong, status, tap }
import ./shape { Atlas }
import ./hands

with test_tabs

test "a hint names the notch, marks it on the rim, and goes once it has been followed" {
  tab = open_gong()
  tab.click("Hot cross bun")
  expect tab.texts(css(".hint p")) == ["Rub at 3 o’clock, with no fingers down."]
  wait(100ms)
  expect color(tab, 0.96, 0.05).r < 60
  tap(tab, 1.0, 0.0)
  expect tab.texts(css(".hint p")) == ["That’s the one. Watch them run."]
  wait(3100ms)
  expect tab.count(css(".hint")) == 0 and color(tab, 0.96, 0.05).r > 120
}

test "a finger that lands anywhere in the hint's ring brings out the figure" {
  steps = recipes.find(Atlas(), :cake) else panic("every pattern has a recipe")
  tab = open_gong()
  tab.click("Mallet")
  tab.click("Wedding cake")
  rim = hands.spot_of(steps.notch)
  tap(tab, rim.x, rim.y)

  // The first of these would do even if the ring didn't draw it in.
  (right, down) = each((0.05, -0.04), (-0.05, 0.04))
  tap(tab, steps.fingers[0].x + right, steps.fingers[0].y + down)
  expect status(tab).ends_with("with 1 finger down: Wedding cake, 841 Hz")
}

test "setting a figure up replaces the fingers, and starts a lifted bow" {
  set_time_limit(2m)
  tab = open_gong()
  tap(tab, 0.2, 0.5)
  tap(tab, -0.4, 0.1)
  tab.click("Lift the bow")
  tab.click("Waffle")
  tab.click("Set it up for me")
  expect status(tab).ends_with("with 1 finger down: Waffle, 448 Hz")
  expect becomes_true(6s, () => tab.is_visible("Waffle is in your book."))
}

test "asking again puts a hint away" {
  tab = open_gong()
  tab.click("Onion")
  expect tab.count(css(".hint")) == 1
  tab.click("Onion")
  expect tab.count(css(".hint")) == 0
}

test "a hint's rings are painted where the recipe puts the bow and the finger" {
  steps = recipes.find(Atlas(), :cake) else panic("every pattern has a recipe")
  tab = open_bare_gong()
  tab.click("Wedding cake")
  wait(100ms)

  // A ring is filled with dark green, which shows just above its label.
  for place in [hands.spot_of(steps.notch), steps.fingers[0]] {
    pixel = color(tab, place.x, place.y - 0.05)
    expect pixel.r < 60 and pixel.a > 200 and pixel.g > 30
  }
}

test "a hint isn't met while the fingers all but choke its figure" {
  tab = open_bare_gong()
  tab.click("Rub the rim")
  tap(tab, 0.3, 0.3)
  tap(tab, 0.1, -0.3)
  tab.click("Hot cross bun")
  expect status(tab).ends_with("Hot cross bun, nearly choked")
  expect tab.texts(css(".hint p")) == ["Rub at 3 o’clock, with no fingers down."]
  wait(3100ms)
  tab.click("Set it up for me")
  expect tab.texts(css(".hint p")) == ["That’s the one. Watch them run."]
}

test "a finger that's in the ring before the hint is asked for brings out the figure too" {
  steps = recipes.find(Atlas(), :cake) else panic("every pattern has a recipe")
  tab = open_bare_gong()
  rim = hands.spot_of(steps.notch)
  tap(tab, rim.x, rim.y)
  tap(tab, steps.fingers[0].x - 0.05, steps.fingers[0].y + 0.04)
  expect not status(tab).contains("Wedding cake")
  tab.click("Wedding cake")
  expect status(tab).ends_with("with 1 finger down: Wedding cake, 841 Hz")
}
