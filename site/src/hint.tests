import test_tabs { BrowserTab, becomes_true, css, wait }
import ./driving { color, open_bare_gong, open_gong, point, pour, status, tally, tap }
import ./shape { Atlas }
import ./hands

with test_tabs

test "a hint names the notch, marks it on the rim, and goes once it has been followed" {
  tab = open_gong()
  tab.click("Hot cross bun")
  expect tab.texts(css(".hint p")) == ["Rub at 3 o’clock, with no fingers down."]
  wait(100ms)
  expect color(tab, 0.96, 0.05).r < 60
  tap(tab, 1.0, 0.0)
  expect tab.texts(css(".hint p")) == ["That’s the one. Watch them run."]
  wait(3100ms)
  expect tab.count(css(".hint")) == 0 and color(tab, 0.96, 0.05).r > 120
}

test "a finger that lands anywhere in the hint's ring brings out the figure" {
  steps = recipes.find(Atlas(), :cake) else panic("every pattern has a recipe")
  tab = open_gong()
  tab.click("Mallet")
  tab.click("Wedding cake")
  rim = hands.spot_of(steps.notch)
  tap(tab, rim.x, rim.y)

  // The first of these would do even if the ring didn't draw it in.
  (right, down) = each((0.05, -0.04), (-0.05, 0.04))
  tap(tab, steps.fingers[0].x + right, steps.fingers[0].y + down)
  expect status(tab).ends_with("with 1 finger down: Wedding cake, 841 Hz")
}

test "setting a figure up replaces the fingers, and starts a lifted bow" {
  set_time_limit(2m)
  tab = open_gong()
  tap(tab, 0.2, 0.5)
  tap(tab, -0.4, 0.1)
  tab.click("Lift the bow")
  tab.click("Waffle")
  tab.click("Set it up for me")
  expect status(tab).ends_with("with 1 finger down: Waffle, 448 Hz")
  expect becomes_true(6s, () => tab.is_visible("Waffle is in your book."))
}

test "asking again puts a hint away" {
  tab = open_gong()
  tab.click("Onion")
  expect tab.count(css(".hint")) == 1
  tab.click("Onion")
  expect tab.count(css(".hint")) == 0
}

test "a hint's rings are painted where the recipe puts the bow and the finger" {
  steps = recipes.find(Atlas(), :cake) else panic("every pattern has a recipe")
  tab = open_bare_gong()
  tab.click("Wedding cake")
  wait(100ms)

  // A ring is filled with dark green, which shows just above its label.
  for place in [hands.spot_of(steps.notch), steps.fingers[0]] {
    pixel = color(tab, place.x, place.y - 0.05)
    expect pixel.r < 60 and pixel.a > 200 and pixel.g > 30
  }
}

test "a hint isn't met while the fingers all but choke its figure" {
  set_time_limit(2m)
  tab = open_bare_gong()
  tab.click("Scatter afresh")
  tab.click("Rub the rim")
  tap(tab, 0.3, 0.3)
  tap(tab, 0.1, -0.3)
  tab.click("Hot cross bun")
  expect status(tab).ends_with("Hot cross bun, nearly choked")
  expect tab.texts(css(".hint p")) == ["Rub at 3 o’clock, with no fingers down."]
  wait(3100ms)
  tab.click("Set it up for me")
  expect tab.texts(css(".hint p")) == ["That’s the one. Watch them run."]
}

test "a finger that's in the ring before the hint is asked for brings out the figure too" {
  steps = recipes.find(Atlas(), :cake) else panic("every pattern has a recipe")
  tab = open_bare_gong()
  rim = hands.spot_of(steps.notch)
  tap(tab, rim.x, rim.y)
  tap(tab, steps.fingers[0].x - 0.05, steps.fingers[0].y + 0.04)
  expect not status(tab).contains("Wedding cake")
  tab.click("Wedding cake")
  expect status(tab).ends_with("with 1 finger down: Wedding cake, 841 Hz")
}

fn advice(tab: BrowserTab) -> Text { tab.texts(css(".hint p")).join("") }

fn pressure(tab: BrowserTab) -> Text { tab.texts(css("output")).join("") }

fn set_up(tab: BrowserTab, title: Str) {
  tab.click(css("[data-tip='{title}']"))
  tab.click("Set it up for me")
}

fn follow_by_hand(tab: BrowserTab, pattern: Pattern) {
  steps = recipes.find(Atlas(), pattern) else panic("every pattern has a recipe")
  for place in steps.fingers + [hands.spot_of(steps.notch)] { tap(tab, place.x, place.y) }
}

fn reaches_the_book(tab: BrowserTab, title: Str) -> Bool {
  becomes_true(20s, () => tab.count("{title}, drawn") == 1)
}

test "below half pressure, a hint stays up, and it and the caption say to press harder" {
  set_time_limit(2m)
  tab = open_gong()
  tab.type("Pressure", "30")
  tab.click("Hot cross bun")
  tap(tab, 1.0, 0.0)
  for percent in ["30", "45"] {
    tab.type("Pressure", percent)
    wait(5s)
    expect advice(tab) == "Rub at 3 o’clock, with no fingers down. Press harder."
    expect tab.is_enabled("Set it up for me")
    expect status(tab)
      == "Rubbing at 3 o’clock: Hot cross bun, 111 Hz. Press harder for sharper lines."
  }

  tab.type("Pressure", "50")
  expect advice(tab) == "That’s the one. Watch them run."
  expect status(tab) == "Rubbing at 3 o’clock: Hot cross bun, 111 Hz"
}

test "setting a figure up on a bare gong pours a helping, and presses hard enough" {
  set_time_limit(2m)
  (before, ending, after) = each(
    ("30", "ring. Press harder. Pour more grains.", "80%"),
    ("60", "ring. Pour more grains.", "80%"),
    ("100", "ring. Pour more grains.", "100%"),
  )
  tab = open_gong()
  tab.type("Pressure", before)
  tab.click("Clear away")
  tab.click("Waffle")
  expect advice(tab).ends_with(ending)
  tab.click("Set it up for me")
  expect pressure(tab) == after and tally(tab)[2] == 10_024
  expect reaches_the_book(tab, "Waffle")
}

test "setting a figure up counts the grains that have been poured already" {
  set_time_limit(2m)
  tab = open_bare_gong()
  pour(tab, "Pepper", 90, 0.0, 0.0)
  set_up(tab, "Onion")
  expect tally(tab) == [10_090, 0, 10_090]
}

test "setting a figure up scatters a heap, and the herd then runs from that figure to the next" {
  set_time_limit(2m)
  tab = open_bare_gong()
  pour(tab, "Poppy", 50, 0.3, 0.2)
  expect tally(tab) == [4000, 0, 4000]
  set_up(tab, "Wedding cake")
  expect reaches_the_book(tab, "Wedding cake")
  spilled = tally(tab)[1]
  set_up(tab, "Waffle")
  expect tally(tab)[1] >= spilled > 0 and tally(tab)[2] == 4000
  expect reaches_the_book(tab, "Waffle")
}

test "a hint needs 2,000 grains on the gong, and spilled ones don't count" {
  set_time_limit(2m)
  tab = open_bare_gong()
  pour(tab, "Poppy", 23, 0.0, 0.0)
  pour(tab, "Pepper", 79, 0.0, 0.0)
  tab.click("Poppy")
  point(tab, 0.0, 0.0)
  tab.pointer_down()
  point(tab, 0.0, 1.15)
  wait(120ms)
  tab.pointer_up()
  tab.click("Hot cross bun")
  tap(tab, 1.0, 0.0)
  expect tally(tab) == [1999, 160, 2159]
  expect advice(tab) == "Rub at 3 o’clock, with no fingers down. Pour more grains."
  if each(true, false) {
    pour(tab, "Pepper", 1, 0.0, 0.0)
  } else {
    tab.click("Set it up for me")
    expect tally(tab) == [10_079, 0, 10_079]
  }

  expect advice(tab) == "That’s the one. Watch them run."
}

test "a figure that's set up is drawn even if the herd crept to it from the bun" {
  set_time_limit(3m)
  tab = open_bare_gong()
  pour(tab, "Salt", 36, 0.0, 0.0)
  set_up(tab, "Hot cross bun")
  wait(10s)
  tab.type("Pressure", "45")
  tab.click("Ravioli")
  follow_by_hand(tab, :ravioli)
  wait(4s)
  tab.click("Set it up for me")
  spilled = tally(tab)[1]
  expect reaches_the_book(tab, "Ravioli")
  expect tally(tab)[1] >= spilled > 0
}

// Salt is the slowest to run, the bun bares the most metal, and a light bow flings the grains
// least.
test "every figure that's set up is in the book within 20 seconds, from a small, bunched herd" {
  set_time_limit(10m)
  tab = open_bare_gong()
  pour(tab, "Salt", 40, 0.0, 0.0)
  for pattern in each(Pattern.all[1..].chunks(5).list()) {
    set_up(tab, "Hot cross bun")
    expect reaches_the_book(tab, "Hot cross bun")
    wait(5s)
    tab.type("Pressure", "30")
    tab.click(pattern.title)
    follow_by_hand(tab, pattern)
    wait(2s)
    spilled = tally(tab)[1]
    tab.click("Set it up for me")
    expect reaches_the_book(tab, pattern.title)
    expect tally(tab)[1] >= spilled > 0 and tally(tab)[2] == 2400
  }
}

// At two frames a second the gong runs at a tenth of its speed, so the bun isn't drawn in time.
fn open_stuck_gong() -> BrowserTab {
  tab = open_bare_gong()
  tab.set_frame_rate(2)
  set_up(tab, "Hot cross bun")
  tab
}

// The onion moves at the middle, and the bun's notch doesn't drive it.
fn is_knocked(tab: BrowserTab) -> Bool {
  tab.attribute(css("[data-tip='Onion']"), "style") is not "--glow: 0;" | "--glow: 0.1;"
}

test "a figure that's stuck is knocked after 6 seconds, and scattered only after 15" {
  set_time_limit(2m)
  tab = open_stuck_gong()
  expect not becomes_true(5900ms, () => is_knocked(tab))
  expect becomes_true(1s, () => is_knocked(tab))
  expect not becomes_true(8900ms, () => tally(tab)[1] == 0)
  expect becomes_true(2s, () => tally(tab) == [10_024, 0, 10_024])
}

test "once the guest has taken over, a figure that was set up is neither knocked nor scattered" {
  set_time_limit(3m)
  tab = open_stuck_gong()
  wait(2s)
  match each("bow", "notch", "pressure", "finger", "jar", "clear") {
    "bow" => tab.click("Lift the bow")
    "notch" => tap(tab, -1.0, 0.0)
    "pressure" => tab.type("Pressure", "75")
    "finger" => tap(tab, 0.4, 0.4)
    "jar" => pour(tab, "Salt", 1, 0.0, 0.0)
    else => tab.click("Clear away")
  }

  before = tally(tab)
  expect not becomes_true(20s, () => is_knocked(tab) or tally(tab)[1] < before[1])
  expect tally(tab)[2] == before[2]
}

test "a figure that has reached the book isn't knocked" {
  set_time_limit(2m)
  tab = open_bare_gong()
  set_up(tab, "Star anise")
  expect not becomes_true(7s, () => is_knocked(tab))
  expect tab.count("Star anise, drawn") == 1
}

test "neither a pour that has been scattered nor an empty jar makes setting up scatter again" {
  set_time_limit(2m)
  tab = open_gong()
  pour(tab, "Pepper", 66, 0.0, 0.0)
  tab.click("Scatter afresh")
  tap(tab, 0.0, 0.0)
  expect tab.count(css(".toast"), showing: "That jar is empty.") == 1
  tap(tab, 1.0, 0.0)
  wait(1s)
  before = tally(tab)
  set_up(tab, "Waffle")
  expect tally(tab) == before and before[1] > 0
}
