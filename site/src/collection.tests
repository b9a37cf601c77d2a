// Earning figures and marks, and the messages that announce them.
import test_tabs { BrowserTab, becomes_true, css, wait }
import ./driving {
  make_sprinkled_heap, open_bare_gong, open_gong, open_quiet_gong, rest_three_fingers,
  roll_the_starfish, status, tap, three_fingers,
}
import ./reading { has_figure, has_mark, progress }

with test_tabs

fn messages(tab: BrowserTab, words: Str) -> Int { tab.count(css(".toast"), showing: words) }

// Every pattern's name but the starfish's, as they're saved.
fn the_others() -> Text {
  others = Pattern.all.filter(pattern => pattern != :starfish).map(pattern => pattern.name)
  `["` + others.join(`","`) + `"]`
}

test "a figure goes in the book once the grains have drawn it, and stays there" {
  set_time_limit(2m)
  tab = open_gong()
  expect progress(tab) == "0 of 20 drawn, 0 rolled"
  expect becomes_true(4s, () => tab.is_visible("Star anise is in your book."))
  expect progress(tab) == "1 of 20 drawn, 0 rolled" and has_figure(tab, :anise)
  tab.reload()
  wait(3s)
  expect progress(tab) == "1 of 20 drawn, 0 rolled"
  expect tab.stored(:unsent, "figures") == `{"drawn":["anise"]}`
}

test "nothing is drawn without grains" {
  tab = open_gong()
  tab.click("Clear away")
  wait(4s)
  expect progress(tab) == "0 of 20 drawn, 0 rolled"
}

test "a pattern that sounds too softly to gather the grains doesn't go in the book" {
  tab = open_bare_gong()
  tab.click("Scatter afresh")
  tab.type("Pressure", "5")
  tab.click("Rub the rim")
  wait(2s)
  expect progress(tab) == "0 of 20 drawn, 0 rolled"
}

test "a heap in an even sprinkling isn't the bun" {
  set_time_limit(3m)
  (percent, is_slow, time) = each(("5", false, 20s), ("80", false, 500ms), ("80", true, 500ms))
  tab = open_bare_gong()
  make_sprinkled_heap(tab)
  tab.type("Pressure", percent)
  if is_slow { tab.press("t") }
  tap(tab, 1.0, 0.0)
  wait(time)
  expect status(tab).contains("Hot cross bun") and progress(tab) == "0 of 20 drawn, 0 rolled"
}

test "the bun's cross, with the strays that haven't reached it yet, isn't the waffle" {
  set_time_limit(5m)
  tab = open_quiet_gong()
  tab.type("Pressure", "100")
  tap(tab, 1.0, 0.0)
  wait(each(5200ms, 5500ms, 5800ms, 6200ms))
  tab.type("Pressure", "5")
  wait(1s)
  tap(tab, -0.52, 0.08)
  tap(tab, 0.259, -0.966)
  expect status(tab).starts_with("Rubbing at half past 12 with 1 finger down: Waffle")
  wait(5s)
  expect progress(tab) == "1 of 20 drawn, 0 rolled" and has_figure(tab, :bun)
}

test "the last figure completes the book, and names from another version are ignored" {
  tab = open_gong()
  others = Pattern.all.filter(pattern => pattern != :anise).map(pattern => pattern.name)
  tab.store(:unsent, "figures", `{"drawn":["trifle","` + others.join(`","`) + `"]}`)
  expect progress(tab) == "19 of 20 drawn, 0 rolled"
  expect becomes_true(4s, () => tab.is_visible("Star anise completes your book. Dinner is served!"))
}

test "two patterns together earn no mark, and the finger that leaves one alone does" {
  set_time_limit(3m)
  tab = open_gong()
  tab.click("Roll the mallet")
  for (x, y) in three_fingers[..2] { tap(tab, x, y) }
  wait(20s)
  expect progress(tab).ends_with(", 0 rolled") and tab.count(css(".mark")) == 0
  tap(tab, three_fingers[2].0, three_fingers[2].1)
  tab.click("Scatter afresh")
  expect becomes_true(6s, () => tab.is_visible("Starfish is rolled."))
  expect progress(tab) == "1 of 20 drawn, 1 rolled" and tab.count(css(".mark")) == 1
}

test "a figure that's rubbed has no mark until it's rolled, and the rim then ends the roll" {
  set_time_limit(2m)
  tab = open_gong()
  rest_three_fingers(tab)
  tap(tab, 0.966, 0.259)
  expect becomes_true(6s, () => has_figure(tab, :starfish))
  wait(1s)
  expect progress(tab) == "1 of 20 drawn, 0 rolled"
  tab.click("Roll the mallet")
  expect tab.is_visible("Rub the rim") and becomes_true(2s, () => has_mark(tab, :starfish))
  tap(tab, 0.966, 0.259)
  expect status(tab) == "Rubbing at half past 3 with 3 fingers down: Starfish, 298 Hz"
  expect tab.is_visible("Roll the mallet")
}

test "a figure that the grains still draw earns no mark unless the roll drives it alone and clear" {
  set_time_limit(3m)
  tab = open_gong()
  rest_three_fingers(tab)
  tap(tab, 0.966, 0.259)
  expect becomes_true(6s, () => has_figure(tab, :starfish))
  wait(1s)
  tab.click("Roll the mallet")
  match each("chord", "choked", "stopped", "bare") {
    "chord" => tap(tab, three_fingers[2].0, three_fingers[2].1)
    "choked" => tap(tab, 0.5, -0.388)
    "stopped" => tab.click("Stop the roll")
    else => tab.click("Clear away")
  }

  wait(2s)
  expect progress(tab) == "1 of 20 drawn, 0 rolled"
}

test "a mark for a figure that's new is announced once, and counts as drawn" {
  set_time_limit(2m)
  tab = open_bare_gong()
  roll_the_starfish(tab)
  wait(1s)
  expect messages(tab, "Starfish is rolled.") == 1 and tab.count(css(".toast")) == 1
  expect progress(tab) == "1 of 20 drawn, 1 rolled"
  expect tab.stored(:unsent, "figures") == `{"drawn":["starfish"]}`
  expect tab.stored(:unsent, "marks") == `{"rolled":["starfish"]}`
}

test "the twentieth mark calls for an encore, and a mark can complete the book too" {
  set_time_limit(2m)
  tab = open_bare_gong()
  is_last_mark = each(true, false)
  if is_last_mark {
    tab.store(:unsent, "marks", `{"rolled":` + the_others() + "}")
    tab.store(:unsent, "figures", `{"drawn":["starfish"]}`)
    expect progress(tab) == "20 of 20 drawn, 19 rolled"
  } else {
    tab.store(:unsent, "figures", `{"drawn":` + the_others() + "}")
  }

  roll_the_starfish(tab)
  expect tab.is_visible("Starfish completes your marks. Encore!") == is_last_mark
  expect tab.is_visible("Starfish is rolled.") != is_last_mark
  expect tab.is_visible("Starfish completes your book. Dinner is served!") != is_last_mark
}

test "a heap in an even sprinkling earns no mark" {
  set_time_limit(3m)
  tab = open_bare_gong()
  for label in ["Hot cross bun", "Roll it", "Start the roll", "Put away"] { tab.click(label) }
  tab.type("Pressure", "5")
  tab.click("Clear away")
  make_sprinkled_heap(tab)
  tab.click("Finger")
  tap(tab, -0.52, -0.4)
  expect status(tab).contains("Hot cross bun alone")
  wait(20s)
  expect progress(tab) == "0 of 20 drawn, 0 rolled"
}
