import test_tabs { BrowserTab, becomes_true, wait }
import ./driving { make_sprinkled_heap, open_bare_gong, open_gong, open_quiet_gong, status, tap }
import ./point { Point }
import ./reading { bar, crossed_out, entry, glow, has_figure, progress }

with test_tabs

test "a figure goes in the book once the grains have drawn it, and stays there" {
  set_time_limit(2m)
  tab = open_gong()
  expect progress(tab) == "0 of 20 drawn, 0 rolled"
  expect becomes_true(4s, () => tab.is_visible("Star anise is in your book."))
  expect progress(tab) == "1 of 20 drawn, 0 rolled" and has_figure(tab, :anise)
  tab.reload()
  wait(3s)
  expect progress(tab) == "1 of 20 drawn, 0 rolled"
  expect tab.stored(:unsent, "figures") == `{"drawn":["anise"]}`
}

test "nothing is drawn without grains" {
  tab = open_gong()
  tab.click("Clear away")
  wait(4s)
  expect progress(tab) == "0 of 20 drawn, 0 rolled"
}

test "the last figure completes the book, and names from another version are ignored" {
  tab = open_gong()
  others = Pattern.all.filter(pattern => pattern != :anise).map(pattern => pattern.name)
  tab.store(:unsent, "figures", `{"drawn":["trifle","` + others.join(`","`) + `"]}`)
  expect progress(tab) == "19 of 20 drawn, 0 rolled"
  expect becomes_true(4s, () => tab.is_visible("Star anise completes your book. Dinner is served!"))
}

test "the bars and the crosses follow the bow and the fingers" {
  tab = open_gong()
  tap(tab, 1.0, 0.0)

  // At 3 o'clock the bun moves by 0.98 of a possible 1.3, and the pie has a still line.
  expect bar(tab, :bun) == 75.0 and bar(tab, :pie) == 0.0
  expect crossed_out(tab).is_empty()
  tap(tab, 0.0, -0.7)
  expect crossed_out(tab).has(:bun) and bar(tab, :bun) == 0.0
}

test "the pattern that's sounding glows by its level" {
  tab = open_gong()
  wait(1s)
  expect glow(tab, :anise) == 0.8 and glow(tab, :doily) == 0.0
}

test "a lighter pressure sounds the pattern more softly" {
  tab = open_gong()
  tab.type("Pressure", "30")
  wait(1s)
  expect glow(tab, :anise) == 0.3
}

// The ends of the strokes in an entry's drawing.
fn drawing(tab: BrowserTab, pattern: Pattern) -> List<Point> {
  path = tab.attribute(entry(pattern, selector: " path"), "d") else ""
  numbers =
    path.replace("M", " ").replace("L", " ").words().list().filter_map(word => word.to_float())
  numbers.chunks(2).map(pair => Point { x: pair[0], y: pair[1] })
}

test "each entry shows its own pattern's still lines, the right way up" {
  tab = open_bare_gong()
  for pattern in Pattern.all {
    ends = drawing(tab, pattern)
    expect ends.size > 100
    for run in ends.chunks(10) {
      expect pattern.rise(pattern.swing_at(run[0].length()), run[0].bearing()).abs() < 0.07
    }
  }
}

test "the onion's entry shows its three rings" {
  radii = drawing(open_gong(), :onion).map(end => end.length())
  rings = [0.248, 0.569, 0.892]
  expect radii.all(radius => rings.any(ring => radius.is_near(ring, 0.005)))
  expect rings.all(ring => radii.any(radius => radius.is_near(ring, 0.005)))
}

test "a pattern that sounds too softly to gather the grains doesn't go in the book" {
  tab = open_bare_gong()
  tab.click("Scatter afresh")
  tab.type("Pressure", "5")
  tab.click("Rub the rim")
  wait(2s)
  expect progress(tab) == "0 of 20 drawn, 0 rolled"
}

test "a finger on the pie's own still line doesn't cross it out, though the bow misses it" {
  tab = open_bare_gong()
  tap(tab, 1.0, 0.0)
  tap(tab, 0.7, 0.003)
  expect crossed_out(tab).has(:bun) and not crossed_out(tab).has(:pie)
}

test "a heap in an even sprinkling isn't the bun" {
  set_time_limit(3m)
  (percent, is_slow, time) = each(("5", false, 20s), ("80", false, 500ms), ("80", true, 500ms))
  tab = open_bare_gong()
  make_sprinkled_heap(tab)
  tab.type("Pressure", percent)
  if is_slow { tab.press("t") }
  tap(tab, 1.0, 0.0)
  wait(time)
  expect status(tab).contains("Hot cross bun") and progress(tab) == "0 of 20 drawn, 0 rolled"
}

test "the bun's cross, with the strays that haven't reached it yet, isn't the waffle" {
  set_time_limit(5m)
  tab = open_quiet_gong()
  tab.type("Pressure", "100")
  tap(tab, 1.0, 0.0)
  wait(each(5200ms, 5500ms, 5800ms, 6200ms))
  tab.type("Pressure", "5")
  wait(1s)
  tap(tab, -0.52, 0.08)
  tap(tab, 0.259, -0.966)
  expect status(tab).starts_with("Rubbing at half past 12 with 1 finger down: Waffle")
  wait(5s)
  expect progress(tab) == "1 of 20 drawn, 0 rolled" and has_figure(tab, :bun)
}
