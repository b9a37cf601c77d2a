// What the book's entries show as the gong is played.
import test_tabs { BrowserTab, css, wait }
import ./driving { open_bare_gong, open_gong, open_quiet_gong, tap }
import ./point { Point }
import ./reading { bar, crossed_out, entry, glow }

with test_tabs

test "the bars and the crosses follow the bow and the fingers" {
  tab = open_gong()
  tap(tab, 1.0, 0.0)

  // At 3 o'clock the bun moves by 0.98 of a possible 1.3, and the pie has a still line.
  expect bar(tab, :bun) == 75.0 and bar(tab, :pie) == 0.0
  expect crossed_out(tab).is_empty()
  tap(tab, 0.0, -0.7)
  expect crossed_out(tab).has(:bun) and bar(tab, :bun) == 0.0
}

test "the pattern that's sounding glows by its level" {
  tab = open_gong()
  wait(1s)
  expect glow(tab, :anise) == 0.8 and glow(tab, :doily) == 0.0
}

test "a lighter pressure sounds the pattern more softly" {
  tab = open_gong()
  tab.type("Pressure", "30")
  wait(1s)
  expect glow(tab, :anise) == 0.3
}

// The ends of the strokes in an entry's drawing.
fn drawing(tab: BrowserTab, pattern: Pattern) -> List<Point> {
  path = tab.attribute(entry(pattern, selector: " path"), "d") else ""
  numbers =
    path.replace("M", " ").replace("L", " ").words().list().filter_map(word => word.to_float())
  numbers.chunks(2).map(pair => Point { x: pair[0], y: pair[1] })
}

test "each entry shows its own pattern's still lines, the right way up" {
  tab = open_bare_gong()
  for pattern in Pattern.all {
    ends = drawing(tab, pattern)
    expect ends.size > 100
    for run in ends.chunks(10) {
      expect pattern.rise(pattern.swing_at(run[0].length()), run[0].bearing()).abs() < 0.07
    }
  }
}

test "the onion's entry shows its three rings" {
  radii = drawing(open_gong(), :onion).map(end => end.length())
  rings = [0.248, 0.569, 0.892]
  expect radii.all(radius => rings.any(ring => radius.is_near(ring, 0.005)))
  expect rings.all(ring => radii.any(radius => radius.is_near(ring, 0.005)))
}

test "a finger on the pie's own still line doesn't cross it out, though the bow misses it" {
  tab = open_bare_gong()
  tap(tab, 1.0, 0.0)
  tap(tab, 0.7, 0.003)
  expect crossed_out(tab).has(:bun) and not crossed_out(tab).has(:pie)
}

test "the words under the book are about the roll for as long as it lasts" {
  tab = open_quiet_gong()
  at_first = tab.texts(css(".book .advice"))
  expect at_first[0].starts_with(
    "A bar shows how much your rub favors that pattern, and the longest wins."
  )
  tab.click("Roll the mallet")
  expect tab.texts(css(".book .advice"))[0]
    .starts_with("A bar shows how much your roll favors that pattern. Leave just one for its mark.")
  tab.click("Stop the roll")
  expect tab.texts(css(".book .advice")) == at_first
}
