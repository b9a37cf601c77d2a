// What the page says and shows while the mallet rolls.
import test_tabs { BrowserTab, css, wait }
import ./driving {
  canvas, open_bare_gong, open_gong, rest_three_fingers, shows_mallet, status, tally, tap,
  three_fingers,
}
import ./patterns { Pattern }
import ./reading { bar, crossed_out, driven, glow }

with test_tabs

fn with_bars(tab: BrowserTab) -> List<Pattern> {
  Pattern.all.filter(pattern => bar(tab, pattern) > 0.0)
}

fn glowing(tab: BrowserTab, level: F64) -> List<Pattern> {
  Pattern.all.filter(pattern => glow(tab, pattern) == level)
}

test "the button lifts the bow and rolls a whole chord, and then stops it" {
  tab = open_gong()
  tab.click("Roll the mallet")
  expect status(tab) == "Rolling: Tomato and 19 others" and tab.is_visible("Rub the rim")
  expect with_bars(tab).size == 20 and Pattern.all.max_by(pattern => bar(tab, pattern)) == :tomato
  wait(500ms)
  tab.click("Stop the roll")
  expect status(tab) == "The gong rings on by itself, and its high notes fade first."
  expect tab.is_visible("Roll the mallet") and tab.is_visible("Rub the rim")
}

test "the fingers thin a roll's chord, in the caption and in the book" {
  set_time_limit(2m)
  tab = open_bare_gong()
  tab.click("Roll the mallet")
  tap(tab, three_fingers[0].0, three_fingers[0].1)
  expect status(tab) == "Rolling with 1 finger down: Starfish and 4 others"
  spared = [Pattern.starfish, :knot, :lemon, :lotus, :cake]
  expect with_bars(tab) == spared and driven(tab) == spared
  expect crossed_out(tab) == Pattern.all.filter(pattern => not spared.has(pattern))

  tap(tab, three_fingers[1].0, three_fingers[1].1)
  expect status(tab) == "Rolling with 2 fingers down: Starfish and Wedding cake"
  wait(1s)
  expect glowing(tab, 0.5) == [:starfish] and glowing(tab, 0.3) == [:cake]

  tap(tab, three_fingers[2].0, three_fingers[2].1)
  alone = "Rolling with 3 fingers down: Starfish alone, 298 Hz"
  expect status(tab) == alone
  tab.type("Pressure", "30")
  expect status(tab) == "{alone}. Press harder for sharper lines."
}

test "a fourth finger chokes the roll, and the grains come to rest" {
  set_time_limit(2m)
  tab = open_gong()
  tab.click("Roll the mallet")
  rest_three_fingers(tab)
  wait(1s)
  tap(tab, 0.5, 0.0)
  expect status(tab) == "The fingers choke every pattern under the mallet. Move one, or lift it."
  wait(2s)
  tab.click("Scatter afresh")
  wait(2s)
  expect glowing(tab, 0.0).size == 20 and tally(tab) == [10_024, 0, 10_024]
}

test "the caption says when a roll's one pattern is nearly choked" {
  tab = open_bare_gong()
  tab.type("Pressure", each("80", "30"))
  tab.click("Roll the mallet")
  rest_three_fingers(tab)
  tap(tab, 0.5, -0.388)
  expect status(tab) == "Rolling with 4 fingers down: Starfish alone, nearly choked"
}

test "every way of rubbing ends a roll, and the book shows the bow again" {
  set_time_limit(2m)
  tab = open_bare_gong()
  tab.click("Roll the mallet")
  match each("rim", "button", "key", "turn", "hint") {
    "rim" => tap(tab, 1.0, 0.0)
    "button" => tab.click("Rub the rim")
    "key" => tab.press("b")
    "turn" => tab.press("]")
    else => for label in ["Onion", "Rub it", "Set it up for me"] { tab.click(label) }
  }

  expect status(tab).starts_with("Rubbing at") and tab.is_visible("Roll the mallet")
  longest = Pattern.all.max_by(pattern => bar(tab, pattern)) else panic("there are patterns")
  expect status(tab).contains(longest.title) and driven(tab).is_empty()
  tab.click("Lift the bow")
  expect tab.is_visible("Roll the mallet")
}

test "R rolls at the keyboard's aim or stops, and the button starts it where it last rolled" {
  set_time_limit(2m)
  tab = open_bare_gong()
  tab.press("r")

  // Several patterns tie in the very middle, and the startled guest is the earliest of them.
  middle = "Rolling: Startled guest and 9 others"
  expect status(tab) == middle
  tab.press("r")
  expect tab.is_visible("Roll the mallet")
  tab.click("Roll the mallet")
  expect status(tab) == middle
}

test "R rolls where the arrow keys have aimed, but no further out than a pointer could" {
  set_time_limit(2m)
  tab = open_bare_gong()
  tab.focus(css(canvas))
  for _ in 0..10 { tab.press("right") }
  for _ in 0..13 { tab.press("down") }
  tab.press("r")
  expect shows_mallet(tab, 0.4, 0.52) and status(tab).starts_with("Rolling: ")
  tab.press("r")
  expect not shows_mallet(tab, 0.4, 0.52) and tab.is_visible("Roll the mallet")
  for _ in 0..13 { tab.press("up") }
  for _ in 0..20 { tab.press("right") }
  tab.press("r")
  expect shows_mallet(tab, 0.865, -0.02) and not shows_mallet(tab, 0.99, -0.02)
}

test "the mallet is seen to drum" {
  tab = open_bare_gong()
  tab.click("Roll the mallet")

  // The head reaches this high only at the top of a bounce.
  seen = List.filled_by(10, _ => shows_mallet(tab, 0.38, 0.46))
  expect seen.has(true) and seen.has(false)
}

// Beside the book the caption has room for one line, and a second would fill the stage's width.
fn is_caption_whole(tab: BrowserTab, width: Int, height: Int) -> Bool {
  (caption, stage) = (tab.bounding_box(css(".caption")), tab.bounding_box(css(".stage")))
  caption.x >= 0.0
    and caption.x + caption.width <= F64(width)
    and caption.y + caption.height <= F64(height)
    and not tab.overflows_horizontally(css(".caption"))
    and (width < height or caption.width < stage.width)
}

test "a roll's captions are whole, and don't move the gong, on a phone and on a laptop" {
  set_time_limit(3m)
  (width, height) = each((390, 844), (1366, 650), (1366, 800))
  tab = open_bare_gong()
  tab.resize(width, height)
  tab.click("Roll the mallet")
  tab.type("Pressure", each("80", "30"))

  // Pointing at the gong may scroll the page to it.
  tab.hover(css(canvas))
  place = tab.bounding_box(css(canvas))
  for (x, y) in three_fingers[..] + [(0.5, 0.0)] {
    tap(tab, x, y)
    expect is_caption_whole(tab, width, height) and tab.bounding_box(css(canvas)) == place
  }
}

test "a mark can be seen, and a rolling hint read and pressed, on a phone and on a laptop" {
  set_time_limit(3m)
  (width, height) = each((390, 844), (1366, 650), (1366, 800))
  tab = open_bare_gong()
  tab.resize(width, height)
  tab.store(:unsent, "figures", `{"drawn":["pie"]}`)
  tab.store(:unsent, "marks", `{"rolled":["bun"]}`)
  mark = tab.bounding_box(css(".mark"))
  expect mark.width >= 16.0 and mark.overlaps(tab.bounding_box("Hot cross bun, drawn and rolled"))
  expect not mark.overlaps(tab.bounding_box("Sliced pie, drawn")) and mark.x >= 0.0

  // This has the longest title, and the hint has both of its extra sentences.
  tab.type("Pressure", "30")
  tab.click("Squash blossom")
  for label in ["Roll it", "Rub it", "Roll it", "Start the roll", "Show me a finger", "Put away"] {
    (button, hint) = (tab.bounding_box(label), tab.bounding_box(css(".hint")))
    expect hint.x < button.x and button.x + button.width < hint.x + hint.width
    expect hint.y + hint.height <= F64(height) and not tab.overflows_horizontally(label)
    tab.click(label)
  }

  expect status(tab).starts_with("Rolling: Squash blossom") and tab.count(css(".hint")) == 0
}
