import test_tabs { BrowserTab, css, wait }
import ./driving { canvas, color, open_bare_gong, open_gong, point, status, tally, tap }

with test_tabs

test "the bow goes both ways round the rim, past twelve, and lifts" {
  tab = open_gong()
  tab.press("]")
  expect status(tab).starts_with("Rubbing at 3 o’clock")
  for _ in 0..7 { tab.press("[") }
  expect status(tab).starts_with("Rubbing at half past 11")
  tab.press("b")
  expect tab.is_visible("Rub the rim")
}

test "the cursor rests a finger where it points, lifts it again, and pours" {
  set_time_limit(2m)
  tab = open_gong()
  tab.focus(css(canvas))
  for _ in 0..10 { tab.press("left") }
  for _ in 0..5 { tab.press("up") }
  tab.press("enter")
  wait(100ms)
  expect status(tab).contains("1 finger down") and color(tab, -0.4, -0.18).b > 230
  tab.press("enter")
  expect not status(tab).contains("finger")
  for _ in 0..40 { tab.press("left") }

  // The cursor has stopped at the edge, where half of a pinch would miss.
  for _ in 0..3 { tab.press("right") }
  tab.press("b")
  tab.click("Clear away")
  tab.press("4")
  tab.press_in(css(canvas), "enter")
  expect tally(tab) == [60, 0, 60]
}

test "the arrow keys still work the slider, and Enter still presses a button" {
  tab = open_gong()
  tab.press_in("Pressure", "left")
  expect tab.texts(css("output")) == ["75%"]
  tab.press_in("Clear away", "enter")
  expect tally(tab) == [0, 0, 0] and not status(tab).contains("finger")
}

test "“How it works” lists the keys, and keeps them from the gong while it's open" {
  tab = open_gong()
  tab.click("How it works")
  expect tab.is_visible("Move the bow clockwise") and tab.is_visible("Roll at your aim, or stop")
  expect tab.has_text(css("dialog"), "Hold the mallet down for a drum roll")
  tab.press("]")
  tab.press("escape")
  expect tab.count(css("dialog")) == 0 and status(tab).starts_with("Rubbing at half past 2")
}

test "the number keys pick the tools in order" {
  tab = open_bare_gong()
  for (key, tool) in [
    ("2", "Mallet"), ("3", "Poppy"), ("4", "Salt"), ("5", "Pepper"), ("1", "Finger"),
  ] {
    tab.press(key)
    expect tab.texts(css(".tools [aria-pressed='true']")) == [tool]
  }
}

test "L lifts the fingers, S scatters, and M turns the sound on" {
  tab = open_bare_gong()
  tap(tab, 0.3, 0.3)
  expect tab.is_enabled("Lift fingers") and not tab.is_checked("Sound")
  tab.press("l")
  expect tab.is_disabled("Lift fingers")
  tab.press("s")
  expect tally(tab) == [10_024, 0, 10_024]
  tab.press("m")
  expect tab.is_checked("Sound")
}

test "the cursor's ring goes right and down, and is hidden by a press of the pointer" {
  tab = open_bare_gong()
  tab.focus(css(canvas))
  for _ in 0..10 { tab.press("right") }
  for _ in 0..5 { tab.press("down") }
  wait(100ms)
  expect color(tab, 0.47, 0.2).b > 180 and color(tab, 0.47, -0.2).b < 150
  tap(tab, -1.0, 0.0)
  wait(100ms)
  expect color(tab, 0.47, 0.2).b < 150
}

test "holding Enter down rests a finger, and leaves it there" {
  tab = open_bare_gong()
  tab.focus(css(canvas))
  tab.key_down("enter")
  tab.key_repeat("enter")
  tab.key_up("enter")
  expect tab.is_enabled("Lift fingers")
}

// All that a key can switch or add.
fn settings(tab: BrowserTab) -> (List<Bool>, List<Text>, Int) {
  switches = [
    tab.is_enabled("Lift fingers"), tab.is_checked("Sound"), tab.is_visible("Rub the rim"),
    tab.is_visible("Stop the roll"), tab.is_checked("Slow motion"),
  ]
  (switches, tab.texts(css(".tools [aria-pressed='true']")), tally(tab)[2])
}

test "no key that's held down undoes what it did when it was pressed" {
  set_time_limit(2m)
  tab = open_bare_gong()
  tab.focus(css(canvas))
  for command in on_the_gong + anywhere {
    tab.key_down(command.keys)
    pressed = settings(tab)
    tab.key_repeat(command.keys)
    expect settings(tab) == pressed
    tab.key_up(command.keys)
  }
}

test "a key that's held goes on aiming, turning the bow and pouring" {
  tab = open_bare_gong()
  tab.focus(css(canvas))
  tab.press("4")
  for key in ["right", "enter", "]"] {
    tab.key_down(key)
    for _ in 0..4 { tab.key_repeat(key) }
    tab.key_up(key)
  }

  expect tally(tab)[2] == 300 and status(tab).starts_with("Rubbing at 5 o’clock")
  tab.press("1")
  tab.press("enter")
  wait(100ms)
  expect color(tab, 0.2, 0.02).b > 230
}

test "the bow moves on a keyboard that needs Option to type a bracket" {
  tab = open_bare_gong()
  tab.press("alt+]")
  expect status(tab).starts_with("Rubbing at 3 o’clock")
}

test "each symbol works with Option or AltGr, and a browser's own shortcuts are left to it" {
  set_time_limit(2m)
  tab = open_bare_gong()
  for command in anywhere {
    is_symbol = command.keys.size == 1 and command.keys[0] is not 'a'..='z' | '0'..='9'
    for (held, is_typing) in [("alt", true), ("ctrl+alt", true), ("ctrl", false), ("meta", false)] {
      before = tab.screen()
      tab.press("{held}+{command.keys}")
      is_heard = is_symbol and is_typing
      expect (tab.screen() != before) == is_heard
    }
  }
}

test "the keys can rest a finger at the very edge, where a pointer can drag one" {
  set_time_limit(2m)
  tab = open_bare_gong()
  tab.focus(css(canvas))
  for _ in 0..30 { tab.press("up") }
  tab.press("enter")
  wait(100ms)
  expect color(tab, 0.0, -1.02).b > 200
}

test "the keys reach as far as a pointer can take a finger or a jar" {
  set_time_limit(3m)
  (key, x, y) = each(("left", -1.0, 0.0), ("down", 0.0, 1.0))
  tab = open_bare_gong()
  point(tab, 0.0, 0.0)
  tab.pointer_down()
  point(tab, 0.998 * x, 0.998 * y)
  tab.pointer_up()
  expect tab.is_enabled("Lift fingers")

  // Enter lifts that finger, and rests another in its place.
  tab.focus(css(canvas))
  for _ in 0..26 { tab.press(key) }
  for is_down in [false, true] {
    tab.press("enter")
    expect tab.is_enabled("Lift fingers") == is_down
  }

  // A jar goes on out over the cloth, and the next tool is back on the metal.
  tab.press("4")
  for _ in 0..4 { tab.press(key) }
  tab.press("enter")
  expect tally(tab) == [0, 60, 60]
  for next in ["1", "enter"] { tab.press(next) }
  expect tab.is_disabled("Lift fingers")
}
