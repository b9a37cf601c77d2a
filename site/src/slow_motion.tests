// The switch for slow motion, and what it does and doesn't slow.
import test_tabs { BrowserTab, becomes_true, css, wait }
import ./driving {
  canvas, open_bare_gong, open_gong, open_quiet_gong, point, pour, rest_three_fingers, shows_mallet,
  status, tally, tap,
}
import ./reading { bar, glow, has_figure, has_mark }

with test_tabs

const ringing = "The gong rings on by itself, and its high notes fade first."
const silent = "The bow is lifted. Press the rim to rub it."

test "slow motion starts off, is flipped by T or its switch, and isn't kept" {
  set_time_limit(2m)
  tab = open_quiet_gong()
  expect not tab.is_checked("Slow motion")
  for is_on in [true, false] {
    tab.press("t")
    expect tab.is_checked("Slow motion") == is_on
  }

  tab.click("Slow motion")
  expect tab.is_checked("Slow motion")
  tab.reload()
  expect not tab.is_checked("Slow motion")
}

test "“How it works” explains slow motion, and lists its key" {
  tab = open_bare_gong()
  tab.click("How it works")
  expect tab.has_text(css("dialog"), "at a quarter of their speed")
  expect tab.is_visible("Slow motion on or off") and tab.texts(css("dialog kbd")).has("T")
}

test "a blow rings for four times as long in slow motion, and speeds up as soon as that's off" {
  set_time_limit(3m)
  (slow_for, in_all) = each((0s, 5300ms), (8s, 11_300ms), (20s, 20_300ms), (21s, 21_050ms))
  tab = open_quiet_gong()
  for label in ["Mallet", "Slow motion"] { tab.click(label) }
  tap(tab, 0.38, 0.54)
  wait(slow_for)
  expect status(tab) == ringing
  tab.press("t")
  wait(in_all - slow_for - 100ms)
  expect status(tab) == ringing
  wait(200ms)
  expect status(tab) == silent
}

test "in slow motion a rub is captioned at once, and its figure is drawn late" {
  set_time_limit(2m)
  tab = open_quiet_gong()
  for label in ["Slow motion", "Rub the rim"] { tab.click(label) }
  expect status(tab) == "Rubbing at half past 2: Star anise, 564 Hz"
  wait(2500ms)
  expect not has_figure(tab, :anise)
  expect becomes_true(7500ms, () => has_figure(tab, :anise))
}

test "in slow motion a roll is captioned at once, its mark comes late, and the message is as brief" {
  set_time_limit(2m)
  tab = open_quiet_gong()
  tab.click("Slow motion")
  rest_three_fingers(tab)
  tab.click("Roll the mallet")
  expect status(tab) == "Rolling with 3 fingers down: Starfish alone, 298 Hz"
  wait(2500ms)
  expect not has_mark(tab, :starfish)
  expect becomes_true(7500ms, () => has_mark(tab, :starfish))
  wait(2800ms)
  expect tab.is_visible("Starfish is rolled.")
  wait(400ms)
  expect not tab.is_visible("Starfish is rolled.")
}

test "in slow motion the mallet drums three times in two seconds, and not twelve" {
  set_time_limit(2m)
  tab = open_bare_gong()
  for label in ["Slow motion", "Roll the mallet"] { tab.click(label) }
  is_up = List.filled_by(21, _ => shows_mallet(tab, 0.38, 0.46))
  expect List.filled_by(20, i => is_up[i + 1] and not is_up[i]).count(rises => rises) == 3
}

test "in slow motion a jar pours as fast, and half a second's hold still starts a roll" {
  set_time_limit(2m)
  tab = open_bare_gong()
  tab.click("Slow motion")
  pour(tab, "Salt", 21, 0.0, 0.0)
  expect tally(tab) == [1260, 0, 1260]
  tab.click("Mallet")
  point(tab, 0.38, 0.54)
  tab.pointer_down()
  wait(600ms)
  tab.pointer_up()
  expect status(tab) == "Rolling: Tomato and 19 others"
}

test "a flip leaves the bow or the roll, the fingers, the pressure and the note as they are" {
  set_time_limit(2m)
  tab = open_bare_gong()
  tab.type("Pressure", "45")
  rest_three_fingers(tab)
  if each(false, true) { tab.click("Roll the mallet") } else { tap(tab, 0.966, 0.259) }
  wait(2s)
  expect status(tab).ends_with("298 Hz. Press harder for sharper lines.")
  before = how_it_is_played(tab)
  for _ in 0..2 {
    tab.press("t")
    wait(1s)
    expect how_it_is_played(tab) == before
  }
}

fn how_it_is_played(tab: BrowserTab) -> (Text, Text, F64, F64) {
  (status(tab), tab.value("Pressure"), glow(tab, :starfish), bar(tab, :starfish))
}

fn saved_picture(tab: BrowserTab) -> List<u8> {
  count = tab.downloads().size
  tab.click("Save a picture")
  expect becomes_true(1s, () => tab.downloads().size > count)
  tab.downloads()[count].body
}

test "flipping the switch over a finished figure moves no grain" {
  set_time_limit(3m)
  tab = open_gong()
  expect becomes_true(4s, () => has_figure(tab, :anise))
  tab.click("Lift the bow")
  expect becomes_true(10s, () => status(tab) == silent)
  wait(1s)
  (before, counted) = (saved_picture(tab), tally(tab))
  for _ in 0..10 {
    tab.click("Slow motion")
    wait(100ms)
    expect saved_picture(tab) == before and tally(tab) == counted and status(tab) == silent
  }
}

test "all three switches can be read and pressed, clear of each other and of the gong" {
  set_time_limit(3m)
  (width, height) = each((390, 844), (1366, 650), (1366, 800))
  tab = open_bare_gong()
  tab.resize(width, height)

  // On a phone the switches are at the foot of the page, just above this button.
  tab.hover("How it works")
  for i, name in ["Sound", "Show the shaking", "Slow motion"] {
    tab.click(name)
    expect tab.is_checked(name) and not tab.overflows_horizontally(css(".switches"))
    boxes = tab.bounding_boxes(css(".switches label"))
    box = boxes[i]
    expect boxes.size == 3 and boxes.count(other => other.overlaps(box)) == 1
    expect not box.overlaps(tab.bounding_box(css(canvas)))
    expect 0.0 <= box.x <= F64(width) - box.width and 0.0 <= box.y <= F64(height) - box.height

    // Its words are on one line.
    expect box.height < 30.0
  }
}
