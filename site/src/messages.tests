import test_tabs { BrowserTab, BoundingBox, becomes_true, css }
import ./driving { canvas, open_gong, point, status, tap }
import ./point as geometry { Point }

with test_tabs

// Each finger after the fifth is refused with a message.
fn show_three_messages(tab: BrowserTab) {
  for i in 0..5 { tap(tab, -0.7 + 0.3 * F64(i), 0.35) }
  for _ in 0..3 { tap(tab, 0.0, 0.7) }
  tab.press("l")
  expect tab.count(css(".toast")) == 3
}

test "a hint can be read, and both of its buttons pressed, while one message shows or three do" {
  set_time_limit(5m)
  (width, height) = each((390, 844), (1366, 650), (1366, 800))
  count = each(1, 3)
  tab = open_gong()
  tab.resize(width, height)
  expect becomes_true(4s, () => tab.is_visible("Star anise is in your book."))
  if count == 3 { show_three_messages(tab) }
  tab.click("Waffle")
  hint = tab.bounding_box(css(".hint"))
  expect not tab.bounding_boxes(css(".toast")).any(message => message.overlaps(hint))
  tab.click("Set it up for me")
  expect status(tab).ends_with("Waffle, 448 Hz")
  tab.click("Put away")
  expect tab.count(css(".hint")) == 0 and tab.count(css(".toast")) == count
}

const messages = ".toast, [role=alert]"

// The place in a box that's nearest to the gong's middle, in the gong's radii.
fn nearest_place(box: BoundingBox, gong: BoundingBox) -> Point {
  half = gong.width / 2.0
  (x, y) = (gong.x + half, gong.y + half)
  Point {
    x: x.clamp(box.x + 2.0, box.x + box.width - 2.0) - x,
    y: y.clamp(box.y + 2.0, box.y + box.height - 2.0) - y,
  } * (1.22 / half)
}

test "no message covers a hint or takes the gong's press, on any screen, however it's scrolled" {
  set_time_limit(10m)
  (width, height) = each(
    (320, 568),
    (390, 844),
    (568, 320),
    (820, 1180),
    (1024, 600),
    (1100, 500),
    (1366, 650),
    (2200, 1000),
  )
  tab = open_gong()
  tab.resize(width, height)

  // The notice of a failed save is a message too.
  is_full = each(false, true)
  tab.set_storage_full(is_full)
  expect becomes_true(4s, () => tab.is_visible("Star anise is in your book."))
  show_three_messages(tab)
  tab.press_in("Waffle", "enter")
  for distance in [-3000.0, 300.0, 300.0, 3000.0] {
    tab.scroll_by(css(canvas), 0.0, distance)
    expect tab.count(css(messages)) == if is_full { 4 } else { 3 }
    (hint, gong) = (tab.bounding_box(css(".hint")), tab.bounding_box(css(canvas)))
    for box in tab.bounding_boxes(css("{messages}, :is({messages}) button")) {
      expect not box.overlaps(hint)
      expect 0.0 <= box.x <= F64(width) - box.width and 0.0 <= box.y <= F64(height) - box.height

      // Pointing at the gong fails if anything else would take the press.
      place = nearest_place(box, gong)
      if place.length() < 1.21 { point(tab, place.x, place.y) }
    }
  }

  if is_full { tab.click(css("[role=alert] button")) }
  expect tab.count(css(messages)) == 3
}
