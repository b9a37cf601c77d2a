import test_tabs { BrowserTab, becomes_true, css }
import ./driving { open_gong, status, tap }

with test_tabs

// Each finger after the fifth is refused with a message.
fn show_three_messages(tab: BrowserTab) {
  for i in 0..5 { tap(tab, -0.7 + 0.3 * F64(i), 0.35) }
  for _ in 0..3 { tap(tab, 0.0, 0.7) }
  tab.press("l")
  expect tab.count(css(".toast")) == 3
}

test "a hint can be read, and both of its buttons pressed, while one message shows or three do" {
  set_time_limit(5m)
  (width, height) = each((390, 844), (1366, 650), (1366, 800))
  count = each(1, 3)
  tab = open_gong()
  tab.resize(width, height)
  expect becomes_true(4s, () => tab.is_visible("Star anise is in your book."))
  if count == 3 { show_three_messages(tab) }
  tab.click("Waffle")
  hint = tab.bounding_box(css(".hint"))
  expect not tab.bounding_boxes(css(".toast")).any(message => message.overlaps(hint))
  tab.click("Set it up for me")
  expect status(tab).ends_with("Waffle, 448 Hz")
  tab.click("Put away")
  expect tab.count(css(".hint")) == 0 and tab.count(css(".toast")) == count
}
