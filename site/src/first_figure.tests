// README.md's "Draw a first figure", step by step.
import test_tabs { becomes_true, css, wait }
import ./driving { open_gong, open_quiet_gong, status, tap }
import ./reading { progress }

with test_tabs

test "a newcomer who follows the README sees what it says, however long they linger" {
  set_time_limit(5m)
  (wants_less_motion, lingering) = each((false, 0s), (true, 10s))
  tab = if wants_less_motion { open_quiet_gong() } else { open_gong() }
  if wants_less_motion { tab.click("Rub the rim") }
  expect status(tab) == "Rubbing at half past 2: Star anise, 564 Hz"
  expect becomes_true(4s, () => tab.is_visible("Star anise is in your book."))
  wait(lingering)

  tap(tab, 1.0, 0.0)
  expect status(tab) == "Rubbing at 3 o’clock: Hot cross bun, 111 Hz"
  expect becomes_true(10s, () => tab.is_visible("Hot cross bun is in your book."))
  wait(lingering)

  tab.click(css(".book li:nth-child(9) button"))
  tab.click("Set it up for me")
  expect status(tab).contains("with 1 finger down")
  expect becomes_true(20s, () => tab.is_visible("Waffle is in your book."))
  expect progress(tab) == "3 of 20 drawn, 0 rolled"
}
