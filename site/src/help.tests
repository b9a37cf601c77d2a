// When the help starts, and what it does when at full speed. The other help_ files have the rest.
import test_tabs { becomes_true, wait }
import ./driving { open_bare_gong, status, tally }
import ./help_scenes { Grains, is_knocked, open_faint_solo, open_stuck_roll, open_stuck_rub }
import ./hinting { follow_the_rings, set_up, start_rolling }
import ./reading { entry, glow, has_figure, has_mark }

with test_tabs

test "a figure that's stuck is knocked after 6 seconds, and scattered only after 15" {
  set_time_limit(2m)
  tab = open_stuck_rub()
  expect not becomes_true(5900ms, () => is_knocked(tab))
  expect becomes_true(1s, () => is_knocked(tab))
  expect not becomes_true(8900ms, () => tally(tab)[1] == 0)
  expect becomes_true(2s, () => tally(tab) == [10_024, 0, 10_024])
}

test "a figure that has reached the book isn't knocked" {
  set_time_limit(2m)
  tab = open_bare_gong()
  set_up(tab, :anise)
  expect not becomes_true(7s, () => is_knocked(tab))
  expect has_figure(tab, :anise)
}

test "a mark that's stuck is knocked 6 seconds after its hint is met, and scattered after 15" {
  set_time_limit(3m)
  tab = open_stuck_roll()
  wait(4s)
  if each(false, true) { tab.click(entry(:bun)) }
  expect not becomes_true(1900ms, () => is_knocked(tab))
  expect becomes_true(1s, () => is_knocked(tab))
  expect not becomes_true(8900ms, () => tally(tab)[1] == 0)
  expect becomes_true(2s, () => tally(tab) == [10_024, 0, 10_024])
  expect status(tab).ends_with("Hot cross bun alone, 111 Hz")
}

test "a roll is knocked neither before its hint is met, nor once it has its mark" {
  set_time_limit(3m)
  tab = open_bare_gong()
  start_rolling(tab, :anise)
  expect not becomes_true(7s, () => is_knocked(tab))
  follow_the_rings(tab, :anise)
  expect not becomes_true(7s, () => is_knocked(tab)) and has_mark(tab, :anise)
}

test "a faint solo has its mark within 20 seconds, and is urged on only while that's overdue" {
  set_time_limit(3m)
  tab = open_faint_solo("80", each(Grains.all))
  wait(5900ms)
  expect glow(tab, :bun) == 0.4
  expect becomes_true(14s, () => has_mark(tab, :bun))
  wait(1s)
  expect glow(tab, :bun) == 0.4
}

test "a faint solo isn't urged on below 80%, or once the guest has taken over" {
  set_time_limit(3m)
  is_firm = each(false, true)
  tab = open_faint_solo(if is_firm { "80" } else { "75" }, :salt_alone)
  wait(7s)
  expect glow(tab, :bun) == if is_firm { 0.8 } else { 0.4 }
  for percent in ["75", "100"] { tab.type("Pressure", percent) }
  wait(1s)
  expect glow(tab, :bun) == 0.5
}
