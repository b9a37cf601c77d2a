// When the help starts, and what it does when at full speed. The other help_ files have the rest.
import test_tabs { becomes_true, wait }
import ./driving { open_bare_gong, open_quiet_gong, status, tally, tap }
import ./help_scenes {
  Grains, is_knocked, is_undisturbed, nudges_seen, open_faint_solo, open_stuck_roll, open_stuck_rub,
  open_weak_roll,
}
import ./hinting { advice, follow_the_rings, set_up, start_rolling, watch_them_run }
import ./reading { entry, glow, has_figure, has_mark, progress }

with test_tabs

test "a weak roll is knocked three times and scattered, and then gets no more help" {
  set_time_limit(3m)
  tab = open_weak_roll(:full_speed)
  expect advice(tab) == watch_them_run
  expect nudges_seen(tab, 40s) == ["knock at 6", "knock at 9", "knock at 12", "scattering at 15"]
  expect progress(tab) == "0 of 20 drawn, 0 rolled"
}

test "the help waits while the tab is hidden, and goes on from where it was" {
  set_time_limit(3m)
  tab = open_weak_roll(:full_speed)
  wait(4s)
  tab.hide()
  before = tally(tab)
  expect not becomes_true(60s, () => tally(tab) != before)
  tab.show()
  expect nudges_seen(tab, 10s) == ["knock at 0", "knock at 3", "knock at 6", "scattering at 9"]
}

test "a figure that's set up by hand gets no help, even if its herd stops on too few lines" {
  set_time_limit(3m)
  tab = open_quiet_gong()
  tab.type("Pressure", "50")
  tap(tab, 1.0, 0.0)
  wait(20s)
  expect has_figure(tab, :bun)
  tab.click("Lotus root")
  tap(tab, 0.866, 0.5)
  expect advice(tab) == watch_them_run
  expect is_undisturbed(tab, 20s) and progress(tab) == "1 of 20 drawn, 0 rolled"
  tab.click("Scatter afresh")
  expect becomes_true(5s, () => has_figure(tab, :lotus))
}

test "a figure that's stuck is knocked after 6 seconds, and scattered only after 15" {
  set_time_limit(2m)
  tab = open_stuck_rub()
  expect not becomes_true(5900ms, () => is_knocked(tab))
  expect becomes_true(1s, () => is_knocked(tab))
  expect not becomes_true(8900ms, () => tally(tab)[1] == 0)
  expect becomes_true(2s, () => tally(tab) == [10_024, 0, 10_024])
}

test "a figure that has reached the book isn't knocked" {
  set_time_limit(2m)
  tab = open_bare_gong()
  set_up(tab, :anise)
  expect not becomes_true(7s, () => is_knocked(tab))
  expect has_figure(tab, :anise)
}

test "a mark that's stuck is knocked 6 seconds after its hint is met, and scattered after 15" {
  set_time_limit(3m)
  tab = open_stuck_roll()
  wait(4s)
  if each(false, true) { tab.click(entry(:bun)) }
  expect not becomes_true(1900ms, () => is_knocked(tab))
  expect becomes_true(1s, () => is_knocked(tab))
  expect not becomes_true(8900ms, () => tally(tab)[1] == 0)
  expect becomes_true(2s, () => tally(tab) == [10_024, 0, 10_024])
  expect status(tab).ends_with("Hot cross bun alone, 111 Hz")
}

test "a roll is knocked neither before its hint is met, nor once it has its mark" {
  set_time_limit(3m)
  tab = open_bare_gong()
  start_rolling(tab, :anise)
  expect not becomes_true(7s, () => is_knocked(tab))
  follow_the_rings(tab, :anise)
  expect not becomes_true(7s, () => is_knocked(tab)) and has_mark(tab, :anise)
}

test "a faint solo has its mark within 20 seconds, and is urged on only while that's overdue" {
  set_time_limit(3m)
  tab = open_faint_solo("80", each(Grains.all))
  wait(5900ms)
  expect glow(tab, :bun) == 0.4
  expect becomes_true(14s, () => has_mark(tab, :bun))
  wait(1s)
  expect glow(tab, :bun) == 0.4
}

test "a faint solo isn't urged on below 80%, or once the guest has taken over" {
  set_time_limit(3m)
  is_firm = each(false, true)
  tab = open_faint_solo(if is_firm { "80" } else { "75" }, :salt_alone)
  wait(7s)
  expect glow(tab, :bun) == if is_firm { 0.8 } else { 0.4 }
  for percent in ["75", "100"] { tab.type("Pressure", percent) }
  wait(1s)
  expect glow(tab, :bun) == 0.5
}
