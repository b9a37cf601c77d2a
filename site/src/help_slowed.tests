// How slow motion changes the help's timetable, at 80% or more and then below that.
import test_tabs { becomes_true, wait }
import ./dice { Dice }
import ./driving { open_bare_gong, open_quiet_gong, pour, tally, tap }
import ./help_scenes {
  Speed, indulge, is_knocked, is_undisturbed, nudges_seen, open_starfish_heap, open_stuck_roll,
  open_stuck_rub, open_weak_roll,
}
import ./hinting { follow_by_hand, follow_the_rings, set_up, start_rolling }
import ./reading { has_figure, has_mark }

with test_tabs

test "in slow motion a herd that's stuck is scattered after 12 seconds, and has drawn it by 20" {
  set_time_limit(3m)
  tab = open_bare_gong()
  pour(tab, "Salt", 36, 0.0, 0.0)
  set_up(tab, :bun)
  wait(10s)
  tab.type("Pressure", "45")
  tab.click("Ravioli")
  follow_by_hand(tab, :ravioli)
  wait(4s)
  tab.press("t")
  tab.click("Set it up for me")
  wait(11_900ms)
  expect not has_figure(tab, :ravioli) and tally(tab)[1] > 0
  expect becomes_true(400ms, () => tally(tab)[1] == 0)
  expect becomes_true(7700ms, () => has_figure(tab, :ravioli))
}

test "in slow motion one peppercorn under the bun is a heap, and is scattered after 3 seconds" {
  set_time_limit(3m)
  tab = open_quiet_gong()
  tab.press("t")
  start_rolling(tab, :bun)
  tab.click("Show me a finger")
  pour(tab, "Pepper", 1, 0.2, 0.2)
  tab.click("Finger")
  tap(tab, -0.52, -0.4)
  expect nudges_seen(tab, 20s, stop_at: () => has_mark(tab, :bun)) == ["scattering at 3"]
  expect has_mark(tab, :bun)
}

test "a figure isn't knocked for time that it lost to slow motion, however that's flipped" {
  set_time_limit(3m)
  tab = open_bare_gong()
  pour(tab, "Salt", 40, 0.0, 0.0)
  (starts_slow, flip_at) = each((false, 1s), (true, 5s))
  if starts_slow { tab.press("t") }
  set_up(tab, :bun)
  wait(flip_at)
  tab.press("t")
  expect is_undisturbed(tab, 20s - flip_at, stop_at: () => has_figure(tab, :bun))
  expect has_figure(tab, :bun)
}

test "after two seconds of slow motion there's no knock, and the mark comes within 20 seconds" {
  set_time_limit(3m)
  tab = open_starfish_heap("80", :full_speed)
  for time in [500ms, 2s] {
    wait(time)
    tab.press("t")
  }

  expect becomes_true(18s, () => is_knocked(tab) or has_mark(tab, :starfish))
  expect not is_knocked(tab)
}

test "a spell of slow motion that lasts no time at all stops the knocks, whenever it comes" {
  set_time_limit(5m)
  tab = if each(false, true) { open_stuck_roll() } else { open_stuck_rub() }
  expect is_undisturbed(tab, each(0s, 4s, 5950ms))
  indulge(tab, :key("t t"))
  expect is_undisturbed(tab, 7s)
}

test "a spell of slow motion before a figure is set up doesn't stop its knocks" {
  set_time_limit(2m)
  tab = open_stuck_rub()
  indulge(tab, :key("t t b"))
  tab.click("Set it up for me")
  expect is_undisturbed(tab, 5900ms) and becomes_true(1s, () => is_knocked(tab))
}

test "in slow motion a weak roll gets the usual knocks and scattering, in four times as long" {
  set_time_limit(5m)
  tab = open_weak_roll(:slow_motion)
  expect nudges_seen(tab, 61s) == ["knock at 24", "knock at 36", "knock at 48", "scattering at 60"]
}

test "in slow motion a light roll's first knock comes after 24 seconds" {
  set_time_limit(3m)
  tab = open_bare_gong()
  tab.set_frame_rate(2)
  tab.press("t")
  start_rolling(tab, :bun)
  tab.type("Pressure", "75")
  follow_the_rings(tab, :bun)
  wait(20s)
  expect not becomes_true(3900ms, () => is_knocked(tab))
  expect becomes_true(1s, () => is_knocked(tab))
}

test "a light roll's first knock follows a flip of slow motion, either way" {
  set_time_limit(3m)
  (speed, due) = each((Speed.slow_motion, 6150ms), (Speed.full_speed, 23_400ms))
  tab = open_starfish_heap("75", speed)
  wait(200ms)
  tab.press("t")
  expect is_undisturbed(tab, due - 250ms) and becomes_true(200ms, () => is_knocked(tab))
}

test "below 80%, slow motion counts a quarter toward the wait, however it's flipped" {
  set_time_limit(5m)
  longest_spell_ms = each(500.0, 2000.0, 5000.0, 15_000.0)
  tab = open_stuck_roll()
  tab.type("Pressure", "75")
  var dice = Dice(1787), stretch = 1, left = 5900ms
  while left > 0s {
    tab.press("t")
    stretch = if stretch == 1 { 4 } else { 1 }
    drawn = 4ms * dice.between(0.0, longest_spell_ms / 4.0).to_int_clamped(0, 15_000)
    spell = min(drawn, left * stretch)
    expect is_undisturbed(tab, spell)
    left -= spell / stretch
  }

  expect becomes_true(1s, () => is_knocked(tab))
}
