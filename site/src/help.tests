import test_tabs { becomes_true, css, wait }
import ./dice { Dice }
import ./driving {
  make_sprinkled_heap, open_bare_gong, open_gong, open_quiet_gong, pour, status, tally, tap,
}
import ./help_scenes {
  Grains, Speed, Whim, indulge, is_knocked, is_undisturbed, open_faint_solo, open_starfish_heap,
  open_stuck_roll, open_stuck_rub,
}
import ./hinting {
  advice, follow_by_hand, follow_the_rings, reaches_the_book, set_up, start_rolling, watch_them_run,
}
import ./patterns { Pattern }
import ./reading { entry, glow, has_figure, has_mark }

with test_tabs

test "the bun that's set up on a heap in an even sprinkling is in the book within 20 seconds" {
  set_time_limit(3m)
  tab = open_bare_gong()
  make_sprinkled_heap(tab)
  if each(false, true) { tab.press("t") }
  set_up(tab, :bun)
  expect reaches_the_book(tab, :bun)
}

test "a figure that's set up is drawn even if the herd crept to it from the bun" {
  set_time_limit(3m)
  tab = open_bare_gong()
  pour(tab, "Salt", 36, 0.0, 0.0)
  set_up(tab, :bun)
  wait(10s)
  tab.type("Pressure", "45")
  tab.click("Ravioli")
  follow_by_hand(tab, :ravioli)
  wait(4s)
  tab.click("Set it up for me")
  spilled = tally(tab)[1]
  expect reaches_the_book(tab, :ravioli)
  expect tally(tab)[1] >= spilled > 0
}

// Salt is the slowest to run, the bun bares the most metal, and a light bow flings the grains
// least.
test "every figure that's set up is in the book within 20 seconds, from a small, bunched herd" {
  set_time_limit(10m)
  tab = open_bare_gong()
  pour(tab, "Salt", 40, 0.0, 0.0)
  for pattern in each(Pattern.all[1..].chunks(5).list()) {
    set_up(tab, :bun)
    expect reaches_the_book(tab, :bun)
    wait(5s)
    tab.type("Pressure", "30")
    tab.click(pattern.title)
    follow_by_hand(tab, pattern)
    wait(2s)
    spilled = tally(tab)[1]
    tab.click("Set it up for me")
    expect reaches_the_book(tab, pattern)
    expect tally(tab)[1] >= spilled > 0 and tally(tab)[2] == 2400
  }
}

test "a figure that's stuck is knocked after 6 seconds, and scattered only after 15" {
  set_time_limit(2m)
  tab = open_stuck_rub()
  expect not becomes_true(5900ms, () => is_knocked(tab))
  expect becomes_true(1s, () => is_knocked(tab))
  expect not becomes_true(8900ms, () => tally(tab)[1] == 0)
  expect becomes_true(2s, () => tally(tab) == [10_024, 0, 10_024])
}

test "once the guest has taken over, a figure that was set up is neither knocked nor scattered" {
  set_time_limit(3m)
  tab = open_stuck_rub()
  wait(2s)
  match each("bow", "notch", "pressure", "finger", "jar", "clear") {
    "bow" => tab.click("Lift the bow")
    "notch" => tap(tab, -1.0, 0.0)
    "pressure" => tab.type("Pressure", "75")
    "finger" => tap(tab, 0.4, 0.4)
    "jar" => pour(tab, "Salt", 1, 0.0, 0.0)
    else => tab.click("Clear away")
  }

  poured = tally(tab)[2]
  expect is_undisturbed(tab, 20s) and tally(tab)[2] == poured
}

test "a figure that has reached the book isn't knocked" {
  set_time_limit(2m)
  tab = open_bare_gong()
  set_up(tab, :anise)
  expect not becomes_true(7s, () => is_knocked(tab))
  expect has_figure(tab, :anise)
}

test "following each rolling hint in turn earns every mark, each within 20 seconds" {
  set_time_limit(10m)
  tab = open_gong()
  tab.type("Pressure", "30")
  for label in ["Clear away", "Hot cross bun", "Roll it"] { tab.click(label) }
  for pattern in Pattern.all {
    if pattern != :bun { tab.click(entry(pattern)) }
    tab.click("Start the roll")
    follow_the_rings(tab, pattern)
    expect status(tab).contains("{pattern.title} alone, ")
    expect becomes_true(20s, () => has_mark(tab, pattern))
  }

  expect tab.is_visible("Wedding cake completes your marks. Encore!") and tally(tab)[2] == 10_024
}

test "a mark that's stuck is knocked 6 seconds after its hint is met, and scattered after 15" {
  set_time_limit(3m)
  tab = open_stuck_roll()
  wait(4s)
  if each(false, true) { tab.click(entry(:bun)) }
  expect not becomes_true(1900ms, () => is_knocked(tab))
  expect becomes_true(1s, () => is_knocked(tab))
  expect not becomes_true(8900ms, () => tally(tab)[1] == 0)
  expect becomes_true(2s, () => tally(tab) == [10_024, 0, 10_024])
  expect status(tab).ends_with("Hot cross bun alone, 111 Hz")
}

test "a change while a rolling hint is still met starts its mark's time afresh" {
  set_time_limit(2m)
  tab = open_stuck_roll()
  wait(2s)
  tab.type("Pressure", "75")
  expect not becomes_true(5900ms, () => is_knocked(tab))
  expect becomes_true(1s, () => is_knocked(tab))
}

test "once the guest has taken over, a mark is neither knocked nor scattered for" {
  set_time_limit(3m)
  tab = open_stuck_roll()
  wait(4s)
  match each("stop", "elsewhere", "pressure", "finger") {
    "stop" => tab.click("Stop the roll")
    "elsewhere" => for key in ["r", "r"] { tab.press(key) }
    "pressure" => tab.type("Pressure", "75")
    else => tap(tab, 0.4, 0.4)
  }

  expect is_undisturbed(tab, 20s)
}

test "a roll is knocked neither before its hint is met, nor once it has its mark" {
  set_time_limit(3m)
  tab = open_bare_gong()
  start_rolling(tab, :anise)
  expect not becomes_true(7s, () => is_knocked(tab))
  follow_the_rings(tab, :anise)
  expect not becomes_true(7s, () => is_knocked(tab)) and has_mark(tab, :anise)
}

test "a hint that's met by hand sees its mark through from a heap" {
  set_time_limit(3m)
  tab = open_starfish_heap("80", :full_speed)
  expect not becomes_true(15s, () => has_mark(tab, :starfish))
  expect becomes_true(5s, () => has_mark(tab, :starfish))
}

test "a heap of salt under the bun, which is the slowest to draw, has its mark within 20 seconds" {
  set_time_limit(3m)
  tab = open_bare_gong()
  start_rolling(tab, :bun)
  tab.click("Clear away")
  pour(tab, "Salt", 40, 0.3, 0.2)
  follow_the_rings(tab, :bun)
  expect advice(tab) == watch_them_run
  expect becomes_true(20s, () => has_mark(tab, :bun))
}

test "a faint solo has its mark within 20 seconds, and is urged on only while that's overdue" {
  set_time_limit(3m)
  tab = open_faint_solo("80", each(Grains.all))
  wait(5900ms)
  expect glow(tab, :bun) == 0.4
  expect becomes_true(14s, () => has_mark(tab, :bun))
  wait(1s)
  expect glow(tab, :bun) == 0.4
}

test "a faint solo isn't urged on below 80%, or once the guest has taken over" {
  set_time_limit(3m)
  is_firm = each(false, true)
  tab = open_faint_solo(if is_firm { "80" } else { "75" }, :salt_alone)
  wait(7s)
  expect glow(tab, :bun) == if is_firm { 0.8 } else { 0.4 }
  for percent in ["75", "100"] { tab.type("Pressure", percent) }
  wait(1s)
  expect glow(tab, :bun) == 0.5
}

test "in slow motion the slowest figures are left to run, and are in the book within 20 seconds" {
  set_time_limit(5m)
  pattern = each(Pattern.bun, :pie, :guest)
  tab = open_bare_gong()
  pour(tab, "Salt", 40, 0.0, 0.0)
  tab.press("t")
  set_up(tab, pattern)
  wait(2900ms)
  expect tab.count(css(".hint")) == 1
  wait(200ms)
  expect tab.count(css(".hint")) == 0 and not has_figure(tab, pattern)
  expect is_undisturbed(tab, 16_900ms, stop_at: () => has_figure(tab, pattern))
  expect has_figure(tab, pattern)
}

test "a figure isn't knocked for time that it lost to slow motion, however that's flipped" {
  set_time_limit(3m)
  tab = open_bare_gong()
  pour(tab, "Salt", 40, 0.0, 0.0)
  (starts_slow, flip_at) = each((false, 1s), (true, 5s))
  if starts_slow { tab.press("t") }
  set_up(tab, :bun)
  wait(flip_at)
  tab.press("t")
  expect is_undisturbed(tab, 20s - flip_at, stop_at: () => has_figure(tab, :bun))
  expect has_figure(tab, :bun)
}

test "in slow motion a herd that's stuck is scattered after 12 seconds, and has drawn it by 20" {
  set_time_limit(3m)
  tab = open_bare_gong()
  pour(tab, "Salt", 36, 0.0, 0.0)
  set_up(tab, :bun)
  wait(10s)
  tab.type("Pressure", "45")
  tab.click("Ravioli")
  follow_by_hand(tab, :ravioli)
  wait(4s)
  tab.press("t")
  tab.click("Set it up for me")
  wait(11_900ms)
  expect not has_figure(tab, :ravioli) and tally(tab)[1] > 0
  expect becomes_true(400ms, () => tally(tab)[1] == 0)
  expect becomes_true(7700ms, () => has_figure(tab, :ravioli))
}

test "in slow motion a heap of salt has its mark within 20 seconds, under the slowest figures" {
  set_time_limit(5m)
  pattern = each(Pattern.bun, :pie, :guest)
  tab = open_bare_gong()
  tab.press("t")
  start_rolling(tab, pattern)
  tab.click("Clear away")
  pour(tab, "Salt", 40, 0.3, 0.2)
  follow_the_rings(tab, pattern)
  expect advice(tab) == watch_them_run
  expect becomes_true(20s, () => has_mark(tab, pattern))
}

test "in slow motion a faint solo has its mark within 20 seconds" {
  set_time_limit(3m)
  tab = open_faint_solo("80", :salt_alone)
  tab.press("t")
  expect is_undisturbed(tab, 20s, stop_at: () => has_mark(tab, :bun)) and has_mark(tab, :bun)
}

test "in slow motion a light roll's first knock comes after 24 seconds" {
  set_time_limit(3m)
  tab = open_bare_gong()
  tab.set_frame_rate(2)
  tab.press("t")
  start_rolling(tab, :bun)
  tab.type("Pressure", "75")
  follow_the_rings(tab, :bun)
  wait(20s)
  expect not becomes_true(3900ms, () => is_knocked(tab))
  expect becomes_true(1s, () => is_knocked(tab))
}

test "a roll that's stopped and started again gets no knock and no scattering" {
  set_time_limit(3m)
  tab = open_starfish_heap("80", :slow_motion)
  wait(3500ms)
  tab.click("Stop the roll")
  wait(2s)
  tab.click("Roll the mallet")
  expect is_undisturbed(tab, 24_500ms) and not has_mark(tab, :starfish)
}

test "the bun gets no knock after its bow is lifted and put back, or its grains are replaced" {
  set_time_limit(3m)
  (change, at, put_back) =
    each(("Lift the bow", 1s, "Rub the rim"), ("Clear away", 2s, "Scatter afresh"))
  tab = open_quiet_gong()
  set_up(tab, :bun)
  wait(at)
  tab.click(change)
  wait(5s - at)
  tab.click(put_back)
  expect is_undisturbed(tab, 15s)
}

test "a change that lasts no time at all calls off a figure's help, until it's set up again" {
  set_time_limit(5m)
  tab = open_stuck_rub()
  wait(4s)
  before = (status(tab), tally(tab)[2])
  indulge(tab, each(Whim.key("b b"), :key("] ["), :key("r b"), :pressure, :finger, :grains))
  expect (status(tab), tally(tab)[2]) == before and is_undisturbed(tab, 13s)
  for label in ["Lift the bow", "Hot cross bun", "Set it up for me"] { tab.click(label) }
  expect is_undisturbed(tab, 5900ms) and becomes_true(1s, () => is_knocked(tab))
}

test "a change that lasts no time at all calls off a mark's help, unless its hint is still open" {
  set_time_limit(5m)
  tab = open_stuck_roll()
  is_open = each(false, true)
  wait(if is_open { 2s } else { 4s })
  before = (status(tab), tally(tab)[2])
  match each(none, some(Whim.pressure), some(:finger), some(:grains)) {
    some(whim) => indulge(tab, whim)
    none => for label in ["Stop the roll", "Roll the mallet"] { tab.click(label) }
  }

  expect (status(tab), tally(tab)[2]) == before and is_undisturbed(tab, 5900ms)
  expect if is_open { becomes_true(1s, () => is_knocked(tab)) } else { is_undisturbed(tab, 7s) }
}

test "a faint solo isn't urged on again after a change that lasts no time at all" {
  set_time_limit(3m)
  tab = open_faint_solo("80", :salt_alone)
  wait(7s)
  expect glow(tab, :bun) == 0.8
  indulge(tab, :pressure)
  wait(3s)
  expect glow(tab, :bun) == 0.4
}

test "after two seconds of slow motion there's no knock, and the mark comes within 20 seconds" {
  set_time_limit(3m)
  tab = open_starfish_heap("80", :full_speed)
  for time in [500ms, 2s] {
    wait(time)
    tab.press("t")
  }

  expect becomes_true(18s, () => is_knocked(tab) or has_mark(tab, :starfish))
  expect not is_knocked(tab)
}

test "a light roll's first knock follows a flip of slow motion, either way" {
  set_time_limit(3m)
  (speed, due) = each((Speed.slow_motion, 6150ms), (Speed.full_speed, 23_400ms))
  tab = open_starfish_heap("75", speed)
  wait(200ms)
  tab.press("t")
  expect is_undisturbed(tab, due - 250ms) and becomes_true(200ms, () => is_knocked(tab))
}

test "a spell of slow motion that lasts no time at all stops the knocks, whenever it comes" {
  set_time_limit(5m)
  tab = if each(false, true) { open_stuck_roll() } else { open_stuck_rub() }
  expect is_undisturbed(tab, each(0s, 4s, 5950ms))
  indulge(tab, :key("t t"))
  expect is_undisturbed(tab, 7s)
}

test "a spell of slow motion before a figure is set up doesn't stop its knocks" {
  set_time_limit(2m)
  tab = open_stuck_rub()
  indulge(tab, :key("t t b"))
  tab.click("Set it up for me")
  expect is_undisturbed(tab, 5900ms) and becomes_true(1s, () => is_knocked(tab))
}

test "below 80%, slow motion counts a quarter toward the wait, however it's flipped" {
  set_time_limit(5m)
  longest_spell_ms = each(500.0, 2000.0, 5000.0, 15_000.0)
  tab = open_stuck_roll()
  tab.type("Pressure", "75")
  var dice = Dice(1787), stretch = 1, left = 5900ms
  while left > 0s {
    tab.press("t")
    stretch = if stretch == 1 { 4 } else { 1 }
    drawn = 4ms * dice.between(0.0, longest_spell_ms / 4.0).to_int_clamped(0, 15_000)
    spell = min(drawn, left * stretch)
    expect is_undisturbed(tab, spell)
    left -= spell / stretch
  }

  expect becomes_true(1s, () => is_knocked(tab))
}

test "pressing harder on a faint solo doesn't cost its mark" {
  set_time_limit(5m)
  (is_slow, raised_at) = each((true, 5s), (false, 4s), (false, 6500ms))
  tab = open_faint_solo("80", :salt_alone)
  if is_slow { tab.press("t") }
  wait(raised_at)
  tab.type("Pressure", "100")
  expect becomes_true(20s - raised_at, () => has_mark(tab, :bun))
}

test "raising a firm pressure puts off no knock, and any other change of it is taking over" {
  set_time_limit(5m)
  (first, second, is_left_alone) = each(
    ("80", "85", true),
    ("90", "100", true),
    ("100", "95", false),
    ("100", "80", false),
    ("75", "80", false),
    ("70", "75", false),
  )
  tab = open_stuck_roll()
  tab.type("Pressure", first)
  wait(4s)
  tab.type("Pressure", second)
  expect is_undisturbed(tab, 1900ms) and becomes_true(1s, () => is_knocked(tab)) == is_left_alone
}

test "raising the pressure puts off no knock while the hint is still open, on either side" {
  set_time_limit(3m)
  tab = if each(false, true) { open_stuck_roll() } else { open_stuck_rub() }
  wait(2s)
  tab.type("Pressure", "90")
  expect is_undisturbed(tab, 3900ms) and becomes_true(1s, () => is_knocked(tab))
}

test "a roll that's being urged on stays so at a higher pressure, until that's lowered" {
  set_time_limit(3m)
  tab = open_faint_solo("80", :salt_alone)
  tab.press("t")
  wait(3100ms)
  if each(false, true) { tab.click("Hot cross bun") }
  for (percent, level) in [("90", 0.9), ("100", 1.0), ("95", 0.5)] {
    tab.type("Pressure", percent)
    wait(2s)
    expect glow(tab, :bun) == level
  }
}
