// What is taking over, which calls off the help, and what isn't.
import test_tabs { becomes_true, wait }
import ./driving { open_quiet_gong, pour, status, tally, tap }
import ./help_scenes {
  Whim, indulge, is_knocked, is_undisturbed, nudges_seen, open_faint_solo, open_starfish_heap,
  open_stuck_roll, open_stuck_rub, open_weak_roll,
}
import ./hinting { advice, set_up, watch_them_run }
import ./reading { entry, glow, has_mark }

with test_tabs

test "once the guest has taken over, a figure that was set up is neither knocked nor scattered" {
  set_time_limit(3m)
  tab = open_stuck_rub()
  wait(2s)
  match each("bow", "notch", "pressure", "finger", "jar", "clear") {
    "bow" => tab.click("Lift the bow")
    "notch" => tap(tab, -1.0, 0.0)
    "pressure" => tab.type("Pressure", "75")
    "finger" => tap(tab, 0.4, 0.4)
    "jar" => pour(tab, "Salt", 1, 0.0, 0.0)
    else => tab.click("Clear away")
  }

  poured = tally(tab)[2]
  expect is_undisturbed(tab, 20s) and tally(tab)[2] == poured
}

test "once the guest has taken over, a mark is neither knocked nor scattered for" {
  set_time_limit(3m)
  tab = open_stuck_roll()
  wait(4s)
  match each("stop", "elsewhere", "pressure", "finger") {
    "stop" => tab.click("Stop the roll")
    "elsewhere" => for key in ["r", "r"] { tab.press(key) }
    "pressure" => tab.type("Pressure", "75")
    else => tap(tab, 0.4, 0.4)
  }

  expect is_undisturbed(tab, 20s)
}

test "a roll that's stopped and started again gets no knock and no scattering" {
  set_time_limit(3m)
  tab = open_starfish_heap("80", :slow_motion)
  wait(3500ms)
  tab.click("Stop the roll")
  wait(2s)
  tab.click("Roll the mallet")
  expect is_undisturbed(tab, 24_500ms) and not has_mark(tab, :starfish)
}

test "the bun gets no knock after its bow is lifted and put back, or its grains are replaced" {
  set_time_limit(3m)
  (change, at, put_back) =
    each(("Lift the bow", 1s, "Rub the rim"), ("Clear away", 2s, "Scatter afresh"))
  tab = open_quiet_gong()
  set_up(tab, :bun)
  wait(at)
  tab.click(change)
  wait(5s - at)
  tab.click(put_back)
  expect is_undisturbed(tab, 15s)
}

test "a change that lasts no time at all calls off a figure's help, until it's set up again" {
  set_time_limit(5m)
  tab = open_stuck_rub()
  wait(4s)
  before = (status(tab), tally(tab)[2])
  indulge(tab, each(Whim.key("b b"), :key("] ["), :key("r b"), :pressure, :finger, :grains))
  expect (status(tab), tally(tab)[2]) == before and is_undisturbed(tab, 13s)
  for label in ["Lift the bow", "Hot cross bun", "Set it up for me"] { tab.click(label) }
  expect is_undisturbed(tab, 5900ms) and becomes_true(1s, () => is_knocked(tab))
}

test "a change that lasts no time at all calls off a mark's help, unless its hint is still open" {
  set_time_limit(5m)
  tab = open_stuck_roll()
  is_open = each(false, true)
  wait(if is_open { 2s } else { 4s })
  before = (status(tab), tally(tab)[2])
  match each(none, some(Whim.pressure), some(:finger), some(:grains)) {
    some(whim) => indulge(tab, whim)
    none => for label in ["Stop the roll", "Roll the mallet"] { tab.click(label) }
  }

  expect (status(tab), tally(tab)[2]) == before and is_undisturbed(tab, 5900ms)
  expect if is_open { becomes_true(1s, () => is_knocked(tab)) } else { is_undisturbed(tab, 7s) }
}

test "a faint solo isn't urged on again after a change that lasts no time at all" {
  set_time_limit(3m)
  tab = open_faint_solo("80", :salt_alone)
  wait(7s)
  expect glow(tab, :bun) == 0.8
  indulge(tab, :pressure)
  wait(3s)
  expect glow(tab, :bun) == 0.4
}

test "a change while a rolling hint is still met starts its mark's time afresh" {
  set_time_limit(2m)
  tab = open_stuck_roll()
  wait(2s)
  tab.type("Pressure", "75")
  expect not becomes_true(5900ms, () => is_knocked(tab))
  expect becomes_true(1s, () => is_knocked(tab))
}

test "raising a firm pressure puts off no knock, and any other change of it is taking over" {
  set_time_limit(5m)
  (first, second, is_left_alone) = each(
    ("80", "85", true),
    ("90", "100", true),
    ("100", "95", false),
    ("100", "80", false),
    ("75", "80", false),
    ("70", "75", false),
  )
  tab = open_stuck_roll()
  tab.type("Pressure", first)
  wait(4s)
  tab.type("Pressure", second)
  expect is_undisturbed(tab, 1900ms) and becomes_true(1s, () => is_knocked(tab)) == is_left_alone
}

test "raising the pressure puts off no knock while the hint is still open, on either side" {
  set_time_limit(3m)
  tab = if each(false, true) { open_stuck_roll() } else { open_stuck_rub() }
  wait(2s)
  tab.type("Pressure", "90")
  expect is_undisturbed(tab, 3900ms) and becomes_true(1s, () => is_knocked(tab))
}

test "pressing harder on a faint solo doesn't cost its mark" {
  set_time_limit(5m)
  (is_slow, raised_at) = each((true, 5s), (false, 4s), (false, 6500ms))
  tab = open_faint_solo("80", :salt_alone)
  if is_slow { tab.press("t") }
  wait(raised_at)
  tab.type("Pressure", "100")
  expect becomes_true(20s - raised_at, () => has_mark(tab, :bun))
}

test "a roll that's being urged on stays so at a higher pressure, until that's lowered" {
  set_time_limit(3m)
  tab = open_faint_solo("80", :salt_alone)
  tab.press("t")
  wait(3100ms)
  if each(false, true) { tab.click("Hot cross bun") }
  for (percent, level) in [("90", 0.9), ("100", 1.0), ("95", 0.5)] {
    tab.type("Pressure", percent)
    wait(2s)
    expect glow(tab, :bun) == level
  }
}

test "picking a tool, asking for another hint and scattering afresh aren't taking over" {
  set_time_limit(3m)
  tab = open_weak_roll(:full_speed)
  wait(4s)
  for label in ["Mallet", "Doily", "Put away", "Scatter afresh"] { tab.click(label) }

  // These count from 4 seconds in.
  expect nudges_seen(tab, 12s) == ["knock at 2", "knock at 5", "knock at 8", "scattering at 11"]
}

test "with its hint open, a help that's over starts again at a lower pressure, but not a higher" {
  set_time_limit(3m)
  (percent, restarts) = each(("85", true), ("95", false))
  tab = open_stuck_roll()
  tab.type("Pressure", "90")

  // At this frame rate, the scattering comes at 17 seconds.
  wait(15s)
  tab.click(entry(:bun))
  expect becomes_true(2500ms, () => tally(tab)[1] == 0) and advice(tab) == watch_them_run
  tab.type("Pressure", percent)
  wait(5900ms)
  expect not is_knocked(tab) and becomes_true(1s, () => is_knocked(tab)) == restarts
}

test "another tab's mark ends the urging until the next nudge, or for good after the scattering" {
  set_time_limit(3m)
  (earned_at, level_later) = each((9500ms, 0.8), (16s, 0.4))
  tab = open_faint_solo("80", :salt_alone)
  tab.set_frame_rate(4)
  wait(earned_at)
  expect glow(tab, :bun) == 0.8
  tab.store(:unsent, "marks", `{"rolled":["onion"]}`)
  wait(2400ms)
  expect glow(tab, :bun) == 0.4
  wait(4s)
  expect glow(tab, :bun) == level_later
}
