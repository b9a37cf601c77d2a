// Gongs that need the help, and how the tests of it see what it does.
import test_tabs { BrowserTab, becomes_true, wait }
import ./driving { open_bare_gong, open_quiet_gong, pour, rest_three_fingers, tally, tap }
import ./hinting { advice, follow_the_rings, set_up, start_rolling, watch_them_run }
import ./reading { glow }

pub type Speed = full_speed | slow_motion
pub type Grains = opening_helping | salt_alone

// At two frames a second the gong runs at a tenth of its speed, so the bun isn't drawn in time.
pub fn open_stuck_rub() -> BrowserTab {
  tab = open_bare_gong()
  tab.set_frame_rate(2)
  set_up(tab, :bun)
  tab
}

// The bun is in the book already, so only its mark is missing. This is as slow as `open_stuck_rub`.
pub fn open_stuck_roll() -> BrowserTab {
  tab = open_bare_gong()
  tab.store(:unsent, "figures", `{"drawn":["bun"]}`)
  tab.set_frame_rate(2)
  start_rolling(tab, :bun)
  wait(4s)
  follow_the_rings(tab, :bun)
  tab
}

// The hint has just been met, and only a scattering can get this heap its mark.
pub fn open_starfish_heap(percent: Str, speed: Speed) -> BrowserTab {
  tab = open_bare_gong()
  pour(tab, "Poppy", 30, 0.3, 0.2)
  tab.type("Pressure", percent)
  if speed == :slow_motion { tab.press("t") }
  tab.click("Roll the mallet")
  tab.click("Starfish")
  rest_three_fingers(tab)
  tab
}

// The extra finger leaves the bun a favor just over 0.1, so it gets about half of the pressure.
pub fn open_faint_solo(percent: Str, grains: Grains) -> BrowserTab {
  tab = open_bare_gong()
  if grains == :salt_alone { pour(tab, "Salt", 40, 0.0, 0.0) }
  start_rolling(tab, :bun)
  tab.type("Pressure", percent)
  tap(tab, 0.5, 0.404)
  follow_the_rings(tab, :bun)
  expect advice(tab) == watch_them_run
  tab
}

// This is the faint solo at 50%, whose hint has just been met. No help can get it its mark.
pub fn open_weak_roll(speed: Speed) -> BrowserTab {
  tab = open_quiet_gong()
  if speed == :slow_motion { tab.press("t") }
  start_rolling(tab, :bun)
  tab.click("Show me a finger")
  tab.type("Pressure", "50")
  tap(tab, 0.5, 0.404)
  tap(tab, -0.52, -0.4)
  tab
}

pub type Whim = key(Text) | pressure | finger | grains

// Takes over, and at once leaves the gong as it was.
pub fn indulge(tab: BrowserTab, whim: Whim) {
  match whim {
    :key(keys) => for key in keys.words() { tab.press(key) }
    :pressure => for percent in ["75", "80"] { tab.type("Pressure", percent) }
    :finger => for _ in 0..2 { tap(tab, 0.4, -0.4) }
    :grains => for label in ["Clear away", "Scatter afresh"] { tab.click(label) }
  }
}

// The onion moves at the middle, and the bun's notch doesn't drive it.
pub fn is_knocked(tab: BrowserTab) -> Bool { glow(tab, :onion) > 0.1 }

// The knocks and scatterings that come in this time, or before `stop_at` is true, as in "knock at
// 6". Each nudge waits for a frame, so the fourth is four frames late, and times are rounded down
// to a quarter of a second. A scattering shows by putting spilled grains back.
pub fn nudges_seen(tab: BrowserTab, time: Duration, stop_at: fn() -> Bool = no_stop) -> List<Text> {
  start = Clock.monotonic()
  var seen = List<Text>(), was_knocked = false, spilled = tally(tab)[1]
  _ = becomes_true(time, () => {
    seconds = F64((Clock.monotonic() - start).ms() / 250) / 4.0
    (now_knocked, now_spilled) = (is_knocked(tab), tally(tab)[1])
    if now_knocked and not was_knocked { seen.push("knock at {seconds}") }
    if now_spilled < spilled { seen.push("scattering at {seconds}") }
    was_knocked = now_knocked
    spilled = now_spilled
    stop_at()
  })

  seen
}

pub fn is_undisturbed(tab: BrowserTab, time: Duration, stop_at: fn() -> Bool = no_stop) -> Bool {
  nudges_seen(tab, time, stop_at: stop_at).is_empty()
}

pub fn no_stop() -> Bool { false }
