// Gongs that need the help, and how the tests of it see what it does.
import test_tabs { BrowserTab, becomes_true, wait }
import ./driving { open_bare_gong, pour, rest_three_fingers, tally, tap }
import ./hinting { advice, follow_the_rings, set_up, start_rolling, watch_them_run }
import ./reading { glow }

pub type Speed = full_speed | slow_motion
pub type Grains = opening_helping | salt_alone

// At two frames a second the gong runs at a tenth of its speed, so the bun isn't drawn in time.
pub fn open_stuck_rub() -> BrowserTab {
  tab = open_bare_gong()
  tab.set_frame_rate(2)
  set_up(tab, :bun)
  tab
}

// The bun is in the book already, so only its mark is missing. This is as slow as `open_stuck_rub`.
pub fn open_stuck_roll() -> BrowserTab {
  tab = open_bare_gong()
  tab.store(:unsent, "figures", `{"drawn":["bun"]}`)
  tab.set_frame_rate(2)
  start_rolling(tab, :bun)
  wait(4s)
  follow_the_rings(tab, :bun)
  tab
}

// The hint has just been met, and only a scattering can get this heap its mark.
pub fn open_starfish_heap(percent: Str, speed: Speed) -> BrowserTab {
  tab = open_bare_gong()
  pour(tab, "Poppy", 30, 0.3, 0.2)
  tab.type("Pressure", percent)
  if speed == :slow_motion { tab.press("t") }
  tab.click("Roll the mallet")
  tab.click("Starfish")
  rest_three_fingers(tab)
  tab
}

// The extra finger leaves the bun a favor just over 0.1, so it gets about half of the pressure.
pub fn open_faint_solo(percent: Str, grains: Grains) -> BrowserTab {
  tab = open_bare_gong()
  if grains == :salt_alone { pour(tab, "Salt", 40, 0.0, 0.0) }
  start_rolling(tab, :bun)
  tab.type("Pressure", percent)
  tap(tab, 0.5, 0.404)
  follow_the_rings(tab, :bun)
  expect advice(tab) == watch_them_run
  tab
}

pub type Whim = key(Text) | pressure | finger | grains

// Takes over, and at once leaves the gong as it was.
pub fn indulge(tab: BrowserTab, whim: Whim) {
  match whim {
    :key(keys) => for key in keys.words() { tab.press(key) }
    :pressure => for percent in ["75", "80"] { tab.type("Pressure", percent) }
    :finger => for _ in 0..2 { tap(tab, 0.4, -0.4) }
    :grains => for label in ["Clear away", "Scatter afresh"] { tab.click(label) }
  }
}

// The onion moves at the middle, and the bun's notch doesn't drive it.
pub fn is_knocked(tab: BrowserTab) -> Bool { glow(tab, :onion) > 0.1 }

// Whether the gong gets no knock, and no scattering to put spilled grains back, for this long or
// until `stop_at` is true.
pub fn is_undisturbed(tab: BrowserTab, time: Duration, stop_at: fn() -> Bool = no_stop) -> Bool {
  var spilled = tally(tab)[1], is_disturbed = false
  _ = becomes_true(time, () => {
    before = replace(edit spilled, tally(tab)[1])
    is_disturbed = is_knocked(tab) or spilled < before
    is_disturbed or stop_at()
  })

  not is_disturbed
}

pub fn no_stop() -> Bool { false }
