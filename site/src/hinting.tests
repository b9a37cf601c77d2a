// Steps for following a hint, which the tests of hints and of the help share.
import test_tabs { BrowserTab, becomes_true, css }
import ./driving { tap }
import ./hands
import ./patterns { Pattern }
import ./reading { entry, has_figure }
import ./recipes { Recipe }
import ./shape { Atlas }
import ./solos { Solo }

// What a hint says once it's met.
pub const watch_them_run = "That’s the one. Watch them run."

pub fn advice(tab: BrowserTab) -> Text { tab.texts(css(".hint p")).join("") }

pub fn pressure(tab: BrowserTab) -> Text { tab.texts(css("output")).join("") }

pub fn recipe_of(pattern: Pattern) -> Recipe {
  recipes.find(Atlas(), pattern) else panic("every pattern has a recipe")
}

pub fn solo_of(pattern: Pattern) -> Solo {
  solos.find(Atlas(), pattern) else panic("every pattern has a solo")
}

pub fn set_up(tab: BrowserTab, pattern: Pattern) {
  tab.click(entry(pattern))
  tab.click("Set it up for me")
}

pub fn follow_by_hand(tab: BrowserTab, pattern: Pattern) {
  steps = recipe_of(pattern)
  for place in steps.fingers + [hands.spot_of(steps.notch)] { tap(tab, place.x, place.y) }
}

pub fn start_rolling(tab: BrowserTab, pattern: Pattern) {
  for target in [entry(pattern), "Roll it", "Start the roll"] { tab.click(target) }
}

// Asks for every ring, and then taps in each, off its middle.
pub fn follow_the_rings(tab: BrowserTab, pattern: Pattern) {
  places = solo_of(pattern).fingers
  for _ in places { tab.click("Show me a finger") }
  expect tab.is_disabled("Show me a finger")
  for place in places { tap(tab, place.x + 0.05, place.y - 0.05) }
}

pub fn reaches_the_book(tab: BrowserTab, pattern: Pattern) -> Bool {
  becomes_true(20s, () => has_figure(tab, pattern))
}
