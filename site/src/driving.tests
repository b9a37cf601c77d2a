// Steps that the page tests share. Places are in the gong's radii, from its middle.
import test_tabs { BrowserTab, TestColor, becomes_true, css, open_blank_tab, wait }
import ./reading { has_mark }

pub const canvas = "#gong"

// Few frames make the tests quick. Each still counts for all of its time.
pub fn open_gong() -> BrowserTab {
  tab = open_blank_tab()
  tab.set_frame_rate(20)
  tab.visit("/")
  tab
}

// The gong has never sounded, since a guest who wants less motion gets no first rub.
pub fn open_quiet_gong() -> BrowserTab {
  tab = open_blank_tab()
  tab.set_frame_rate(20)
  tab.set_reduced_motion(true)
  tab.visit("/")
  tab
}

// The gong has never sounded, and has no grains.
pub fn open_bare_gong() -> BrowserTab {
  tab = open_quiet_gong()
  tab.click("Clear away")
  tab
}

pub fn pixel_at(tab: BrowserTab, x: F64, y: F64) -> (F64, F64) {
  side = tab.bounding_box(css(canvas)).width
  ((x / 1.22 + 1.0) * side / 2.0, (y / 1.22 + 1.0) * side / 2.0)
}

pub fn point(tab: BrowserTab, x: F64, y: F64) {
  (left, top) = pixel_at(tab, x, y)
  tab.point_at(css(canvas), left, top)
}

pub fn tap(tab: BrowserTab, x: F64, y: F64) {
  point(tab, x, y)
  tab.pointer_down()
  tab.pointer_up()
}

// A jar gives a pinch as it's pressed, and another every 50 ms.
pub fn pour(tab: BrowserTab, jar: Str, pinches: Int, x: F64, y: F64) {
  tab.click(jar)
  point(tab, x, y)
  tab.pointer_down()
  wait(50ms * pinches - 30ms)
  tab.pointer_up()
}

pub fn color(tab: BrowserTab, x: F64, y: F64) -> TestColor {
  (left, top) = pixel_at(tab, x, y)
  tab.color_at(css(canvas), left, top)
}

pub fn status(tab: BrowserTab) -> Text { tab.texts(css(".caption")).join("") }

// The grains on the gong, those spilled and those poured.
pub fn tally(tab: BrowserTab) -> List<Int> {
  tab.texts(css(".tally dd")).filter_map(figure => figure.replace(",", "").to_int())
}

// Under a roll at its first place, these leave the starfish alone.
pub const three_fingers = [(-0.31, 0.09), (0.27, -0.17), (-0.23, -0.69)]

pub fn rest_three_fingers(tab: BrowserTab) {
  for (x, y) in three_fingers { tap(tab, x, y) }
}

pub fn roll_the_starfish(tab: BrowserTab) {
  tab.click("Roll the mallet")
  rest_three_fingers(tab)
  tab.click("Scatter afresh")
  expect becomes_true(6s, () => has_mark(tab, :starfish))
}

// Nothing else is as red as the mallet's head. This waits for it to be painted.
pub fn shows_mallet(tab: BrowserTab, x: F64, y: F64) -> Bool {
  wait(100ms)
  pixel = color(tab, x, y)
  pixel.r > 120 and pixel.r > 2 * pixel.g and pixel.a == 255
}

// On a bare gong, this leaves 6,400 poppy seeds in the middle of 1,200 grains of scattered salt.
pub fn make_sprinkled_heap(tab: BrowserTab) {
  pour(tab, "Salt", 20, 0.0, 0.0)
  tab.click("Scatter afresh")
  pour(tab, "Poppy", 80, 0.0, 0.0)
  expect tally(tab) == [7600, 0, 7600]
}
