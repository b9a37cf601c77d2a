// A gong that's left alone has its figure or its mark within 20 seconds, from the worst starts.
import test_tabs { becomes_true, css, wait }
import ./driving { make_sprinkled_heap, open_bare_gong, open_gong, pour, status, tally }
import ./help_scenes { is_undisturbed, open_faint_solo, open_starfish_heap }
import ./hinting {
  advice, follow_by_hand, follow_the_rings, reaches_the_book, set_up, start_rolling, watch_them_run,
}
import ./patterns { Pattern }
import ./reading { entry, has_figure, has_mark }

with test_tabs

// Salt is the slowest to run, the bun bares the most metal, and a light bow flings the grains
// least.
test "every figure that's set up is in the book within 20 seconds, from a small, bunched herd" {
  set_time_limit(10m)
  tab = open_bare_gong()
  pour(tab, "Salt", 40, 0.0, 0.0)
  for pattern in each(Pattern.all[1..].chunks(5).list()) {
    set_up(tab, :bun)
    expect reaches_the_book(tab, :bun)
    wait(5s)
    tab.type("Pressure", "30")
    tab.click(pattern.title)
    follow_by_hand(tab, pattern)
    wait(2s)
    spilled = tally(tab)[1]
    tab.click("Set it up for me")
    expect reaches_the_book(tab, pattern)
    expect tally(tab)[1] >= spilled > 0 and tally(tab)[2] == 2400
  }
}

test "a figure that's set up is drawn even if the herd crept to it from the bun" {
  set_time_limit(3m)
  tab = open_bare_gong()
  pour(tab, "Salt", 36, 0.0, 0.0)
  set_up(tab, :bun)
  wait(10s)
  tab.type("Pressure", "45")
  tab.click("Ravioli")
  follow_by_hand(tab, :ravioli)
  wait(4s)
  tab.click("Set it up for me")
  spilled = tally(tab)[1]
  expect reaches_the_book(tab, :ravioli)
  expect tally(tab)[1] >= spilled > 0
}

test "the bun that's set up on a heap in an even sprinkling is in the book within 20 seconds" {
  set_time_limit(3m)
  tab = open_bare_gong()
  make_sprinkled_heap(tab)
  if each(false, true) { tab.press("t") }
  set_up(tab, :bun)
  expect reaches_the_book(tab, :bun)
}

test "following each rolling hint in turn earns every mark, each within 20 seconds" {
  set_time_limit(10m)
  tab = open_gong()
  tab.type("Pressure", "30")
  for label in ["Clear away", "Hot cross bun", "Roll it"] { tab.click(label) }
  for pattern in Pattern.all {
    if pattern != :bun { tab.click(entry(pattern)) }
    tab.click("Start the roll")
    follow_the_rings(tab, pattern)
    expect status(tab).contains("{pattern.title} alone, ")
    expect becomes_true(20s, () => has_mark(tab, pattern))
  }

  expect tab.is_visible("Wedding cake completes your marks. Encore!") and tally(tab)[2] == 10_024
}

test "a hint that's met by hand sees its mark through from a heap" {
  set_time_limit(3m)
  tab = open_starfish_heap("80", :full_speed)
  expect not becomes_true(15s, () => has_mark(tab, :starfish))
  expect becomes_true(5s, () => has_mark(tab, :starfish))
}

test "a heap of salt under the bun, which is the slowest to draw, has its mark within 20 seconds" {
  set_time_limit(3m)
  tab = open_bare_gong()
  start_rolling(tab, :bun)
  tab.click("Clear away")
  pour(tab, "Salt", 40, 0.3, 0.2)
  follow_the_rings(tab, :bun)
  expect advice(tab) == watch_them_run
  expect becomes_true(20s, () => has_mark(tab, :bun))
}

test "in slow motion the slowest figures are left to run, and are in the book within 20 seconds" {
  set_time_limit(5m)
  pattern = each(Pattern.bun, :pie, :guest)
  tab = open_bare_gong()
  pour(tab, "Salt", 40, 0.0, 0.0)
  tab.press("t")
  set_up(tab, pattern)
  wait(2900ms)
  expect tab.count(css(".hint")) == 1
  wait(200ms)
  expect tab.count(css(".hint")) == 0 and not has_figure(tab, pattern)
  expect is_undisturbed(tab, 16_900ms, stop_at: () => has_figure(tab, pattern))
  expect has_figure(tab, pattern)
}

test "in slow motion a heap of salt has its mark within 20 seconds, under the slowest figures" {
  set_time_limit(5m)
  pattern = each(Pattern.bun, :pie, :guest)
  tab = open_bare_gong()
  tab.press("t")
  start_rolling(tab, pattern)
  tab.click("Clear away")
  pour(tab, "Salt", 40, 0.3, 0.2)
  follow_the_rings(tab, pattern)
  expect advice(tab) == watch_them_run
  expect becomes_true(20s, () => has_mark(tab, pattern))
}

test "in slow motion a faint solo has its mark within 20 seconds" {
  set_time_limit(3m)
  tab = open_faint_solo("80", :salt_alone)
  tab.press("t")
  expect is_undisturbed(tab, 20s, stop_at: () => has_mark(tab, :bun)) and has_mark(tab, :bun)
}
