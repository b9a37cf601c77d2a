// Earning marks, and keeping them.
import test_tabs { BrowserTab, becomes_true, css, wait }
import ./driving {
  make_sprinkled_heap, open_bare_gong, open_gong, rest_three_fingers, status, tap, three_fingers,
}
import ./reading { entry, has_figure, has_mark, progress }

with test_tabs

fn messages(tab: BrowserTab, words: Str) -> Int { tab.count(css(".toast"), showing: words) }

fn roll_the_starfish(tab: BrowserTab) {
  tab.click("Roll the mallet")
  rest_three_fingers(tab)
  tab.click("Scatter afresh")
  expect becomes_true(6s, () => has_mark(tab, :starfish))
}

// Every pattern's name but the starfish's, as they're saved.
fn the_others() -> Text {
  others = Pattern.all.filter(pattern => pattern != :starfish).map(pattern => pattern.name)
  `["` + others.join(`","`) + `"]`
}

test "two patterns together earn no mark, and the finger that leaves one alone does" {
  set_time_limit(3m)
  tab = open_gong()
  tab.click("Roll the mallet")
  for (x, y) in three_fingers[..2] { tap(tab, x, y) }
  wait(20s)
  expect progress(tab).ends_with(", 0 rolled") and tab.count(css(".mark")) == 0
  tap(tab, three_fingers[2].0, three_fingers[2].1)
  tab.click("Scatter afresh")
  expect becomes_true(6s, () => tab.is_visible("Starfish is rolled."))
  expect progress(tab) == "1 of 20 drawn, 1 rolled" and tab.count(css(".mark")) == 1
}

test "a figure that's rubbed has no mark until it's rolled, and the rim then ends the roll" {
  set_time_limit(2m)
  tab = open_gong()
  rest_three_fingers(tab)
  tap(tab, 0.966, 0.259)
  expect becomes_true(6s, () => has_figure(tab, :starfish))
  wait(1s)
  expect progress(tab) == "1 of 20 drawn, 0 rolled"
  tab.click("Roll the mallet")
  expect tab.is_visible("Rub the rim") and becomes_true(2s, () => has_mark(tab, :starfish))
  tap(tab, 0.966, 0.259)
  expect status(tab) == "Rubbing at half past 3 with 3 fingers down: Starfish, 298 Hz"
  expect tab.is_visible("Roll the mallet")
}

test "a figure that the grains still draw earns no mark unless the roll drives it alone and clear" {
  set_time_limit(3m)
  tab = open_gong()
  rest_three_fingers(tab)
  tap(tab, 0.966, 0.259)
  expect becomes_true(6s, () => has_figure(tab, :starfish))
  wait(1s)
  tab.click("Roll the mallet")
  match each("chord", "choked", "stopped", "bare") {
    "chord" => tap(tab, three_fingers[2].0, three_fingers[2].1)
    "choked" => tap(tab, 0.5, -0.388)
    "stopped" => tab.click("Stop the roll")
    else => tab.click("Clear away")
  }

  wait(2s)
  expect progress(tab) == "1 of 20 drawn, 0 rolled"
}

test "a mark for a figure that's new is announced once, and counts as drawn" {
  set_time_limit(2m)
  tab = open_bare_gong()
  roll_the_starfish(tab)
  wait(1s)
  expect messages(tab, "Starfish is rolled.") == 1 and tab.count(css(".toast")) == 1
  expect progress(tab) == "1 of 20 drawn, 1 rolled"
  expect tab.stored(:unsent, "figures") == `{"drawn":["starfish"]}`
  expect tab.stored(:unsent, "marks") == `{"rolled":["starfish"]}`
}

test "the twentieth mark calls for an encore, and a mark can complete the book too" {
  set_time_limit(2m)
  tab = open_bare_gong()
  is_last_mark = each(true, false)
  if is_last_mark {
    tab.store(:unsent, "marks", `{"rolled":` + the_others() + "}")
    tab.store(:unsent, "figures", `{"drawn":["starfish"]}`)
    expect progress(tab) == "20 of 20 drawn, 19 rolled"
  } else {
    tab.store(:unsent, "figures", `{"drawn":` + the_others() + "}")
  }

  roll_the_starfish(tab)
  expect tab.is_visible("Starfish completes your marks. Encore!") == is_last_mark
  expect tab.is_visible("Starfish is rolled.") != is_last_mark
  expect tab.is_visible("Starfish completes your book. Dinner is served!") != is_last_mark
}

test "an older book opens with its figures and no marks, and a mark then outlasts a reload" {
  set_time_limit(2m)
  tab = open_bare_gong()
  tab.store(:unsent, "figures", `{"drawn":["anise","onion"]}`)
  tab.reload()
  expect progress(tab) == "2 of 20 drawn, 0 rolled"
  roll_the_starfish(tab)
  tab.reload()
  expect progress(tab) == "3 of 20 drawn, 1 rolled" and has_mark(tab, :starfish)
  expect tab.is_visible(entry(:starfish, selector: " .mark")) and tab.count(css(".mark")) == 1
}

type Mishap = crash | full_storage | stale_tab | unheard_tab | older_tab | damage

test "a mark is there at the next visit, whatever befalls the save" {
  set_time_limit(5m)
  mishap = each(Mishap.all)
  tab = open_bare_gong()
  onion = `{"rolled":["onion"]}`
  if mishap == :damage { tab.store(:unsent, "marks", `{"rolled":7`) }
  if mishap == :unheard_tab { tab.store(:unsent, "marks", onion, is_heard: false) }
  tab.set_storage_full(mishap == :full_storage)
  roll_the_starfish(tab)
  tab.click("Clear away")
  match mishap {
    // A browser that's killed forgets its latest writes to this area.
    :crash => for key in tab.stored_keys(:local) { tab.store(:local, key, none, is_heard: false) }
    :full_storage => {
      expect tab.count(css("[role=alert]"), showing: "couldn't be saved") == 1
      tab.click(css("[role=alert] button"))
      wait(1s)
      expect tab.count(css("[role=alert]"), showing: "couldn't be saved") == 0
      tab.set_storage_full(false)
    }
    :stale_tab => tab.store(:unsent, "marks", onion)

    // It knows nothing of marks, and this page is gone before it can put anything right.
    :older_tab => tab.store(:unsent, "figures", `{"drawn":[]}`, is_heard: false)
    :unheard_tab | :damage => {}
  }

  if mishap is :full_storage | :stale_tab { wait(1s) }
  tab.reload()
  count = if mishap is :stale_tab | :unheard_tab { 2 } else { 1 }
  expect has_mark(tab, :starfish) and progress(tab) == "{count} of 20 drawn, {count} rolled"
}

test "marks that can't be read are left alone while there's none to add" {
  set_time_limit(2m)
  tab = open_gong()
  tab.store(:unsent, "marks", `{"rolled":7`)
  expect becomes_true(4s, () => progress(tab) == "1 of 20 drawn, 0 rolled")
  expect tab.stored(:unsent, "marks") == `{"rolled":7`
}

test "a heap in an even sprinkling earns no mark" {
  set_time_limit(3m)
  tab = open_bare_gong()
  for label in ["Hot cross bun", "Roll it", "Start the roll", "Put away"] { tab.click(label) }
  tab.type("Pressure", "5")
  tab.click("Clear away")
  make_sprinkled_heap(tab)
  tab.click("Finger")
  tap(tab, -0.52, -0.4)
  expect status(tab).contains("Hot cross bun alone")
  wait(20s)
  expect progress(tab) == "0 of 20 drawn, 0 rolled"
}
