// Keeping figures and marks between visits.
import test_tabs { becomes_true, css, wait }
import ./driving {
  open_bare_gong, open_gong, open_quiet_gong, rest_three_fingers, roll_the_starfish,
}
import ./reading { entry, has_figure, has_mark, progress }

with test_tabs

// Each is saved under its own name, as a list of patterns in this field.
table Slot | field: Str {
  figures  | "drawn"
  marks    | "rolled"
}

type Mishap = crash | full_storage | stale_tab | unheard_tab | damage

test "only the book is kept between visits" {
  set_time_limit(2m)
  tab = open_gong()
  tab.type("Pressure", "100")
  tab.click("Show the shaking")
  tab.click("Salt")
  wait(3s)
  expect tab.stored_keys(:unsent) == ["figures"]
  expect tab.stored_keys(:local).is_empty() and tab.stored_keys(:session).is_empty()
}

test "a book from an earlier version is kept, and new figures join it" {
  set_time_limit(2m)
  tab = open_gong()
  tab.store(:local, "figures", `{"drawn":["onion","bun"]}`)
  tab.reload()
  expect progress(tab) == "2 of 20 drawn, 0 rolled"
  expect becomes_true(4s, () => progress(tab) == "3 of 20 drawn, 0 rolled")
  tab.reload()
  expect progress(tab) == "3 of 20 drawn, 0 rolled"
  expect tab.stored(:local, "figures") == `{"drawn":["onion","bun"]}`
}

test "an older book opens with its figures and no marks, and a mark then outlasts a reload" {
  set_time_limit(2m)
  tab = open_bare_gong()
  tab.store(:unsent, "figures", `{"drawn":["anise","onion"]}`)
  tab.reload()
  expect progress(tab) == "2 of 20 drawn, 0 rolled"
  roll_the_starfish(tab)
  tab.reload()
  expect progress(tab) == "3 of 20 drawn, 1 rolled" and has_mark(tab, :starfish)
  expect tab.is_visible(entry(:starfish, selector: " .mark")) and tab.count(css(".mark")) == 1
}

test "a saved mark counts as a figure, and one that this version doesn't know is kept" {
  set_time_limit(2m)
  tab = open_quiet_gong()
  tab.store(:unsent, "marks", `{"rolled":["trifle","onion"]}`)
  tab.reload()
  expect progress(tab) == "1 of 20 drawn, 1 rolled"
  tab.click("Roll the mallet")
  rest_three_fingers(tab)
  expect becomes_true(8s, () => progress(tab) == "2 of 20 drawn, 2 rolled")
  expect tab.stored(:unsent, "marks") == `{"rolled":["trifle","onion","starfish"]}`
  expect tab.stored(:unsent, "figures") == `{"drawn":["starfish"]}`
}

test "a figure or a mark is there at the next visit, whatever befalls the save" {
  set_time_limit(5m)
  (slot, mishap) = (each(Slot.all), each(Mishap.all))
  tab = if slot == :figures { open_gong() } else { open_bare_gong() }
  (key, onion) = (slot.name, `{"` + slot.field + `":["onion"]}`)
  if mishap == :damage { tab.store(:unsent, key, `{"` + slot.field + `":7`) }
  if mishap == :unheard_tab { tab.store(:unsent, key, onion, is_heard: false) }
  tab.set_storage_full(mishap == :full_storage)
  match slot {
    :figures => expect becomes_true(4s, () => has_figure(tab, :anise))
    :marks => roll_the_starfish(tab)
  }

  tab.click("Clear away")
  match mishap {
    // A browser that's killed forgets its latest writes to this area.
    :crash => for lost in tab.stored_keys(:local) { tab.store(:local, lost, none, is_heard: false) }
    :full_storage => {
      expect tab.count(css("[role=alert]"), showing: "couldn't be saved") == 1
      tab.click(css("[role=alert] button"))
      wait(1s)
      expect tab.count(css("[role=alert]"), showing: "couldn't be saved") == 0
      tab.set_storage_full(false)
    }
    :stale_tab => tab.store(:unsent, key, onion)
    :unheard_tab | :damage => {}
  }

  if mishap is :full_storage | :stale_tab { wait(1s) }
  tab.reload()
  count = if mishap is :stale_tab | :unheard_tab { 2 } else { 1 }
  expect match slot {
    :figures => has_figure(tab, :anise) and progress(tab) == "{count} of 20 drawn, 0 rolled"
    :marks => has_mark(tab, :starfish) and progress(tab) == "{count} of 20 drawn, {count} rolled"
  }
}

test "a new figure joins those that another tab has just saved" {
  set_time_limit(2m)
  tab = open_gong()
  tab.store(:unsent, "figures", `{"drawn":["onion"]}`, is_heard: false)
  expect becomes_true(4s, () => progress(tab) == "2 of 20 drawn, 0 rolled")
  expect tab.stored(:unsent, "figures") == `{"drawn":["onion","anise"]}`
}

test "a mark outlasts the save of an older tab, which knows nothing of marks" {
  set_time_limit(2m)
  tab = open_bare_gong()
  roll_the_starfish(tab)
  tab.click("Clear away")

  // This page is gone before it can put anything right.
  tab.store(:unsent, "figures", `{"drawn":[]}`, is_heard: false)
  tab.reload()
  expect has_mark(tab, :starfish) and progress(tab) == "1 of 20 drawn, 1 rolled"
}

test "a figure is announced just once, even if the book can't be saved" {
  tab = open_gong()
  tab.set_storage_full(true)
  wait(4s)
  expect tab.count(css(".toast"), showing: "Star anise is in your book.") == 1
  expect progress(tab) == "1 of 20 drawn, 0 rolled"
}

test "a figure that there was no room to save is saved once there is" {
  set_time_limit(2m)
  tab = open_gong()
  tab.set_storage_full(true)
  expect becomes_true(4s, () => progress(tab) == "1 of 20 drawn, 0 rolled")
  tab.set_storage_full(false)
  wait(1s)
  tab.reload()
  expect progress(tab) == "1 of 20 drawn, 0 rolled"
}

test "the notice of a failed save stays dismissed while the page tries again" {
  set_time_limit(2m)
  tab = open_gong()
  tab.set_storage_full(true)
  notice = "Your changes couldn't be saved on this device."
  expect becomes_true(4s, () => tab.screen().contains(notice))
  tab.click("Clear away")
  wait(4s)
  tab.click("Dismiss")
  wait(1s)
  expect not tab.screen().contains(notice)
}

test "a book that can't be read starts empty, and is filled again" {
  set_time_limit(2m)
  tab = open_gong()
  tab.store(:unsent, "figures", `{"drawn":7`)
  expect progress(tab) == "0 of 20 drawn, 0 rolled"
  expect becomes_true(4s, () => progress(tab) == "1 of 20 drawn, 0 rolled")
}

test "a figure that's lost to a damaged book is saved again with the next one" {
  set_time_limit(3m)
  tab = open_gong()
  expect becomes_true(4s, () => has_figure(tab, :anise))
  tab.click("Clear away")

  // A newer version may have written this, so it's left alone until there's a figure to add.
  tab.store(:unsent, "figures", `{"drawn":7`)
  for label in ["Scatter afresh", "Onion", "Set it up for me"] { tab.click(label) }
  expect becomes_true(6s, () => has_figure(tab, :onion))
  wait(1s)
  tab.reload()
  expect has_figure(tab, :anise) and progress(tab) == "2 of 20 drawn, 0 rolled"
}

test "marks that can't be read are left alone while there's none to add" {
  set_time_limit(2m)
  tab = open_gong()
  tab.store(:unsent, "marks", `{"rolled":7`)
  expect becomes_true(4s, () => progress(tab) == "1 of 20 drawn, 0 rolled")
  expect tab.stored(:unsent, "marks") == `{"rolled":7`
}
