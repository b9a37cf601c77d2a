import test_tabs { wait }
import ./driving { open_bare_gong, open_gong, tap }

data Listener {}

Listener is Speaker {
  fn hold(self, _notes: [Note]) {}
}

// The pitches that are sounding at more than this level.
fn heard(level: F64) -> List<Text> {
  call = Speaker.hold.calls.last() else return []
  call.args.notes.filter(note => note.level > level).map(note => note.pitch.to_fixed(0))
}

test "the gong is silent until it's asked, and then sings the note that it shows"
    with test_tabs, Speaker = Listener {} {
  tab = open_gong()
  wait(1s)
  expect Speaker.hold.calls.is_empty()
  tab.click("Sound")
  expect heard(0.5) == ["564"]
  tap(tab, 1.0, 0.0)
  wait(1s)
  expect heard(0.5) == ["111"]
  tab.click("Sound")
  wait(200ms)
  expect heard(0.0).is_empty()
}

test "a hidden tab falls silent" with test_tabs, Speaker = Listener {} {
  tab = open_gong()
  tab.click("Sound")
  wait(1s)
  tab.hide()
  wait(100ms)
  expect heard(0.0).is_empty()
  tab.show()
  wait(100ms)
  expect heard(0.5) == ["564"]
}

test "the real speaker can be turned on, off and on again" with test_tabs {
  tab = open_gong()
  for _ in 0..3 {
    tab.click("Sound")
    wait(200ms)
  }

  expect tab.is_checked("Sound")
}

test "each note is as loud as its pattern, and fades with it"
    with test_tabs, Speaker = Listener {} {
  tab = open_bare_gong()
  tab.click("Sound")
  tab.type("Pressure", "40")
  tap(tab, 1.0, 0.0)
  wait(1s)
  expect heard(0.39) == ["111"] and heard(0.41).is_empty()
  tab.click("Lift the bow")
  wait(1s)
  expect heard(0.2) == ["111"] and heard(0.26).is_empty()
}

test "in slow motion a note keeps its pitch, and takes four times as long to swell"
    with test_tabs, Speaker = Listener {} {
  tab = open_bare_gong()
  for label in ["Sound", "Slow motion", "Rub the rim"] { tab.click(label) }

  // At full speed it's half way to its 80% after a tenth of a second.
  wait(300ms)
  expect heard(0.4).is_empty()
  wait(200ms)
  expect heard(0.4) == ["564"]
}

test "a rub or a roll sounds the same notes in slow motion" with test_tabs, Speaker = Listener {} {
  set_time_limit(2m)
  button = each("Rub the rim", "Roll the mallet")
  var chords = List<List<Text>>()
  for is_slow in [false, true] {
    tab = open_bare_gong()
    tab.click("Sound")
    if is_slow { tab.press("t") }
    tap(tab, -0.31, 0.09)
    tab.click(button)
    wait(1s)
    chords.push(heard(0.0))
    tab.close()
  }

  expect chords[0] == chords[1] and not chords[0].is_empty()
}
