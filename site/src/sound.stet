// Keeps the speaker in step with the gong.
import ./dinner
import ./patterns { Pattern }
import ./speaker { Note, Speaker }

const time_between_updates = 40ms

pub var is_on = false

pub fn toggle() {
  @is_on = not @is_on
  update()
}

task follow_the_gong {
  run while @is_on

  loop {
    await sleep(time_between_updates)
    update()
  }
}

fn update() {
  // The gong stands still in a hidden tab, so its last note would drone on for ever.
  volume = if @is_on and Window.is_visible() { 1.0 } else { 0.0 }
  Speaker.hold(Pattern.all.map(pattern => {
    Note { pitch: pattern.pitch(), level: volume * dinner.plate.level(pattern) }
  }))
}
