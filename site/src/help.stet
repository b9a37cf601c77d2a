// The help that sees a figure or a mark through, and outlives its hint.
import ./collection
import ./dinner
import ./hint { Side }
import ./nudges { Nudge }
import ./patterns { Pattern }
import ./point { Point }

// How the gong was left, when a figure or a mark was last seen through.
var as_left: dinner.Setting? = none

// Whether slow motion has been on at all since then.
var was_slowed = false

// No help outlasts a change by the guest, whatever it is and however soon it's put back.
tested claim if see_through.running { @as_left == dinner.setting }

// This is "Set it up for me".
pub fn set_up_figure(pattern: Pattern) {
  hint.follow()
  see_through(pattern, :rub)
}

// The guest rests the fingers, so a mark's time starts at their last touch while the hint is met.
task see_a_mark_through {
  run while hint.is_met and hint.side == :roll
  restart on hint.wanted, dinner.setting

  // Asking for the same hint again mustn't put off what's under way.
  if see_through.running and @as_left == dinner.setting { return }
  if hint.wanted is some(pattern) { see_through(pattern, :roll) }
}

// A bunched herd can stop on just the nearest lines, and never draw the rest. A few knocks nearly
// always spread it, and leave the spilled grains where they are.
action see_through(pattern: Pattern, way: Side) {
  restart if running

  @as_left = dinner.setting
  @was_slowed = dinner.is_slow
  var waited = 0s
  loop {
    // A light roll isn't promised the 20 seconds, so its usual nudges are slowed with the gong.
    if dinner.is_firm {
      await sleep(nudges.time_between_nudges)
    } else {
      await sleep_with_the_gong(nudges.time_between_nudges)
    }

    waited += nudges.time_between_nudges
    if nudge_for(pattern, waited) is none { continue }

    // The grains stand still in a hidden tab, so this waits with them.
    _ = await Window.next_frame()
    done = if way == :roll { collection.rolled } else { collection.drawn }
    if done.has(pattern) { return }

    // Slow motion may have been turned on since the last frame.
    nudge = nudge_for(pattern, waited) else continue
    dinner.urge_on(pattern)
    match nudge {
      :urge => {}
      :knock => dinner.knock(Point {})
      :scatter => return dinner.scatter_afresh()
    }
  }
}

fn nudge_for(pattern: Pattern, waited: Duration) -> Nudge? {
  nudges.due(waited, pattern, dinner.has_heap, @was_slowed and dinner.is_firm)
}

// A herd that has lost time to slow motion is still behind once that's turned off.
task notice_slow_motion {
  run while dinner.is_slow

  @was_slowed = true
}

// Each moment in slow motion counts a quarter toward `time`, and every other counts in full.
fn sleep_with_the_gong(time: Duration) {
  var left = time
  while left > 0s {
    (start, was_slow) = (Clock.monotonic(), dinner.is_slow)
    stretch = if was_slow { dinner.slowness } else { 1 }
    await race(() => await sleep(left * stretch), () => { await until dinner.is_slow != was_slow })
    if dinner.is_slow == was_slow { return }
    left -= (Clock.monotonic() - start) / stretch
  }
}

// This runs at the change itself, since the guest may have put things back before a nudge is due.
task call_off_help {
  run while @as_left != dinner.setting

  see_through.stop()
}

// A roll is urged on only until it has its mark, or the guest takes over.
task stop_urging {
  restart on dinner.setting, collection.rolled

  dinner.ease_off()
}
