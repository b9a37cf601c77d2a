// The help that sees a figure or a mark through, and outlives its hint.
import ./collection
import ./contact { full }
import ./dinner { Playing }
import ./hint
import ./nudges { Nudge }
import ./patterns { Pattern }
import ./point { Point }
import ./rolling

// How the guest has left the gong, from when the help starts until they take over.
var as_left: Setting? = none

// Whether slow motion has been on at all since the help started.
var was_slowed = false

// What starts it

// This is "Set it up for me", which replaces any help that's under way.
pub fn set_up_figure(pattern: Pattern) {
  call_off()
  hint.follow()
  see_through(pattern)
}

// The guest rests the fingers, so a mark's help starts when its hint is met. If they take over
// while it's still met, this stops until the old help has been called off, and then starts it
// afresh.
task start_for_a_mark {
  run while hint.is_met and hint.side == :roll and not @is_taken_over

  if hint.wanted is some(pattern) { see_through(pattern) }
}

// What it does

// A bunched herd can stop on just the nearest lines, and never draw the rest. A few knocks nearly
// always spread it, and leave the spilled grains where they are. Asking for the same hint again
// doesn't put off what's under way.
action see_through(pattern: Pattern) {
  skip if running

  @as_left = @setting
  @was_slowed = dinner.is_slow
  var waited = 0s
  loop {
    // A light roll isn't promised the 20 seconds, so its usual nudges are slowed with the gong.
    if dinner.is_firm {
      await sleep(nudges.time_between_nudges)
    } else {
      await sleep_with_the_gong(nudges.time_between_nudges)
    }

    waited += nudges.time_between_nudges
    if nudge_for(pattern, waited) is none { continue }

    // The grains stand still in a hidden tab, so this waits with them.
    _ = await Window.next_frame()
    done = if dinner.is_rolling { collection.rolled } else { collection.drawn }
    if done.has(pattern) { return }

    // Slow motion may have been turned on since the last frame.
    nudge = nudge_for(pattern, waited) else continue
    urge_on(pattern)
    match nudge {
      :urge => {}
      :knock => dinner.knock(Point {})
      :scatter => return dinner.scatter_afresh()
    }
  }
}

fn nudge_for(pattern: Pattern, waited: Duration) -> Nudge? {
  nudges.due(waited, pattern, dinner.has_heap, @was_slowed and dinner.is_firm)
}

// A solo that's barely clear of choking gets half of the pressure, which is too little to clear the
// metal. If the guest is pressing firmly, this has the mallet make up the difference.
fn urge_on(pattern: Pattern) {
  claim if old dinner.pressure < 80 or not old dinner.is_rolling {
    identical(dinner.urge, old dinner.urge)
  }

  if not dinner.is_firm or not dinner.is_solo(pattern) { return }
  dinner.set_urge(F64(full) / F64(rolling.shares(dinner.contacts)[Int(pattern)]))
}

// A herd that has lost time to slow motion is still behind once that's turned off.
task notice_slow_motion {
  run while dinner.is_slow

  @was_slowed = true
}

// Each moment in slow motion counts a quarter toward `time`, and every other counts in full.
fn sleep_with_the_gong(time: Duration) {
  var left = time
  while left > 0s {
    (start, was_slow) = (Clock.monotonic(), dinner.is_slow)
    stretch = if was_slow { dinner.slowness } else { 1 }
    await race(() => await sleep(left * stretch), () => { await until dinner.is_slow != was_slow })
    if dinner.is_slow == was_slow { return }
    left -= (Clock.monotonic() - start) / stretch
  }
}

// What ends it

// All that the guest can take over by changing.
data Setting { playing: Playing, spot: Point, pressure: Int, fingers: List<Point>, poured: Int }

live setting = Setting {
  playing: dinner.playing,
  spot: dinner.spot,
  pressure: dinner.pressure,
  fingers: dinner.hand.places(),
  poured: dinner.tally.poured,
}

live is_taken_over = @as_left is some(before) and takes_over(before, @setting)

fn takes_over(before: Setting, after: Setting) -> Bool {
  // Raising a pressure of 80% or more leaves the gong alone, and any other change is taking over.
  spec is_left_alone = after.playing == before.playing
    and after.spot == before.spot
    and after.fingers == before.fingers
    and after.poured == before.poured
    and (after.pressure == before.pressure or 80 <= before.pressure < after.pressure)
  claim result == not is_left_alone

  is_firm_raise = dinner.firm_pressure <= before.pressure < after.pressure
  after != if is_firm_raise { Setting { ..before, pressure: after.pressure } } else { before }
}

// This runs at each change, since the guest may have put things back before a nudge is due.
task notice_taking_over {
  restart on @setting

  if @is_taken_over {
    call_off()
  } else if @as_left is not none {
    // The pressure has been raised, and coming down from there will be taking over.
    @as_left = @setting
  }
}

// No help outlasts a change by the guest, whatever it is and however soon it's put back.
tested claim if see_through.running or dinner.urge != 1.0 { @as_left == @setting }

fn call_off() {
  see_through.stop()
  dinner.set_urge(1.0)
  @as_left = none
}

// The urging outlasts the nudges, until there's a new mark. One from another tab counts too.
task stop_urging_at_a_mark {
  restart on collection.rolled

  dinner.set_urge(1.0)
}
