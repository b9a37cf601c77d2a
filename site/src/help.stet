// The help that sees a figure or a mark through, so that it's in the book within 20 seconds.
//
// It starts when a figure is set up for the guest or a rolling hint is met, and outlives the hint.
// While the figure or the mark is overdue, the gong gets a nudge every three seconds: a faint roll
// is urged on, the gong is knocked, and at last the grains are scattered. The nudges end with that
// scattering or once the book has it, and the urging at a new mark. Taking over ends both at once.
import ./collection
import ./contact { full }
import ./dinner { Playing }
import ./hint
import ./patterns { Pattern }
import ./point { Point }
import ./rolling

// How the guest has left the gong, from when the help starts until they take over.
var as_left: Setting? = none

// Whether slow motion has been on at all since the help started.
var was_slowed = false

// What starts it

// A figure's help starts once "Set it up for me" has set it up, and replaces any that's under way.
pub fn start_for_a_figure(pattern: Pattern) {
  call_off()
  see_through(pattern)
}

// The guest rests the fingers, so a mark's help starts when its hint is met. If they take over
// while it's still met, this stops, `notice_taking_over` calls off the old help, and this starts it
// afresh. Tasks are checked in the order that they're written, so this one has to come first.
task start_for_a_mark {
  run while hint.is_met and hint.side == :roll and not @is_taken_over

  if hint.wanted is some(pattern) { see_through(pattern) }
}

// What it does, and when

// Every time in the timetable is a whole number of these.
const time_between_nudges = 3s

// Slow motion's timetable is for keeping the 20 seconds, which a light roll isn't promised.
type Timetable = usual | slow_motion

live timetable: Timetable = if @was_slowed and dinner.is_firm { :slow_motion } else { :usual }

// The nudges start at `first`, and end with the scattering.
data Times { first: Duration, scattering: Duration }

// At full speed, a herd that isn't stuck draws any figure before the first nudge. A scattering is
// the only cure for a heap, and comes as late as leaves time to draw the figure.
table times(timetable: Timetable, pattern: Pattern, has_heap: Bool) -> Times {
  :usual       | :bun | true  => Times { first: 6s, scattering: 12s }
  :usual       | _    | _     => Times { first: 6s, scattering: 15s }
  :slow_motion | :bun | true  => Times { first: 3s, scattering: 3s }
  :slow_motion | :pie | true  => Times { first: 6s, scattering: 9s }
  // Only a heap gets these two stuck, and they're too slow to scatter in time on the off chance.
  :slow_motion | :bun | false => Times { first: 3s, scattering: 60s }
  :slow_motion | :pie | false => Times { first: 6s, scattering: 60s }
  :slow_motion | _    | _     => Times { first: 6s, scattering: 12s }
}

// In slow motion, no figure has been seen to take longer than this from a scattering.
spec fn slowest(pattern: Pattern) -> Duration {
  match pattern {
    :bun => 16s
    :pie => 10s
    else => 7s
  }
}

data Due { urging: Bool, knock: Bool, scattering: Bool }

// What's due for a figure that's still missing. `has_heap` is whether a jar has poured since the
// last scattering.
fn due(waited: Duration, timetable: Timetable, pattern: Pattern, has_heap: Bool) -> Due {
  // Every nudge urges a faint solo on. They start at 6 seconds, or at 3 for the bun in slow motion.
  claim result.urging
    == (waited >= if timetable == :slow_motion and pattern == :bun { 3s } else { 6s })
  claim if result.knock or result.scattering { result.urging }

  // At full speed, the knocks start at 6 seconds. They end in a scattering at 15, or at 12 for a
  // heap under the bun.
  claim if timetable == :usual {
    last = if pattern == :bun and has_heap { 12s } else { 15s }
    result.scattering == (waited >= last) and result.knock == (6s <= waited < last)
  }

  // In slow motion, a herd that may still be running isn't disturbed, unless there's a heap.
  claim if timetable == :slow_motion { not result.knock }
  claim if timetable == :slow_motion and not has_heap and waited <= slowest(pattern) {
    not result.scattering
  }

  // But help is due while there's still time to draw the figure, with a second of the 20 to spare.
  claim if timetable == :slow_motion and waited + slowest(pattern) >= 19s {
    result.urging and (result.scattering or (pattern is :bun | :pie and not has_heap))
  }

  at = times(timetable, pattern, has_heap)
  Due {
    urging: waited >= at.first,
    knock: timetable == :usual and at.first <= waited < at.scattering,
    scattering: waited >= at.scattering,
  }
}

// A bunched herd can stop on just the nearest lines, and never draw the rest. A few knocks nearly
// always spread it, and leave the spilled grains where they are.
action see_through(pattern: Pattern) {
  // Asking for the same hint again mustn't put off what's under way.
  skip if running

  @as_left = @setting
  @was_slowed = dinner.is_slow
  var waited = 0s
  loop {
    // The 20 seconds are real ones, but a light roll's nudges are slowed with the gong.
    if dinner.is_firm {
      await sleep(time_between_nudges)
    } else {
      await sleep_with_the_gong(time_between_nudges)
    }

    waited += time_between_nudges
    if not due(waited, @timetable, pattern, dinner.has_heap).urging { continue }

    // The grains stand still in a hidden tab, so this waits with them.
    _ = await Window.next_frame()
    done = if dinner.is_rolling { collection.rolled } else { collection.drawn }
    if done.has(pattern) { return }

    // Slow motion may have been turned on since the last frame.
    now = due(waited, @timetable, pattern, dinner.has_heap)
    if now.urging { urge_on(pattern) }
    if now.knock { dinner.knock(Point {}) }
    if now.scattering { return dinner.scatter_afresh() }
  }
}

// A solo that's barely clear of choking gets half of the pressure, which is too little to clear the
// metal. If the guest is pressing firmly, this has the mallet make up the difference.
fn urge_on(pattern: Pattern) {
  claim if old dinner.pressure < 80 or not old dinner.is_rolling {
    identical(dinner.urge, old dinner.urge)
  }

  if not dinner.is_firm or not dinner.is_solo(pattern) { return }
  dinner.set_urge(F64(full) / F64(rolling.shares(dinner.contacts)[Int(pattern)]))
}

// A herd that has lost time to slow motion is still behind once that's turned off.
task notice_slow_motion {
  run while dinner.is_slow

  @was_slowed = true
}

// Each moment in slow motion counts a quarter toward `time`, and every other counts in full.
fn sleep_with_the_gong(time: Duration) {
  var left = time
  while left > 0s {
    (start, was_slow) = (Clock.monotonic(), dinner.is_slow)
    stretch = if was_slow { dinner.slowness } else { 1 }
    await race(() => await sleep(left * stretch), () => { await until dinner.is_slow != was_slow })
    if dinner.is_slow == was_slow { return }
    left -= (Clock.monotonic() - start) / stretch
  }
}

// What ends it

// All that the guest can take over by changing.
data Setting { playing: Playing, spot: Point, pressure: Int, fingers: List<Point>, poured: Int }

live setting = Setting {
  playing: dinner.playing,
  spot: dinner.spot,
  pressure: dinner.pressure,
  fingers: dinner.hand.places(),
  poured: dinner.tally.poured,
}

live is_taken_over = @as_left is some(before) and takes_over(before, @setting)

fn takes_over(before: Setting, after: Setting) -> Bool {
  // Raising a pressure of 80% or more leaves the gong alone, and any other change is taking over.
  spec is_left_alone = after.playing == before.playing
    and after.spot == before.spot
    and after.fingers == before.fingers
    and after.poured == before.poured
    and (after.pressure == before.pressure or 80 <= before.pressure < after.pressure)
  claim result == not is_left_alone

  is_firm_raise = dinner.firm_pressure <= before.pressure < after.pressure
  after != if is_firm_raise { Setting { ..before, pressure: after.pressure } } else { before }
}

// This runs at each change, since the guest may have put things back before a nudge is due.
task notice_taking_over {
  restart on @setting

  if @is_taken_over {
    call_off()
  } else if @as_left is not none {
    // The pressure has been raised, and coming down from there will be taking over.
    @as_left = @setting
  }
}

// No help outlasts a change by the guest, whatever it is and however soon it's put back.
tested claim if see_through.running or dinner.urge != 1.0 { @as_left == @setting }

fn call_off() {
  see_through.stop()
  dinner.set_urge(1.0)
  @as_left = none
}

// The urging outlasts the nudges, until there's a new mark. One from another tab counts too.
task stop_urging_at_a_mark {
  restart on collection.rolled

  dinner.set_urge(1.0)
}
