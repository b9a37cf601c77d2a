// Playing from the keyboard. A cursor on the gong stands in for the pointer.
import widgets/shortcuts { Command }
import ./dinner
import ./gestures
import ./hands
import ./point { Point }
import ./sound
import ./tools { Tool }

const cursor_step = 0.04

// This is a hair inside the edge, so that rounding can't put a finger off the metal.
const metal_reach = 0.999

pub type Action =
  | turn_bow(steps: Int)
  | toggle_bow
  | toggle_roll
  | pick_up(Tool)
  | lift_fingers
  | scatter
  | toggle_sound
  | toggle_slow_motion
  | move_cursor(Point)
  | use_tool

pub const anywhere: List<Command<Action>> = [
  Command { id: :turn_bow(1), label: "Move the bow clockwise", keys: "]" },
  Command { id: :turn_bow(-1), label: "Move the bow back", keys: "[" },
  Command { id: :toggle_bow, label: "Lift the bow, or rub", keys: "b" },
  Command { id: :toggle_roll, label: "Roll at your aim, or stop", keys: "r" },
  Command { id: :lift_fingers, label: "Lift the fingers", keys: "l" },
  Command { id: :scatter, label: "Scatter afresh", keys: "s" },
  Command { id: :toggle_sound, label: "Sound on or off", keys: "m" },
  Command { id: :toggle_slow_motion, label: "Slow motion on or off", keys: "t" },
  Command { id: :pick_up(:finger), label: "Use a finger", keys: "1" },
  Command { id: :pick_up(:mallet), label: "Use the mallet", keys: "2" },
  Command { id: :pick_up(:poppy), label: "Pour poppy seeds", keys: "3" },
  Command { id: :pick_up(:salt), label: "Pour salt", keys: "4" },
  Command { id: :pick_up(:pepper), label: "Pour peppercorns", keys: "5" },
]

// These would take the keys from other controls, so they work only while the gong has the focus.
pub const on_the_gong: List<Command<Action>> = [
  Command { id: :move_cursor(Point { x: -1.0 }), label: "Aim left", keys: "left" },
  Command { id: :move_cursor(Point { x: 1.0 }), label: "Aim right", keys: "right" },
  Command { id: :move_cursor(Point { y: -1.0 }), label: "Aim up", keys: "up" },
  Command { id: :move_cursor(Point { y: 1.0 }), label: "Aim down", keys: "down" },
  Command { id: :use_tool, label: "Touch, strike or pour there", keys: "enter" },
]

var aim = Point {}
live reach = if dinner.tool.pours is none { metal_reach } else { gestures.pouring_reach }

pub live cursor = @aim.kept_within(@reach)
pub var shows_cursor = false

var listener = shortcuts.Listener()

pub fn press(event: KeyEvent, commands: [Command<Action>]) {
  chosen = @listener.press(as_typed(event), commands) else return
  if not event.repeat or repeats(chosen) { perform(chosen) }
}

// Many keyboards type a bracket with Option, or with AltGr, which may arrive as Ctrl and Alt.
fn as_typed(event: KeyEvent) -> KeyEvent {
  if event.alt and event.key is "[" | "]" {
    KeyEvent { ..event, alt: false, ctrl: false }
  } else {
    event
  }
}

// Whether it's done again for as long as its key is held.
fn repeats(chosen: Action) -> Bool {
  match chosen {
    :turn_bow(_) | :move_cursor(_) => true
    :use_tool => dinner.tool.pours is not none
    else => false
  }
}

pub fn hide_cursor() { @shows_cursor = false }

fn perform(chosen: Action) {
  if chosen is :move_cursor(_) | :use_tool { @shows_cursor = true }
  match chosen {
    :turn_bow(steps) => dinner.rub_at(hands.notch_at(dinner.notch + steps))
    :toggle_bow => dinner.toggle_bow()
    :toggle_roll => dinner.toggle_roll(@cursor)
    :pick_up(tool) => dinner.pick_up(tool)
    :lift_fingers => dinner.lift_all_fingers()
    :scatter => dinner.scatter_afresh()
    :toggle_sound => sound.toggle()
    :toggle_slow_motion => dinner.toggle_slow_motion()
    :move_cursor(way) => @aim = (@cursor + way * cursor_step).kept_within(@reach)
    :use_tool => gestures.tap_face(@cursor)
  }
}
