// The gong's voice, by Web Audio. It's behind a port, so that a test can listen to it.
import browser

// A level is from 0 to 1, and a pitch is in hertz.
pub data Note { pitch: F64, level: F64 }

pub port Speaker {
  // Holds these notes until the next call. Every call has the same pitches, in the same order.
  hold(notes: [Note])
}

// No real gong is quite round, so each note is a pair that beat against each other at this rate.
const beats_a_second = 1.3

// A change of level is smoothed over about this long, or it would click.
const smoothing_seconds = 0.03

data Rig { context: AudioContext, volumes: List<GainNode> }

// A browser allows sound only after a click or a key press, so this is made for the first notes.
var rig: Rig? = none

pub data BrowserSpeaker {}

pub BrowserSpeaker is Speaker {
  fn hold(self, notes: [Note]) { play(notes) }
}

fn play(notes: [Note]) {
  if @rig is none and window.supports("AudioContext") { @rig = build_rig(notes) }
  built = @rig else return
  for i, note in notes {
    now = built.context.current_time
    _ = built.volumes[i].gain.set_target_at_time(gain_of(note), now, smoothing_seconds)
  }
}

// The ear is keener for high notes, so they're played more softly.
fn gain_of(note: Note) -> F64 { 0.07 * note.level * (300.0 / note.pitch).sqrt() }

fn build_rig(notes: [Note]) -> Rig {
  context = AudioContext()

  // This keeps a hard blow, with every pattern ringing, from clipping.
  limiter = DynamicsCompressorNode(context)
  limiter.connect(context.destination)
  Rig { context, volumes: notes.map(note => start_note(context, note.pitch, limiter)) }
}

fn start_note(context: AudioContext, pitch: F64, output: AudioNode) -> GainNode {
  volume = GainNode(context, gain: 0.0)
  volume.connect(output)

  tone = OscillatorNode(context, frequency: pitch, type: :triangle)
  tone.connect(volume)
  tone.start()

  twin = OscillatorNode(context, frequency: pitch + beats_a_second, type: :sine)
  twin_volume = GainNode(context, gain: 0.3)
  twin.connect(twin_volume)
  twin_volume.connect(volume)
  twin.start()
  volume
}
