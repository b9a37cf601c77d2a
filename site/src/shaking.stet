// How hard the metal shakes at each place, at one moment.
import ./point { Point }
import ./shape { Shape }

// The slope of the shaking is measured over this distance.
const probe = 0.004

// A pattern that's sounding, and how loudly.
pub data Voice { shape: Frozen<Shape>, level: F64 }

// `jolt` is near 1 just after a pattern bursts in, and falls to 0 as the shaking steadies.
pub data Shaking { voices: List<Voice> = [], jolt: F64 = 0.0 }

// Patterns of different pitches don't cancel, so it's their energies that add up.
pub fn Shaking.at(self, place: Point) -> F64 {
  claim never panics

  var energy = 0.0
  for voice in @voices {
    motion = voice.level * voice.shape.rise_at(place)
    energy += motion * motion
  }

  energy.sqrt()
}

// Points toward quieter metal, and is longer where the shaking falls off more steeply.
pub fn Shaking.downhill(self, place: Point) -> Point {
  here = @at(place)
  Point { x: here - @at(place + Point { x: probe }), y: here - @at(place + Point { y: probe }) }
    / probe
}
