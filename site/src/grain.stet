// One grain, which rests, hops and may fall off.
import math { pi }
import ./dice { Dice }
import ./point { Point }
import ./shaking { Shaking }

// Shaking beyond `grip` moves any grain of the kind. On metal that shakes at level 1, a hop is
// about `stride` long and lasts about `airtime` seconds. A full jar holds `jar` grains.
pub table Kind | title: Str    | grip: F64 | stride: F64 | airtime: F64 | jar: Size {
  poppy        | "Poppy seeds" | 0.1       | 0.036       | 0.09         | 9000
  salt         | "Salt"        | 0.2       | 0.028       | 0.09         | 6000
  pepper       | "Peppercorns" | 0.34      | 0.06        | 0.2          | 90
}

// The loosest grain has this part of its kind's grip. If they were all alike, they'd queue along
// the edges of a still line and leave its middle bare.
const loosest = 0.35

// Even the feeblest hop goes this part of a stride.
const shortest_hop = 0.35

// The tilt of the metal throws a grain toward the quiet by this part of a hop, at the most.
const lean = 0.62

// Where the shaking has this slope, a grain leans half as much as it can.
const gentle_slope = 1.0

// At the height of a jolt, the random part of a hop is this much wider. That breaks up the heaps of
// the last figure, so that there are grains for every line of the next.
const bolt = 7.0

// The edge flaps like a lip, and throws back this share of the hops that would cross it.
const thrown_back = 0.96

// A grain that falls off rolls for this long, at up to this speed.
const rolling_seconds = 0.35
const rolling_speed = 0.7

pub type Stage = resting | hopping | spilled

pub type Grain {
  pub readonly kind: Kind,
  // The grain hops when the shaking beneath it is stronger than this.
  pub readonly threshold: F64,
  pub readonly place: Point,
  pub readonly stage: Stage,
  velocity: Point = Point {},
  seconds_left: F64 = 0.0,
  seconds_aloft: F64 = 0.0,
}
  // A grain counts as spilled exactly when it's off the metal.
  claim (@stage == :spilled) == not @place.is_on_gong()
  claim 0.03 <= @threshold <= @kind.grip

pub fn Grain.new(kind: Kind, place: Point, edit dice: Dice) -> Grain {
  threshold = kind.grip * (1.0 - (1.0 - loosest) * dice.fraction())
  Grain { kind, threshold, place, stage: if place.is_on_gong() { :resting } else { :spilled } }
}

// How high it is, in the gong's radii.
pub fn Grain.height(self) -> F64 {
  if @stage != :hopping { return 0.0 }
  0.2 * @seconds_aloft * (pi * @seconds_left / @seconds_aloft).sin()
}

pub fn Grain.advance(edit self, seconds: F64, shaking: Shaking, edit dice: Dice) {
  // A grain hops when, and only when, the shaking beneath it is strong enough.
  claim if old @stage == :resting {
    if shaking.at(old @place) > @threshold { @stage == :hopping } else { identical(self, old self) }
  }

  claim if old @stage == :spilled { @stage == :spilled }
  claim @kind == old @kind and @threshold == old @threshold

  // A hop uses up its time, and is over once that has run out.
  claim if old @stage == :hopping and @stage == :hopping {
    @seconds_left == old @seconds_left - seconds and @seconds_left > 0.0
  }

  match @stage {
    :resting => {
      strength = shaking.at(@place)
      if strength > @threshold { @take_off(strength, shaking, edit dice) }
    }
    :hopping => @fly(seconds, edit dice)
    :spilled => @roll(seconds)
  }
}

fn Grain.take_off(edit self, strength: F64, shaking: Shaking, edit dice: Dice) {
  require @stage == :resting

  vigor = min(strength, 1.0)
  downhill = shaking.downhill(@place)
  toward_quiet = downhill * (lean / (downhill.length() + gentle_slope))
  direction = toward_quiet + dice.in_disc(1.0 + bolt * shaking.jolt)
  aim = @place + direction * (@kind.stride * (shortest_hop + vigor))
  landing = if dice.fraction() < thrown_back { folded_inside(aim) } else { aim }

  @stage = :hopping
  @seconds_aloft = @kind.airtime * (0.5 + 0.5 * vigor + shaking.jolt) * dice.between(0.6, 1.4)
  @seconds_left = @seconds_aloft
  @velocity = (landing - @place) / @seconds_aloft
}

// A place beyond the edge becomes one that's as far inside it.
fn folded_inside(place: Point) -> Point { place.kept_within(2.0 - place.length()) }

fn Grain.fly(edit self, seconds: F64, edit dice: Dice) {
  // A long frame ends the hop where it would have ended anyway.
  @place = @place + @velocity * min(seconds, @seconds_left)
  @seconds_left -= seconds
  if @place.is_on_gong() {
    @stage = if @seconds_left > 0.0 { :hopping } else { :resting }
  } else {
    @stage = :spilled
    @velocity = (@place + dice.in_disc(0.6)) * (rolling_speed * dice.between(0.15, 0.8))
    @seconds_left = rolling_seconds
  }
}

fn Grain.roll(edit self, seconds: F64) {
  require @stage == :spilled

  if @seconds_left <= 0.0 { return }
  next = @place + @velocity * (min(seconds, @seconds_left) * @seconds_left / rolling_seconds)
  @seconds_left -= seconds
  if not next.is_on_gong() { @place = next }
}
