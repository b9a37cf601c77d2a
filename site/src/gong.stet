// The ringing of the gong: how loudly each pattern sounds, as it's played and touched.
import ./contact { Contact, Motion, full, margin }
import ./hands { Notch }
import ./patterns { Pattern }
import ./point { Point }
import ./rolling
import ./rubbing
import ./shaking { Shaking, Voice }
import ./shape { Atlas }

// These rates are per second, as in exp(-rate × seconds).
const swell_rate = 7.0
const drive_damping = 7.0
const finger_damping = 30.0
const jolt_fading = 3.0

const mallet_force = 0.55

// A pattern that has faded to this level has stopped.
const faintest = 0.004

// What keeps the gong sounding. A pressure is from 0 to 1, except that a faint roll may be urged on
// beyond that, until its one pattern is at that level.
pub type Drive = rub(notch: Notch, pressure: F64) | roll(spot: Point, pressure: F64)

pub type Gong { pub readonly atlas: Atlas, levels: List<F64>, jolt: F64 = 0.0 }
  claim @levels.size == Pattern.all.size

pub fn Gong.new(atlas: Atlas) -> Gong { Gong { atlas, levels: List.filled(Pattern.all.size, 0.0) } }

// From 0 to 1.
pub fn Gong.level(self, pattern: Pattern) -> F64 { @levels[Int(pattern)] }

pub fn Gong.loudest(self) -> Pattern? {
  claim (result is none) == not Pattern.all.any(pattern => @level(pattern) > 0.0)
  claim if result is some(loudest) {
    every other in Pattern.all { not (@level(other) > @level(loudest)) }
  }

  Pattern.all.filter(pattern => @level(pattern) > 0.0).max_by(pattern => @level(pattern))
}

pub fn Gong.shaking(self) -> Shaking {
  // The grains feel every pattern that sounds, at its own level, and nothing else.
  claim result.voices.size == Pattern.all.count(pattern => @level(pattern) > 0.0)
  claim every i, pattern in Pattern.all.filter(pattern => @level(pattern) > 0.0) {
    identical(result.voices[i], Voice { shape: @atlas.shape(pattern), level: @level(pattern) })
  }

  sounding = Pattern.all.filter(pattern => @level(pattern) > 0.0)
  Shaking {
    voices: sounding.map(pattern => Voice { shape: @atlas.shape(pattern), level: @level(pattern) }),
    jolt: @jolt,
  }
}

// How much a pattern moves at all of these places together.
fn motion(atlas: Atlas, pattern: Pattern, places: [Point]) -> F64 {
  shape = atlas.shape(pattern)
  places.sum(place => shape.rise_at(place).abs())
}

fn in_millionths(amount: F64) -> Motion { (amount * F64(full)).to_int_clamped(0, 100 * full) }

// What each pattern meets at the spot that's played and at the fingers, in the order of
// `Pattern.all`.
pub fn contacts(atlas: Atlas, spot: Point, fingers: [Point]) -> List<Contact> {
  claim never panics

  // Each pattern is measured by its own shape, at that very spot and under every finger.
  claim result.size == Pattern.all.size
  claim every i, pattern in Pattern.all {
    shape = atlas.shape(pattern)
    result[i].at_spot == in_millionths([spot].sum(place => shape.rise_at(place).abs()))
      and result[i].under_fingers
        == in_millionths(fingers.sum(finger => shape.rise_at(finger).abs()))
  }

  Pattern.all.map(pattern => Contact {
    at_spot: in_millionths(motion(atlas, pattern, [spot])),
    under_fingers: in_millionths(motion(atlas, pattern, fingers)),
  })
}

// The pattern that a bow would lock on to, or none if the fingers choke them all.
pub fn favorite(atlas: Atlas, notch: Notch, fingers: [Point]) -> Pattern? {
  spec met = contacts(atlas, hands.spot_of(notch), fingers)
  claim (result is none) == every contact in met { margin(contact) <= 0 }
  claim if result is some(pattern) {
    every contact in met { margin(contact) <= margin(met[Int(pattern)]) }
  }

  Pattern.all[try rubbing.leader(contacts(atlas, hands.spot_of(notch), fingers))]
}

// The level at which the drive would hold each pattern.
fn Gong.driven_levels(self, drive: Drive, fingers: [Point]) -> List<F64> {
  (shares, force) = match drive {
    :rub(notch, pressure) =>
      (rubbing.shares(contacts(@atlas, hands.spot_of(notch), fingers)), pressure)
    :roll(spot, pressure) => (rolling.shares(contacts(@atlas, spot, fingers)), pressure)
  }

  shares.map(share => force * F64(share) / F64(full))
}

// Left to themselves, the high notes die first.
fn fading_rate(pattern: Pattern) -> F64 { 0.25 + 0.09 * pattern.wave_number }

// `Pattern.all` runs from the lowest note to the highest.
pub proof fn high_notes_fade_first(low: Pattern, high: Pattern) {
  claim if Int(low) < Int(high) { 0.0 < fading_rate(low) < fading_rate(high) }

  // The difference is plain to see: the highest note fades over twice as fast as the lowest.
  claim fading_rate(:cake) > 2.0 * fading_rate(:bun)
}

pub fn Gong.ring(edit self, seconds: F64, drive: Drive?, fingers: [Point]) {
  // A rub is shared out once, by what's met at the bow's own notch and under every finger.
  claim rubbing.shares.calls.size == if drive is some(:rub(..)) { 1 } else { 0 }
  claim before rubbing.shares(met) {
    drive is some(:rub(notch, _))
      and identical(met, contacts(old @atlas, hands.spot_of(notch), fingers))
  }

  // A roll is shared out in its own way, by what's met at the mallet and under every finger.
  claim rolling.shares.calls.size == if drive is some(:roll(..)) { 1 } else { 0 }
  claim before rolling.shares(met) {
    drive is some(:roll(spot, _)) and identical(met, contacts(old @atlas, spot, fingers))
  }

  targets =
    drive.map(at_work => @driven_levels(at_work, fingers)) else List.filled(@levels.size, 0.0)
  damping = if drive is none { 0.0 } else { drive_damping }
  @jolt *= (-jolt_fading * seconds).exp()
  for i, pattern in Pattern.all {
    touched = motion(@atlas, pattern, fingers)
    falling_rate = fading_rate(pattern) + damping + finger_damping * touched * touched
    rate = if @levels[i] < targets[i] { swell_rate } else { falling_rate }
    level = targets[i] + (@levels[i] - targets[i]) * (-rate * seconds).exp()
    @set_level(i, if targets[i] == 0.0 and level < faintest { 0.0 } else { level })
  }
}

// A blow wakes every pattern at once, each by how much it moves where the mallet lands.
pub fn Gong.strike(edit self, place: Point) {
  if not place.is_on_gong() { return }
  for i, pattern in Pattern.all {
    struck = motion(@atlas, pattern, [place])
    @set_level(i, min(@levels[i].hypot(mallet_force * struck * struck), 1.0))
  }
}

// Every rise in a level adds to the jolt.
fn Gong.set_level(edit self, index: Int, level: F64) {
  @jolt = min(@jolt + 2.0 * max(level - @levels[index], 0.0), 1.0)
  @levels[index] = level
}
