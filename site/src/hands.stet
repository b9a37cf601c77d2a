// Where the guest touches the gong: a bow at one of the notches in its rim, and fingers on its
// face.
import math { tau }
import ./point { Point }

// There's a notch for each half hour of a clock's face, starting at twelve.
pub const notch_count = 24
pub type Notch = Int where 0 <= it < notch_count

// The other hand is holding the bow.
pub const max_fingers = 5
pub const finger_radius = 0.07

pub fn bearing_of(notch: Notch) -> F64 { F64(notch) * tau / F64(notch_count) }

pub fn spot_of(notch: Notch) -> Point { Point.at(bearing_of(notch), 1.0) }

// Counts round the rim, in either direction.
pub fn notch_at(steps: Int) -> Notch { steps.floor_mod(notch_count) }

pub fn nearest_notch(place: Point) -> Notch {
  steps = place.bearing() * F64(notch_count) / tau
  notch_at(steps.round().to_int_clamped(-notch_count, notch_count))
}

pub fn clock_time(notch: Notch) -> Text {
  hour = if notch < 2 { 12 } else { notch / 2 }
  if notch % 2 == 0 { "{hour} o’clock" } else { "half past {hour}" }
}

// A finger keeps its id while others come and go, so that a drag can't end up with the wrong one.
pub data Finger { key id: Int, place: Point }

pub type Hand { pub readonly fingers: List<Finger> = [], next_id: Int = 0 }
  claim @fingers.size <= 5
  claim every finger in @fingers { finger.place.is_on_gong() }

  // No two fingers have the same id.
  claim every finger in @fingers { finger.id < @next_id }
  claim every later in 0..@fingers.size {
    every earlier in 0..later { @fingers[earlier].id < @fingers[later].id }
  }

pub fn Hand.new() -> Hand { Hand {} }

pub fn Hand.places(self) -> List<Point> {
  claim result.size == @fingers.size
  claim every i, finger in @fingers { identical(result[i], finger.place) }

  @fingers.map(finger => finger.place)
}

// Returns the new finger's id, or none if there's no finger to spare or no metal there.
pub fn Hand.rest(edit self, place: Point) -> Int? {
  claim (result is not none) == (old @fingers.size < 5 and place.is_on_gong())
  claim if result is some(id) { identical(@fingers, old @fingers + [Finger { id, place }]) }
  claim if result is none { identical(self, old self) }

  if @fingers.size == max_fingers or not place.is_on_gong() { return none }
  id = @next_id
  @next_id += 1
  @fingers.push(Finger { id, place })
  id
}

// A finger that slides off the edge is lifted.
pub fn Hand.slide(edit self, id: Int, place: Point) {
  claim if place.is_on_gong() {
    @fingers.size == old @fingers.size and every i, before in old @fingers {
      identical(@fingers[i], if before.id == id { Finger { id, place } } else { before })
    }
  } else {
    identical(@fingers, (old @fingers).filter(finger => finger.id != id))
  }

  if not place.is_on_gong() { return @lift(id) }
  index = @fingers.find_where(finger => finger.id == id) else return
  @fingers[index].place = place
}

pub fn Hand.lift(edit self, id: Int) {
  claim identical(@fingers, (old @fingers).filter(finger => finger.id != id))

  @fingers.retain(finger => finger.id != id)
}

pub fn Hand.lift_all(edit self) {
  claim @fingers.is_empty()

  @fingers.clear()
}

// The nearest finger, if its tip covers this place.
pub fn Hand.finger_at(self, place: Point) -> Finger? {
  nearest = try @fingers.min_by(finger => finger.place.distance_to(place))
  if nearest.place.distance_to(place) <= finger_radius * 1.3 { nearest } else { none }
}
