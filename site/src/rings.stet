// The rings that either side of a hint shows for fingers. Each is given by its middle.
import ./point { Point }

// A finger that comes this close to a ring's middle goes exactly there.
pub const radius = 0.085

// A ring stays clear of the rim, where a press would move the bow.
pub const furthest_middle = 0.82

// Where two rings overlap, the first one wins.
pub fn snapped(place: Point, middles: [Point]) -> Point {
  middles.first_where(middle => middle.distance_to(place) <= radius) else place
}
