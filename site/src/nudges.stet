// When a figure or a mark that's overdue gets a helping hand, so that it's in the book within the
// promised 20 seconds. Those are real seconds, even in slow motion.
import ./patterns { Pattern }

// Every time below is a whole number of these.
pub const time_between_nudges = 3s

// At full speed, a herd that isn't stuck draws any figure in this time.
const time_to_draw = 6s

// A faint solo is urged on at every nudge, and `urge` does no more than that.
pub type Nudge = urge | knock | scatter

// In slow motion, no figure has been seen to take longer than this from a scattering.
spec fn slowest(pattern: Pattern) -> Duration {
  match pattern {
    :bun => 16s
    :pie => 10s
    else => 7s
  }
}

// What's due for a figure that's still missing. `has_heap` is whether a jar has poured since the
// last scattering.
pub fn due(waited: Duration, pattern: Pattern, has_heap: Bool, is_slowed: Bool) -> Nudge? {
  // At full speed, the knocks start at 6 seconds. They end in a scattering at 15, or at 12 for a
  // heap under the bun.
  claim if not is_slowed {
    last = if pattern == :bun and has_heap { 12s } else { 15s }
    (result == :scatter) == (waited >= last) and (result == :knock) == (6s <= waited < last)
  }

  // In slow motion, a herd that may still be running isn't disturbed, unless there's a heap.
  claim if is_slowed { result != :knock }
  claim if is_slowed and not has_heap and waited <= slowest(pattern) { result != :scatter }

  // But help is due while there's still time to draw the figure, with a second of the 20 to spare.
  claim if is_slowed and waited + slowest(pattern) >= 19s {
    result is not none and (result == :scatter or (pattern is :bun | :pie and not has_heap))
  }

  if waited >= time_to_scatter(pattern, has_heap, is_slowed) { return :scatter }
  if is_slowed and pattern == :bun { return :urge }
  if waited < time_to_draw { return none }
  if is_slowed { :urge } else { :knock }
}

// A scattering is the only cure for a heap, and comes as late as leaves time to draw the figure.
table time_to_scatter(pattern: Pattern, has_heap: Bool, is_slowed: Bool) -> Duration {
  :bun         | true  | false => 12s
  _            | _     | false => 15s
  :bun         | true  | true  => 3s
  :pie         | true  | true  => 9s
  // Only a heap gets these two stuck, and they're too slow to scatter in time on the off chance.
  :bun or :pie | false | true  => 60s
  _            | _     | true  => 12s
}
