// What's on the table, and all that the guest can do to it.
import widgets/toasts
import ./dice { Dice }
import ./gong { Drive, Gong }
import ./grain { Kind }
import ./hands { Hand, Notch }
import ./herd { Herd }
import ./outline
import ./paint/ripples { Ripple }
import ./patterns { Pattern }
import ./point { Point }
import ./rolling
import ./shape { Atlas }
import ./tools { Tool }

// The bow starts where it draws one of the prettiest figures.
const first_notch = 5

// Every pattern moves here, so the first roll sounds them all.
const first_roll = Point { x: 0.38, y: 0.54 }
const rolling_reach = 0.9

const pouring_spread = 0.06

// With less pressure than this, or fewer grains on the gong, a figure may never be drawn.
const least_pressure = 50
const fewest_grains = 2000

// This is enough even for salt alone.
pub const firm_pressure = 80

// Slow motion makes all that happens on the gong take this many times as long.
pub const slowness = 4

// The hand that swings the mallet can't hold the bow as well.
pub type Playing = nothing | rub | roll

pub live atlas = Atlas()

// Each pattern's still lines, in the order of `Pattern.all`.
pub live outlines = Pattern.all.map(pattern => outline.still_lines(@atlas.shape(pattern)))

pub var plate = Gong(@atlas)
pub var grains = Herd()
pub var hand = Hand()
pub var tool = Tool.finger
pub var notch: Notch = first_notch
pub var roll_spot = first_roll
pub var playing = Playing.nothing
pub var blows: List<Ripple> = []

// The pressure of a rub or a roll, in percent.
pub var pressure = firm_pressure

// A roll beats this many times as hard as the pressure says. It's 1 unless the help urges it on.
pub var urge = 1.0

// Whether a jar has poured since the last scattering.
pub var has_heap = false

pub var is_slow = false

var rolls = Dice(u32(Random.below(1_000_000_000)))

pub live is_rubbing = @playing == :rub
pub live is_rolling = @playing == :roll

live drive: Drive? = match @playing {
  :nothing => none
  :rub => Drive.rub(@notch, F64(@pressure) / 100.0)
  :roll => Drive.roll(@roll_spot, @urge * (F64(@pressure) / 100.0))
}

// The patterns are measured at the mallet during a roll, and otherwise at the bow, even if it's
// lifted.
pub live spot = if @is_rolling { @roll_spot } else { hands.spot_of(@notch) }

pub live tally = @grains.tally()
pub live contacts = gong.contacts(@atlas, @spot, @hand.places())
pub live chord = if @is_rolling { rolling.chord(@contacts) } else { [] }
pub live favorite = gong.favorite(@atlas, @notch, @hand.places())
pub live is_nearly_choked = @contacts.all(contact => contact.is_nearly_choked())
pub live is_ringing = @plate.loudest() is not none
pub live needs_pressure = @pressure < least_pressure
pub live is_firm = @pressure >= firm_pressure
pub live needs_grains = @tally.on_gong < fewest_grains

// The mallet never drums more than 0.9 radii from the middle, to within rounding.
tested claim @roll_spot.length() < 0.900001

task lay_the_table {
  scatter_afresh()

  // The page opens with a stampede, unless the guest has asked for less motion.
  if not Window.matches_media("(prefers-reduced-motion: reduce)") { rub_at(@notch) }
}

// Moves the gong and the grains on by one frame, and returns how long that was for them.
pub fn advance(real_seconds: F64) -> F64 {
  // The gong gets a quarter of the frame's time in slow motion, and otherwise all of it.
  spec passed = if old @is_slow { real_seconds / 4.0 } else { real_seconds }
  claim identical(result, passed)

  // In every frame, and at either speed, the gong is given every finger, the bow exactly while it's
  // rubbing, and the roll exactly while the mallet is rolling.
  claim Gong.ring.calls.size == 1
  claim before Gong.ring(_, elapsed, given, fingers) {
    force = F64(old @pressure) / 100.0
    identical(elapsed, passed) and identical(fingers, (old @hand).places()) and match given {
      none => not old @is_rubbing and not old @is_rolling
      some(:rub(at, hard)) => old @is_rubbing and at == old @notch and identical(hard, force)
      some(:roll(at, hard)) => old @is_rolling
        and not old @is_rubbing
        and identical(at, old @roll_spot)
        and identical(hard, old @urge * force)
    }
  }

  // The grains then feel the gong's own shaking, for the same time.
  claim Herd.advance.calls.size == 1
  claim before Herd.advance(_, elapsed, felt) {
    identical(elapsed, passed) and last Gong.shaking returned now and identical(felt, now)
  }

  claim before Gong.shaking(_) { Gong.ring returned _ }

  seconds = if @is_slow { real_seconds / F64(slowness) } else { real_seconds }
  @plate.ring(seconds, @drive, @hand.places())
  @grains.advance(seconds, @plate.shaking(), edit @rolls)
  for edit blow in @blows { blow.age += seconds }
  @blows.retain(blow => blow.age < ripples.lifetime)
  seconds
}

pub fn toggle_slow_motion() {
  claim @is_slow != old @is_slow

  // A flip moves no grain, and leaves the ringing and all that the guest has set as they are.
  claim identical(@grains, old @grains) and identical(@plate, old @plate)
  claim @playing == old @playing and @notch == old @notch and identical(@roll_spot, old @roll_spot)
  claim identical(@hand, old @hand) and @pressure == old @pressure and identical(@urge, old @urge)

  @is_slow = not @is_slow
}

// Whether a roll drives this pattern alone, and it isn't nearly choked.
pub fn is_solo(pattern: Pattern) -> Bool { @is_rolling and rolling.is_solo(@contacts, pattern) }

pub fn pick_up(chosen: Tool) { @tool = chosen }

pub fn set_pressure(percent: Int) {
  claim @pressure == percent and identical(@urge, old @urge)

  @pressure = percent
}

pub fn press_firmly() {
  claim @pressure == if old @pressure < 80 { 80 } else { old @pressure }

  set_pressure(max(@pressure, firm_pressure))
}

pub fn rub_at(chosen: Notch) {
  claim @is_rubbing and not @is_rolling and @notch == chosen

  @notch = chosen
  @playing = :rub
}

pub fn lift_bow() {
  if @is_rubbing { @playing = :nothing }
}

pub fn toggle_bow() {
  if @is_rubbing { lift_bow() } else { rub_at(@notch) }
}

pub fn roll_at(place: Point) {
  claim @is_rolling and not @is_rubbing

  @roll_spot = place.kept_within(rolling_reach)
  @playing = :roll
}

// `place` is where it starts, if there's no roll to stop.
pub fn toggle_roll(place: Point) {
  if @is_rolling { @playing = :nothing } else { roll_at(place) }
}

pub fn set_urge(times: F64) { @urge = times }

// Returns the finger's id, if there was one to spare.
pub fn rest_finger(place: Point) -> Int? {
  if @hand.fingers.size == hands.max_fingers {
    toasts.show("That hand has only five fingers. Tap one to lift it.")
  }

  @hand.rest(place)
}

pub fn slide_finger(id: Int, place: Point) { @hand.slide(id, place) }

pub fn lift_finger(id: Int) { @hand.lift(id) }

pub fn lift_all_fingers() { @hand.lift_all() }

pub fn strike(place: Point) {
  claim before Gong.strike(_, landing) { identical(landing, place) }
  claim Gong.strike.calls.size == 1
  claim not @is_rubbing and not @is_rolling

  @playing = :nothing
  knock(place)
}

// A blow that leaves the bow or the roll at work.
pub fn knock(place: Point) {
  @plate.strike(place)
  @blows.push(Ripple { middle: place })
}

// Returns false if the jar was empty.
pub fn pour_pinch(kind: Kind, place: Point) -> Bool {
  claim before Herd.pour(_, poured, wanted, middle) {
    poured == kind and wanted == tools.pinch(kind) and identical(middle, place)
  }

  claim result == ((old @grains).left_in_jar(kind) > 0)
  claim Herd.pour.calls.size == if result { 1 } else { 0 }
  claim if result { @has_heap }

  if @grains.left_in_jar(kind) == 0 {
    toasts.show("That jar is empty. Clear the grains away to refill it.")
    return false
  }

  @grains.pour(kind, tools.pinch(kind), place, pouring_spread, edit @rolls)
  @has_heap = true
  true
}

// Spreads all the grains over the gong again, or a new helping if there are none.
pub fn scatter_afresh() {
  claim if old @grains.poured > 0 {
    @grains.poured == old @grains.poured and Herd.sweep_up.calls.size == 1
  }

  claim not @has_heap

  if @grains.poured > 0 { @grains.sweep_up(edit @rolls) } else { @grains.top_up(edit @rolls) }
  @has_heap = false
}

// Sees that there are grains enough for a figure, and that they aren't in a heap.
pub fn prepare_grains() {
  spec had_enough = (old @grains).tally().on_gong >= 2000
  claim Herd.top_up.calls.size == if had_enough { 0 } else { 1 }
  claim Herd.sweep_up.calls.size == if had_enough and not old @has_heap { 0 } else { 1 }
  claim if had_enough { @grains.poured == old @grains.poured }
  claim if had_enough and not old @has_heap { identical(@grains, old @grains) }
  claim @grains.poured >= 2000

  is_short = @needs_grains
  if is_short { @grains.top_up(edit @rolls) }
  if is_short or @has_heap { scatter_afresh() }
}

pub fn clear_away() {
  // The grains all go, and the bow, the roll and the fingers stay as they are.
  claim @grains.poured == 0
  claim identical(@hand, old @hand) and @notch == old @notch and @playing == old @playing
  claim identical(@roll_spot, old @roll_spot)

  @grains = Herd()
}
