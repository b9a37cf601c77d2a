// All the grains that have been poured, whether they're on the gong or on the cloth.
import ./dice { Dice }
import ./grain { Grain, Kind }
import ./point { Point }
import ./shaking { Shaking }
import ./tools

// Grains that are scattered over the whole gong land within this radius.
const scatter_radius = 0.97

pub type Herd { pub readonly grains: List<Grain> = [], pub readonly poured: Int = 0 }
  // Grains on the plate and grains spilled always total those poured.
  claim @grains.count(is_on_gong) + @grains.count(is_spilled) == @poured
  claim @grains.size == @poured

  // No jar gives more than it holds.
  claim every kind in Kind.all { @grains.count(grain => grain.kind == kind) <= kind.jar }

  // No grain is ever lost, or turned into another kind.
  claim every method {
    @grains.size >= (old @grains).size
      and every i, before in old @grains { @grains[i].kind == before.kind }
  }

  // Nothing but the shaking sets a grain hopping.
  claim every method except [advance] {
    every i, grain in @grains {
      if grain.stage == :hopping {
        i < (old @grains).size and identical(grain, (old @grains)[i])
      }
    }
  }

fn is_on_gong(grain: Grain) -> Bool { grain.place.is_on_gong() }

fn is_spilled(grain: Grain) -> Bool { grain.stage == :spilled }

pub fn Herd.new() -> Herd { Herd {} }

pub data Tally { on_gong: Int, spilled: Int, poured: Int }

pub fn Herd.tally(self) -> Tally {
  claim result.on_gong + result.spilled == result.poured
  claim result.on_gong == @grains.count(grain => grain.place.is_on_gong())
  claim result.spilled == @grains.count(grain => not grain.place.is_on_gong())
  claim result.poured == @grains.size

  Tally { on_gong: @grains.count(is_on_gong), spilled: @grains.count(is_spilled), poured: @poured }
}

pub fn Herd.left_in_jar(self, kind: Kind) -> Int {
  claim 0 <= result <= kind.jar
  claim result + @grains.count(grain => grain.kind == kind) == kind.jar

  kind.jar - @grains.count(grain => grain.kind == kind)
}

// Pours `wanted` grains within `spread` of a place, or as many as the jar still holds. Any that
// miss the gong are spilled at once.
pub fn Herd.pour(edit self, kind: Kind, wanted: Size, middle: Point, spread: F64, edit dice: Dice) {
  claim @poured
    == old @poured + min(wanted, kind.jar - (old @grains).count(grain => grain.kind == kind))
  claim every i, before in old @grains { identical(@grains[i], before) }
  claim every i in old @poured..@poured { @grains[i].kind == kind }
  claim every other in Kind.all {
    @grains.count(grain => grain.kind == other)
      == (old @grains).count(grain => grain.kind == other)
        + if other == kind { @poured - old @poured } else { 0 }
  }

  for _ in 0..min(wanted, @left_in_jar(kind)) {
    place = middle + dice.in_disc(spread)
    @grains.push(Grain(kind, place, edit dice))
    @poured += 1
  }
}

pub fn Herd.scatter(edit self, kind: Kind, wanted: Size, edit dice: Dice) {
  @pour(kind, wanted, Point {}, scatter_radius, edit dice)
}

// Scatters more of each kind, until as many have been poured as the table is laid with.
pub fn Herd.top_up(edit self, edit dice: Dice) {
  claim every kind in Kind.all {
    @grains.count(grain => grain.kind == kind)
      == max((old @grains).count(grain => grain.kind == kind), tools.helping(kind))
  }

  claim @poured >= 2000

  for done, kind in Kind.all {
    invariant every i, other in Kind.all {
      had = (old @grains).count(grain => grain.kind == other)
      @grains.count(grain => grain.kind == other)
        == if i < done { max(had, tools.helping(other)) } else { had }
    }

    missing = tools.helping(kind) - @grains.count(grain => grain.kind == kind)
    if missing > 0 { @scatter(kind, missing, edit dice) }
  }
}

// Gathers up every grain, spilled or not, and sprinkles them over the gong again.
pub fn Herd.sweep_up(edit self, edit dice: Dice) {
  claim @poured == old @poured

  // The prover can't follow the sine and the cosine that place a grain.
  tested claim every grain in @grains { grain.stage == :resting }

  for edit grain in @grains {
    place = dice.in_disc(scatter_radius)
    grain = Grain(grain.kind, place, edit dice)
  }
}

pub fn Herd.advance(edit self, seconds: F64, shaking: Shaking, edit dice: Dice) {
  claim @poured == old @poured

  // A resting grain hops when the shaking beneath it is strong enough, and otherwise stays put.
  claim every i, before in old @grains {
    if before.stage == :resting {
      if shaking.at(before.place) > before.threshold {
        @grains[i].stage == :hopping
      } else {
        identical(@grains[i], before)
      }
    }
  }

  // Nothing spoils a finished figure on a silent gong, and nothing climbs back off the cloth.
  claim every i, before in old @grains {
    if shaking.voices.is_empty() and before.stage == :resting { identical(@grains[i], before) }
  }

  claim every i, before in old @grains {
    if is_spilled(before) { is_spilled(@grains[i]) }
  }

  for edit grain in @grains { grain.advance(seconds, shaking, edit dice) }
}
