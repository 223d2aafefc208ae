// The whole world of the rules: the land, the water on it and the colony that lives there.
import random { Rng }
import ./bear { Bear }
import ./colony { Colony }
import ./film { Film }
import ./land { Land }
import ./pour { Pour }

pub type Cushion {
  pub readonly ground: Land,
  pub readonly water: Film,
  pub readonly colony: Colony,
  pub readonly ticks: Int = 0,
  rng: Rng,
}

pub fn Cushion.new(seed: Int) -> Cushion {
  var rng = random.new(seed)
  ground = land.survey()
  founders = Colony.new(ground, edit rng)
  Cushion { ground, water: Film.new(), colony: founders, rng }
}

pub fn Cushion.receive(edit self, poured: Pour) { poured.wet(edit @water) }

pub fn Cushion.tick(edit self) {
  @colony.sweep()
  @water.tick(@ground)
  @colony.react(@water)
  @colony.forage(@ground, @water, edit @rng)
  @colony.breed(@water, edit @rng)
  @ticks += 1
}
