// The whole world of the rules: the land, the water on it and the colony that lives there.
import random { Rng }
import ./algae { Algae }
import ./bear { Bear }
import ./census { Census }
import ./colony { Colony, Founder, eggs_laid_by, held_by_faded }
import ./earnings { Earnings }
import ./film { Film }
import ./land { Cell, Crevice, Land }
import ./life
import ./pour { Kind, Pour }
import ./shelter { Settings, Shelter }

pub type Cushion {
  pub readonly ground: Land,
  pub readonly water: Film,
  pub readonly colony: Colony,
  pub readonly earned: Earnings = Earnings.new(),
  pub readonly ticks: Int = 0,
  shelters: List<Shelter> = List.filled(Crevice.all.size, Shelter.new(Settings {})),
  rng: Rng,
} where shelters.size == Crevice.all.size
  // However it's watered or blotted, the only bears that dry out are those too weak to curl.
  claim @colony.will_be_warned(@water, @ground)

// The seed chooses the founders, unless they're given.
pub fn Cushion.new(seed: Int, chosen: List<Founder>? = none) -> Cushion {
  claim every bear in result.colony.bears { bear.life.stage == :dormant and bear.life.ticks == 0 }
  claim every cell in 0..land.cell_count { result.water.moisture(cell) == :dry }

  var rng = random.new(seed)
  ground = land.survey()
  founders = match chosen {
    some(few) => Colony.of(few, Algae.new(ground, edit rng))
    none => Colony.new(ground, edit rng)
  }

  Cushion { ground, water: Film.new(), colony: founders, rng }
}

pub fn Cushion.census(self) -> Census {
  Census.new(
    @colony.bears,
    @ground,
    eggs_laid: @colony.eggs_laid(),
    dried_out: @colony.ledger.dried_out,
    earned: @earned,
  )
}

pub fn Cushion.receive(edit self, poured: Pour) {
  // Watering changes nothing but the water.
  claim identical(self, Cushion { ..old self, water: @water })

  poured.wet(edit @water)
}

pub fn Cushion.count_afresh(edit self, crevice: Crevice) {
  claim @earned.has_cleared(old @earned, crevice)
  claim identical(self, Cushion { ..old self, earned: @earned })

  @earned.clear(crevice)
}

// ## Shelters

pub fn Cushion.shelter_of(self, crevice: Crevice) -> Shelter { @shelters[Int(crevice)] }

pub fn Cushion.is_sheltered(self, crevice: Crevice) -> Bool { @shelter_of(crevice).settings.is_on }

// This ends any soak there, and both timers begin a full wait.
pub fn Cushion.set_shelter(edit self, crevice: Crevice, settings: Settings) {
  claim @shelter_of(crevice).settings == settings and @shelter_of(crevice).ticks == 0

  // It neither pours nor removes water, and no other crevice's timers notice.
  claim identical(self, Cushion { ..old self, shelters: @shelters })
  claim every other: Crevice {
    other == crevice or @shelter_of(other) == old @shelter_of(other)
  }

  @shelters[Int(crevice)] = Shelter.new(settings)
}

// A habit's water lands just as the viewer's would, except on sheltered ground.
pub fn Cushion.receive_from_habit(edit self, poured: Pour) {
  claim every crevice: Crevice {
    every cell in 0..land.cell_count {
      if @is_sheltered(crevice) and @ground[cell].belongs_to(crevice) {
        @water.depths[cell] == (old @water.depths)[cell]
      }
    }
  }

  claim identical(self, Cushion { ..old self, water: @water })

  for cell in poured.cells() {
    place = @ground[cell]
    if not (place.is_moss and @is_sheltered(place.crevice)) { poured.wet_cell(cell, edit @water) }
  }
}

// Runs a crevice's timers for one tick, and returns the water that they pour.
pub fn Cushion.run_timers(edit self, crevice: Crevice) -> Kind? {
  // They top up all of their own ground and nothing else, and only while it's sheltered.
  claim every cell in 0..land.cell_count {
    before = (old @water.depths)[cell]
    if result is some(kind) and @ground[cell].belongs_to(crevice) {
      @water.depths[cell] == max(before, kind.full_depth())
    } else {
      @water.depths[cell] == before
    }
  }

  claim result == @shelter_of(crevice).due()
  claim if not old @is_sheltered(crevice) { result is none and identical(self, old self) }
  claim identical(self, Cushion { ..old self, water: @water, shelters: @shelters })
  claim every other: Crevice {
    (now, was) = (@shelter_of(other), old @shelter_of(other))
    now.settings == was.settings
      and now.ticks == was.ticks + (if other == crevice and was.settings.is_on { 1 } else { 0 })
  }

  kind = try @shelters[Int(crevice)].tick()
  depth = kind.full_depth()
  for cell in 0..land.cell_count {
    if @ground[cell].belongs_to(crevice) { @water.fill(cell, depth) }
  }

  kind
}

// ## Blotting

// The sleepers are told at once, since more water may come before the next tick could tell them.
pub fn Cushion.blot(edit self, crevice: Crevice) {
  // It leaves none of its own ground wet, takes no water from anywhere else, and never adds any.
  claim every cell in 0..land.cell_count {
    before = (old @water.depths)[cell]
    if @ground[cell].belongs_to(crevice) {
      @water.depths[cell] <= before and @water.moisture(cell) != :wet
    } else {
      @water.depths[cell] == before
    }
  }

  // It ends its own sleepers' waits, and changes no other bear, no algae and no count.
  claim @colony.bears.size == old @colony.bears.size
  claim every at, was in old @colony.bears {
    @colony.bears[at].is_after_blot(was, crevice, @ground)
  }

  claim identical(@colony.food, old @colony.food) and identical(@colony.ledger, old @colony.ledger)
  claim identical(self, Cushion { ..old self, water: @water, colony: @colony, shelters: @shelters })

  // Only a soak that's under way there makes any timers begin a full wait.
  claim every other: Crevice {
    (now, was) = (@shelter_of(other), old @shelter_of(other))
    now.settings == was.settings
      and now.ticks == (if other == crevice and was.due() == :soak { 0 } else { was.ticks })
  }

  @water.blot(crevice, @ground)
  @colony.break_spell(crevice, @ground)

  timers = @shelter_of(crevice)
  if timers.soak_left() > 0 { @set_shelter(crevice, timers.settings) }
}

// ## Time

pub fn Cushion.tick(edit self) {
  // No tick leaves a bear that could curl out where it isn't wet.
  claim @colony.heeds(@water)

  // Only the faded dead are dropped. Each other bear lives one tick in the water that's under it,
  // so no sleeper is ever lost, moved or charged, except that it wakes at the end of its delay.
  spec kept = (old @colony.bears).filter(bear => not bear.life.has_faded())
  claim @colony.bears.size >= kept.size
  claim every at, was in kept {
    @colony.bears[at].is_a_tick_after(was, @water.moisture(was.body.cell))
  }

  // The only bears that are added are new eggs, each from a parent that has just laid one.
  claim every egg in @colony.bears[kept.size..] {
    any at, was in kept {
      egg.is_new_egg_of(@colony.bears[at]) and @colony.bears[at].eggs_laid == was.eggs_laid + 1
    }
  }

  // There's one egg for each that was paid for, and none is given an id that has been used.
  claim @colony.bears.size - kept.size
    == eggs_laid_by(@colony.bears[..kept.size]) - eggs_laid_by(kept)
  claim @colony.bears.size - kept.size == @colony.next_id - old @colony.next_id
  claim every egg in @colony.bears[kept.size..] { egg.id >= old @colony.next_id }

  // Each waking that ends is counted once, on the line for its bear and the place where it woke.
  claim @earned.has_counted(old @earned, @colony.bears, @ground)
  claim every at, now in @colony.bears {
    now.life.has_just_ended_waking()
      == (at < kept.size and kept[at].life.is_out() and not now.life.is_out())
  }

  // Only wet cells grow algae.
  claim every cell in 0..land.cell_count {
    @colony.food.beads[cell] <= (old @colony.food.beads)[cell] + algae.most_growth(cell, @water)
  }

  // Algae keep while they aren't wet, so there's food for the bears to wake to.
  claim every cell in 0..land.cell_count {
    @water.moisture(cell) == :wet or @colony.food.beads[cell] == (old @colony.food.beads)[cell]
  }

  // The books can't be balanced by writing energy off. Only what the faded dead held is lost.
  claim @colony.ledger.lost == old @colony.ledger.lost + held_by_faded(old @colony.bears)
  claim @colony.ledger.supplied >= old @colony.ledger.supplied

  // Every tick takes some water from the moss, if there's any to take.
  claim @water.depths.sum() < old @water.depths.sum() or @water.depths.sum() == 0

  claim @ticks == old @ticks + 1 and identical(@ground, old @ground)
  claim identical(@shelters, old @shelters)

  @colony.sweep()
  @water.tick(@ground)
  @colony.react(@water)
  @colony.forage(@ground, @water, edit @rng)
  @colony.breed(@water, edit @rng)
  @earned.count(@colony.bears, @ground)
  @ticks += 1
}
