// All the bears and their food, with the books that account for every unit of their energy.
import math { tau }
import random { Rng }
import shading { Vec2, vec2 }
import ./algae { Algae }
import ./bear { Bear }
import ./body { Body }
import ./crowd { Crowd }
import ./film { Film }
import ./land { Crevice, Land }
import ./life { Life, curling_cost, waking_cost }

pub const founder_count = 2600

// Food usually runs short well before this. No eggs are laid beyond it, to spare a slow computer.
pub const most_bears = 6000

// `supplied` is the energy that there was at the start, and all that the algae have made since.
// `lost` is what the dead took with them. The rest count events.
pub data Ledger {
  supplied: Int,
  wakings: Int = 0,
  curlings: Int = 0,
  lost: Int = 0,
  dried_out: Int = 0,
}

spec fn Ledger.spent(self) -> Int { @wakings * waking_cost + @curlings * curling_cost }

// The bears are in order of their ids, which count up from 0 as they're laid.
pub type Colony {
  pub readonly bears: List<Bear>,
  pub readonly food: Algae,
  pub readonly ledger: Ledger,
  pub readonly next_id: Int,
}
  // Energy comes only from the algae, and goes only to waking, to curling and with the dead.
  claim stored_in(@bears) + @food.beads.sum() + @ledger.spent() + @ledger.lost == @ledger.supplied
  claim @bears.size <= most_bears

  // No bear is ever out on the stone.
  claim every bear in @bears { land.outwardness(bear.body.at) < 1 }

  // No two bears ever share an id, so one that's followed can't turn into another.
  claim every later in 0..@bears.size {
    every earlier in 0..later { @bears[earlier].id < @bears[later].id }
  }
  claim every bear in @bears { bear.id < @next_id }

pub fn stored_in(bears: [Bear]) -> Int { bears.sum(bear => bear.life.energy) }

pub spec fn held_by_faded(bears: [Bear]) -> Int {
  bears.filter(bear => bear.life.has_faded()).sum(bear => bear.life.energy)
}

pub spec fn eggs_laid_by(bears: [Bear]) -> Int { bears.sum(bear => bear.eggs_laid) }

pub spec fn Colony.heeds(self, water: Film) -> Bool {
  every bear in @bears { bear.heeds_the_water(water) }
}

pub spec fn Colony.will_be_warned(self, water: Film, ground: Land) -> Bool {
  every bear in @bears { bear.will_be_warned(water, ground) }
}

// The founders are asleep, and each delay is as likely in one place as in any other.
pub fn Colony.new(ground: Land, edit rng: Rng) -> Colony {
  claim every bear in result.bears { bear.life.stage == :dormant and bear.life.ticks == 0 }

  var bears = List<Bear>(), others = Crowd.new()
  for id in 0..founder_count {
    at = free_place(others, edit rng)
    others.add(at)
    bears.push(founder(id, at, edit rng))
  }

  food = Algae.new(ground, edit rng)
  ledger = Ledger { supplied: stored_in(bears) + food.beads.sum() }
  Colony { bears, food, ledger, next_id: founder_count }
}

// A founder that's chosen, and not left to chance.
pub data Founder { at: Vec2, delay: life.Delay, energy: life.Energy }
  where land.outwardness(at) < 1 and energy >= waking_cost

// The eggs' ids start where they always do, since that's how they're counted.
pub fn Colony.of(founders: [Founder], take food: Algae) -> Colony {
  require founders.size <= founder_count
  claim every bear in result.bears { bear.life.stage == :dormant and bear.life.ticks == 0 }

  var bears = List<Bear>()
  for id, one in founders {
    bears.push(Bear {
      id,
      life: Life.new(one.delay, one.energy, age: 1),
      body: Body.new(one.at, 0),
    })
  }

  ledger = Ledger { supplied: stored_in(bears) + food.beads.sum() }
  Colony { bears, food, ledger, next_id: founder_count }
}

fn founder(id: Int, at: Vec2, edit rng: Rng) -> Bear {
  delay = rng.between(life.shortest_delay, life.longest_delay)
  Bear {
    id,
    life: Life.new(delay, rng.between(8, 16), age: rng.between(1, life.lifespan / 2)),
    body: Body.new(at, F32(rng.float() * tau)),
  }
}

// Places in the crevices are the likeliest.
fn free_place(others: Crowd, edit rng: Rng) -> Vec2 {
  loop {
    at = vec2(F32(rng.float() - 0.5), F32(rng.float() - 0.5)) * land.extent
    is_free = land.outwardness(at) <= 0.96 and others.count_at(at) == 0
    if is_free and rng.chance(0.3 + F64(land.hollowness(at))) { return at }
  }
}

// Every bear lives through one tick in the water that's around it.
pub fn Colony.react(edit self, water: Film) {
  claim @bears.size == old @bears.size
  claim every at, was in old @bears { @bears[at].has_reacted(was, water.moisture(was.body.cell)) }

  // What the bears pay is booked as spent, and as nothing else.
  claim identical(@food, old @food)
  claim @ledger.supplied == old @ledger.supplied and @ledger.lost == old @ledger.lost

  for at in 0..@bears.size {
    edit bear = @bears[at]
    before = bear.life.stage
    bear.life.tick(water.moisture(bear.body.cell))
    if bear.life.stage == before { continue }
    if bear.life.stage == :waking {
      bear.body.wake()
      @ledger.wakings += 1
    }

    if bear.life.stage == :curling { @ledger.curlings += 1 }
    if bear.life.stage == :dried { @ledger.dried_out += 1 }
  }
}

// Each sleeper on a crevice's ground starts its wait again, as it does under any thin film.
pub fn Colony.break_spell(edit self, crevice: Crevice, ground: Land) {
  claim identical(self, Colony { ..old self, bears: @bears }) and @bears.size == old @bears.size
  claim every at, was in old @bears { @bears[at].is_after_blot(was, crevice, ground) }

  for edit bear in @bears {
    if bear.life.stage == :dormant and ground[bear.body.cell].belongs_to(crevice) {
      bear.life.tick(:thin)
    }
  }
}

// A hungry bear in the wet only goes without if its cell is bare.
spec fn has_fed_if_it_could(now: Bear, was: Bear, food: Algae, water: Film) -> Bool {
  if was.life.is_hungry() and water.moisture(was.body.cell) == :wet {
    now.life.energy > was.life.energy or food.beads[now.body.cell] == 0
  } else {
    true
  }
}

// The algae grow, and the active bears that are in the wet crawl and eat.
pub fn Colony.forage(edit self, ground: Land, water: Film, edit rng: Rng) {
  claim @bears.size == old @bears.size
  claim every at, was in old @bears { @bears[at].has_foraged(was, water.moisture(was.body.cell)) }
  claim if old @heeds(water) { @heeds(water) }

  // Only wet cells grow algae, and each mouthful is a bead from the cell that the bear has reached.
  spec before = old @bears
  spec beads = old @food.beads
  claim every cell in 0..land.cell_count {
    @food.beads[cell] <= beads[cell] + algae.most_growth(cell, water)
  }

  claim every at, was in before {
    cell = @bears[at].body.cell
    if @bears[at].life.energy > was.life.energy {
      @food.beads[cell] < beads[cell] + algae.most_growth(cell, water)
    }
  }

  claim every at, was in before { has_fed_if_it_could(@bears[at], was, @food, water) }

  // Algae keep while they aren't wet, and the books only record their growth.
  claim every cell in 0..land.cell_count {
    water.moisture(cell) == :wet or @food.beads[cell] == beads[cell]
  }

  claim identical(@ledger, Ledger { ..old @ledger, supplied: @ledger.supplied })
  claim @ledger.supplied >= old @ledger.supplied

  @ledger.supplied += @food.grow(ground, water, edit rng)
  var others = Crowd.new()
  for bear in @bears { others.add(bear.body.at) }
  for at in 0..@bears.size {
    invariant every later in at..before.size { identical(@bears[later], before[later]) }
    invariant every done in 0..at {
      has_fed_if_it_could(@bears[done], before[done], @food, water)
    }

    edit bear = @bears[at]
    bear.body.stand()
    if bear.life.stage != :active or water.moisture(bear.body.cell) != :wet { continue }
    bear.body.crawl(@food, water, others, edit rng)
    if bear.life.is_hungry() and @food.graze(bear.body.cell) { bear.life.eat() }
  }
}

spec fn ready_to_lay(bears: [Bear], water: Film) -> [Bear] {
  bears.filter(bear => bear.is_ready_to_lay(water))
}

// Each bear that's full and in the wet lays an egg.
pub fn Colony.breed(edit self, water: Film, edit rng: Rng) {
  spec before = old @bears
  spec parents = ready_to_lay(before, water)

  // Each parent has one egg for as long as there's room, and nothing else is added.
  claim @bears.size == min(before.size + parents.size, most_bears)
  claim every k, egg in @bears[before.size..] { egg.is_new_egg_of(parents[k]) }
  claim every k, egg in @bears[before.size..] { egg.id == old @next_id + k }
  claim @next_id - old @next_id == @bears.size - before.size

  // The parents pay for them, and no other bear does.
  claim every egg in @bears[before.size..] {
    any at, was in before { egg.is_new_egg_of(was) and @bears[at].has_laid(was) }
  }

  claim every at, was in before {
    identical(@bears[at], was) or (was.is_ready_to_lay(water) and @bears[at].has_laid(was))
  }

  claim eggs_laid_by(@bears[..before.size]) - eggs_laid_by(before) == @bears.size - before.size
  claim stored_in(@bears) == old stored_in(@bears)
  claim identical(@food, old @food) and identical(@ledger, old @ledger)
  claim if old @heeds(water) { @heeds(water) }

  for at in 0..@bears.size {
    invariant @bears.size == before.size + ready_to_lay(before[..at], water).size
    invariant @next_id - old @next_id == @bears.size - before.size
    invariant eggs_laid_by(@bears[..before.size]) - eggs_laid_by(before)
      == @bears.size - before.size
    invariant every k, one in @bears {
      one.id == (if k < before.size { before[k].id } else { old @next_id + k - before.size })
    }

    invariant every later in at..before.size { identical(@bears[later], before[later]) }
    invariant every done in 0..at {
      identical(@bears[done], before[done])
        or (before[done].is_ready_to_lay(water) and @bears[done].has_laid(before[done]))
    }

    invariant every k, egg in @bears[before.size..] {
      egg.is_new_egg_of(ready_to_lay(before[..at], water)[k])
    }

    invariant every egg in @bears[before.size..] {
      any done in 0..at {
        egg.is_new_egg_of(before[done]) and @bears[done].has_laid(before[done])
      }
    }

    prove identical(parents, ready_to_lay(before[..at], water) + ready_to_lay(before[at..], water))

    if @bears.size == most_bears { return }
    edit parent = @bears[at]
    if not parent.life.can_lay() or water.moisture(parent.body.cell) != :wet { continue }
    egg = lay_egg(edit parent, @next_id, edit rng)
    @bears.push(egg)
    @next_id += 1
  }
}

fn lay_egg(edit parent: Bear, id: Int, edit rng: Rng) -> Bear {
  proved require parent.life.can_lay()
  claim result.life.energy == life.endowment == old parent.life.energy - parent.life.energy
  claim (result.life.delay - parent.life.delay).abs() <= life.largest_mutation

  parent.eggs_laid += 1
  Bear {
    id,
    life: parent.life.lay(rng.between(-life.largest_mutation, life.largest_mutation)),
    body: Body.new(parent.body.at, F32(rng.float() * tau)),
    generation: parent.generation + 1,
  }
}

// Removes the dead, once they've faded from sight.
pub fn Colony.sweep(edit self) {
  claim identical(@bears, (old @bears).filter(bear => not bear.life.has_faded()))
  claim identical(@ledger, Ledger { ..old @ledger, lost: @ledger.lost })
  claim @ledger.lost == old @ledger.lost + held_by_faded(old @bears)

  @ledger.lost += stored_in(@bears.filter(bear => bear.life.has_faded()))
  @bears.retain(bear => not bear.life.has_faded())
}

pub fn Colony.eggs_laid(self) -> Int { @next_id - founder_count }

pub fn Colony.nearest_living(self, at: Vec2) -> Bear? {
  claim if result is some(bear) {
    not bear.life.is_dead()
  } else {
    @bears.all(bear => bear.life.is_dead())
  }

  @bears.filter(bear => not bear.life.is_dead()).min_by(bear => (bear.body.at - at).length())
}

pub fn Colony.find(self, id: Int) -> Bear? {
  claim (result is none) == @bears.all(bear => bear.id != id)
  claim every bear in @bears {
    if bear.id == id { identical(result, some(bear)) }
  }

  bear = try @bears.get(@bears.partition_point(bear => bear.id < id))
  if bear.id == id { bear } else { none }
}
