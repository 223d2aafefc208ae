// A bear in its place on the moss, and how it crawls.
import random { Rng }
import shading { Vec2, direction }
import ./algae { Algae }
import ./crowd { Crowd }
import ./film { Film }
import ./land { Cell, Crevice, Land }
import ./life { Life, Moisture }

// How far a bear crawls in a tick, and how far ahead it smells food.
const stride: F32 = 0.17
const reach: F32 = 3.5

// `came_from` and `last_heading` are from the tick before, so that the picture can glide between
// ticks. `woke_in` is where its latest waking began, if it has had one.
pub type Body {
  pub readonly at: Vec2,
  pub readonly heading: F32,
  pub readonly cell: Cell,
  pub readonly came_from: Vec2,
  pub readonly last_heading: F32,
  pub readonly distance_crawled: F32 = 0,
  pub readonly woke_in: Cell,
}
  // The rules go by the cell, and the picture by the place, so the two have to agree.
  claim @cell == land.cell_at(@at)

pub fn Body.new(at: Vec2, heading: F32) -> Body {
  cell = land.cell_at(at)
  Body { at, heading, cell, came_from: at, last_heading: heading, woke_in: cell }
}

pub data Bear { id: Int, life: Life, body: Body, generation: Int = 0, eggs_laid: Int = 0 }

// A bear that could curl is never left out where it isn't wet, and so is never the one that dries.
pub spec fn Bear.heeds_the_water(self, water: Film) -> Bool {
  if @life.can_afford_to_curl() {
    @life.stage != :dried and (not @life.is_out() or water.moisture(@body.cell) == :wet)
  } else {
    true
  }
}

// Between ticks, a blot may leave such a bear out in a thin film, but never one that the next tick
// could dry.
pub spec fn Bear.will_be_warned(self, water: Film, ground: Land) -> Bool {
  if @life.can_afford_to_curl() {
    @life.stage != :dried
      and (not @life.is_out() or water.depths[@body.cell] > ground[@body.cell].drying)
  } else {
    true
  }
}

pub spec fn Bear.is_where(self, was: Bear) -> Bool {
  identical(@body.at, was.body.at) and @body.cell == was.body.cell
}

// It has lived through one tick where it lies, and if that woke it, it knows where.
pub spec fn Bear.has_reacted(self, was: Bear, moisture: Moisture) -> Bool {
  ticked = life.after_tick(was.life, moisture)
  wakes = was.life.stage == :dormant and ticked.stage == :waking
  body = if wakes { Body { ..was.body, woke_in: was.body.cell } } else { was.body }
  identical(self, Bear { ..was, life: ticked, body })
}

// A sleeper on the blotted ground has all of its delay to wait, and no other bear is touched.
pub spec fn Bear.is_after_blot(self, was: Bear, crevice: Crevice, ground: Land) -> Bool {
  if was.life.stage == :dormant and ground[was.body.cell].belongs_to(crevice) {
    identical(self, Bear { ..was, life: life.after_break(was.life) })
  } else {
    identical(self, was)
  }
}

// Only a bear that's active and wet can move or eat, and it has one mouthful at most.
pub spec fn Bear.has_foraged(self, was: Bear, moisture: Moisture) -> Bool {
  (@id, @generation, @eggs_laid) == (was.id, was.generation, was.eggs_laid)
    and @body.woke_in == was.body.woke_in
    and if was.life.stage == :active and moisture == :wet {
      @life == was.life or @life == life.after_meal(was.life)
    } else {
      @life == was.life and @is_where(was)
    }
}

// All that can become of a bear in one tick. It lives through that tick once, and then, if it's
// active and wet, it may move, eat a mouthful and lay an egg.
pub spec fn Bear.is_a_tick_after(self, was: Bear, moisture: Moisture) -> Bool {
  ticked = life.after_tick(was.life, moisture)
  wakes = was.life.stage == :dormant and ticked.stage == :waking
  (@id, @generation) == (was.id, was.generation)
    and @body.woke_in == (if wakes { was.body.cell } else { was.body.woke_in })
    and if ticked.stage == :active and moisture == :wet {
      @has_kept_or_laid(ticked, was.eggs_laid)
        or @has_kept_or_laid(life.after_meal(ticked), was.eggs_laid)
    } else {
      @life == ticked and @eggs_laid == was.eggs_laid and @is_where(was)
    }
}

spec fn Bear.has_kept_or_laid(self, before: Life, eggs_before: Int) -> Bool {
  if @eggs_laid == eggs_before { return @life == before }
  @eggs_laid == eggs_before + 1 and before.can_lay() and @life == life.after_laying(before)
}

pub spec fn Bear.is_ready_to_lay(self, water: Film) -> Bool {
  @life.stage == :active and @life.energy == life.full and water.moisture(@body.cell) == :wet
}

// A parent has paid for one egg, and is otherwise as it was.
pub spec fn Bear.has_laid(self, was: Bear) -> Bool {
  @eggs_laid == was.eggs_laid + 1
    and @life.energy == was.life.energy - life.endowment
    and identical(self, Bear { ..was, life: life.after_laying(was.life), eggs_laid: @eggs_laid })
}

// A new egg lies where its parent is, with nearly its delay, and has all of that delay to wait.
pub spec fn Bear.is_new_egg_of(self, parent: Bear) -> Bool {
  (@life.stage, @life.ticks, @life.age, @life.energy) == (:dormant, 0, 0, life.endowment)
    and @life.is_egg()
    and (@life.delay - parent.life.delay).abs() <= life.largest_mutation
    and identical(@body.at, parent.body.at)
    and @generation == parent.generation + 1
    and @eggs_laid == 0
}

// Where it is when time has gone this share of the way from one tick to the next.
pub fn Body.place_at(self, progress: F32) -> Vec2 { @came_from.mix(@at, progress) }

pub fn Body.stand(edit self) { (@came_from, @last_heading) = (@at, @heading) }

pub fn Body.wake(edit self) { @woke_in = @cell }

// Takes one step toward food and away from other bears, or turns back from the water's edge.
pub fn Body.crawl(edit self, food: Algae, water: Film, others: Crowd, edit rng: Rng) {
  // A bear never crawls out of the wet, or off the moss.
  claim @cell == old @cell or water.moisture(@cell) == :wet
  claim identical(@at, old @at) or land.outwardness(@at) < 1

  left = @smell(-0.7, food, water) - @feel(-0.6, others)
  right = @smell(0.7, food, water) - @feel(0.6, others)
  @heading += shading.sign(F32(right - left)) * 0.14 + F32(rng.float() - 0.5) * 0.3

  // It dawdles where it has something to eat, and room to eat it.
  is_content = food.beads[@cell] > 0 and others.others_at(@at, @at) == 0
  step = if is_content or @feel(0, others) > 0 { stride * 0.35 } else { stride }
  ahead = @at + direction(@heading) * step
  cell = land.cell_at(ahead)
  if water.moisture(cell) == :wet and land.outwardness(ahead) < 0.98 {
    (@at, @cell) = (ahead, cell)
    @distance_crawled += step
  } else {
    @heading += 0.4
  }
}

// The beads that lie to one side of straight ahead, or -1 if it isn't wet there.
fn Body.smell(self, turn: F32, food: Algae, water: Film) -> Int {
  cell = land.cell_at(@at + direction(@heading + turn) * reach)
  if water.moisture(cell) == :wet { food.beads[cell] } else { -1 }
}

// How much the bears to one side put it off, in beads.
fn Body.feel(self, turn: F32, others: Crowd) -> Int {
  others.others_at(@at + direction(@heading + turn) * 1.6, @at) * 5
}

// ## Why a bear should wait

// What a bear has, together with what it has given to its eggs.
spec fn Bear.means(self) -> Int { @life.energy + @eggs_laid * life.endowment }

// One bear from its last tick asleep, through some or all of one waking, in any weather.
spec fn is_one_waking(story: [Bear], weather: [Moisture]) -> Bool {
  story.size == weather.size >= 2
    and (story[0].life.stage, story[1].life.stage) == (:dormant, :waking)
    and every at in 1..story.size { story[at].is_a_tick_after(story[at - 1], weather[at]) }
    and every at in 1..story.size - 1 { story[at].life.is_out() }
}

// However a waking goes, its gain is the bear's change in energy, plus 10 for each egg. And however
// far the bear crawls, the waking belongs to the cell where it slept.
pub proof fn a_waking_accounts_for_every_unit(story: [Bear], weather: [Moisture]) {
  require is_one_waking(story, weather)

  spec (before, now) = (story[0], story[story.size - 1])
  claim now.life.waking.gain()
    == now.life.energy - before.life.energy + 10 * (now.eggs_laid - before.eggs_laid)
  claim now.life.waking.paid == (if now.life.stage == :curling { 5 } else { 3 })
  claim now.body.woke_in == before.body.cell

  if story.size > 2 {
    a_waking_accounts_for_every_unit(story[..story.size - 1], weather[..story.size - 1])
  }
}

// One bear from tick to tick, through a wet spell that finds it asleep.
spec fn is_wet_spell(story: [Bear]) -> Bool {
  story.size > 0
    and (story[0].life.stage, story[0].life.ticks) == (:dormant, 0)
    and every at in 1..story.size { story[at].is_a_tick_after(story[at - 1], :wet) }
}

// If the film turns thin within 4.5 seconds of its waking, a bear curls up poorer than it was,
// however much food there is. Or else it's too weak to curl at all, or has died of old age.
pub proof fn a_passing_splash_never_pays(story: [Bear], after: Bear) {
  require is_wet_spell(story)
  require 0 <= story.size - 1 - story[0].life.delay < 45
  require after.is_a_tick_after(story[story.size - 1], :thin)

  claim if after.life.stage == :curling {
    after.means() < story[0].means()
  } else {
    after.life.energy < life.curling_cost + life.waking_cost or after.life.stage == :spent
  }

  each_mouthful_takes_time(story)
}

// However quick a bear is, and however much food there is, a spell of 5.6 seconds or less leaves
// it no richer. Or else it's too weak to curl, or has died of old age.
pub proof fn a_short_spell_leaves_no_bear_richer(story: [Bear], after: Bear) {
  require is_wet_spell(story)
  require story.size - 1 <= 56
  require after.is_a_tick_after(story[story.size - 1], :thin)

  claim if after.life.stage is :dormant | :curling {
    after.means() <= story[0].means()
  } else {
    after.life.energy < life.curling_cost + life.waking_cost or after.life.stage == :spent
  }

  each_mouthful_takes_time(story)
}

// Once a bear has woken, its time goes on stretching out and then on chewing.
proof fn each_mouthful_takes_time(story: [Bear]) {
  require is_wet_spell(story)

  spec now = story[story.size - 1]
  spec awake_for = story.size - 1 - story[0].life.delay
  spec mouthfuls = now.means() - story[0].means() + life.waking_cost
  claim now.life.delay == story[0].life.delay
  claim match now.life.stage {
    :dormant =>
      awake_for < 0 and now.life.ticks == story.size - 1 and now.means() == story[0].means()
    :waking => now.life.ticks == awake_for and mouthfuls == 0
    :active | :spent => life.waking_time
        + mouthfuls * life.chewing_time
        + (if now.life.stage == :active { now.life.ticks } else { 0 })
      <= awake_for
    :curling | :dried => false
  }

  if story.size > 1 { each_mouthful_takes_time(story[..story.size - 1]) }
}
