// A whole bear, which is a life and a body. The specs here say what each step of the rules may do
// to one, for the claims of the colony and the cushion.
import ./body { Body }
import ./film { Film }
import ./land { Crevice, Land }
import ./life { Life, Moisture }

pub data Bear { id: Int, life: Life, body: Body, generation: Int = 0, eggs_laid: Int = 0 }

// A bear that could curl is never left out where it isn't wet, and so is never the one that dries.
pub spec fn Bear.heeds_the_water(self, water: Film) -> Bool {
  if @life.can_afford_to_curl() {
    @life.stage != :dried and (not @life.is_out() or water.moisture(@body.cell) == :wet)
  } else {
    true
  }
}

// Between ticks, a blot may leave such a bear out in a thin film, but never one that the next tick
// could dry.
pub spec fn Bear.will_be_warned(self, water: Film, ground: Land) -> Bool {
  if @life.can_afford_to_curl() {
    @life.stage != :dried
      and (not @life.is_out() or water.depths[@body.cell] > ground[@body.cell].drying)
  } else {
    true
  }
}

pub spec fn Bear.is_where(self, was: Bear) -> Bool {
  identical(@body.at, was.body.at) and @body.cell == was.body.cell
}

// It has lived through one tick where it lies, and if that woke it, it knows where.
pub spec fn Bear.has_reacted(self, was: Bear, moisture: Moisture) -> Bool {
  ticked = life.after_tick(was.life, moisture)
  wakes = was.life.stage == :dormant and ticked.stage == :waking
  body = if wakes { was.body.after_waking() } else { was.body }
  identical(self, Bear { ..was, life: ticked, body })
}

// A sleeper on the blotted ground has all of its delay to wait, and no other bear is touched.
pub spec fn Bear.is_after_blot(self, was: Bear, crevice: Crevice, ground: Land) -> Bool {
  if was.life.stage == :dormant and ground[was.body.cell].belongs_to(crevice) {
    identical(self, Bear { ..was, life: life.after_break(was.life) })
  } else {
    identical(self, was)
  }
}

// Only a bear that's active and wet can move or eat, and it has one mouthful at most.
pub spec fn Bear.has_foraged(self, was: Bear, moisture: Moisture) -> Bool {
  (@id, @generation, @eggs_laid) == (was.id, was.generation, was.eggs_laid)
    and @body.woke_in == was.body.woke_in
    and if was.life.stage == :active and moisture == :wet {
      @life == was.life or @life == life.after_meal(was.life)
    } else {
      @life == was.life and @is_where(was)
    }
}

// All that can become of a bear in one tick. It lives through that tick once, and then, if it's
// active and wet, it may move, eat a mouthful and lay an egg.
pub spec fn Bear.is_a_tick_after(self, was: Bear, moisture: Moisture) -> Bool {
  ticked = life.after_tick(was.life, moisture)
  wakes = was.life.stage == :dormant and ticked.stage == :waking
  (@id, @generation) == (was.id, was.generation)
    and @body.woke_in == (if wakes { was.body.cell } else { was.body.woke_in })
    and if ticked.stage == :active and moisture == :wet {
      @has_kept_or_laid(ticked, was.eggs_laid)
        or @has_kept_or_laid(life.after_meal(ticked), was.eggs_laid)
    } else {
      @life == ticked and @eggs_laid == was.eggs_laid and @is_where(was)
    }
}

spec fn Bear.has_kept_or_laid(self, before: Life, eggs_before: Int) -> Bool {
  if @eggs_laid == eggs_before { return @life == before }
  @eggs_laid == eggs_before + 1 and before.can_lay() and @life == life.after_laying(before)
}

pub spec fn Bear.is_ready_to_lay(self, water: Film) -> Bool {
  @life.stage == :active and @life.energy == life.full and water.moisture(@body.cell) == :wet
}

// A parent has paid for one egg, and is otherwise as it was.
pub spec fn Bear.has_laid(self, was: Bear) -> Bool {
  @eggs_laid == was.eggs_laid + 1
    and @life.energy == was.life.energy - life.endowment
    and identical(self, Bear { ..was, life: life.after_laying(was.life), eggs_laid: @eggs_laid })
}

// A new egg lies where its parent is, with nearly its delay, and has all of that delay to wait.
pub spec fn Bear.is_new_egg_of(self, parent: Bear) -> Bool {
  (@life.stage, @life.ticks, @life.age, @life.energy) == (:dormant, 0, 0, life.endowment)
    and @life.is_egg()
    and (@life.delay - parent.life.delay).abs() <= life.largest_mutation
    and identical(@body.at, parent.body.at)
    and @generation == parent.generation + 1
    and @eggs_laid == 0
}
