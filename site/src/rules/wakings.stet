// Proofs of what a waking can earn, and so of why a bear should wait. They follow one bear through
// the ticks that `Cushion.tick` allows it.
import ./bear { Bear }
import ./life { Moisture }

// What a bear has, together with what it has given to its eggs.
spec fn means(one: Bear) -> Int { one.life.energy + one.eggs_laid * life.endowment }

// One bear from its last tick asleep, through some or all of one waking, in any weather.
spec fn is_one_waking(story: [Bear], weather: [Moisture]) -> Bool {
  story.size == weather.size >= 2
    and (story[0].life.stage, story[1].life.stage) == (:dormant, :waking)
    and every at in 1..story.size { story[at].is_a_tick_after(story[at - 1], weather[at]) }
    and every at in 1..story.size - 1 { story[at].life.is_out() }
}

// However a waking goes, its gain is the bear's change in energy, plus 10 for each egg. And however
// far the bear crawls, the waking belongs to the cell where it slept.
pub proof fn a_waking_accounts_for_every_unit(story: [Bear], weather: [Moisture]) {
  require is_one_waking(story, weather)

  spec (before, now) = (story[0], story[story.size - 1])
  claim now.life.waking.gain()
    == now.life.energy - before.life.energy + 10 * (now.eggs_laid - before.eggs_laid)
  claim now.life.waking.paid == (if now.life.stage == :curling { 5 } else { 3 })
  claim now.body.woke_in == before.body.cell

  if story.size > 2 {
    a_waking_accounts_for_every_unit(story[..story.size - 1], weather[..story.size - 1])
  }
}

// One bear from tick to tick, through a wet spell that finds it asleep.
spec fn is_wet_spell(story: [Bear]) -> Bool {
  story.size > 0
    and (story[0].life.stage, story[0].life.ticks) == (:dormant, 0)
    and every at in 1..story.size { story[at].is_a_tick_after(story[at - 1], :wet) }
}

// If the film turns thin within 4.5 seconds of its waking, a bear curls up poorer than it was,
// however much food there is. Or else it's too weak to curl at all, or has died of old age.
pub proof fn a_passing_splash_never_pays(story: [Bear], after: Bear) {
  require is_wet_spell(story)
  require 0 <= story.size - 1 - story[0].life.delay < 45
  require after.is_a_tick_after(story[story.size - 1], :thin)

  claim if after.life.stage == :curling {
    means(after) < means(story[0])
  } else {
    after.life.energy < life.curling_cost + life.waking_cost or after.life.stage == :spent
  }

  each_mouthful_takes_time(story)
}

// However quick a bear is, and however much food there is, a spell of 5.6 seconds or less leaves
// it no richer. Or else it's too weak to curl, or has died of old age.
pub proof fn a_short_spell_leaves_no_bear_richer(story: [Bear], after: Bear) {
  require is_wet_spell(story)
  require story.size - 1 <= 56
  require after.is_a_tick_after(story[story.size - 1], :thin)

  claim if after.life.stage is :dormant | :curling {
    means(after) <= means(story[0])
  } else {
    after.life.energy < life.curling_cost + life.waking_cost or after.life.stage == :spent
  }

  each_mouthful_takes_time(story)
}

// Once a bear has woken, its time goes on stretching out and then on chewing.
proof fn each_mouthful_takes_time(story: [Bear]) {
  require is_wet_spell(story)

  spec now = story[story.size - 1]
  spec awake_for = story.size - 1 - story[0].life.delay
  spec mouthfuls = means(now) - means(story[0]) + life.waking_cost
  claim now.life.delay == story[0].life.delay
  claim match now.life.stage {
    :dormant => awake_for < 0 and now.life.ticks == story.size - 1 and means(now) == means(story[0])
    :waking => now.life.ticks == awake_for and mouthfuls == 0
    :active | :spent => life.waking_time
        + mouthfuls * life.chewing_time
        + (if now.life.stage == :active { now.life.ticks } else { 0 })
      <= awake_for
    :curling | :dried => false
  }

  if story.size > 1 { each_mouthful_takes_time(story[..story.size - 1]) }
}
