// Blotting, under None, on a cushion whose only bear sleeps in the middle of The Well.
import shading { Vec2 }
import ./hand { Tool }
import ./helpers/worlds { dry_world, is_wet, run_until, step, water_on }
import ./rules/bear { Bear }
import ./rules/colony { Founder }
import ./rules/land { Crevice }
import ./rules/pour { Pour }
import ./rules/shelter { Settings }
import ./world { World }

pub fn one_sleeper() -> List<Founder> {
  [Founder { at: Crevice.well.middle, delay: 80, energy: 12 }]
}

fn sleeper(state: World) -> Bear { state.moss.colony.bears[0] }

// The magnifier goes there first, so that it doesn't bend the aim.
fn press(edit state: World, tool: Tool, at: Vec2) {
  state.look_at(at)
  expect state.press(tool, at)
}

fn click(edit state: World, tool: Tool, at: Vec2) {
  press(edit state, tool, at)
  state.release()
}

fn half_a_second(edit state: World) {
  for _ in 0..5 { step(edit state) }
}

test "a drop that's blotted after 4 seconds has lasted just that long, and wakes no one" {
  var state = dry_world(founders: one_sleeper())
  click(edit state, :drip, Crevice.well.middle)
  run_until(edit state, 4)
  state.blot(:well)
  expect state.logbook(:well).last_spell == 40
  half_a_second(edit state)
  expect water_on(state, :well) == 0

  run_until(edit state, 64)
  expect sleeper(state).life.energy == 12 and not sleeper(state).life.has_woken()
  expect state.logbook(:well).last_spell == 40 and state.logbook(:well).changes.is_empty()
}

test "a pool that would last half a minute is gone in half a second" {
  var state = dry_world(founders: one_sleeper())
  press(edit state, :drip, Crevice.well.middle)
  state.hold()
  run_until(edit state, 3)
  state.release()
  var unblotted = copy state
  state.blot(:well)
  half_a_second(edit state)
  expect water_on(state, :well) == 0 and state.logbook(:well).last_spell == 30

  run_until(edit unblotted, 28)
  expect is_wet(unblotted, :well)
}

test "a second drop starts a whole new spell, and Mine has both drops and no blot" {
  var state = dry_world(founders: one_sleeper())
  click(edit state, :drip, Crevice.well.middle)
  run_until(edit state, 4)
  state.blot(:well)
  run_until(edit state, 5)
  click(edit state, :drip, Crevice.well.middle)
  while not sleeper(state).life.has_woken() { step(edit state) }
  expect state.moss.ticks == 130
  run_until(edit state, 20)
  expect state.logbook(:well).last_spell == 101

  own = state.take_diary() else panic("there are drops in it")
  var round = copy own
  drop = Pour { kind: :droplet, at: Crevice.well.middle }
  for tick in 0..200 {
    expect round.next() == (if tick is 0 | 50 { [drop] } else { [] })
  }

  state.choose_habit(own)
  while state.moss.ticks < 350 {
    step(edit state)
    expect is_wet(state, :well)
  }
}

test "a blot leaves a waiting timer alone, but ends a soak, which then waits in full" {
  var state = dry_world(founders: one_sleeper()), soaks = List<Int>()
  state.adjust(:nick, Settings { is_on: true, soak_every: 60, soak_length: 20 })
  while state.moss.ticks < 1240 {
    if state.moss.ticks is 100 | 630 { state.blot(:nick) }
    was_wet = is_wet(state, :nick)
    step(edit state)
    if is_wet(state, :nick) and not was_wet { soaks.push(state.moss.ticks) }
    if 635 <= state.moss.ticks < 1230 { expect water_on(state, :nick) == 0 }
  }

  // The ticks that end at 1:00 and at 1:03 are both wet.
  expect soaks == [600, 1230] and state.logbook(:nick).last_spell == 31
  expect state.logbook(:nick).changes == [0]
}

test "mist across a border goes from the blotted side, and lasts as ever on the other" {
  var state = dry_world(founders: one_sleeper())
  click(edit state, :mist, Crevice.seam.middle.mix(Crevice.scratch.middle, 0.5))
  run_until(edit state, 1)
  var unblotted = copy state
  state.blot(:seam)
  for ticks in 0..100 {
    for cell, depth in state.moss.water.depths {
      if not state.moss.ground[cell].belongs_to(:seam) {
        expect depth == unblotted.moss.water.depths[cell]
      }
    }

    if ticks == 5 {
      expect water_on(state, :seam) == 0 < water_on(unblotted, :seam)
      expect any cell, place in state.moss.ground {
        place.belongs_to(:scratch) and state.moss.water.moisture(cell) == :wet
      }
    }

    step(edit state)
    step(edit unblotted)
  }
}

test "under a held mister, a blot still ends the spell for the sheet and the sleeper alike" {
  var state = dry_world(founders: one_sleeper())
  press(edit state, :mist, Crevice.well.middle)
  run_until(edit state, 7)
  state.blot(:well)
  while not sleeper(state).life.has_woken() {
    step(edit state)
    expect is_wet(state, :well)
  }

  expect state.moss.ticks == 150 and state.logbook(:well).last_spell == 70
}

test "a blot keeps the counts, and adds the wakings that it ends" {
  var state = World.new(1)
  run_until(edit state, 95)
  before = copy state.count.earned
  state.blot(:well)
  expect state.moss.earned == before and before.of(:well, :quick).wakings > 0
  run_until(edit state, 96)
  expect state.count.earned.of(:well, :quick).wakings > before.of(:well, :quick).wakings + 50
}
