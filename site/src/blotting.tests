// Blotting, in the world and then on the page. Most of it is under None, on a cushion whose only
// bear sleeps in the middle of The Well.
import shading { Vec2 }
import test_tabs { css, wait }
import ./hand { Tool }
import ./helpers/looking { Viewer, looking_at }
import ./helpers/reading { chosen_buttons, headcount, last_spell, row, wait_for_clock }
import ./helpers/worlds { choose_mine, is_wet, run_until, step, water_on, world_under }
import ./page/session { Opening }
import ./rules/bear { Bear }
import ./rules/colony { Founder }
import ./rules/land { Crevice }
import ./rules/pour { Pour }
import ./rules/shelter { Settings }
import ./world { World }

fn one_sleeper() -> List<Founder> { [Founder { at: Crevice.well.middle, delay: 80, energy: 12 }] }

fn sleeper(state: World) -> Bear { state.moss.colony.bears[0] }

// The magnifier goes there first, so that it doesn't bend the aim.
fn press(edit state: World, tool: Tool, at: Vec2) {
  state.look_at(at)
  expect state.press(:pointer, tool, at)
}

fn click(edit state: World, tool: Tool, at: Vec2) {
  press(edit state, tool, at)
  state.release(:pointer)
}

fn half_a_second(edit state: World) {
  for _ in 0..5 { step(edit state) }
}

test "a drop that's blotted after 4 seconds has lasted just that long, and wakes no one" {
  var state = world_under(:drought, founders: one_sleeper())
  click(edit state, :drip, Crevice.well.middle)
  run_until(edit state, 4)
  state.blot(:well)
  expect state.logbook(:well).last_spell == 40
  half_a_second(edit state)
  expect water_on(state, :well) == 0

  run_until(edit state, 64)
  expect sleeper(state).life.energy == 12 and not sleeper(state).life.has_woken()
  expect state.logbook(:well).last_spell == 40 and state.logbook(:well).changes == [0]
}

test "a pool that would last half a minute is gone in half a second" {
  var state = world_under(:drought, founders: one_sleeper())
  press(edit state, :drip, Crevice.well.middle)
  state.hold(:pointer)
  run_until(edit state, 3)
  state.release(:pointer)
  var unblotted = copy state
  state.blot(:well)
  half_a_second(edit state)
  expect water_on(state, :well) == 0 and state.logbook(:well).last_spell == 30

  run_until(edit unblotted, 28)
  expect is_wet(unblotted, :well)
}

test "a second drop starts a whole new spell, and Mine has both drops and no blot" {
  var state = world_under(:drought, founders: one_sleeper())
  click(edit state, :drip, Crevice.well.middle)
  run_until(edit state, 4)
  state.blot(:well)
  run_until(edit state, 5)
  click(edit state, :drip, Crevice.well.middle)
  while not sleeper(state).life.has_woken() { step(edit state) }
  expect state.moss.ticks == 130
  run_until(edit state, 20)
  expect state.logbook(:well).last_spell == 101

  var round = choose_mine(edit state)
  drop = Pour { kind: :droplet, at: Crevice.well.middle }
  for tick in 0..200 {
    expect round.next() == (if tick is 0 | 50 { [drop] } else { [] })
  }

  while state.moss.ticks < 350 {
    step(edit state)
    expect is_wet(state, :well)
  }
}

test "a blot leaves a waiting timer alone, but ends a soak, which then waits in full" {
  var state = world_under(:drought, founders: one_sleeper()), soaks = List<Int>()
  state.adjust(:nick, Settings { is_on: true, soak_every: 60, soak_length: 20 })
  while state.moss.ticks < 1240 {
    if state.moss.ticks is 100 | 630 { state.blot(:nick) }
    was_wet = is_wet(state, :nick)
    step(edit state)
    if is_wet(state, :nick) and not was_wet { soaks.push(state.moss.ticks) }
    if 635 <= state.moss.ticks < 1230 { expect water_on(state, :nick) == 0 }
  }

  // The ticks that end at 1:00 and at 1:03 are both wet.
  expect soaks == [600, 1230] and state.logbook(:nick).last_spell == 31
  expect state.logbook(:nick).changes == [0]
}

test "mist across a border goes from the blotted side, and lasts as ever on the other" {
  var state = world_under(:drought, founders: one_sleeper())
  click(edit state, :mist, Crevice.seam.middle.mix(Crevice.scratch.middle, 0.5))
  run_until(edit state, 1)
  var unblotted = copy state
  state.blot(:seam)
  for ticks in 0..100 {
    for cell, depth in state.moss.water.depths {
      if not state.moss.ground[cell].belongs_to(:seam) {
        expect depth == unblotted.moss.water.depths[cell]
      }
    }

    if ticks == 5 {
      expect water_on(state, :seam) == 0 < water_on(unblotted, :seam)
      expect any cell, place in state.moss.ground {
        place.belongs_to(:scratch) and state.moss.water.moisture(cell) == :wet
      }
    }

    step(edit state)
    step(edit unblotted)
  }
}

test "under a held mister, a blot still ends the spell for the sheet and the sleeper alike" {
  var state = world_under(:drought, founders: one_sleeper())
  press(edit state, :mist, Crevice.well.middle)
  run_until(edit state, 7)
  state.blot(:well)
  while not sleeper(state).life.has_woken() {
    step(edit state)
    expect is_wet(state, :well)
  }

  expect state.moss.ticks == 150 and state.logbook(:well).last_spell == 70
}

test "a blot keeps the counts, and adds the wakings that it ends" {
  var state = World.new(1)
  run_until(edit state, 95)
  before = copy state.count.earned
  state.blot(:well)
  expect state.moss.earned == before and before.of(:well, :quick).wakings > 0
  run_until(edit state, 96)
  expect state.count.earned.of(:well, :quick).wakings > before.of(:well, :quick).wakings + 50
}

// ## On the page

data OneSleeper {}

OneSleeper is Opening {
  fn founders(self) -> List<Founder>? { one_sleeper() }
}

test "Blot ends a drop's spell short of a sleeper's delay, and leaves the counts and the chart"
    with test_tabs, Opening = OneSleeper {} {
  set_time_limit(12m)
  viewer = looking_at(:well)
  tab = viewer.tab
  marks = tab.count(css(".history line"))
  viewer.touch(Crevice.well.middle)
  wait(4s)
  tab.click("Blot")
  expect last_spell(tab) == 4.0

  wait(1m)
  tab.click("Follow")
  expect tab.texts(css(".portrait dd")).last() == "12 of 22"
  expect tab.texts(css(".waking")) == ["No waking yet."]
  expect tab.texts(css("#sheet h3")) == ["What waking has earned since 0:00"]
  expect tab.count(css(".history line")) == marks
}

test "B ends a pool's spell, and a B that's held down blots only once"
    with test_tabs, Opening = OneSleeper {} {
  set_time_limit(12m)
  viewer = looking_at(:well)
  tab = viewer.tab
  viewer.point_at(Crevice.well.middle)
  tab.pointer_down()
  wait(3s)
  tab.pointer_up()
  tab.key_down("b")
  expect last_spell(tab) == 3.0

  wait(1s)
  viewer.touch(Crevice.well.middle)
  wait(1s)
  tab.key_repeat("b")
  wait(11s)
  expect last_spell(tab) == 10.1
}

test "B does nothing with no sheet open, and blotting dry ground only ends the pause"
    with test_tabs {
  set_time_limit(12m)
  tab = Viewer.new().tab
  tab.click("Pause")
  tab.press("b")
  expect chosen_buttons(tab) == ["Drip", "Pause"]
  tab.click(row(:nick))
  tab.press("b")
  expect chosen_buttons(tab) == ["Drip"]

  tab.click("Hurry")
  tab.press("b")
  expect chosen_buttons(tab) == ["Drip", "Hurry"]
  wait(59s)
  tab.click("Hurry")
  wait_for_clock(tab, "5:00", within: 10s)
  expect headcount(tab).living() == 2709
}
