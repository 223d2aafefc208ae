// Helpers for the tests that run a world with no page.
import ../rules/bear { Bear }
import ../rules/colony { Founder }
import ../rules/habit { Habit }
import ../rules/land { Crevice }
import ../rules/watering { Routine }
import ../world { World }

// A fresh world whose habit was chosen at 0:00.
pub fn world_under(routine: Routine, seed: Int = 1, founders: List<Founder>? = none) -> World {
  var state = World.new(seed, founders)
  expect state.choose_habit(routine) == :as_asked
  state
}

// Chooses Mine, which has to go as asked, and returns the habit that it plays.
pub fn choose_mine(edit state: World) -> Habit {
  expect state.choose_habit(:mine) == :as_asked
  state.watering.own else panic("Mine has no habit")
}

// Takes one tick. Sixteenths of a second add up exactly, so whole seconds fall on whole ticks.
pub fn step(edit state: World) {
  before = state.moss.ticks
  while state.moss.ticks == before { state.advance(0.0625) }
}

pub fn run_until(edit state: World, second: Int) {
  while state.moss.ticks < second * 10 { step(edit state) }
}

pub fn is_wet(state: World, crevice: Crevice) -> Bool {
  state.moss.water.moisture(land.cell_at(crevice.middle)) == :wet
}

pub fn water_on(state: World, crevice: Crevice) -> Int {
  var total = 0
  for cell, depth in state.moss.water.depths {
    if state.moss.ground[cell].belongs_to(crevice) { total += depth }
  }

  total
}

// The bears that have no close neighbors.
pub fn apart(all: [Bear], gap: F32) -> List<Bear> {
  all.filter(one => all.count(other => (other.body.at - one.body.at).length() < gap) == 1)
}

// The page's first cushion always has these bears.
pub fn founders_apart() -> List<Bear> { apart(World.new(1).moss.colony.bears, 2.5) }

// A blue bear near the middle of the first cushion.
pub fn lone_patient_founder() -> Bear {
  founders_apart().first_where(one => one.life.delay >= 80 and one.body.at.length() < 30)
    else panic("there's no such founder")
}
