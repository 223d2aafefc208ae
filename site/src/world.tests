import ./helpers/worlds { choose_mine, run_until, world_under }

fn World.green_at(self, at: Vec2) -> F32 { @dampness.greens[land.cell_at(at)] }

test "the rules take ten ticks a second" {
  var state = World.new(1)
  for _ in 0..16 { state.advance(0.125) }
  expect state.moss.ticks == 20
}

test "leaves are green within seconds of a drop, and brown again after it has dried" {
  var state = world_under(:drought)
  at = vec2(-30, -40)
  state.water(Pour { kind: each(:drop, :droplet), at })
  run_until(edit state, 3)
  expect state.green_at(at) > 0.9 and state.green_at(vec2(30, -40)) == 0
  run_until(edit state, 28)
  expect state.green_at(at) < 0.05
}

// What one use of a tool did for a founder. `gain` counts what it gave to eggs.
data Outcome { delay: Int, has_woken: Bool, gain: Int, was_near: Bool }

// `wet_ticks` and `greenest` are for the place where the water fell.
data Trial { outcomes: List<Outcome>, wet_ticks: Int, greenest: F32 }

// Holds a tool over a crevice of a fresh cushion, and waits until all is dry again.
fn trial(tool: Tool, crevice: land.Crevice, seed: Int, seconds: Int = 0) -> Trial {
  var state = world_under(:drought, seed)
  var wet_ticks = 0, greenest: F32 = 0
  founders = copy state.moss.colony.bears
  state.look_at(crevice.middle)
  expect state.press(:pointer, tool, crevice.middle)
  state.hold(:pointer)
  while state.moss.water.depths.sum() > 0 or state.moss.census().whole.awake > 0 {
    if state.moss.ticks == seconds * 10 { state.release(:pointer) }
    state.advance(0.1)
    if state.moss.water.moisture(land.cell_at(crevice.middle)) == :wet { wet_ticks += 1 }
    greenest = max(greenest, state.green_at(crevice.middle))
  }

  outcomes = founders.map(was => {
    now = state.moss.colony.find(was.id) else panic("bear {was.id} has died")
    Outcome {
      delay: was.life.delay,
      has_woken: now.life != was.life,
      gain: now.life.energy + now.eggs_laid * 10 - was.life.energy,
      was_near: (was.body.at - crevice.middle).length() < 14,
    }
  })

  Trial { outcomes, wet_ticks, greenest }
}

fn Trial.near(self) -> List<Outcome> { @outcomes.filter(one => one.was_near) }

fn Trial.woken(self) -> List<Outcome> { @outcomes.filter(one => one.has_woken) }

fn mean_gain(all: [Outcome], delays_from: Int, to: Int) -> F64 {
  chosen = all.filter(one => delays_from <= one.delay <= to)
  expect chosen.size >= 5
  F64(chosen.sum(one => one.gain)) / F64(chosen.size)
}

test "a puff of mist in the sun earns no bear anything, and the patient sleep through it" {
  crevice = each(land.Crevice.nick, land.Crevice.scratch, land.Crevice.furrow)
  all = trial(:mist, crevice, seed: each(1, 2, 3)).near()
  for one in all {
    // It lasts half a second longer outside Sunny Nick, which lets the very quickest break even.
    may_break_even = one.delay < 10 and crevice != :nick
    if one.has_woken or one.delay <= 40 {
      expect one.gain <= (if may_break_even { 0 } else { -1 })
    }

    if one.delay > 55 { expect not one.has_woken }
  }

  expect mean_gain(all, 5, 25) < -1.5 and mean_gain(all, 60, 100) == 0.0
}

test "the same puff lasts in a deep crevice, where it pays quick risers and costs the patient" {
  all = trial(:mist, each(land.Crevice.fold, land.Crevice.well), seed: each(1, 2, 3)).near()
  expect mean_gain(all, 5, 25) > 2.0 and mean_gain(all, 70, 100) < -2.0
}

test "one drop in the sun greens the leaves and passes, and leaves no bear richer" {
  crevice = each(land.Crevice.nick, land.Crevice.scratch, land.Crevice.furrow)
  drop = trial(:drip, crevice, seed: each(1, 2, 3))
  expect 40 <= drop.wet_ticks <= 55 and drop.greenest > 0.9
  expect drop.woken().size >= 10
  for one in drop.woken() { expect one.gain <= 0 and one.delay <= 55 }
}

test "one drop lasts in The Well, where it pays some quick risers and costs the patient" {
  drop = trial(:drip, :well, seed: each(1, 2, 3))
  expect 90 <= drop.wet_ticks <= 120
  expect drop.woken().count(one => one.delay <= 30 and one.gain > 0) >= 5
  expect mean_gain(drop.woken(), 61, 100) <= -3.0
}

test "two seconds of the dropper make a pool that pays quick risers, even in the sun" {
  pool = trial(:drip, :nick, seed: each(1, 2, 3), seconds: 2)
  expect pool.wet_ticks >= 150
  expect mean_gain(pool.woken(), 5, 30) >= 4.0 and mean_gain(pool.woken(), 5, 100) > 0.0
}

test "a pool that's kept up pays the patient too, but quick risers best" {
  pool = trial(:drip, each(land.Crevice.nick, land.Crevice.well), seed: each(1, 2, 3), seconds: 8)
  all = pool.near()
  expect mean_gain(all, 5, 25) > mean_gain(all, 35, 60) > mean_gain(all, 70, 100) > 0.0

  // It's the same with the notebook's three bands, and for all that wake, even at the shore.
  for some_bears in [all, pool.woken()] {
    expect mean_gain(some_bears, 5, 30)
      > mean_gain(some_bears, 31, 60)
      > mean_gain(some_bears, 61, 100)
      > 0.0
  }
}

test "a drop that's aimed through the glass lands on what's seen there" {
  var state = World.new(1)
  expect state.press(:pointer, :drip, state.lens.at + vec2(-36, 0))
  expect state.moss.water.moisture(land.cell_at(state.lens.at)) == :wet
  expect state.moss.water.moisture(land.cell_at(state.lens.at + vec2(-36, 0))) == :dry
}

test "carrying the magnifier spills nothing, and ends when it's let go" {
  var state = World.new(1)
  start = state.lens.at
  expect not state.press(:pointer, each(Tool.all), start + vec2(-48, 0))
  state.move(start + vec2(-58, -30))
  state.release(:pointer)
  state.move(vec2(0, 0))
  expect state.lens.at == start + vec2(-10, -30) and state.moss.water.depths.sum() == 0
}

test "a held dropper drips three times a second, and a held mister sprays where it's moved" {
  var state = World.new(1)
  expect state.press(:pointer, :drip, vec2(-50, -20))
  state.hold(:pointer)
  run_until(edit state, 1)
  expect state.splashes.map(one => one.shape) == [:rings, :rings, :rings, :rings]

  expect state.press(:pointer, :mist, vec2(-50, -20))
  state.move(vec2(0, -70))
  run_until(edit state, 2)
  expect state.moss.water.moisture(land.cell_at(vec2(20, -70))) == :wet
}

test "a click is one drop however many ticks it lasts, even just after a hold" {
  var state = World.new(1)
  expect state.press(:pointer, :drip, vec2(-50, -20))
  state.hold(:pointer)
  state.release(:pointer)
  expect state.press(:pointer, :drip, vec2(0, -70))
  run_until(edit state, 1)
  expect state.splashes.map(one => one.at) == [vec2(-50, -20), vec2(0, -70)]
}

test "a held key drips under the glass wherever that goes, and pays the pointer no heed" {
  var state = World.new(1)
  (start, goal) = (state.lens.at, vec2(-50, -20))
  expect state.press(:key, :drip, start)
  state.hold(:key)
  state.look_at(goal)
  state.move(vec2(0, -70))
  state.release(:pointer)
  state.advance(0.7)
  expect state.is_pressed(:key) and not state.is_pressed(:pointer)
  state.release(:key)
  state.advance(0.4)
  expect state.splashes.map(one => one.at) == [start, goal, goal]
}

test "the diary has all that the viewer's hand pours, and none of the habit's water" {
  var state = world_under(:faithful)
  run_until(edit state, 2)
  expect state.choose_habit(:mine) == :refused

  at = vec2(-50, -20)
  expect state.press(:pointer, :drip, at)
  state.hold(:pointer)
  run_until(edit state, 3)
  state.release(:pointer)
  run_until(edit state, 4)
  own = choose_mine(edit state)
  var round = copy own
  for tick in 0..21 {
    expect round.next()
      == (if tick is 0 | 2 | 5 | 8 | 20 { [Pour { kind: :droplet, at }] } else { [] })
  }

  // The diary has started afresh, so there's nothing new for Mine to repeat.
  run_until(edit state, 5)
  expect choose_mine(edit state) == own
}

test "one click and a wait of 20 seconds make a habit of the same drop every 20 seconds" {
  var state = world_under(:drought)
  at = land.Crevice.nick.middle
  expect state.press(:pointer, :drip, at)
  state.release(:pointer)
  first = state.wet_ticks_of_round(at)
  expect first == List.filled_by(45, tick => tick)

  expect choose_mine(edit state).seconds() == 20
  for _ in 0..3 { expect state.wet_ticks_of_round(at) == first }
}

// Runs for 20 seconds, and returns the ticks after which a place was wet.
fn World.wet_ticks_of_round(edit self, at: Vec2) -> List<Int> {
  var wet_ticks = List<Int>()
  for tick in 0..200 {
    @tick()
    if @moss.water.moisture(land.cell_at(at)) == :wet { wet_ticks.push(tick) }
  }

  wet_ticks
}

test "looking at a place brings the magnifier there" {
  var state = World.new(1)
  expect not state.press(:pointer, :look, vec2(-50, -20))
  expect state.lens.at == vec2(-50, -20)
}

test "a bear that's touched under the glass is followed, until the magnifier is taken away" {
  var state = World.new(1)
  chosen = state.moss.colony.nearest_living(state.lens.at + vec2(3, 0)) else panic("no bears")
  seen_at = state.lens.at + (chosen.body.at - state.lens.at) * 6.8
  state.pick_out_bear(seen_at)
  expect not state.press(:pointer, :look, seen_at)
  state.release(:pointer)
  run_until(edit state, 20)
  state.keep_up(5)
  latest = state.followed else panic("it's lost")
  expect latest.id == chosen.id and latest.body.distance_crawled > 2
  expect (state.lens.at - latest.body.at).length() < 0.2

  expect not state.press(:pointer, :drip, state.lens.at + vec2(48, 0))
  state.move(state.lens.at + vec2(58, 0))
  expect state.followed is none
}

test "the glass can be dragged by a place where there's a bear" {
  var state = World.new(1)
  at = (state.moss.colony.nearest_living(vec2(0, 0)) else panic("no bears")).body.at
  state.look_at(at)
  state.pick_out_bear(at)
  expect not state.press(:pointer, :look, at)
  state.move(at + vec2(1, 0))
  expect state.followed is not none and state.lens.at == at
  state.move(vec2(30, 0))
  expect state.followed is none and state.lens.at == vec2(30, 0)
}

test "the picture has every bear, on its way from where it was a tick ago to where it is" {
  var state = world_under(:faithful)
  run_until(edit state, 8)
  before = copy state.moss.colony
  state.advance(0.125)
  poses = state.poses()
  expect poses.size == state.moss.colony.bears.size and state.progress == 0.25

  var moved = 0
  for at, one in state.moss.colony.bears {
    from = (before.find(one.id) else one).body.at
    expect (poses[at].at - (from * 0.75 + one.body.at * 0.25)).length() < 0.001
    if from != one.body.at { moved += 1 }
  }

  expect moved > 500
}

test "a pool at the cushion's right edge leaves its left edge dry" {
  var state = world_under(:drought)
  expect state.press(:pointer, :drip, vec2(112, -20))
  state.hold(:pointer)
  run_until(edit state, 5)
  expect state.moss.water.moisture(land.cell_at(vec2(124, -20))) == :wet
  expect state.moss.water.moisture(land.cell_at(vec2(-124, -20))) == :dry
}

// The figures are the living, the sum of their delays, the wakings and the water that's left. They
// were recorded from a run, so that any change to a habit's water shows.
test "if the viewer pours nothing, each habit's first five minutes end with the recorded figures" {
  set_time_limit(2m)
  (routine, figures) = each(
    (Routine.changeable, [2709, 136394, 30107, 2245485]),
    (Routine.teasing, [4610, 318406, 19746, 15059651]),
    (Routine.faithful, [3498, 131253, 39966, 5107837]),
  )

  var state = world_under(routine)
  state.advance(300)
  (whole, moss) = (state.count.whole, state.moss)
  expect [whole.living(), whole.total_delay, moss.colony.ledger.wakings, moss.water.depths.sum()]
    == figures
}
