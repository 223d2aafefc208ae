fn World.run(edit self, seconds: Int) {
  for _ in 0..seconds * 8 { @advance(0.125) }
}

fn World.green_at(self, at: Vec2) -> F32 { @dampness.greens[land.cell_at(at)] }

test "the rules take ten ticks a second" {
  var state = World.new(1)
  state.run(2)
  expect state.moss.ticks == 20
}

test "leaves are green within seconds of a drop, and brown again after it has dried" {
  var state = World { ..World.new(1), watering: habit.drought() }
  at = vec2(-30, -40)
  state.water(Pour { kind: :drop, at })
  state.run(3)
  expect state.green_at(at) > 0.9 and state.green_at(vec2(30, -40)) == 0
  state.run(25)
  expect state.green_at(at) < 0.05
}

// What one use of a tool did for a founder that was under it. `gain` counts what it gave to eggs.
data Outcome { delay: Int, has_woken: Bool, gain: Int }

// Holds a tool over a crevice of a fresh cushion, and waits until all is dry again.
fn outcomes(tool: Tool, crevice: land.Crevice, seed: Int, seconds: Int = 0) -> List<Outcome> {
  var state = World { ..World.new(seed), watering: habit.drought() }
  founders = state.moss.colony.bears.filter(one => (one.body.at - crevice.middle).length() < 14)
  state.look_at(crevice.middle)
  expect state.press(tool, crevice.middle)
  state.run(seconds)
  state.release()
  while state.moss.water.depths.sum() > 0 or state.moss.census().whole.awake > 0 { state.tick() }

  founders.map(was => {
    now = state.moss.colony.find(was.id) else panic("bear {was.id} has died")
    Outcome {
      delay: was.life.delay,
      has_woken: now.life != was.life,
      gain: now.life.energy + now.eggs_laid * 10 - was.life.energy,
    }
  })
}

fn mean_gain(all: [Outcome], delays_from: Int, to: Int) -> F64 {
  chosen = all.filter(one => delays_from <= one.delay <= to)
  expect chosen.size >= 5
  F64(chosen.sum(one => one.gain)) / F64(chosen.size)
}

test "a puff of mist in the sun earns no bear anything, and the patient sleep through it" {
  crevice = each(land.Crevice.nick, land.Crevice.scratch, land.Crevice.furrow)
  all = outcomes(:mist, crevice, seed: each(1, 2, 3))
  for one in all {
    // It lasts half a second longer outside Sunny Nick, which lets the very quickest break even.
    may_break_even = one.delay < 10 and crevice != :nick
    if one.has_woken or one.delay <= 40 {
      expect one.gain <= (if may_break_even { 0 } else { -1 })
    }

    if one.delay > 55 { expect not one.has_woken }
  }

  expect mean_gain(all, 5, 25) < -1.5 and mean_gain(all, 60, 100) == 0.0
}

test "the same puff lasts in a deep crevice, where it pays quick risers and costs the patient" {
  all = outcomes(:mist, each(land.Crevice.fold, land.Crevice.well), seed: each(1, 2, 3))
  expect mean_gain(all, 5, 25) > 2.0 and mean_gain(all, 70, 100) < -2.0
}

test "one drop from the dropper lasts long enough to pay quick risers, even in the sun" {
  all = outcomes(:drip, :nick, seed: each(1, 2, 3))
  expect mean_gain(all, 5, 25) > 2.0 and mean_gain(all, 70, 100) < 0.0
}

test "a pool that's kept up pays the patient too, but quick risers best" {
  all = outcomes(:drip, each(land.Crevice.nick, land.Crevice.well), seed: each(1, 2, 3), seconds: 8)
  expect mean_gain(all, 5, 25) > mean_gain(all, 35, 60) > mean_gain(all, 70, 100) > 0.0
}

test "a drop that's aimed through the glass lands on what's seen there" {
  var state = World.new(1)
  expect state.press(:drip, state.lens.at + vec2(-36, 0))
  expect state.moss.water.moisture(land.cell_at(state.lens.at)) == :wet
  expect state.moss.water.moisture(land.cell_at(state.lens.at + vec2(-36, 0))) == :dry
}

test "carrying the magnifier spills nothing, and ends when it's let go" {
  var state = World.new(1)
  start = state.lens.at
  expect not state.press(each(Tool.all), start + vec2(-48, 0))
  state.move(start + vec2(-58, -30))
  state.release()
  state.move(vec2(0, 0))
  expect state.lens.at == start + vec2(-10, -30) and state.moss.water.depths.sum() == 0
}

test "a held dropper drips three times a second, and a held mister sprays where it's moved" {
  var state = World.new(1)
  expect state.press(:drip, vec2(-50, -20))
  state.run(1)
  expect state.splashes.map(one => one.is_drop) == [true, true, true, true]

  expect state.press(:mist, vec2(-50, -20))
  state.move(vec2(0, -70))
  state.run(1)
  expect state.moss.water.moisture(land.cell_at(vec2(20, -70))) == :wet
}

test "the diary has all that the viewer's hand pours, and none of the habit's water" {
  var state = World { ..World.new(1), watering: habit.faithful() }
  state.run(2)
  expect state.take_diary() is none

  at = vec2(-50, -20)
  expect state.press(:drip, at)
  state.run(1)
  state.release()
  state.run(1)
  var own = state.take_diary() else panic("there are drops in it")
  for tick in 0..21 {
    expect own.next() == (if tick is 0 | 2 | 5 | 8 { [Pour { kind: :drop, at }] } else { [] })
  }

  expect state.take_diary() is none
}

test "looking at a place brings the magnifier there" {
  var state = World.new(1)
  expect not state.press(:look, vec2(-50, -20))
  expect state.lens.at == vec2(-50, -20)
}

test "a bear that's touched under the glass is followed, until the magnifier is taken away" {
  var state = World.new(1)
  chosen = state.moss.colony.nearest_living(state.lens.at + vec2(3, 0)) else panic("no bears")
  expect not state.press(:look, state.lens.at + (chosen.body.at - state.lens.at) * 6.8)
  state.release()
  state.run(20)
  state.keep_up(5)
  latest = state.followed else panic("it's lost")
  expect latest.id == chosen.id and latest.body.distance_crawled > 2
  expect (state.lens.at - latest.body.at).length() < 0.2

  expect not state.press(:drip, state.lens.at + vec2(48, 0))
  state.move(state.lens.at + vec2(58, 0))
  expect state.followed is none
}

test "the glass can be dragged by a place where there's a bear" {
  var state = World.new(1)
  at = (state.moss.colony.nearest_living(vec2(0, 0)) else panic("no bears")).body.at
  state.look_at(at)
  expect not state.press(:look, at)
  state.move(at + vec2(1, 0))
  expect state.followed is not none and state.lens.at == at
  state.move(vec2(30, 0))
  expect state.followed is none and state.lens.at == vec2(30, 0)
}

test "the picture has every bear, on its way from where it was a tick ago to where it is" {
  var state = World { ..World.new(1), watering: habit.faithful() }
  state.run(8)
  before = copy state.moss.colony
  state.advance(0.125)
  poses = state.poses()
  expect poses.size == state.moss.colony.bears.size and state.progress == 0.25

  var moved = 0
  for at, one in state.moss.colony.bears {
    from = (before.find(one.id) else one).body.at
    expect (poses[at].at - (from * 0.75 + one.body.at * 0.25)).length() < 0.001
    if from != one.body.at { moved += 1 }
  }

  expect moved > 500
}

test "a pool at the cushion's right edge leaves its left edge dry" {
  var state = World { ..World.new(1), watering: habit.drought() }
  expect state.press(:drip, vec2(112, -20))
  state.run(5)
  expect state.moss.water.moisture(land.cell_at(vec2(124, -20))) == :wet
  expect state.moss.water.moisture(land.cell_at(vec2(-124, -20))) == :dry
}

// Any change to a habit's water shows in these figures, which are from before the dropper had
// drops of its own.
test "if the viewer pours nothing, each habit's first five minutes are what they always were" {
  set_time_limit(2m)
  (watering, figures) = each(
    (habit.changeable(), [2709, 136394, 30107, 2245485]),
    (habit.teasing(), [4610, 318406, 19746, 15059651]),
    (habit.faithful(), [3498, 131253, 39966, 5107837]),
  )

  var state = World { ..World.new(1), watering }
  state.advance(300)
  (whole, moss) = (state.count.whole, state.moss)
  expect [whole.living(), whole.total_delay, moss.colony.ledger.wakings, moss.water.depths.sum()]
    == figures
}
