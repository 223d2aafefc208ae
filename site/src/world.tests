fn World.run(edit self, seconds: Int) {
  for _ in 0..seconds * 8 { @advance(0.125) }
}

fn World.green_at(self, at: Vec2) -> F32 { @dampness.greens[land.cell_at(at)] }

test "the rules take ten ticks a second" {
  var state = World.new(1)
  state.run(2)
  expect state.moss.ticks == 20
}

test "leaves are green within seconds of a drop, and brown again after it has dried" {
  var state = World { ..World.new(1), watering: habit.drought() }
  at = vec2(-30, -40)
  state.water(Pour { kind: :drop, at })
  state.run(3)
  expect state.green_at(at) > 0.9 and state.green_at(vec2(30, -40)) == 0
  state.run(25)
  expect state.green_at(at) < 0.05
}

test "a drop that's aimed through the glass lands on what's seen there" {
  var state = World.new(1)
  expect state.press(:drip, state.lens.at + vec2(-36, 0))
  expect state.moss.water.moisture(land.cell_at(state.lens.at)) == :wet
  expect state.moss.water.moisture(land.cell_at(state.lens.at + vec2(-36, 0))) == :dry
}

test "carrying the magnifier spills nothing, and ends when it's let go" {
  var state = World.new(1)
  start = state.lens.at
  expect not state.press(each(Tool.all), start + vec2(-48, 0))
  state.move(start + vec2(-58, -30))
  state.release()
  state.move(vec2(0, 0))
  expect state.lens.at == start + vec2(-10, -30) and state.moss.water.depths.sum() == 0
}

test "a held dropper drips three times a second, and a held mister sprays where it's moved" {
  var state = World.new(1)
  expect state.press(:drip, vec2(-50, -20))
  state.run(1)
  expect state.splashes.map(one => one.is_drop) == [true, true, true, true]

  expect state.press(:mist, vec2(-50, -20))
  state.move(vec2(0, -70))
  state.run(1)
  expect state.moss.water.moisture(land.cell_at(vec2(20, -70))) == :wet
}

test "looking at a place brings the magnifier there" {
  var state = World.new(1)
  expect not state.press(:look, vec2(-50, -20))
  expect state.lens.at == vec2(-50, -20)
}

test "a bear that's touched under the glass is followed, until the magnifier is taken away" {
  var state = World.new(1)
  chosen = state.moss.colony.nearest_living(state.lens.at + vec2(3, 0)) else panic("no bears")
  expect not state.press(:look, state.lens.at + (chosen.body.at - state.lens.at) * 6.8)
  state.release()
  state.run(20)
  state.keep_up(5)
  latest = state.followed else panic("it's lost")
  expect latest.id == chosen.id and latest.body.distance_crawled > 2
  expect (state.lens.at - latest.body.at).length() < 0.2

  expect not state.press(:drip, state.lens.at + vec2(48, 0))
  state.move(state.lens.at + vec2(58, 0))
  expect state.followed is none
}

test "the glass can be dragged by a place where there's a bear" {
  var state = World.new(1)
  at = (state.moss.colony.nearest_living(vec2(0, 0)) else panic("no bears")).body.at
  state.look_at(at)
  expect not state.press(:look, at)
  state.move(at + vec2(1, 0))
  expect state.followed is not none and state.lens.at == at
  state.move(vec2(30, 0))
  expect state.followed is none and state.lens.at == vec2(30, 0)
}
