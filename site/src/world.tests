import ./rules/land

fn World.run(edit self, seconds: Int) {
  for _ in 0..seconds * 8 { @advance(0.125) }
}

fn World.green_at(self, at: Vec2) -> F32 { @dampness.patches[land.cell_at(at)].green }

test "the rules take ten ticks a second" {
  var state = World.new(1)
  state.run(2)
  expect state.moss.ticks == 20
}

test "leaves are green within seconds of a drop, and brown again after it has dried" {
  var state = World { ..World.new(1), watering: habit.drought() }
  at = vec2(-30, -40)
  state.water(Pour { kind: :drop, at })
  state.run(3)
  expect state.green_at(at) > 0.9 and state.green_at(vec2(30, -40)) == 0
  state.run(25)
  expect state.green_at(at) < 0.05
}
