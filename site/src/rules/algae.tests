test "algae grow only where it's wet, and only on the moss" {
  ground = land.survey()
  var rng = random.new(1), water = Film.new()
  var food = Algae { beads: List.filled(cell_count, 0) }
  for cell in 0..cell_count {
    water.fill(cell, if cell % 2 == 0 { 900 } else { film.thin_depth })
  }

  for _ in 0..100 { _ = food.grow(ground, water, edit rng) }
  for cell, beads in food.beads {
    expect beads == 0 or (cell % 2 == 0 and ground[cell].is_moss)
  }

  expect food.beads.sum() > 2000
}
