import shading
import ./land { Crevice }

test "free water runs down into a crevice" {
  ground = land.survey()
  var water = Film.new()
  for cell in 0..cell_count { water.fill(cell, 3000) }
  for _ in 0..30 { water.run(ground) }
  floor = Crevice.nick.middle
  bank = floor + shading.vec2(-10, -8)
  expect water.depths[land.cell_at(floor)] > 3000 > water.depths[land.cell_at(bank)]
}

test "a film that the leaves can hold stays put, and turns thin before it dries" {
  ground = land.survey()
  cell = land.cell_at(Crevice.nick.middle)
  var water = Film.new(), seen: List<Moisture> = []
  water.fill(cell, held_depth)
  for _ in 0..100 {
    water.tick(ground)
    expect water.depths.sum() == water.depths[cell]
    if seen.last() != water.moisture(cell) { seen.push(water.moisture(cell)) }
  }

  expect seen == [:wet, :thin, :dry]
}
