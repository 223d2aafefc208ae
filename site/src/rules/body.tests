import shading { vec2 }
import ../helpers/waters { flooded }
import ./land { Ground }
import ./pour { Pour }

// Algae fill the cells that are more than `from_y` down, and no others.
fn algae_below(from_y: F32, edit rng: Rng) -> Algae {
  var ground = land.survey()
  for cell in 0..land.cell_count {
    fertility = if land.center_of(cell).y > from_y { 1.0 } else { 0.0 }
    ground[cell] = Ground { ..ground[cell], fertility }
  }

  Algae.new(ground, edit rng)
}

test "a bear turns toward the food that's beside its path" {
  var rng = random.new(each(0..10))
  (food, water) = (algae_below(0, edit rng), flooded())
  var body = Body.new(vec2(0, -1.5), each(F32(0), F32(3.14)))
  for _ in 0..25 { body.crawl(food, water, Crowd.new(), edit rng) }
  expect food.beads[body.cell] > 0
}

test "a bear roams its puddle, and stays inside it" {
  var rng = random.new(1), water = Film.new()
  food = algae_below(999, edit rng)
  Pour { kind: :drop, at: vec2(0, 0) }.wet(edit water)
  var body = Body.new(vec2(0, 0), 0)
  for _ in 0..2000 {
    body.crawl(food, water, Crowd.new(), edit rng)
    expect body.cell == land.cell_at(body.at) and water.moisture(body.cell) == :wet
  }

  expect body.distance_crawled > 200
}

test "a bear stays on the moss, even when the stone is wet" {
  var rng = random.new(1)
  (food, water) = (algae_below(999, edit rng), flooded())
  var body = Body.new(vec2(90, 0), 0)
  for _ in 0..2000 {
    body.crawl(food, water, Crowd.new(), edit rng)
    expect land.outwardness(body.at) < 1
  }
}

test "a bear steers round a row of others" {
  var rng = random.new(each(0..10)), others = Crowd.new()
  (food, water) = (algae_below(999, edit rng), flooded())
  for x in 0..12 { others.add(vec2(F32(x), 0.7)) }
  var body = Body.new(vec2(0, -0.8), 0.2)
  for _ in 0..50 {
    body.crawl(food, water, others, edit rng)
    expect others.count_at(body.at) == 0
  }
}
