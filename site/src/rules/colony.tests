import ../helpers/waters { flooded }
import ./life { Delay }

// An active bear with this much energy.
fn adult(delay: Delay, energy: life.Energy, at: Vec2 = vec2(0, 0), heading: F32 = 0) -> Bear {
  var one = Bear { id: 0, life: Life.new(delay, 10, age: 1), body: Body.new(at, heading) }
  while one.life.stage != :active or one.life.energy < energy {
    one.life.tick(:wet)
    if one.life.is_hungry() { one.life.eat() }
  }

  one
}

// Algae that have been eaten bare.
fn no_food() -> Algae {
  var rng = random.new(1)
  var food = Algae.new(land.survey(), edit rng)
  for cell in 0..land.cell_count {
    while food.graze(cell) {}
  }

  food
}

fn colony_of(members: [Bear]) -> Colony {
  bears = List.filled_by(members.size, id => Bear { ..members[id], id })
  Colony {
    bears,
    food: no_food(),
    ledger: Ledger { supplied: stored_in(bears) },
    next_id: bears.size,
  }
}

// The delays of the eggs that 1,700 parents lay, who all have this one.
fn delays_of_eggs(delay: Delay, seed: Int) -> List<Int> {
  var rng = random.new(seed), colony = colony_of(List.filled(1700, adult(delay, 22)))
  colony.breed(flooded(), edit rng)
  colony.bears[1700..].map(egg => Int(egg.life.delay))
}

test "an egg's delay strays up to 0.8 seconds from its parent's, as often one way as the other" {
  delays = delays_of_eggs(50, each(1, 2, 3))
  expect delays.size == 1700 and delays.min() == 42 and delays.max() == 58

  // Each of the seventeen is expected 100 times, give or take ten.
  for delay in 42..=58 { expect 60 < delays.count(one => one == delay) < 140 }
}

test "no egg's delay is under half a second or over ten" {
  (quickest, slowest) = (delays_of_eggs(5, 1), delays_of_eggs(100, 1))
  expect quickest.min() == 5 and quickest.max() == 13
  expect slowest.min() == 92 and slowest.max() == 100
}

test "the 6,000th bear is the last, and a parent that finds no room keeps its energy" {
  var rng = random.new(1), colony = colony_of(List.filled(5998, adult(50, 22)))
  colony.breed(flooded(), edit rng)
  expect colony.bears.size == 6000
  expect colony.bears[..4].map(one => Int(one.life.energy)) == [12, 12, 22, 22]
  before = colony.bears
  colony.breed(flooded(), edit rng)
  expect colony.bears == before
}

test "in a colony, a bear steers round a row of sleepers" {
  var rng = random.new(each(0..10))
  barren = land.survey().map(ground => land.Ground { ..ground, fertility: 0.0 })
  water = flooded()
  row = List.filled_by(12, x => Bear {
    id: 0,
    life: Life.new(50, 10),
    body: Body.new(vec2(F32(x), 0.7), 0),
  })

  var colony = colony_of([adult(50, 10, vec2(0, -0.8), 0.2)] + row)
  for _ in 0..50 {
    colony.forage(barren, water, edit rng)
    at = colony.bears[0].body.at
    expect not (0 <= at.x < 12 and 0 <= at.y < 1.5)
  }

  expect colony.bears[0].body.distance_crawled > 4
}
