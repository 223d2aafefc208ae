import shading { Vec2, vec2 }
import ./crowd
import ./shelter { SoakWait, SpritzWait }

fn Cushion.run(edit self, ticks: Int) {
  for _ in 0..ticks { @tick() }
}

fn Cushion.keep_wet(edit self, at: Vec2, ticks: Int) {
  for _ in 0..ticks {
    @receive(Pour { kind: :mist, at })
    @tick()
  }
}

test "nothing changes in a drought" {
  var cushion = Cushion.new(1)
  before = cushion.colony
  cushion.run(200)
  expect cushion.colony == before and before.bears.size == 2600
}

test "a wet spell wakes just the bears under it whose delays it outlasts" {
  var cushion = Cushion.new(1)
  cushion.keep_wet(vec2(20, 10), 30)
  for bear in cushion.colony.bears {
    distance = (bear.body.at - vec2(20, 10)).length()
    if distance < 20 { expect bear.life.is_out() == (bear.life.delay <= 30) }
    if distance > 38 { expect bear.life.stage == :dormant }
  }

  expect cushion.colony.ledger.wakings == cushion.colony.bears.count(bear => bear.life.is_out()) > 0
}

test "a long wet spell brings eggs, and everyone is asleep or gone once it has dried" {
  var cushion = Cushion.new(1)
  cushion.keep_wet(vec2(60, 0), 300)
  expect cushion.colony.bears.count(bear => bear.generation > 0) > 100
  cushion.run(250)
  expect cushion.colony.bears.all(bear => bear.life.stage == :dormant)
}

test "an egg that's laid in the wet wakes after just its own delay" {
  var cushion = Cushion.new(1), laid_at = Map<Int, Int>(), hatched = Set<Int>()
  for _ in 0..300 {
    cushion.keep_wet(vec2(60, 0), 1)
    for bear in cushion.colony.bears {
      if bear.generation == 0 or (bear.body.at - vec2(60, 0)).length() > 20 { continue }
      if bear.life.stage == :dormant { _ = laid_at.get_or_insert(bear.id, cushion.ticks) }
      if bear.life.stage == :waking and hatched.add(bear.id) {
        expect laid_at.get(bear.id) == cushion.ticks - bear.life.delay
      }
    }
  }

  expect hatched.size > 50
}

test "in a crowded crevice, most of the bears that are out keep clear of the others" {
  var overlapping = 0, out = 0
  for seed in 1..=3 {
    var cushion = Cushion.new(seed)
    cushion.keep_wet(vec2(60, 0), 400)
    bears = cushion.colony.bears
    for bear in bears.filter(one => one.life.stage == :active) {
      out += 1
      if bears.count(other => (other.body.at - bear.body.at).length() < 0.8) > 1 {
        overlapping += 1
      }
    }
  }

  // About 36% overlap another bear or an egg. If they take no notice of each other, 59% do.
  expect out > 1000 and overlapping * 100 < out * 45
}

test "the founders are on the moss, and no two begin on one spot" {
  cushion = Cushion.new(each(1, 2))
  var others = crowd.Crowd.new()
  for bear in cushion.colony.bears {
    expect cushion.ground[bear.body.cell].is_moss and others.count_at(bear.body.at) == 0
    others.add(bear.body.at)
  }
}

test "a bear is found by its id, until it has died and faded" {
  var cushion = Cushion.new(1)
  cushion.keep_wet(vec2(60, 0), 700)
  expect cushion.colony.ledger.lost > 0
  for id in 0..=cushion.colony.next_id {
    expect cushion.colony.find(id) == cushion.colony.bears.first_where(bear => bear.id == id)
  }
}

test "the census counts every egg and every bear that dries out" {
  var cushion = Cushion.new(1), eggs = Set<Int>(), dried = Set<Int>()
  for tick in 0..1000 {
    is_misting = if tick < 400 { tick % 80 == 0 } else { tick < 700 }
    if is_misting { cushion.keep_wet(vec2(-50, -40), 1) } else { cushion.tick() }
    for bear in cushion.colony.bears {
      if bear.generation > 0 { _ = eggs.add(bear.id) }
      if bear.life.stage == :dried { _ = dried.add(bear.id) }
    }
  }

  expect cushion.census().eggs_laid == eggs.size > 0
  expect cushion.census().dried_out == dried.size > 0
}

test "a cushion that never dries stays within its limit, and doesn't die out" {
  set_time_limit(2m)
  var cushion = Cushion.new(1)
  for tick in 0..3000 {
    cushion.keep_wet(vec2(F32(tick % 5 - 2), F32(tick / 5 % 5 - 2)) * 42, 1)
  }

  expect 3000 < cushion.census().whole.living() <= 6000 and cushion.census().dried_out < 100
}

// This goes by the map's own formulas, and not by the survey.
fn is_ground_of(crevice: Crevice, cell: Cell) -> Bool {
  at = land.center_of(cell)
  land.outwardness(at) < 1 and land.nearest_crevice(at) == crevice
}

test "a habit's water misses sheltered ground, and lands as ever everywhere else" {
  (crevice, kind) = (each(Crevice.all), each(Kind.all))
  var open = Cushion.new(1, [])
  var sheltered = copy open
  sheltered.set_shelter(crevice, Settings { is_on: true })
  for k in 0..60 {
    poured = Pour { kind, at: crevice.middle + shading.direction(F32(k) * 2.4) * F32(k) }
    open.receive(poured)
    sheltered.receive_from_habit(poured)
  }

  expect 0 < sheltered.water.depths.sum() < open.water.depths.sum()
  for cell, depth in sheltered.water.depths {
    expect depth == (if is_ground_of(crevice, cell) { 0 } else { open.water.depths[cell] })
  }
}

test "a timer tops up all of its own ground, leaves a pool as it is, and wets nothing else" {
  crevice = each(Crevice.all)
  (spritz_every, depth) = each((some(SpritzWait(20)), 680), (none, 1110))
  soak_every: SoakWait? = if spritz_every is none { 20 } else { none }
  var moss = Cushion.new(1, [])
  moss.set_shelter(crevice, Settings { is_on: true, spritz_every, soak_every })
  moss.receive(Pour { kind: :drop, at: crevice.middle })
  pool = copy moss.water.depths
  for _ in 0..200 { _ = moss.run_timers(crevice) }
  for cell, before in pool {
    expect moss.water.depths[cell]
      == (if is_ground_of(crevice, cell) { max(before, depth) } else { before })
  }
}

// Pours the deepest water that there can be over the whole cushion and the stone around it.
fn Cushion.flood(edit self) {
  for cell in 0..land.cell_count { @water.fill(cell, film.greatest_depth) }
}

test "a blot thins all of its own ground, however deep, and leaves the rest as it was" {
  crevice = each(Crevice.all)
  var moss = Cushion.new(1, [])
  moss.flood()
  moss.blot(crevice)
  for cell, depth in moss.water.depths {
    expect if is_ground_of(crevice, cell) {
      moss.water.moisture(cell) == :thin
    } else {
      depth == 6000
    }
  }
}

test "blotting dry ground changes nothing" {
  var moss = Cushion.new(1)
  before = copy moss
  moss.blot(each(Crevice.all))
  expect moss.water == before.water and moss.colony == before.colony
}

test "a pool beside blotted ground runs in, and wets its edge again" {
  var moss = Cushion.new(1, [])
  moss.flood()
  moss.blot(:seam)
  moss.run(5)
  expect moss.water.moisture(land.cell_at(Crevice.seam.middle)) == :dry
  expect any cell in 0..land.cell_count {
    is_ground_of(:seam, cell) and moss.water.moisture(cell) == :wet
  }
}

test "bears that are out when their ground is blotted all curl, however often it's pressed" {
  (crevice, presses) = (each(Crevice.nick, Crevice.well), each(1, 3))
  var moss = Cushion.new(1)
  moss.keep_wet(crevice.middle, 60)
  out = moss.colony.bears.filter(one => one.life.is_out() and is_ground_of(crevice, one.body.cell))
  for _ in 0..presses { moss.blot(crevice) }
  moss.tick()
  for was in out { expect moss.colony.find(was.id)?.life.stage == :curling }
  moss.run(4)
  expect out.size > 50 and moss.colony.ledger.dried_out == 0
}

test "a blot starts its own sleepers' waits again, even if water comes before the next tick" {
  between = Crevice.seam.middle.mix(Crevice.scratch.middle, 0.5)
  var moss = Cushion.new(1), waits = Set<(Bool, Int)>()
  moss.keep_wet(between, 20)
  moss.blot(:seam)
  moss.keep_wet(between, 1)
  for one in moss.colony.bears {
    if one.life.stage == :dormant and (one.body.at - between).length() < 20 {
      _ = waits.add((is_ground_of(:seam, one.body.cell), one.life.ticks))
    }
  }

  expect waits.size == 2 and waits.has((true, 1)) and waits.has((false, 21))
}

test "a blot restarts the timers just when a soak is under way" {
  (ticks, is_soaking) = each((0, false), (299, false), (300, true), (349, true), (350, false))
  settings = Settings { is_on: true, spritz_every: 7 }
  var moss = Cushion.new(1, [])
  for crevice in [Crevice.nick, :well] {
    moss.set_shelter(crevice, settings)
    for _ in 0..ticks { _ = moss.run_timers(crevice) }
  }

  moss.blot(:nick)
  expect moss.shelter_of(:nick).ticks == (if is_soaking { 0 } else { ticks })
  expect moss.shelter_of(:nick).settings == settings and moss.shelter_of(:well).ticks == ticks
}
