import shading { vec2 }
import ./land { Crevice }

// The number of ticks for which the middle of a crevice stays wet.
fn spell_after(kind: Kind, times: Int, crevice: Crevice) -> Int {
  ground = land.survey()
  var water = Film.new(), ticks = 0
  for _ in 0..times { Pour { kind, at: crevice.middle }.wet(edit water) }
  while water.moisture(land.cell_at(crevice.middle)) == :wet {
    water.tick(ground)
    ticks += 1
  }

  ticks
}

test "a drop wets the moss all round where it lands, and nowhere else" {
  var water = Film.new()
  at = vec2(30, -20)
  Pour { kind: each(:drop, :droplet), at }.wet(edit water)
  for cell in 0..land.cell_count {
    distance = (land.center_of(cell) - at).length()
    if distance < 16 { expect water.moisture(cell) == :wet }
    if distance > 20 { expect water.moisture(cell) == :dry }
  }
}

test "the same mist passes in a sunny crevice, and lasts in a deep one" {
  expect spell_after(:mist, 1, :nick) == 46
  expect spell_after(:mist, 1, :well) == 102
}

test "the dropper's drop lasts just as long as a puff of mist" {
  crevice = each(Crevice.all)
  expect spell_after(:droplet, 1, crevice) == spell_after(:mist, 1, crevice)
}

// A bear may crawl to wherever stays wet longest. With `a_short_spell_leaves_no_bear_richer`, this
// covers any bears and any algae that the drop might find.
test "one drop in the middle of a sunny crevice keeps no cell wet for over 5.6 seconds" {
  ground = land.survey()
  middle = each(Crevice.nick, Crevice.scratch, Crevice.furrow).middle

  // The viewer's aim may be off by as much as two cells.
  for k in 0..=36 {
    var water = Film.new()
    miss = shading.direction(F32(k) * 2.4) * F32(k).sqrt()
    Pour { kind: :droplet, at: middle + miss }.wet(edit water)
    for _ in 0..57 { water.tick(ground) }
    for cell in 0..land.cell_count { expect water.moisture(cell) != :wet }
  }
}

test "drops add up, but mist doesn't" {
  expect spell_after(:drop, 2, :nick) > spell_after(:drop, 1, :nick) + 20
  expect spell_after(:droplet, 2, :nick) > spell_after(:droplet, 1, :nick) + 20
  expect spell_after(:mist, 5, :nick) == spell_after(:mist, 1, :nick)
}

test "even a flood is gone within a minute" { expect spell_after(:drop, 100, :well) < 600 }

test "water may be poured anywhere" (kind: Kind, x: i16, y: i16) {
  var water = Film.new()
  at = vec2(F32(x), F32(y))
  Pour { kind, at }.wet(edit water)
  if at.length() < 100 { expect water.moisture(land.cell_at(at)) == :wet }
  if at.length() > 210 { expect water.depths.sum() == 0 }
}
