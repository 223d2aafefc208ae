test "the glass enlarges what's under it, and its camera takes in all that it shows" {
  lens = Magnifier { at: vec2(10, 20), power: 5 }
  expect lens.place_seen_at(vec2(10, 20)) == vec2(10, 20)
  expect 11.6 < lens.place_seen_at(vec2(20, 20)).x < 12
  expect lens.place_seen_at(vec2(56.9, 20)).x < lens.camera().top_left.x + lens.camera().size.x
  expect lens.place_seen_at(vec2(70, 20)) == vec2(70, 20)
}

test "it's gripped by its rim or its handle, and not by its glass" {
  lens = Magnifier { at: vec2(0, 0) }
  expect lens.is_gripped_at(vec2(-48, 0)) and lens.is_gripped_at(vec2(64, 48))
  expect not lens.is_gripped_at(vec2(30, 0)) and not lens.is_gripped_at(vec2(-64, -48))
}

test "it stays in reach, and within its powers" {
  var lens = Magnifier { at: vec2(0, 0) }
  lens.move_to(vec2(-900, 40))
  lens.zoom(100)
  expect (lens.at - vec2(-118.8, 40)).length() < 0.001 and lens.power == 14
  lens.zoom(0)
  expect lens.power == 3
}
