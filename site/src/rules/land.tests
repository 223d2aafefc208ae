test "each cell holds its own center" {
  for cell in 0..cell_count { expect cell_at(center_of(cell)) == cell }
}

test "a place beyond the grid is given a corner" {
  expect cell_at(vec2(-900, -900)) == 0
  expect cell_at(vec2(900, 900)) == cell_count - 1
}

test "stone surrounds the cushion, inside the grid" {
  for cell, ground in survey() {
    is_on_border = cell % columns is 0 | 83 or cell / columns is 0 | 75
    expect not (is_on_border and ground.is_moss)
  }
}

test "each crevice is a hollow in the moss" (crevice: Crevice) {
  for along in [F32(-0.6), 0, 0.6] {
    floor = crevice.floor_at(along)
    expect outwardness(floor) < 0.9 and hollowness(floor) > 0.9
    expect nearest_crevice(floor) == crevice
  }
}
