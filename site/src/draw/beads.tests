import ../rules/cushion

test "each unit of food is one bead, in its own cell or on that cell's edge" {
  food = cushion.Cushion.new(1).colony.food
  drawn = all_of(food)
  expect drawn.size == food.beads.sum() > 5000

  var next = 0
  for cell, count in food.beads {
    for bead in drawn[next..next + count] {
      offset = (bead.at - land.center_of(cell)).abs()
      expect max(offset.x, offset.y) <= land.cell_size / 2
    }

    next += count
  }
}
