// The food: beads of algae that grow in wet cells. Each bead is one unit of energy.
import random { Rng }
import ./film { Film }
import ./land { Cell, Land, cell_count }

pub const most_beads = 6
pub type Beads = Int where 0 <= it <= most_beads

pub type Algae { pub readonly beads: List<Beads> } where beads.size == cell_count

pub fn Algae.new(ground: Land, edit rng: Rng) -> Algae {
  var algae = Algae { beads: List.filled(cell_count, 0) }
  for _ in 0..60 {
    for cell in 0..cell_count { _ = algae.sprout(cell, ground, edit rng) }
  }

  algae
}

// A wet cell may grow one bead in a tick, and no other cell can.
pub spec fn most_growth(cell: Cell, water: Film) -> Int {
  if water.moisture(cell) == :wet { 1 } else { 0 }
}

// Returns the number of new beads.
pub fn Algae.grow(edit self, ground: Land, water: Film, edit rng: Rng) -> Int {
  claim @beads.sum() == old @beads.sum() + result
  claim every cell in 0..cell_count {
    0 <= @beads[cell] - (old @beads)[cell] <= most_growth(cell, water)
  }

  var grown = 0
  for cell in 0..cell_count {
    if water.moisture(cell) == :wet and @sprout(cell, ground, edit rng) { grown += 1 }
  }

  grown
}

fn Algae.sprout(edit self, cell: Cell, ground: Land, edit rng: Rng) -> Bool {
  if @beads[cell] == most_beads or not rng.chance(ground[cell].fertility) { return false }
  @beads[cell] += 1
  true
}

// Takes a bead from a cell, and returns false if it has none.
pub fn Algae.graze(edit self, cell: Cell) -> Bool {
  claim @beads.sum() == old @beads.sum() - (if result { 1 } else { 0 })
  claim result == ((old @beads)[cell] > 0)
  claim every other in 0..cell_count { other == cell or @beads[other] == (old @beads)[other] }

  if @beads[cell] == 0 { return false }
  @beads[cell] -= 1
  true
}
