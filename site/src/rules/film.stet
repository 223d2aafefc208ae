// The film of water on the moss, as a whole depth in each cell.
import ./land { Cell, Crevice, Land, cell_count, columns }
import ./life { Moisture }

// A film is thin up to this depth, and wet above it.
pub const thin_depth = 200

// The leaves hold on to this much, and only what's above it can run or seep away.
pub const held_depth = 1300
pub const greatest_depth = 6000

pub type Depth = Int where 0 <= it <= greatest_depth

pub type Film { pub readonly depths: List<Depth> } where depths.size == cell_count

pub fn Film.new() -> Film {
  claim every cell in 0..cell_count { result.depths[cell] == 0 }

  Film { depths: List.filled(cell_count, 0) }
}

pub fn Film.moisture(self, cell: Cell) -> Moisture {
  depth = @depths[cell]
  if depth > thin_depth { :wet } else if depth > 0 { :thin } else { :dry }
}

spec fn Film.has_pool(self) -> Bool {
  any cell in 0..cell_count { @depths[cell] > held_depth }
}

// Deepens a cell's film to `depth`, unless it's that deep already.
pub fn Film.fill(edit self, cell: Cell, depth: Depth) {
  claim @depths[cell] == max(old @depths[cell], depth)
  claim every other in 0..cell_count { other == cell or @depths[other] == (old @depths)[other] }

  @depths[cell] = max(@depths[cell], depth)
}

// Takes the water off a crevice's ground. It leaves what dries in two ticks, so that the first of
// them has a thin film to warn the bears.
pub fn Film.blot(edit self, crevice: Crevice, ground: Land) {
  claim every cell in 0..cell_count {
    before = (old @depths)[cell]
    @depths[cell]
      == (if ground[cell].belongs_to(crevice) {
        min(before, ground[cell].drying * 2)
      } else {
        before
      })
  }

  for cell in 0..cell_count {
    if ground[cell].belongs_to(crevice) {
      @depths[cell] = min(@depths[cell], ground[cell].drying * 2)
    }
  }
}

// Lets the water run and dry for one tick.
pub fn Film.tick(edit self, ground: Land) {
  // A film always turns thin before it dries, so a bear has its warning.
  claim every cell in 0..cell_count {
    if (old self).moisture(cell) == :wet { @moisture(cell) != :dry }
  }

  // Nor does any other film go sooner than its own drying would take it.
  claim every cell in 0..cell_count {
    if (old @depths)[cell] > ground[cell].drying { @moisture(cell) != :dry }
  }

  // With no pool to run, each cell dries by itself.
  claim if not old @has_pool() {
    every cell in 0..cell_count {
      @depths[cell] == max((old @depths)[cell] - ground[cell].drying, 0)
    }
  }

  // Water doesn't appear by itself, and some goes in every tick until there's none.
  claim @depths.sum() < old @depths.sum() or @depths.sum() == 0

  @run(ground)
  @dry(ground)
}

// Each cell trades with the one on its right and the one below.
fn Film.run(edit self, ground: Land) {
  claim @depths.sum() == old @depths.sum()
  claim every cell in 0..cell_count { @depths[cell] >= min((old @depths)[cell], held_depth) }

  for cell in 0..cell_count - columns {
    if cell % columns < columns - 1 { @level_out(cell, cell + 1, ground) }
    @level_out(cell, cell + columns, ground)
  }
}

fn Film.level_out(edit self, a: Cell, b: Cell, ground: Land) {
  // Water only runs between cells that touch.
  proved require land.share_a_side(a, b)

  if @depths[a] <= held_depth and @depths[b] <= held_depth { return }

  drop = @depths[a] + ground[a].level - @depths[b] - ground[b].level
  (high, low) = if drop > 0 { (a, b) } else { (b, a) }
  free = max(@depths[high] - held_depth, 0)
  amount = min(min(drop.abs(), free) / 12, greatest_depth - @depths[low])
  @depths[high] -= amount
  @depths[low] += amount
}

fn Film.dry(edit self, ground: Land) {
  // Every film gets shallower, so that no wet spell lasts unless it's watered.
  claim every cell in 0..cell_count { @depths[cell] < (old @depths)[cell] or @depths[cell] == 0 }

  for cell in 0..cell_count {
    depth = @depths[cell]
    if depth == 0 { continue }
    seepage = max(depth - held_depth, 0) / 128
    @depths[cell] = max(depth - ground[cell].drying - seepage, 0)
  }
}

spec fn after_tick(before: Film, ground: Land) -> Film {
  var water = before
  water.tick(ground)
  water
}

spec fn after_blot(before: Film, crevice: Crevice, ground: Land) -> Film {
  var water = before
  water.blot(crevice, ground)
  water
}

// However deep its own water was, blotted ground is dry in two ticks, unless there's a pool
// elsewhere that could run in.
pub proof fn blotted_ground_dries(water: Film, crevice: Crevice, ground: Land) {
  require every cell in 0..cell_count {
    ground[cell].belongs_to(crevice) or water.depths[cell] <= held_depth
  }

  spec later = after_tick(after_tick(after_blot(water, crevice, ground), ground), ground)
  claim every cell in 0..cell_count {
    if ground[cell].belongs_to(crevice) { later.moisture(cell) == :dry }
  }
}
