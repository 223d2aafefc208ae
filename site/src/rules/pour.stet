// The ways in which water reaches the moss.
import shading { Vec2, smoothstep }
import ./film { Film }
import ./land { Cell }

// A drop adds to the film, so drops in one place make a pool. Mist only clings, and tops the film
// up to its own depth, however long it's sprayed. A droplet is the dropper's lighter drop, and a
// spritz is a lighter mist. A soak is the Soak timer's water, which is as deep as mist.
pub table Kind | is_drop: Bool | radius: F32 | depth: F32 {
  drop         | true          | 20          | 3600
  droplet      | true          | 20          | 1110
  mist         | false         | 34          | 1110
  spritz       | false         | 34          | 680
  soak         | false         | 34          | 1110
}

pub data Pour { kind: Kind, at: Vec2 }

pub fn Pour.wet(self, edit water: Film) {
  claim every cell in 0..land.cell_count { water.depths[cell] >= (old water.depths)[cell] }

  for cell in @cells() { @wet_cell(cell, edit water) }
}

// The cells that it might reach.
pub fn Pour.cells(self) -> List<Cell> { land.cells_around(@at, @kind.radius) }

pub fn Pour.wet_cell(self, cell: Cell, edit water: Film) {
  depth = @kind.depth_at((land.center_of(cell) - @at).length())
  total = if @kind.is_drop { water.depths[cell] + depth } else { depth }
  water.fill(cell, min(total, film.greatest_depth))
}

pub fn Kind.full_depth(self) -> film.Depth { @depth.to_int_clamped(0, film.greatest_depth) }

fn Kind.depth_at(self, distance: F32) -> film.Depth {
  core = @radius * (if @is_drop { 0.3 } else { 0.65 })
  (@depth * smoothstep(@radius, core, distance)).to_int_clamped(0, film.greatest_depth)
}
