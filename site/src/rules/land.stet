// The shape of the cushion and its crevices, and the grid of cells that the rules divide it into.
// Places are measured from the cushion's middle, with y running down. A bear is about two units
// long.
import shading { Vec2, noise, saturate, smoothstep, vec2 }

pub const columns = 84
pub const rows = 76
pub const cell_count = columns * rows
pub const cell_size: F32 = 3

// The size of the whole grid, which takes in some of the stone around the cushion.
pub const extent = vec2(F32(columns), F32(rows)) * cell_size
pub const radii = vec2(110, 96)

pub type Cell = Int where 0 <= it < cell_count

// A place beyond the grid is given the nearest cell inside it.
pub fn cell_at(at: Vec2) -> Cell {
  column = (at.x / cell_size + F32(columns / 2)).to_int_clamped(0, columns - 1)
  row = (at.y / cell_size + F32(rows / 2)).to_int_clamped(0, rows - 1)
  row * columns + column
}

pub fn center_of(cell: Cell) -> Vec2 {
  vec2(F32(cell % columns) + 0.5, F32(cell / columns) + 0.5) * cell_size - extent / 2
}

pub spec fn share_a_side(a: Cell, b: Cell) -> Bool {
  (a % columns - b % columns).abs() + (a / columns - b / columns).abs() == 1
}

// The cells of the square that reaches this far each way from a place.
pub fn cells_around(at: Vec2, reach: F32) -> List<Cell> {
  (first, last) = (cell_at(at - vec2(reach, reach)), cell_at(at + vec2(reach, reach)))
  var cells = List<Cell>()
  for row in first / columns..=last / columns {
    for column in first % columns..=last % columns { cells.push(row * columns + column) }
  }

  cells
}

// How far a place is from the middle, where 1 is the cushion's lumpy edge.
pub fn outwardness(at: Vec2) -> F32 {
  (at / radii).length() + (noise(at * 0.028 + vec2(7.3, 2.1)) - 0.5) * 0.17
}

// A crevice runs `half_length` each way from its middle, and its ends curve aside by `bend`. The
// deeper it is, from 0 to 1, the longer it keeps its water.
pub table Crevice | label: Str | middle: Vec2 | angle: F32 | half_length: F32 | bend: F32
    | depth: F32 {
  nick    | "Sunny Nick"  | vec2(-58, -42) | -0.9 | 30 | 9   | 0.1
  scratch | "The Scratch" | vec2(14, -62)  | 0.15 | 36 | -8  | 0.2
  furrow  | "Dry Furrow"  | vec2(-66, 26)  | 1.0  | 34 | 10  | 0.25
  seam    | "Middle Seam" | vec2(-8, -6)   | -0.5 | 32 | -10 | 0.5
  fold    | "Shady Fold"  | vec2(2, 58)    | 0.1  | 38 | 9   | 0.85
  well    | "The Well"    | vec2(64, 4)    | 1.75 | 42 | 12  | 1.0
}

// Where the magnifier starts, and where the first drop falls.
pub const mouth_of_well = vec2(55, 43)

// A place on the crevice's floor, as `along` goes from -1 at one end to 1 at the other.
pub fn Crevice.floor_at(self, along: F32) -> Vec2 {
  wiggle = (along * 6).sin() * 1.8
  aside = @bend * along * along + wiggle
  @middle + vec2(along * @half_length, aside).rotate(shading.direction(@angle))
}

// This counts the ends as farther away than they are, so that the crevice tapers.
pub fn Crevice.distance_to(self, at: Vec2) -> F32 {
  along = ((at - @middle).dot(shading.direction(@angle)) / @half_length).clamp(-1, 1)
  (at - @floor_at(along)).length() + along.powi(4) * 5
}

pub fn nearest_crevice(at: Vec2) -> Crevice {
  Crevice.all.min_by(crevice => crevice.distance_to(at)) else panic("there are no crevices")
}

// How far down into a crevice a place is, from 0 on the open moss to 1 on a floor.
pub fn hollowness(at: Vec2) -> F32 {
  Crevice.all.sum(crevice => smoothstep(10 + crevice.depth * 7, 1, crevice.distance_to(at)))
}

// The height of the moss above the stone: a low dome with hummocks, which the crevices cut into.
pub fn height(at: Vec2) -> F32 {
  dome = saturate(1 - outwardness(at).powi(5)) * 20
  hummocks = noise(at * 0.055 + vec2(3, 11)) * 9
  dome + hummocks - hollowness(at) * 15
}

// How well a place is kept from the sun and the wind, from 0 to 1. The sun is at the top left.
pub fn shadiness(at: Vec2) -> F32 {
  from_crevices =
    Crevice.all.sum(crevice => crevice.depth * smoothstep(44, 8, crevice.distance_to(at)))
  shade = smoothstep(-30, 110, at.x + at.y)
  saturate(from_crevices * 0.8 + shade * 0.3)
}

// The depth of water that a cell loses in each tick.
pub const fastest_drying = 60
pub type Drying = Int where 1 <= it <= fastest_drying

// What the rules need to know of one cell. `level` is its height, in the units of water's depth,
// and `fertility` is the chance that algae grow there in a wet tick.
pub data Ground { is_moss: Bool, level: i16, drying: Drying, fertility: F64, crevice: Crevice }

// A crevice's ground is the moss that's nearest to it.
pub fn Ground.belongs_to(self, crevice: Crevice) -> Bool { @is_moss and @crevice == crevice }

pub type Land = List<Ground> where it.size == cell_count

pub fn survey() -> Land {
  List.filled_by(cell_count, cell => ground_at(center_of(cell)))
}

fn ground_at(at: Vec2) -> Ground {
  is_moss = outwardness(at) < 1
  richness = smoothstep(0.35, 0.8, noise(at * 0.11)) + hollowness(at)
  Ground {
    is_moss,
    level: i16((hollowness(at) * -700).to_int_clamped(-2000, 0)),
    drying: if is_moss { (21 - shadiness(at) * 12).to_int_clamped(1, 21) } else { fastest_drying },
    fertility: if is_moss { 0.01 + F64(richness) * 0.045 } else { 0.0 },
    crevice: nearest_crevice(at),
  }
}
