// Where the bears are, on a grid that's fine enough for them to keep out of each other's way.
import shading { Vec2 }
import ./land

const spot_size: F32 = 1.5
const columns = land.columns * 2
const rows = land.rows * 2

pub type Crowd { counts: List<u8> } where counts.size == columns * rows

pub fn Crowd.new() -> Crowd { Crowd { counts: List.filled(columns * rows, 0) } }

fn spot_at(at: Vec2) -> Int {
  column = (at.x / spot_size + F32(columns / 2)).to_int_clamped(0, columns - 1)
  (at.y / spot_size + F32(rows / 2)).to_int_clamped(0, rows - 1) * columns + column
}

// Beyond a few bears, one more makes no difference.
pub fn Crowd.add(edit self, at: Vec2) {
  spot = spot_at(at)
  if @counts[spot] < 4 { @counts[spot] += 1 }
}

pub fn Crowd.count_at(self, at: Vec2) -> Int { @counts[spot_at(at)] }

// The bears at a place, apart from the one that's asking from `from`.
pub fn Crowd.others_at(self, at: Vec2, from: Vec2) -> Int {
  max(@count_at(at) - (if spot_at(at) == spot_at(from) { 1 } else { 0 }), 0)
}
