// Where a bear is on the moss, and how it crawls.
import random { Rng }
import shading { Vec2, direction }
import ./algae { Algae }
import ./crowd { Crowd }
import ./film { Film }
import ./land { Cell }

// How far a bear crawls in a tick, and how far ahead it smells food.
const stride: F32 = 0.17
const reach: F32 = 3.5

// `came_from` and `last_heading` are from the tick before, so that the picture can glide between
// ticks. `woke_in` is where its latest waking began, if it has had one.
pub type Body {
  pub readonly at: Vec2,
  pub readonly heading: F32,
  pub readonly cell: Cell,
  pub readonly came_from: Vec2,
  pub readonly last_heading: F32,
  pub readonly distance_crawled: F32 = 0,
  pub readonly woke_in: Cell,
}
  // The rules go by the cell, and the picture by the place, so the two have to agree.
  claim @cell == land.cell_at(@at)

pub fn Body.new(at: Vec2, heading: F32) -> Body {
  cell = land.cell_at(at)
  Body { at, heading, cell, came_from: at, last_heading: heading, woke_in: cell }
}

// Where it is when time has gone this share of the way from one tick to the next.
pub fn Body.place_at(self, progress: F32) -> Vec2 { @came_from.mix(@at, progress) }

pub fn Body.stand(edit self) { (@came_from, @last_heading) = (@at, @heading) }

pub spec fn Body.after_waking(self) -> Body { Body { ..self, woke_in: @cell } }

pub fn Body.wake(edit self) { @woke_in = @cell }

// Takes one step toward food and away from other bears, or turns back from the water's edge.
pub fn Body.crawl(edit self, food: Algae, water: Film, others: Crowd, edit rng: Rng) {
  // A bear never crawls out of the wet, or off the moss.
  claim @cell == old @cell or water.moisture(@cell) == :wet
  claim identical(@at, old @at) or land.outwardness(@at) < 1

  left = @smell(-0.7, food, water) - @feel(-0.6, others)
  right = @smell(0.7, food, water) - @feel(0.6, others)
  @heading += shading.sign(F32(right - left)) * 0.14 + F32(rng.float() - 0.5) * 0.3

  // It dawdles where it has something to eat, and room to eat it.
  is_content = food.beads[@cell] > 0 and others.others_at(@at, @at) == 0
  step = if is_content or @feel(0, others) > 0 { stride * 0.35 } else { stride }
  ahead = @at + direction(@heading) * step
  cell = land.cell_at(ahead)
  if water.moisture(cell) == :wet and land.outwardness(ahead) < 0.98 {
    (@at, @cell) = (ahead, cell)
    @distance_crawled += step
  } else {
    @heading += 0.4
  }
}

// The beads that lie to one side of straight ahead, or -1 if it isn't wet there.
fn Body.smell(self, turn: F32, food: Algae, water: Film) -> Int {
  cell = land.cell_at(@at + direction(@heading + turn) * reach)
  if water.moisture(cell) == :wet { food.beads[cell] } else { -1 }
}

// How much the bears to one side put it off, in beads.
fn Body.feel(self, turn: F32, others: Crowd) -> Int {
  others.others_at(@at + direction(@heading + turn) * 1.6, @at) * 5
}
