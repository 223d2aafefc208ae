// What the viewer's pointer is doing, in the world's units.
import shading { Vec2 }
import ./magnifier { Magnifier }
import ./rules/pour { Pour }

// The magnifier is carried by a point that's `offset` from its middle.
type Grip = open | carrying(offset: Vec2)

pub type Hand { grip: Grip = :open }

pub fn Hand.new() -> Hand { Hand {} }

// Returns the water that falls at once, if there is any.
pub fn Hand.press(edit self, point: Vec2, lens: Magnifier) -> Pour? {
  if not lens.is_gripped_at(point) { return Pour { kind: :drop, at: lens.place_seen_at(point) } }
  @grip = :carrying(point - lens.at)
  none
}

pub fn Hand.move(self, point: Vec2, edit lens: Magnifier) {
  if @grip is :carrying(offset) { lens.move_to(point - offset) }
}

pub fn Hand.release(edit self) { @grip = :open }
