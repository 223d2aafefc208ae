// What the viewer's hand is doing, in the world's units.
import shading { Vec2 }
import ./magnifier { Magnifier }
import ./rules/pour { Kind, Pour }

pub type Tool = drip | mist | look

// What a press is made with. The pointer is the mouse, a pen or a finger, and the key is U.
pub type Input = pointer | key

// While the dropper is held, it lets a drop go this often.
const ticks_between_drops = 3

// A touch that strays no farther than this isn't a drag.
const slack: F32 = 2

// The magnifier is held, and then carried, by a point that's `offset` from its middle.
type Grip = open | holding(offset: Vec2) | carrying(offset: Vec2) | pouring(kind: Kind)

// Ticks are the moss's time, so they can't tell a click from a hold. A press is taken for a click
// until `hold` is called.
pub type Hand {
  grip: Grip = :open,
  point: Vec2 = Vec2.zero(),
  ticks_held: Int = 0,
  is_click: Bool = true,
}
  // The viewer never pours the habits' heavy drops.
  claim @grip != :pouring(:drop)

pub fn Hand.new() -> Hand { Hand {} }

// Any tool can carry the magnifier by its frame. Returns the water that falls at once.
pub fn Hand.press(edit self, tool: Tool, point: Vec2, edit lens: Magnifier) -> Pour? {
  claim @is_click and @ticks_held == 0
  claim (result is some(poured) and poured.kind == :droplet)
    == (tool == :drip and not (old lens).is_gripped_at(point))

  is_gripped = lens.is_gripped_at(point)
  if tool == :look and not is_gripped and not lens.covers(point) { lens.move_to(point) }
  grip: Grip = match tool {
    :drip if not is_gripped => :pouring(:droplet)
    :mist if not is_gripped => :pouring(:mist)
    else => :holding(point - lens.at)
  }

  self = Hand { grip, point }
  @pour(lens)
}

pub fn Hand.move(edit self, point: Vec2, edit lens: Magnifier) {
  // Moving neither turns a click into a hold, nor upsets the dripping.
  claim @is_click == old @is_click and @ticks_held == old @ticks_held
  claim (@grip == :pouring(:droplet)) == (old @grip == :pouring(:droplet))

  // Once it has let go, moving neither takes hold again nor brings the magnifier along.
  claim if old @grip == :open { @grip == :open and identical(lens, old lens) }

  if @grip is :holding(offset) {
    if (point - @point).length() <= slack { return }
    @grip = :carrying(offset)
  }

  @point = point
  if @grip is :carrying(offset) { lens.move_to(point - offset) }
}

pub fn Hand.is_pressed(self) -> Bool { @grip != :open }

pub fn Hand.is_carrying(self) -> Bool { @grip is :carrying(_) }

pub fn Hand.hold(edit self) {
  claim identical(self, Hand { ..old self, is_click: false })

  @is_click = false
}

pub fn Hand.release(edit self) {
  claim @grip == :open

  @grip = :open
}

// Returns the water that falls in one more tick.
pub fn Hand.tick(edit self, lens: Magnifier) -> Pour? {
  // A click lets no drop fall but its first, and a held dropper drips on every third tick.
  claim (result is some(poured) and poured.kind.is_drop)
    == (@grip == :pouring(:droplet) and not @is_click and @ticks_held % 3 == 0)
  claim identical(self, Hand { ..old self, ticks_held: old @ticks_held + 1 })

  // No water of any kind falls between presses.
  claim if @grip == :open { result is none }

  @ticks_held += 1
  if @is_click and @grip == :pouring(:droplet) { return none }
  @pour(lens)
}

fn Hand.pour(self, lens: Magnifier) -> Pour? {
  :pouring(kind) = @grip else return none
  if kind.is_drop and @ticks_held % ticks_between_drops != 0 { return none }
  Pour { kind, at: lens.place_seen_at(@point) }
}
