// The magnifying glass, which lies over the picture. Its places are in the world's units.
import shading { Camera2d, Vec2, vec2 }
import ./rules/land

pub const radius: F32 = 47
pub const rim_width: F32 = 3.2
pub const handle_way = vec2(0.8, 0.6)
pub const handle_length: F32 = 56
pub const handle_radius: F32 = 4.6

const lowest_power: F32 = 3
const highest_power: F32 = 14

pub data Magnifier { at: Vec2, power: F32 = 6 }

// The square of the world that the glass enlarges.
pub fn Magnifier.camera(self) -> Camera2d {
  size = vec2(2, 2) * (radius / @power)
  Camera2d { top_left: @at - size / 2, size }
}

// The place that's seen at a point of the glass. The glass is stronger in its middle.
pub fn Magnifier.refract(self, point: Vec2) -> Vec2 {
  offset = point - @at
  @at + offset * ((0.86 + 0.13 * (offset.length() / radius).powi(4)) / @power)
}

// The place that's seen at any point of the picture, through the glass or beside it.
pub fn Magnifier.place_seen_at(self, point: Vec2) -> Vec2 {
  if @covers(point) { @refract(point) } else { point }
}

pub fn Magnifier.covers(self, point: Vec2) -> Bool { (point - @at).length() < radius }

// Whether a point is on the rim or the handle, or near enough for a finger.
pub fn Magnifier.is_gripped_at(self, point: Vec2) -> Bool {
  offset = point - @at
  along = offset.dot(handle_way).clamp(radius + 6, radius + handle_length)
  (offset.length() - radius - rim_width / 2).abs() < 4
    or (offset - handle_way * along).length() < handle_radius + 3
}

// It can't be pushed out of reach.
pub fn Magnifier.move_to(edit self, at: Vec2) {
  farthest = land.radii * 1.08
  @at = at.max(farthest * -1).min(farthest)
}

pub fn Magnifier.zoom(edit self, factor: F32) {
  @power = (@power * factor).clamp(lowest_power, highest_power)
}
