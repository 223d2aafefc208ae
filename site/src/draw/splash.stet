// Water as it comes and goes: the rings and spray of a drop, the drifting cloud of a mist, and the
// shrinking beads of a blot.
import math { tau }
import shading {
  Quad, Rgba, Vec2, direction, floor, noise, random, rgb, saturate, smoothstep, vec2,
}
import ../rules/film { Film }
import ../rules/land { Crevice, Land }
import ../rules/pour { Kind, Pour }
import ./shot { Shot }

const seconds_shown: F32 = 1.5
const tint = rgb(0.72, 0.9, 1)

// A set of places has a bit for each crevice's ground and one for the stone.
const stone: u32 = 64
const everywhere: u32 = 127

fn ground_of(crevice: Crevice) -> u32 { u32(1) << Int(crevice) }

// The place that each cell belongs to.
pub fn map_of(ground: Land) -> List<u32> {
  ground.map(cell => if cell.is_moss { ground_of(cell.crevice) } else { stone })
}

pub type Shape = rings | cloud | bead

// `age` runs from 0 to 1. It's only seen over the places that it `falls_on`.
pub data Splash { at: Vec2, radius: F32, shape: Shape, strength: F32, falls_on: u32, age: F32 = 0 }

pub fn Splash.new(poured: Pour, kept_off: [Crevice] = []) -> Splash {
  var falls_on = everywhere
  for crevice in kept_off { falls_on &= ~ground_of(crevice) }
  Splash {
    at: poured.at,
    radius: poured.kind.radius,
    shape: if poured.kind.is_drop { :rings } else { :cloud },
    strength: poured.kind.depth / Kind.mist.depth,
    falls_on,
  }
}

// A timer's water, as puffs that are close enough together to cover all of its ground.
pub fn over_ground(kind: Kind, crevice: Crevice, ground: Land) -> List<Splash> {
  var puffs = List<Splash>()
  for cell in 0..land.cell_count {
    at = land.center_of(cell)
    if ground[cell].belongs_to(crevice) and puffs.all(puff => (puff.at - at).length() > 20) {
      puffs.push(Splash { ..Splash.new(Pour { kind, at }), falls_on: ground_of(crevice) })
    }
  }

  puffs
}

// Clears the rings and clouds from a ground that's about to be blotted, and puts a bead on each of
// its wet cells. A shallow film is so faint that it wouldn't otherwise be seen to go.
pub fn blot(edit splashes: List<Splash>, crevice: Crevice, water: Film, ground: Land) {
  falls_on = ground_of(crevice)
  for edit one in splashes {
    if one.shape != :bead { one.falls_on &= ~falls_on }
  }

  for cell in 0..land.cell_count {
    if not ground[cell].belongs_to(crevice) or water.moisture(cell) != :wet { continue }
    at = land.center_of(cell) + vec2(random(cell * 2) - 0.5, random(cell * 2 + 1) - 0.5) * 2
    splashes.push(Splash { at, radius: land.cell_size * 0.6, shape: :bead, strength: 1, falls_on })
  }
}

pub fn age_all(edit splashes: List<Splash>, seconds: F32) {
  for edit one in splashes { one.age += seconds / seconds_shown }
  splashes.retain(one => one.age < 1)
}

pub fn Splash.quad(self) -> Quad { Quad.square(@at, @radius * 1.25) }

pub fn Splash.color_at(self, place: Vec2, map: [u32], view: Shot) -> Rgba? {
  if map[land.cell_at(place)] & @falls_on == 0 { return none }
  tint.with_alpha(match @shape {
    :rings => @rings(place) + @spray(place, view)
    :cloud => @cloud(place, view)
    :bead => @bead(place, view)
  })
}

// Three rings, which slow down and fade as they spread.
fn Splash.rings(self, place: Vec2) -> F32 {
  offset = place - @at
  behind = @radius * 1.15 * (1 - (1 - @age).powi(3)) - offset.length()
  crest = (behind * 1.15).sin().powi(8) * smoothstep(0, 0.5, behind) * smoothstep(9, 0, behind)
  sunward = 0.65 - offset.normalize_or_zero().dot(shot.shadow_way) * 0.35
  crest * sunward * (1 - @age).powi(2) * 0.6
}

// A crown of beads is thrown out, one in each of several sectors.
fn Splash.spray(self, place: Vec2, view: Shot) -> F32 {
  offset = place - @at
  flight = @age * 3
  if flight > 1 { return 0 }
  sector = floor(offset.y.atan2(offset.x) / tau * 11) + 0.5
  throw = 0.55 + random((sector * 31 + @at.x * 7).to_int_clamped(-9999, 9999)) * 0.6
  bead = direction(sector / 11 * tau) * (@radius * throw * flight.sqrt())
  view.coverage((offset - bead).length() - 0.75 * (1 - flight)) * 0.85
}

fn Splash.cloud(self, place: Vec2, view: Shot) -> F32 {
  body = smoothstep(@radius * 1.25, 0, (place - @at).length()) * smoothstep(0, 0.12, @age)
    * (1 - @age).powi(2) * @strength
  wisps = noise(place * 0.06 + vec2(0.5, 0.3) * view.time) * 0.7
    + noise(place.rotate(vec2(0.13, 0.1)) - vec2(0.2, 0.7) * view.time) * 0.3
  specks = smoothstep(0.9, 0.97, noise(place.rotate(vec2(1.2, 0.9)) + @at + vec2(@age * 5, 0)))
  saturate(body * (wisps * wisps * 0.17 + specks * 0.4))
}

// It's clear, with a bright rim, and has shrunk to nothing in half a second.
fn Splash.bead(self, place: Vec2, view: Shot) -> F32 {
  left = saturate(1 - @age * seconds_shown * 2)
  outside = (place - @at).length() - @radius * left
  view.coverage(outside) * smoothstep(0, 0.15, left) * (0.03 + smoothstep(-0.3, 0, outside) * 0.2)
}
