// The moss. Each shoot is a rosette of leaves, which twist shut and brown when they're dry, and
// spread into a green star when they're wet.
import gpu
import graphics as g
import math { tau }
import shading {
  Quad, Rgb, Rgba, Vec2, direction, mix, noise, random, rgb, saturate, smoothstep, vec2, vec3,
}
import ../rules/land
import ./damp { Field }
import ./quads
import ./shot { Shot }

const spacing: F32 = 4.9
const leaves_per_shoot = 15
const golden_angle: F32 = 2.39996

// `rank` runs from 0 for the old, outer leaves to 1 for the youngest. `hue` and `lag` run from 0 to
// 1, and vary the leaf's color and how soon it opens.
pub data Leaf { root: Vec2, angle: F32, length: F32, rank: F32, hue: F32, lag: F32, light: Rgb }

data Shoot { at: Vec2, seed: Int, size: F32, height: F32 }

// All the leaves, from the lowest to the highest.
pub fn leaves() -> List<Leaf> {
  shoots().sorted_by(shoot => shoot.height).flat_map(shoot => shoot.leaves())
}

// Shoots stand in jostled rows. They're stunted in the crevices, where the litter shows.
fn shoots() -> List<Shoot> {
  var found = List<Shoot>()
  for row in -26..=26 {
    for column in -26..=26 {
      seed = (row * 100 + column) * 64
      jostle = vec2(random(seed), random(seed + 1)) * 0.7
      at = (vec2(F32(column) + F32(row % 2) / 2, F32(row) * 0.87) + jostle) * spacing
      hollowness = land.hollowness(at)
      if land.outwardness(at) > 1 { continue }
      size = mix(3.7, 5.3, random(seed + 3))
        * (1 - hollowness.powi(2) * mix(0.25, 0.62, random(seed + 2)))
      found.push(Shoot { at, seed, size, height: land.height(at) + random(seed + 4) * 6 })
    }
  }

  found
}

fn Shoot.leaves(self) -> List<Leaf> {
  light = light_at(@at) * mix(0.6, 1.2, random(@seed + 4))
  hue = noise(@at * 0.045) * 0.7 + random(@seed + 5) * 0.3
  List.filled_by(leaves_per_shoot, k => {
    (rank, chance) = (F32(k) / F32(leaves_per_shoot - 1), random(@seed + 10 + k))
    angle = random(@seed + 6) * tau + F32(k) * golden_angle + chance * 0.2
    sunward = -direction(angle).dot(shot.shadow_way)
    Leaf {
      root: @at,
      angle,
      length: @size * mix(1, 0.3, rank.pow(1.5)) * mix(0.9, 1.1, chance),
      rank,
      hue: saturate(hue + (chance - 0.5) * 0.3),
      lag: random(@seed + 7) * 0.6 + rank * 0.4,
      light: light * (mix(0.5, 1.1, rank) * (1 + sunward * 0.22)),
    }
  })
}

// Slopes that face the sun are bright, and little light gets down into a crevice.
fn light_at(at: Vec2) -> Rgb {
  across = land.height(at - vec2(2, 0)) - land.height(at + vec2(2, 0))
  down = land.height(at - vec2(0, 2)) - land.height(at + vec2(0, 2))
  shade = (1 - land.hollowness(at) * 0.7) * (1.25 - land.shadiness(at) * 0.3)
  shot.light_on(vec3(across, down, 3.2).normalize_or_zero()) * shade
}

// What a leaf's corners pass on to its pixels.
data Blade { leaf: Leaf, open: F32, uv: Vec2 }

pub fn draw(edit pass: g.RenderPass, all: gpu.Buffer<Leaf>, view: Shot, field: Field) {
  pass.draw(
    :triangles,
    all.size * quads.corners,
    1,
    :premultiplied,
    (number, _) => {
      leaf = try all.items().get(number / quads.corners)
      if not view.shows(leaf.root, leaf.length * 1.2) { return none }
      open = smoothstep(0.03 + leaf.lag * 0.3, 0.7 + leaf.lag * 0.27, field.at(leaf.root).green)
      corner = quads.corner(leaf.quad(open, view), number, view.camera)
      (corner.clip, Blade { leaf, open, uv: corner.uv })
    },
    (_, blade, _) => blade.leaf.color_at(blade.uv, blade.open, view),
  )
}

fn Leaf.quad(self, open: F32, view: Shot) -> Quad {
  sway = (view.time * 1.3 + @root.x * 0.2 + @angle * 3).sin() * 0.035 * open
  half = direction(@angle + (1 - open) * 1.15 + sway) * (@length * mix(0.43, 0.56, open))
  base = @root + direction(@angle) * (@length * 0.13 * (1 - open))
  Quad { center: base + half * 0.9, across: half, down: half.perpendicular() * 0.56 }
}

// The color is premultiplied, and includes the shadow that the leaf casts on those under it.
fn Leaf.color_at(self, uv: Vec2, open: F32, view: Shot) -> Rgba? {
  along = uv.x / 0.84
  across = (uv.y - 0.5) * 0.62 - (1 - open) * (along * (along - 0.95) * 0.55 + 0.06)
  half_width = profile(along) * mix(0.115, 0.185, open)
  outside = (across.abs() - half_width + max(along - 0.97, 0)) * @length
  blade = view.coverage(outside)
  hair = view.coverage(across.abs() * @length - 0.012) * smoothstep(0.9, 1, along)
    * smoothstep(1.19, 1, along) * mix(0.8, 0.3, open)
  shadow = smoothstep(0.12 * @length, -0.03 * @length, outside) * smoothstep(0, 0.2, along) * 0.42
  if blade + hair + shadow < 0.004 { return none }

  color = @pigment(along, open) * @relief(along, across / max(half_width, 0.01), view)
  lit = (color * blade + rgb(0.8, 0.74, 0.6) * (hair * (1 - blade))) * @light
  lit.with_alpha(max(blade, max(hair, shadow)))
}

// A leaf's width, from 0 to 1, which is greatest just beyond its middle.
fn profile(along: F32) -> F32 {
  saturate(1 - saturate(along).powi(4)) * mix(0.4, 1.12, smoothstep(0, 0.62, along))
}

fn Leaf.pigment(self, along: F32, open: F32) -> Rgb {
  dry = rgb(0.15, 0.05, 0.018).mix(rgb(0.27, 0.16, 0.05), @hue)
  old = rgb(0.012, 0.12, 0.025).mix(rgb(0.085, 0.18, 0.01), @hue)
  wet = old.mix(rgb(0.22, 0.38, 0.025), @rank * @rank * 0.8)
  halfway = rgb(0.2, 0.16, 0.02)
  dry.mix(halfway, saturate(open * 2)).mix(wet, saturate(open * 2 - 1)) * mix(0.35, 1.2, along)
}

// A leaf is folded along its midrib. Up close it shows its cells, and a paler rim.
fn Leaf.relief(self, along: F32, side: F32, view: Shot) -> F32 {
  fold = side.clamp(-0.3, 0.3) * direction(@angle).cross(shot.shadow_way) * 0.7
  midrib = smoothstep(0.2, 0.05, side.abs()) * -0.35
  rim = smoothstep(0.7, 1, side.abs()) * 0.4
  cells = (noise(vec2(along * 34, side * 8 + @angle * 9)) - 0.5) * 0.36
  1 + fold + (midrib + rim) * view.resolves(0.5) + cells * view.resolves(0.2)
}
