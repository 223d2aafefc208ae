// What the moss stands on: slate with lichens, and the dark litter between the shoots.
import shading { Rgb, Vec2, floor, mix, noise, random, rgb, saturate, smoothstep, vec2 }
import ../rules/land
import ./damp { Field }
import ./shot { Shot, mottle, shadow_way }

pub fn color_at(at: Vec2, view: Shot, field: Field) -> Rgb {
  outwardness = land.outwardness(at)
  damp = field.at(at)
  floor_color = litter(at, view, damp.green)
  if outwardness < 0.96 { return floor_color }

  cast_shadow = smoothstep(1.1, 0.92, land.outwardness(at - shadow_way * 9))
  close_shadow = smoothstep(1.1, 0.98, outwardness)
  shade = (1 - cast_shadow * 0.7) * (1 - close_shadow * 0.55) * (1 - damp.green * 0.5)
  (with_lichen(slate(at, view), at) * shade).mix(floor_color, smoothstep(0.99, 0.96, outwardness))
}

fn litter(at: Vec2, view: Shot, green: F32) -> Rgb {
  crumbs = mottle(at * 0.9) + (noise(at * 7) - 0.5) * 0.25 * view.resolves(0.3)
  rgb(0.014, 0.007, 0.004).mix(rgb(0.004, 0.007, 0.003), green) * (0.2 + crumbs * crumbs * 2.2)
}

fn slate(at: Vec2, view: Shot) -> Rgb {
  // Slate splits in layers, whose edges catch the light or cast a hair of shadow.
  along_grain = at.rotate(vec2(0.9, 0.43)) * vec2(0.011, 0.03)
  layers = mottle(along_grain) * 7
  step = shading.fract(layers)
  ledge = smoothstep(0.09, 0, step) * 0.35 - smoothstep(0.86, 1, step) * 0.35
  grain = mottle(at.rotate(vec2(0.5, 0.3))) + (noise(at * 6) - 0.5) * 0.5 * view.resolves(0.35)
  tint = rgb(0.018, 0.025, 0.033).mix(rgb(0.036, 0.037, 0.037), noise(at * 0.02))
  tint * (0.5 + grain * 0.7 + ledge + random(floor(layers).to_int_clamped(0, 9)) * 0.3)
}

// The stone is tiled with squares, and some of them hold a rosette of lichen.
fn with_lichen(stone: Rgb, at: Vec2) -> Rgb {
  tile = (at / 44).map(floor)
  seed = (tile.x * 57 + tile.y * 913).to_int_clamped(-1_000_000, 1_000_000) * 4
  radius = mix(-9, 12.5, random(seed))
  center = (tile + vec2(0.36, 0.36) + vec2(random(seed + 1), random(seed + 2)) * 0.28) * 44
  offset = at - center
  if radius < 2 or offset.length() > radius * 1.3 { return stone }

  // Lobes fan out from the middle, which is old and crumbling.
  ragged = offset + vec2(noise(at * 0.6), noise(at * 0.6 + vec2(9, 9))) * 1.6
  lobes = (noise(ragged.normalize_or_zero() * (radius * 0.5) + tile * 9) * 2 - 1).abs().sqrt()
  outwardness = offset.length() / radius + (0.6 - lobes) * 0.25 + (noise(at * 0.2) - 0.5) * 0.3
  pigment = if random(seed + 3) < 0.3 { rgb(0.2, 0.1, 0.015) } else { rgb(0.075, 0.1, 0.085) }
  crust = smoothstep(0.4, 0.6, mottle(at.rotate(vec2(0.4, 0.5))) + outwardness * 0.4 - 0.15)
  color = pigment * (0.2 + lobes * 0.65 + saturate(outwardness).powi(4) * 0.45)
  stone.mix(color, smoothstep(1, 0.95, outwardness) * crust)
}
