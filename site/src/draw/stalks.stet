// The moss's spore capsules, which lean out from the rim of the cushion on thin red stalks.
import shading {
  Quad, Rgba, Vec2, black, direction, mix, random, rgb, saturate, smoothstep, vec2, white,
}
import ../rules/land
import ./shot { Shot }

// `bend` is how far the tip curves to one side, as a share of the length.
pub data Stalk { root: Vec2, angle: F32, length: F32, bend: F32 }

// They grow in a few tufts, at these angles around the cushion.
const tufts: [F32; _] = [-2.75, -1.95, -0.85, -0.3, 1.95, 2.55]
const stalks_per_tuft = 7

pub fn all() -> List<Stalk> {
  List.filled_by(tufts.size * stalks_per_tuft, k => {
    spread = random(k * 5) - 0.5
    angle = tufts[k / stalks_per_tuft] + spread * 0.26
    way = direction(angle) * land.radii
    Stalk {
      root: way * (mix(0.87, 0.98, random(k * 5 + 1)) / land.outwardness(way)),
      angle: angle + spread * 1.5 + (random(k * 5 + 2) - 0.5) * 0.5,
      length: mix(11, 20, random(k * 5 + 3)),
      bend: (random(k * 5 + 4) - 0.5) * 0.4,
    }
  })
}

pub fn Stalk.quad(self) -> Quad {
  Quad.rectangle(@root + direction(@angle) * (@length / 2), vec2(@length + 12, 18), @angle)
}

// The color is premultiplied. The stalk rises, so its shadow falls farther away toward its tip.
pub fn Stalk.color_at(self, place: Vec2, view: Shot) -> Rgba {
  at = @straightened(place, view)
  fallen = @straightened(place - shot.shadow_way * (saturate(at.x / @length) * 3.2), view)
  shadow = smoothstep(0.6, -0.4, min(@outside_stem(fallen), @outside_capsule(fallen))) * 0.55
  stem = view.coverage(@outside_stem(at)) * smoothstep(0, 2, at.x)
  capsule = view.coverage(@outside_capsule(at))

  sunward = saturate(0.5 - at.y * direction(@angle).cross(shot.shadow_way) * 0.7)
  gleam = smoothstep(0.25, 0, (sunward - 0.68).abs()) * 0.12
  husk = rgb(0.3, 0.2, 0.03).mix(rgb(0.45, 0.07, 0.015), smoothstep(0.3, 1.2, at.x - @length))
  black.with_alpha(shadow)
    .mix(rgb(0.4, 0.07, 0.02).opaque(), stem)
    .mix((husk * (0.3 + sunward * 1.3) + white * gleam).opaque(), capsule)
}

// A place, measured along the swaying stalk and across it.
fn Stalk.straightened(self, place: Vec2, view: Shot) -> Vec2 {
  at = (place - @root).rotate(direction(-@angle))
  bend = @bend + (view.time * 0.9 + @root.x * 0.1).sin() * 0.025
  vec2(at.x, at.y - bend * at.x * at.x / @length)
}

fn Stalk.outside_stem(self, at: Vec2) -> F32 {
  (at - vec2(at.x.clamp(0, @length), 0)).length() - 0.14
}

// The capsule narrows to a beak.
fn Stalk.outside_capsule(self, at: Vec2) -> F32 {
  along = (at.x - @length).clamp(-1.1, 2.4)
  (at - vec2(@length + along, 0)).length() - mix(0.72, 0.06, smoothstep(0, 2.2, along))
}
