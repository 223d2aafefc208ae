// The water bears. Each is cut out of one quad, in a space where it faces along x and is about two
// long. The same outline shrinks from an eight-legged animal to a wrinkled barrel.
import math { pi, tau }
import shading {
  Quad, Rgb, Rgba, Vec2, Vec3, direction, gray, mix, rgb, saturate, sign, smoothstep, transparent,
  vec2, white,
}
import ./pose { Pose }
import ./shot { Shot }

pub fn quad(bear: Pose) -> Quad {
  if bear.is_followed { return Quad.square(bear.at, 2) }
  Quad.rectangle(bear.at, vec2(mix(2.2, 3, bear.out), 2.2) * bear.size, bear.heading)
}

// The color is premultiplied, and includes the bear's shadow.
pub fn color_at(bear: Pose, place: Vec2, view: Shot) -> Rgba {
  near = Shot { ..view, pixel: view.pixel / bear.size }
  straight = (place - bear.at).rotate(direction(-bear.heading)) / bear.size

  // The head and the tail swing as it walks.
  at = straight - vec2(0, (straight.x * 1.9 + bear.gait * 0.5).sin() * 0.07 * bear.out)
  fallen = at - shot.shadow_way.rotate(direction(-bear.heading)) * 0.16
  shadow = shading.black.with_alpha(smoothstep(1.7, 0.5, from_spine(bear, fallen).length()) * 0.62)
  animal = if bear.is_egg {
    egg(bear, at, near)
  } else {
    over(trunk(bear, at, near), legs(bear, at, near))
  }

  marks = over(halo(bear, place, view), countdown(bear, place, view))
  over(marks, over(animal, shadow)) * (1 - bear.faded.powi(2))
}

fn over(top: Rgba, under: Rgba) -> Rgba { top + under * (1 - top.a) }

fn painted(color: Rgb, coverage: F32) -> Rgba { (color * coverage).with_alpha(coverage) }

// A sleeper is dull until it has been wet for a while, and the dead are ashen.
fn skin(bear: Pose) -> Rgb {
  if bear.is_dead {
    return gray(0.3).mix(bear.color, smoothstep(0.25, 0, bear.faded))
  }

  bear.color.mix(rgb(0.5, 0.4, 0.3), 0.16 * (1 - bear.out))
    * mix(0.58 + bear.waited * 0.2, 0.92, bear.out)
}

fn half_length(bear: Pose) -> F32 { mix(0.17 + bear.waited * 0.05, 0.64, bear.out) }

// 1 in the folds between segments, which crowd together as the bear curls.
fn crease(bear: Pose, at: Vec2) -> F32 {
  bowed = at.x * (1 + at.y * at.y * mix(1.6, 0.3, bear.out))
  1 - (bowed * mix(17, 7.4, bear.out) + 1.2).sin().abs()
}

// The way from the spine to a point, which has a length of 1 at the outline.
fn from_spine(bear: Pose, at: Vec2) -> Vec2 {
  taper = 1 - smoothstep(0.25, 1.1, at.x) * 0.3 * bear.out
  girth = mix(0.37, 0.33 + bear.fullness * 0.09, bear.out) * taper
  (at - vec2(at.x.clamp(-half_length(bear), half_length(bear)), 0)) / girth
}

// Shades a plump, glossy, translucent thing. `slope` has a length of 1 at its outline.
fn plump(bear: Pose, color: Rgb, slope: Vec2) -> Rgb {
  rim = min(slope.length_squared(), 1)
  normal = Vec3.of(slope.rotate(direction(bear.heading)), (1 - rim).sqrt()).normalize_or_zero()
  gleam = saturate(normal.dot(shot.halfway_to_sun)).powi(50) * mix(0.08, 0.32, bear.out)
  color * (shot.light_on(normal) * 0.8 + gray(rim.powi(4) * 0.35 * bear.out)) + white * gleam
}

fn trunk(bear: Pose, at: Vec2, view: Shot) -> Rgba {
  detail = view.resolves(0.4)
  fold = crease(bear, at).powi(3) * detail
  slope = from_spine(bear, at) * (1 + fold * 0.1)
  snout = (at - vec2(half_length(bear) + 0.27, 0)).length() - 0.1 * bear.out
  coverage = max(view.coverage((slope.length() - 1) * 0.37), view.coverage(snout) * bear.out)
  if coverage == 0 { return transparent }

  // The gut shows through the skin, and is as long as the bear's reserves.
  gut = ((at + vec2(0.12, 0)) / vec2(0.12 + bear.fullness * 0.5, 0.17)).length()
  fed = skin(bear).mix(rgb(0.1, 0.13, 0.01), smoothstep(1.15, 0.6, gut) * 0.8 * bear.out * detail)
  eye = (vec2(at.x, at.y.abs()) - vec2(half_length(bear) + 0.07, 0.125)).length() - 0.042
  lit = plump(bear, fed * (1 - fold * mix(0.68, 0.45, bear.out)), slope)
  painted(lit * (1 - view.coverage(eye) * bear.out * detail * 0.96), coverage)
}

// Four stubby pairs, each a little behind the last in its stride. The hind pair points backward.
fn legs(bear: Pose, at: Vec2, view: Shot) -> Rgba {
  if bear.out < 0.05 { return transparent }
  mirrored = vec2(at.x, at.y.abs())
  var sum = transparent
  for pair in 0..4 {
    hip = vec2((0.62 - F32(pair) * 0.62) * half_length(bear), if pair == 3 { 0.13 } else { 0.24 })
    swing = (bear.gait + F32(pair) * 2.1 + sign(at.y) * pi / 2).sin() * 0.45
    way = direction(if pair == 3 { 2.55 + swing * 0.4 } else { 1.3 + F32(pair) * 0.22 + swing })
    leg = (mirrored - hip).rotate(vec2(way.x, -way.y))
    sum = over(sum, limb(bear, leg, view))
  }

  sum
}

// One leg, which lies along x and ends in a fan of claws.
fn limb(bear: Pose, at: Vec2, view: Shot) -> Rgba {
  length = 0.33 * bear.out
  radius = mix(0.145, 0.1, saturate(at.x / 0.33))
  thickness = (at - vec2(at.x.clamp(0, length), 0)).length() / radius
  toe = at - vec2(length, 0)
  fan = toe.normalize_or_zero()
  claws = smoothstep(0.3, 0.8, (fan.y * 13).cos()) * smoothstep(0.72, 0.8, fan.x)
    * view.coverage(toe.length() - 0.2 * bear.out) * view.resolves(0.14)
  color = skin(bear) * (0.25 + at.x * 1.4) * (1 - thickness * thickness * 0.35)
  over(painted(color, view.coverage((thickness - 1) * radius)), painted(gray(0.55), claws * 0.8))
}

// An egg is a pearl with spikes.
fn egg(bear: Pose, at: Vec2, view: Shot) -> Rgba {
  spikes = (at.y.atan2(at.x) * 7).sin().abs().powi(3) * 0.13 * view.resolves(0.3)
  color = plump(bear, bear.color.mix(white, 0.3), at / 0.46)
  painted(color, view.coverage(at.length() - 0.44 - spikes))
}

// Up close, a ring fills clockwise around a waiting sleeper, and closes as it wakes.
fn countdown(bear: Pose, place: Vec2, view: Shot) -> Rgba {
  if bear.waited == 0 { return transparent }
  offset = place - bear.at
  turn = 0.5 - offset.x.atan2(offset.y) / tau
  ring = view.coverage((offset.length() - 0.76 * bear.size).abs() - 0.022) * view.resolves(0.34)
  if turn < bear.waited {
    painted(bear.color.mix(white, 0.1), ring)
  } else {
    painted(shading.black, ring * 0.45)
  }
}

// Four white arcs turn slowly around the bear that's being followed.
fn halo(bear: Pose, place: Vec2, view: Shot) -> Rgba {
  if not bear.is_followed { return transparent }
  offset = place - bear.at
  arcs = smoothstep(-0.5, -0.3, (offset.y.atan2(offset.x) * 4 - view.time * 2).sin())
  painted(gray(1.2), view.coverage((offset.length() - 1.6).abs() - 0.025) * arcs)
}
