// The magnifier: its glass, its brass rim and its wooden handle.
import shading {
  Quad, Rgb, Rgba, Vec2, Vec3, black, gray, noise, rgb, saturate, smoothstep, vec2, white,
}
import ../magnifier { Magnifier, handle_length, handle_radius, handle_way, radius, rim_width }
import ./shot { Shot }

const brass = rgb(0.42, 0.23, 0.05)
const walnut = rgb(0.11, 0.04, 0.018)

// The share of the light that gets past the magnifier to a point of the picture.
pub fn shade_at(lens: Magnifier, point: Vec2) -> F32 {
  offset = point - lens.at - shot.shadow_way * 6
  outside = min(offset.length() - radius - rim_width, from_handle(offset).length() - handle_radius)
  1 - smoothstep(9, -4, outside) * 0.72
}

// What the glass does to the light that comes through it: it darkens toward the rim, and mirrors
// a window.
pub fn tint(light: Rgb, lens: Magnifier, point: Vec2) -> Rgb {
  offset = (point - lens.at) / radius
  outward = offset.length()
  sunward = saturate(-offset.dot(shot.shadow_way))
  mirrored = smoothstep(0.8, 0.9, outward) * smoothstep(0.96, 0.92, outward) * sunward.powi(9)
  light * (1.2 - outward.powi(8) * 0.8) + rgb(0.7, 0.85, 1) * (mirrored * 0.14)
}

// The rim and the handle, which are clear anywhere else.
pub fn frame_at(lens: Magnifier, point: Vec2, view: Shot) -> Rgba {
  offset = point - lens.at
  across_rim = (offset.length() - radius) / rim_width * 2 - 1
  on_rim = view.coverage((across_rim.abs() - 1) * rim_width / 2)
  across_handle = from_handle(offset) / thickness(offset.dot(handle_way) - radius)
  on_handle = view.coverage((across_handle.length() - 1) * handle_radius)
  if on_rim + on_handle == 0 { return shading.transparent }

  handle(offset, across_handle)
    .mix(rim(offset, across_rim), on_rim)
    .with_alpha(max(on_rim, on_handle))
}

fn from_handle(offset: Vec2) -> Vec2 {
  offset - handle_way * offset.dot(handle_way).clamp(radius + 4, radius + handle_length)
}

// The handle has a narrow neck and a collar, and swells toward its end.
fn thickness(along: F32) -> F32 {
  neck = smoothstep(8, 10, along) * 0.33 + smoothstep(1.2, 0.4, (along - 14).abs()) * 0.07
  handle_radius * (0.45 + neck + smoothstep(16, handle_length, along) * 0.22)
}

fn rim(offset: Vec2, across: F32) -> Rgb {
  knurls = (offset.y.atan2(offset.x) * 150).sin() * smoothstep(0.35, 0.5, across) * 0.12
  groove = smoothstep(0.16, 0.04, (across - 0.3).abs()) * 0.45
  polished(brass * (1 + knurls - groove), offset.normalize_or_zero() * across, 1.6)
}

fn handle(offset: Vec2, slope: Vec2) -> Rgb {
  along = offset.dot(handle_way) - radius
  if along < 15 { return polished(brass, slope, 1.6) }
  grain = noise(vec2(along * 0.06, offset.cross(handle_way) * 1.7))
  polished(walnut * (0.55 + grain * 0.9), slope, 0.25)
}

// Shades a round bar. `slope` has a length of 1 at its sides.
fn polished(color: Rgb, slope: Vec2, shine: F32) -> Rgb {
  normal = Vec3.of(slope, saturate(1 - slope.length_squared()).sqrt()).normalize_or_zero()
  gleam = saturate(normal.dot(shot.halfway_to_sun)).powi(36) * shine
  color * shot.light_on(normal).map(amount => amount * amount * 0.7) + color.mix(white, 0.4) * gleam
}
