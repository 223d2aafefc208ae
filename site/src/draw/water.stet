// The film of water, which bends, tints and reflects the light over whatever is under it.
import shading { Rgb, Vec2, Vec3, noise, rgb, smoothstep, vec2, white }
import ../rules/land
import ./damp { Dampness }
import ./shot { Shot }

// The water at one place. `cover` is 1 where it's wet, and `pooled` is 1 where it's deep.
pub data Surface { cover: F32, pooled: F32, shore: F32, slope: Vec2 }

pub fn Surface.new(place: Vec2, damp: Dampness, view: Shot) -> Surface {
  from_shore = (damp.level - 1) / max(damp.slope.length(), 0.02) * land.cell_size
  cover = view.coverage(-from_shore)

  // The surface curves down at the shore, and trembles everywhere.
  meniscus = damp.slope.normalize_or_zero() * smoothstep(1.5, -0.3, from_shore).powi(2)
  drift = vec2(0.5, 0.3) * view.time
  tremble = vec2(noise(place * 0.45 + drift), noise(place * 0.45 - drift)) - vec2(0.5, 0.5)
  Surface {
    cover,
    pooled: smoothstep(1.6, 4, damp.level),
    shore: smoothstep(0.12 + view.pixel * 1.5, 0, from_shore.abs()),
    slope: (damp.slope * 0.3 + meniscus * 0.8 + tremble * 0.3) * cover,
  }
}

// How far the water shifts what's seen through it.
pub fn Surface.refraction(self) -> Vec2 { @slope * 0.45 }

pub fn Surface.over(self, under: Rgb, place: Vec2, view: Shot) -> Rgb {
  normal = Vec3.of(@slope * -1, 1).normalize_or_zero()
  glint = smoothstep(0.9975, 0.9993, normal.dot(shot.halfway_to_sun)) * 0.5
  sky = rgb(0.1, 0.42, 0.55) * (0.005 + @pooled * 0.022 + (1 - normal.z) * 0.2)
  tint = white.mix(rgb(0.6, 0.92, 1.1), 0.1 + @pooled * 0.5)
  focused = 0.95 + caustics(place * 0.32, view.time) * (0.4 + @pooled * 0.9)
  wet = under * tint * focused + sky + rgb(0.85, 0.95, 1) * glint
  under.mix(wet, @cover) + rgb(0.5, 0.8, 0.9) * (@shore * 0.16)
}

// The net of bright lines that ripples focus the sunlight into, from 0 to 1.
fn caustics(at: Vec2, time: F32) -> F32 {
  drift = vec2(0.3, 0.17) * time
  (1 - (noise(at + drift) - noise(at.rotate(vec2(0.7, 1.1)) - drift)).abs()).powi(12)
}
