// What every shader knows about the picture that it's drawing.
import shading { Camera2d, Rgb, Vec2, Vec3, noise, rgb, smoothstep, vec2, vec3 }

// `pixel` is the width of one pixel, in the world's units.
pub data Shot { camera: Camera2d, pixel: F32, time: F32 }

// The sun is at the top left, so shadows fall this way.
pub const shadow_way = vec2(0.6, 0.8)
pub const to_sun = vec3(-0.42, -0.56, 0.71)
pub const halfway_to_sun = vec3(-0.227, -0.303, 0.925)
pub const sunlight = rgb(1.15, 1.05, 0.86)
pub const skylight = rgb(0.2, 0.25, 0.3)

pub fn Shot.shows(self, at: Vec2, margin: F32) -> Bool {
  beyond = (at - @camera.top_left - @camera.size / 2).abs() - @camera.size / 2
  max(beyond.x, beyond.y) < margin
}

// How much of a pixel a shape covers, given the distance outside its outline.
pub fn Shot.coverage(self, distance: F32) -> F32 {
  smoothstep(@pixel * 0.7, @pixel * -0.7, distance)
}

// 1 if things of this size can be made out, fading to 0 before they would shimmer.
pub fn Shot.resolves(self, size: F32) -> F32 { smoothstep(size * 0.5, size * 0.2, @pixel) }

pub fn light_on(normal: Vec3) -> Rgb { skylight + sunlight * max(normal.dot(to_sun), 0) }

// Noise at three scales, each turned so that its grid doesn't show.
pub fn mottle(at: Vec2) -> F32 {
  noise(at) * 0.55
    + noise(at.rotate(vec2(1.7, 1.3))) * 0.3
    + noise(at.rotate(vec2(-2.3, 4.6))) * 0.15
}
