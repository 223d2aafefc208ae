// Draws tens of thousands of tiny quads as one list of triangles. `draw_quads` makes an instance of
// each, which some GPUs are slow at.
import shading { Camera2d, Quad, Vec2, Vec4, vec2 }

pub const corners = 6

// `uv` runs from (0, 0) to (1, 1) across the quad.
pub data Corner { clip: Vec4, place: Vec2, uv: Vec2 }

// One of the six corners of a quad's two triangles.
pub fn corner(quad: Quad, number: Size, camera: Camera2d) -> Corner {
  k = number % corners
  uv = vec2(if k is 1 | 4 | 5 { 1 } else { 0 }, if k is 2 | 3 | 5 { 1 } else { 0 })
  place = quad.center + quad.across * (uv.x * 2 - 1) + quad.down * (uv.y * 2 - 1)
  Corner { clip: camera.project(place), place, uv }
}
