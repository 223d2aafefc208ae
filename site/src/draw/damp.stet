// How wet and how green each place looks. The rules' film changes in steps and by cells, and this
// smooths it in time and in space.
import gpu
import graphics as g
import shading { Camera2d, Rgba, Vec2, exp, mix, noise, rgba, smoothstep, vec2 }
import ../rules/film { Film }
import ../rules/land

// A cell's level grows with the root of its film's depth, and is 1 where that turns thin. Its green
// runs from 0 to 1.
pub type Damp { levels: List<F32>, pub readonly greens: List<F32> }
  where levels.size == land.cell_count and greens.size == land.cell_count

pub fn Damp.new() -> Damp {
  Damp { levels: List.filled(land.cell_count, 0), greens: List.filled(land.cell_count, 0) }
}

// Leaves open within a couple of seconds, and take a little longer to wither.
pub fn Damp.follow(edit self, water: Film, seconds: F32) {
  (spreading, opening) = (1 - exp(seconds * -9), 1 - exp(seconds * -1.1))
  withering = 1 - exp(seconds * -0.45)
  for cell, depth in water.depths {
    (level, green) = ((F32(depth) / F32(film.thin_depth)).sqrt(), @greens[cell])
    @levels[cell] = mix(@levels[cell], level, spreading)
    @greens[cell] = if level > 1 { mix(green, 1, opening) } else { mix(green, 0, withering) }
  }
}

const texels_per_cell = 4
const camera = Camera2d { top_left: land.extent * -0.5, size: land.extent }

// The dampness as a texture, which any shader can read.
pub data Field { texture: g.Texture }

// `slope` is that of the water's surface.
pub data Dampness { level: F32, green: F32, slope: Vec2 }

pub fn Field.at(self, at: Vec2) -> Dampness {
  texel = @texture.sample(at / land.extent + vec2(0.5, 0.5))
  Dampness { level: texel.r, green: texel.g, slope: texel.ba() }
}

pub fn Damp.render(self, edit frame: g.Frame) -> Field {
  (levels, greens) = (gpu.Buffer.of(@levels), gpu.Buffer.of(@greens))
  (width, height) = (land.columns * texels_per_cell, land.rows * texels_per_cell)
  texture = frame.render_to_texture(width, height, shading.transparent, (edit pass) => {
    pass.camera = camera
    pass.fill_with_alpha(
      :replace,
      pixel => smoothed(levels.items(), greens.items(), pixel.position_2d()),
    )
  })

  Field { texture }
}

// A blend of the nine nearest cells. The place is jostled first, so that shores look ragged.
fn smoothed(levels: [F32], greens: [F32], at: Vec2) -> Rgba {
  jostle = vec2(noise(at * 0.3), noise(at * 0.3 + vec2(40, 9))) - vec2(0.5, 0.5)
  place = (at + land.extent / 2) / land.cell_size + jostle * 0.9
  var sum = Vec2.zero(), slope = Vec2.zero()
  for k in 0..9 {
    center = place.map(shading.floor) + vec2(F32(k % 3) - 0.5, F32(k / 3) - 0.5)
    cell_center = center * land.cell_size - land.extent / 2
    cell = land.cell_at(cell_center)
    values = vec2(levels[cell], greens[cell]) * showing(cell_center)
    (x, y) = (spline(place.x - center.x), spline(place.y - center.y))
    sum += values * (x.weight * y.weight)
    slope += vec2(x.slope * y.weight, x.weight * y.slope) * values.x
  }

  rgba(sum.x, sum.y, slope.x, slope.y)
}

// Beyond the grid, the texture's edge is repeated, so water on the stone has to fade before that.
fn showing(at: Vec2) -> F32 {
  margin = land.extent / 2 - at.abs()
  smoothstep(1.2, 1.02, land.outwardness(at)) * smoothstep(2, 8, min(margin.x, margin.y))
}

data Spline { weight: F32, slope: F32 }

// The quadratic B-spline, at this many cells from a cell's center.
fn spline(x: F32) -> Spline {
  if x.abs() < 0.5 { return Spline { weight: 0.75 - x * x, slope: -2 * x } }
  rest = max(1.5 - x.abs(), 0)
  Spline { weight: rest * rest / 2, slope: -rest * shading.sign(x) }
}
