// Puts the final picture together from two views of the cushion: a wide one, and the magnifier's.
import graphics as g
import shading { Rgb, Vec2, exp, vec2 }
import ../magnifier { Magnifier }
import ./damp { Field }
import ./glass
import ./shot { Shot }
import ./water { Surface }

// A picture of the cushion, and the view that it was taken with.
pub data Photo { texture: g.Texture, view: Shot }

// How a place looks through the water that's over it.
fn Photo.at(self, place: Vec2, field: Field) -> Rgb {
  damp = field.at(place)
  if damp.level < 0.2 { return @bare(place) }
  surface = Surface.new(place, damp, @view)
  surface.over(@bare(place + surface.refraction()), place, @view)
}

fn Photo.bare(self, place: Vec2) -> Rgb {
  @texture.sample((place - @view.camera.top_left) / @view.camera.size).rgb()
}

pub fn show(edit pass: g.RenderPass, wide: Photo, close: Photo, lens: Magnifier, field: Field) {
  pass.camera = wide.view.camera
  pass.fill(pixel => {
    vignette = 1.1 - (pixel.uv - vec2(0.45, 0.42)).length_squared() * 1.1
    develop(compose(pixel.position_2d(), wide, close, lens, field) * vignette)
  })
}

// Lays the magnifier, and the close picture that's seen in it, over the wide one.
fn compose(point: Vec2, wide: Photo, close: Photo, lens: Magnifier, field: Field) -> Rgb {
  behind = if (point - lens.at).length() < magnifier.radius + 1 {
    glass.tint(close.at(lens.refract(point), field), lens, point)
  } else {
    wide.at(point, field) * glass.shade_at(lens, point)
  }

  frame = glass.frame_at(lens, point, wide.view)
  behind.mix(frame.rgb(), frame.a)
}

// Lets bright colors fade gently to white, as film does.
fn develop(light: Rgb) -> Rgb { light.map(amount => 1 - exp(max(amount, 0) * -1.5)) }
