// The line round a crevice's ground.
import gpu
import graphics as g
import shading { Quad, Rgb, Vec2, rgb, smoothstep, vec2 }
import ../magnifier { Magnifier }
import ../rules/land { Crevice, Land, cell_size }
import ./shot { Shot }

pub data Stroke { from: Vec2, to: Vec2 }

pub const open_color = rgb(2, 2, 1.8)
pub const sheltered_color = rgb(0.1, 1.3, 2)

// Each stroke joins the middle of one of the ground's outer sides to the middle of the next.
pub fn around(crevice: Crevice, ground: Land) -> List<Stroke> {
  var strokes = List<Stroke>()
  for cell in 0..land.cell_count {
    if not ground[cell].belongs_to(crevice) { continue }
    at = land.center_of(cell)
    for way in [vec2(1, 0), vec2(0, 1), vec2(-1, 0), vec2(0, -1)] {
      (out, along) = (way * cell_size, way.perpendicular() * cell_size)
      [is_ahead, is_beside, is_across] = [out, along, out + along].map(
        step => ground[land.cell_at(at + step)].belongs_to(crevice)
      ) else panic("there are three")
      if is_ahead { continue }
      next = if not is_beside {
        along / 2
      } else if is_across {
        out + along / 2
      } else {
        along + out / 2
      }

      strokes.push(Stroke { from: at + out / 2, to: at + next })
    }
  }

  strokes
}

// A dark line goes under the bright one, so that it shows on any moss.
pub fn draw(edit pass: g.RenderPass, strokes: gpu.Buffer<Stroke>, color: Rgb, view: Shot) {
  for (ink, weight) in [(shading.black.with_alpha(0.6), F32(2.4)), (color.opaque(), F32(1.1))] {
    pass.draw_quads(
      strokes,
      :alpha,
      stroke => stroke.quad(),
      (pixel, stroke) => ink.rgb()
        .with_alpha(ink.a * stroke.cover(pixel.position_2d(), weight, view)),
    )
  }
}

// Opening a sheet puts the magnifier over most of that ground, so the line that it hides is dashed
// across it. The dashes aren't magnified, and would pass for a border among the bears if they
// stayed, so they fade with the time since the row was chosen.
pub fn draw_hidden(
  edit pass: g.RenderPass,
  strokes: gpu.Buffer<Stroke>,
  lens: Magnifier,
  view: Shot,
  since_chosen: Duration,
) {
  strength = smoothstep(2.5, 1.5, F32(since_chosen.float_seconds())) * 0.75
  if strength == 0 { return }
  pass.draw_quads(
    strokes,
    :alpha,
    stroke => stroke.quad(),
    (pixel, stroke) => {
      point = pixel.position_2d()
      if (point - lens.at).length() > magnifier.radius + magnifier.rim_width { return none }
      dash = Stroke { from: stroke.from.mix(stroke.to, 0.3), to: stroke.from.mix(stroke.to, 0.7) }
      shading.white.with_alpha(dash.cover(point, 0.9, view) * strength)
    },
  )
}

fn Stroke.quad(self) -> Quad { Quad.square(@from.mix(@to, 0.5), cell_size * 1.5) }

// How much of a pixel it covers. Its `weight` is in the pixels of an ordinary screen.
fn Stroke.cover(self, place: Vec2, weight: F32, view: Shot) -> F32 {
  way = @to - @from
  nearest = @from + way * ((place - @from).dot(way) / way.length_squared()).clamp(0, 1)
  view.coverage((place - nearest).length() - weight * max(view.pixel, view.camera.size.y / 720))
}
