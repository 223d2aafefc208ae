// The algae, with one golden bead for each unit of food.
import gpu
import graphics as g
import shading { Quad, Rgba, Vec2, random, rgb, smoothstep, vec2 }
import ../rules/algae { Algae }
import ../rules/land
import ./damp { Field }
import ./quads
import ./shot { Shot }

pub data Bead { at: Vec2, radius: F32 }

// Each of a cell's beads has its own place, so that the others stay put when one is eaten.
pub fn all_of(food: Algae) -> List<Bead> {
  var beads = List<Bead>()
  for cell, count in food.beads {
    for k in 0..count {
      seed = (cell * algae.most_beads + k) * 3
      scatter = vec2(random(seed) - 0.5, random(seed + 1) - 0.5) * land.cell_size
      beads.push(Bead {
        at: land.center_of(cell) + scatter,
        radius: 0.11 + random(seed + 2) * 0.07,
      })
    }
  }

  beads
}

pub fn draw(edit pass: g.RenderPass, all: gpu.Buffer<Bead>, view: Shot, field: Field) {
  pass.draw(
    :triangles,
    all.size * quads.corners,
    1,
    :alpha,
    (number, _) => {
      bead = try all.items().get(number / quads.corners)
      quad = Quad.square(bead.at, bead.radius * 1.4 + view.pixel)
      corner = quads.corner(quad, number, view.camera)
      (corner.clip, (bead, corner.place))
    },
    (_, (bead, place), _) => bead.color_at(place, view, field),
  )
}

// Algae are dull crumbs while they're dry.
fn Bead.color_at(self, place: Vec2, view: Shot, field: Field) -> Rgba {
  offset = (place - @at) / @radius
  gleam = smoothstep(0.6, 0, (offset + shot.shadow_way * 0.4).length())
  color = rgb(0.1, 0.075, 0.015).mix(rgb(0.62, 0.6, 0.04), field.at(@at).green)
  (color * (0.5 + gleam * 1.3 + offset.length_squared() * 0.2)).with_alpha(
    view.coverage((offset.length() - 1) * @radius) * (0.5 + view.resolves(0.4) * 0.45)
  )
}
