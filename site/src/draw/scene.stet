// Draws the world, from the stone upward.
import browser
import gpu
import graphics as g
import shading { Rgb, black, exp, transparent, vec2 }
import ../world { World }
import ./beads { Bead }
import ./bears
import ./pose { Pose }
import ./damp { Field }
import ./moss { Leaf }
import ./shot { Shot }
import ./stone

// What stays on the GPU from frame to frame.
pub type Scene { leaves: gpu.Buffer<Leaf> }

pub fn Scene.new() -> Scene { Scene { leaves: gpu.Buffer.of(moss.leaves()) } }

// What's sent to the GPU for one frame.
data Cast { field: Field, bears: gpu.Buffer<Pose>, beads: gpu.Buffer<Bead> }

pub fn Scene.draw(self, state: World, canvas: HTMLCanvasElement) {
  var frame = g.Frame.new(canvas)
  cast = Cast {
    field: state.dampness.render(edit frame),
    bears: gpu.Buffer.of(state.moss.colony.bears.map(bear => Pose.new(bear, state.progress))),
    beads: gpu.Buffer.of(beads.all_of(state.moss.colony.food)),
  }

  camera = world.camera_for(F32(frame.width) / F32(frame.height))
  wide = Shot { camera, pixel: camera.size.y / F32(frame.height), time: state.clock() }
  picture = frame.render_to_texture(
    frame.width,
    frame.height,
    transparent,
    (edit pass) => @draw_cushion(edit pass, wide, cast),
  )

  frame.render_to_screen(black, (edit pass) => pass.fill(pixel => {
    vignette = 1.1 - (pixel.uv - vec2(0.45, 0.42)).length_squared() * 1.1
    develop(pixel.sample(picture, pixel.uv).rgb() * vignette)
  }))
}

fn Scene.draw_cushion(self, edit pass: g.RenderPass, view: Shot, cast: Cast) {
  field = cast.field
  pass.camera = view.camera
  pass.fill(pixel => stone.color_at(pixel.position_2d(), view, field))
  pass.draw_quads(
    @leaves,
    :premultiplied,
    leaf => leaf.quad(view, field),
    (pixel, leaf) => leaf.color_at(pixel, view, field),
  )
  pass.draw_quads(
    cast.beads,
    :alpha,
    bead => bead.quad(view),
    (pixel, bead) => bead.color_at(pixel.position_2d(), view, field),
  )
  pass.draw_quads(
    cast.bears,
    :premultiplied,
    bear => bears.quad(bear),
    (pixel, bear) => bears.color_at(bear, pixel.position_2d(), view),
  )
}

// Lets bright colors fade gently to white, as film does.
fn develop(light: Rgb) -> Rgb { light.map(amount => 1 - exp(max(amount, 0) * -1.5)) }
