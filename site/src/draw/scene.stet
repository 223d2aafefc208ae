// Draws the world, from the stone upward.
import browser
import gpu
import graphics as g
import shading { black, transparent }
import ../rules/land { Crevice }
import ../world { World }
import ./beads { Bead }
import ./bears
import ./damp { Field }
import ./moss { Leaf }
import ./outline { Stroke }
import ./photo { Photo }
import ./pose { Pose }
import ./shot { Shot }
import ./splash { Splash }
import ./stalks { Stalk }
import ./stone

// What stays on the GPU from frame to frame.
pub type Scene {
  leaves: gpu.Buffer<Leaf>,
  stalks: gpu.Buffer<Stalk>,
  outlines: List<gpu.Buffer<Stroke>>,
  places: gpu.Buffer<u32>,
}

pub fn Scene.new() -> Scene {
  ground = land.survey()
  Scene {
    leaves: gpu.Buffer.of(moss.leaves()),
    stalks: gpu.Buffer.of(stalks.all()),
    outlines: Crevice.all.map(crevice => gpu.Buffer.of(outline.around(crevice, ground))),
    places: gpu.Buffer.of(splash.map_of(ground)),
  }
}

// What's sent to the GPU for one frame.
data Cast {
  field: Field,
  bears: gpu.Buffer<Pose>,
  beads: gpu.Buffer<Bead>,
  splashes: gpu.Buffer<Splash>,
  sheltered: List<Crevice>,
  open_sheet: Crevice?,
}

// `since_chosen` is the time since the open sheet's row was chosen, by the viewer's clock.
pub fn Scene.draw(
  self,
  state: World,
  open_sheet: Crevice?,
  since_chosen: Duration,
  canvas: HTMLCanvasElement,
) {
  var frame = g.Frame.new(canvas)
  cast = Cast {
    field: state.dampness.render(edit frame),
    bears: gpu.Buffer.of(state.poses()),
    beads: gpu.Buffer.of(beads.all_of(state.moss.colony.food)),
    splashes: gpu.Buffer.of(state.splashes),
    sheltered: state.sheltered(),
    open_sheet,
  }

  camera = world.camera_for(F32(frame.width) / F32(frame.height))
  pixel_size = camera.size.y / F32(frame.height)
  wide = @photograph(edit frame, cast, Shot { camera, pixel: pixel_size, time: state.clock() })

  // The middle of the glass is a little stronger than its power, and needs the extra pixels.
  lens = state.lens
  close = @photograph(edit frame, cast, Shot {
    ..wide.view,
    camera: lens.camera(),
    pixel: pixel_size / (lens.power * 1.2),
  })

  frame.render_to_screen(black, (edit pass) => {
    photo.show(edit pass, wide, close, lens, cast.field)
    if open_sheet is some(crevice) {
      outline.draw_hidden(edit pass, @outlines[Int(crevice)], lens, wide.view, since_chosen)
    }
  })
}

fn Scene.photograph(self, edit frame: g.Frame, cast: Cast, view: Shot) -> Photo {
  size = view.camera.size / view.pixel
  texture = frame.render_to_texture(
    size.x.round().to_int_clamped(1, 8192),
    size.y.round().to_int_clamped(1, 8192),
    transparent,
    (edit pass) => @draw_cushion(edit pass, view, cast),
  )

  Photo { texture, view }
}

fn Scene.draw_cushion(self, edit pass: g.RenderPass, view: Shot, cast: Cast) {
  field = cast.field
  pass.camera = view.camera
  pass.fill(pixel => stone.color_at(pixel.position_2d(), view, field))
  moss.draw(edit pass, @leaves, view, field)
  beads.draw(edit pass, cast.beads, view, field)
  pass.draw_quads(
    cast.bears,
    :premultiplied,
    bear => bears.quad(bear),
    (pixel, bear) => bears.color_at(bear, pixel.position_2d(), view),
  )
  pass.draw_quads(
    @stalks,
    :premultiplied,
    stalk => stalk.quad(),
    (pixel, stalk) => stalk.color_at(pixel.position_2d(), view),
  )
  pass.draw_quads(
    cast.splashes,
    :alpha,
    one => one.quad(),
    (pixel, one) => one.color_at(pixel.position_2d(), @places.items(), view),
  )
  for crevice in cast.sheltered {
    outline.draw(edit pass, @outlines[Int(crevice)], outline.sheltered_color, view)
  }

  if cast.open_sheet is some(crevice) and not cast.sheltered.has(crevice) {
    outline.draw(edit pass, @outlines[Int(crevice)], outline.open_color, view)
  }
}
