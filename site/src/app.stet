// The page: it passes the pointer to the world, runs it, and draws it on each frame.
import browser
import gpu
import graphics
import shading { Vec2, vec2 }
import extra/gestures
import ./draw/scene { Scene }
import ./world { World }

var state = World.new(1)
var screen: HTMLCanvasElement? = none
var has_gpu: Bool? = none

// A browser may take its GPU away, as after a long sleep, and then have none for a while.
task find_gpu {
  loop {
    @has_gpu = await gpu.start()
    if @has_gpu == true {
      await gpu.lost()
      @has_gpu = none
    }

    await sleep(2s)
  }
}

task play {
  run while @has_gpu == true and @screen is some(canvas)

  picture = Scene.new()
  var last_frame = await Window.next_frame()
  loop {
    now = await Window.next_frame()

    // A hidden tab gets no frames, so the gap is limited.
    @state.advance(F32(min(now - last_frame, 250.0) / 1000.0))
    last_frame = now
    graphics.resize_to_display(canvas, most_pixels: 3_000_000)
    picture.draw(@state, canvas)
  }
}

fn point_of(event: PointerEvent) -> Vec2 {
  camera = world.camera_for(F32(event.width / event.height))
  camera.top_left + vec2(F32(event.x / event.width), F32(event.y / event.height)) * camera.size
}

view Page() {
  <main>
    <canvas
      role="img"
      aria-label="A cushion of moss on a stone"
      on.mount={@screen = element}
      on.pointerdown={@state.press(point_of(event))}
      on.pointermove={@state.move(point_of(event))}
      on.pointerup={@state.release()}
      on.pointercancel={@state.release()}
      on.wheel.prevent={@state.lens.zoom(F32(gestures.wheel(event, always_zooms: true).scale))}
    ></canvas>
    if @has_gpu == false { <p>"This page needs WebGPU."</p> }
  </main>
}
