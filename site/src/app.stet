// The page: it passes the pointer to the world, runs it, and draws it on each frame.
import browser
import gpu
import graphics
import shading { vec2 }
import ./draw/scene { Scene }
import ./rules/pour { Pour }
import ./world { World }

var state = World.new(1)
var screen: HTMLCanvasElement? = none
var has_gpu: Bool? = none

// A browser may take its GPU away, as after a long sleep, and then have none for a while.
task find_gpu {
  loop {
    @has_gpu = await gpu.start()
    if @has_gpu == true {
      await gpu.lost()
      @has_gpu = none
    }

    await sleep(2s)
  }
}

task play {
  run while @has_gpu == true and @screen is some(canvas)

  picture = Scene.new()
  var last_frame = await Window.next_frame()
  loop {
    now = await Window.next_frame()

    // A hidden tab gets no frames, so the gap is limited.
    @state.advance(F32(min(now - last_frame, 250.0) / 1000.0))
    last_frame = now
    graphics.resize_to_display(canvas, most_pixels: 3_000_000)
    picture.draw(@state, canvas)
  }
}

fn drip(event: PointerEvent) {
  camera = world.camera_for(F32(event.width / event.height))
  uv = vec2(F32(event.x / event.width), F32(event.y / event.height))
  @state.water(Pour { kind: :drop, at: camera.top_left + uv * camera.size })
}

view Page() {
  <main>
    <canvas
      role="img"
      aria-label="A cushion of moss on a stone"
      on.mount={@screen = element}
      on.pointerdown={drip(event)}
    ></canvas>
    if @has_gpu == false { <p>"This page needs WebGPU."</p> }
  </main>
}
