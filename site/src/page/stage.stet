// The canvas: it runs the world, draws it on each frame, and names its crevices.
import browser
import gpu
import graphics
import shading { Vec2, vec2 }
import extra/gestures
import ../draw/scene { Scene }
import ../magnifier
import ../rules/land { Crevice }
import ./pressing
import ./session

var screen: HTMLCanvasElement? = none
var has_gpu: Bool? = none

// A browser may take its GPU away, as after a long sleep, and then have none for a while. The
// bears live on the CPU, so they carry on once it's back.
task find_gpu {
  loop {
    @has_gpu = await gpu.start()
    if @has_gpu == true {
      await gpu.lost()
      @has_gpu = none
    }

    await sleep(2s)
  }
}

task play {
  run while @has_gpu == true and @screen is some(canvas)

  picture = Scene.new()
  var last_frame = await Window.next_frame()
  loop {
    now = await Window.next_frame()
    pressing.before_frame()

    // A hidden tab gets no frames, so the gap is limited.
    session.advance(F32(min(now - last_frame, 250.0) / 1000.0))
    last_frame = now
    graphics.resize_to_display(canvas, most_pixels: 3_000_000)
    picture.draw(session.state, session.open_sheet, Clock.monotonic() - session.visited_at, canvas)
  }
}

// The arrows move the magnifier three units, and + and - change its power.
fn steer(event: KeyEvent) {
  motion = gestures.key(event, 30.0, 30.0) else return
  event.prevent_default()
  if motion.scale == 1.0 { session.nudge_magnifier(-motion.dx, -motion.dy) }
  session.zoom(motion.scale)
}

pub view Stage() {
  <canvas
    class="tool-{session.tool.name}"
    role="img"
    aria-label="A cushion of moss on a stone, under a magnifier, with thousands of water bears in it"
    tabindex="0"
    on.mount={@screen = element}
    on.pointerdown={pressing.pointer_down(event)}
    on.pointermove={pressing.pointer_move(event)}
    on.pointerup={pressing.pointer_up(event)}
    on.pointercancel={pressing.pointer_cancel(event)}
    on.contextmenu={pressing.refuse_long_press_menu(event)}
    on.wheel.prevent={session.zoom(gestures.wheel(event, always_zooms: true).scale)}
    on.keydown={steer(event)}
  ></canvas>
  if @has_gpu == true {
    for crevice in Crevice.all { <Label crevice={crevice}/> }
  }
  if @has_gpu == false { <p class="no-gpu" role="alert">"This page needs WebGPU."</p> }
}

// Where a name is, from its crevice's middle. Two would otherwise start under the magnifier.
table label_offset(crevice: Crevice) -> Vec2 {
  :fold => vec2(-13, 11)
  :well => vec2(2, -28)
  else  => vec2(0, -11)
}

// A crevice's name, which gives way to the magnifier. `--unit` is one of the world's units.
view Label(crevice: Crevice) {
  live at = crevice.middle + label_offset(crevice)
  live is_covered = (@at - session.state.lens.at).length() < magnifier.radius + 16

  <span
    class="label"
    class.covered={@is_covered}
    style.left="calc(50% + {@at.x} * var(--unit))"
    style.top="calc(50% + {@at.y} * var(--unit))"
  >
    {crevice.label}
  </span>
}
