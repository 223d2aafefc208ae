// The canvas: it runs the world, draws it on each frame, and passes it the pointer.
import browser
import gpu
import graphics
import shading { Vec2, vec2 }
import extra/gestures
import ../draw/scene { Scene }
import ../magnifier
import ../rules/land { Crevice }
import ../world
import ./session

const wait_for_second_finger = 150ms
const longest_click = 150ms

var screen: HTMLCanvasElement? = none
var has_gpu: Bool? = none
var pointers = gestures.Pointers.new()

// When the button last went down, or a finger landed, by the viewer's clock.
var pressed_at = Clock.monotonic()

// A finger that has just landed, and may yet be the first of a pinch.
data Touch { landed: Vec2, slid_to: Vec2 }

var undecided_touch: Touch? = none

// When the latest finger landed anywhere on the page, and whether that began a pinch.
var touched_at = Clock.monotonic()
var is_pinch = false

// A browser may take its GPU away, as after a long sleep, and then have none for a while. The
// bears live on the CPU, so they carry on once it's back.
task find_gpu {
  loop {
    @has_gpu = await gpu.start()
    if @has_gpu == true {
      await gpu.lost()
      @has_gpu = none
    }

    await sleep(2s)
  }
}

task play {
  run while @has_gpu == true and @screen is some(canvas)

  picture = Scene.new()
  var last_frame = await Window.next_frame()
  loop {
    now = await Window.next_frame()
    if Clock.monotonic() - @pressed_at > longest_click { session.hold() }

    // A hidden tab gets no frames, so the gap is limited.
    session.advance(F32(min(now - last_frame, 250.0) / 1000.0))
    last_frame = now
    graphics.resize_to_display(canvas, most_pixels: 3_000_000)
    picture.draw(session.state, session.open_sheet, Clock.monotonic() - session.visited_at, canvas)
  }
}

fn point_of(event: PointerEvent) -> Vec2 {
  camera = world.camera_for(F32(event.width / event.height))
  camera.top_left + vec2(F32(event.x / event.width), F32(event.y / event.height)) * camera.size
}

// A second finger turns a press into a pinch.
fn press(event: PointerEvent) {
  if event.button != 0 { return }
  @pointers.press(event)
  if @pointers.count() > 1 { return let_go() }
  @pressed_at = Clock.monotonic()
  if event.touch { begin_touch(point_of(event)) } else { session.press(point_of(event)) }
}

// Water can't be taken back, so a finger only presses once it has lifted or stayed alone.
action begin_touch(point: Vec2) {
  restart if running

  @undecided_touch = Touch { landed: point, slid_to: point }
  await sleep(wait_for_second_finger)
  settle_touch()
}

fn settle_touch() {
  touch = @undecided_touch.take() else return
  if @is_pinch { return }
  session.press(touch.landed)
  session.move(touch.slid_to)
}

fn move(event: PointerEvent) {
  if @pointers.move(event) is some(motion) { session.zoom(motion.scale) }
  if edit @undecided_touch is some(touch) { touch.slid_to = point_of(event) }
  session.move(point_of(event))
}

fn lift(event: PointerEvent) {
  settle_touch()
  cancel(event)
}

// Only a pointer that's alone can be pressing, so no other's going ends the press.
fn cancel(event: PointerEvent) {
  @pointers.cancel(event)
  if @pointers.count() == 0 { let_go() }
}

// These hear a pointer before the canvas does, and wherever it is on the page.
fn watch_page() {
  window.on_pointerdown(notice_finger, capture: true)
  window.on_pointermove(notice_button, capture: true)
}

// One of a pinch's fingers may miss the picture, or land on something that lies over it.
fn notice_finger(seen: browser.PointerEvent) {
  if seen.pointer_type != "touch" { return }
  now = Clock.monotonic()
  @is_pinch = not seen.is_primary and now - @touched_at <= wait_for_second_finger
  @touched_at = now
}

fn notice_button(seen: browser.PointerEvent) {
  is_up = seen.pointer_type != "touch" and (seen.buttons & 1) == 0
  if is_up { cancel(PointerEvent { id: seen.pointer_id }) }
}

// A phone takes a long press as a call for a menu, where here it makes a pool.
fn refuse_long_press_menu(event: PointerEvent) {
  if event.touch or event.pen {
    event.prevent_default()
    event.stop_propagation()
  }
}

pub fn forget_pointers() {
  @pointers = gestures.Pointers.new()
  let_go()
}

fn let_go() {
  @undecided_touch = none
  session.release()
}

// The arrows move the magnifier three units, and + and - change its power.
fn steer(event: KeyEvent) {
  motion = gestures.key(event, 30.0, 30.0) else return
  event.prevent_default()
  if motion.scale == 1.0 { session.nudge_magnifier(-motion.dx, -motion.dy) }
  session.zoom(motion.scale)
}

pub view Stage() {
  <canvas
    class="tool-{session.tool.name}"
    role="img"
    aria-label="A cushion of moss on a stone, under a magnifier, with thousands of water bears in it"
    tabindex="0"
    on.mount={
      @screen = element
      watch_page()
    }
    on.pointerdown={press(event)}
    on.pointermove={move(event)}
    on.pointerup={lift(event)}
    on.pointercancel={cancel(event)}
    on.contextmenu={refuse_long_press_menu(event)}
    on.wheel.prevent={session.zoom(gestures.wheel(event, always_zooms: true).scale)}
    on.keydown={steer(event)}
  ></canvas>
  if @has_gpu == true {
    for crevice in Crevice.all { <Label crevice={crevice}/> }
  }
  if @has_gpu == false { <p class="no-gpu" role="alert">"This page needs WebGPU."</p> }
}

// Where a name is, from its crevice's middle. Two would otherwise start under the magnifier.
table label_offset(crevice: Crevice) -> Vec2 {
  :fold => vec2(-13, 11)
  :well => vec2(2, -28)
  else  => vec2(0, -11)
}

// A crevice's name, which gives way to the magnifier. `--unit` is one of the world's units.
view Label(crevice: Crevice) {
  live at = crevice.middle + label_offset(crevice)
  live is_covered = (@at - session.state.lens.at).length() < magnifier.radius + 16

  <span
    class="label"
    class.covered={@is_covered}
    style.left="calc(50% + {@at.x} * var(--unit))"
    style.top="calc(50% + {@at.y} * var(--unit))"
  >
    {crevice.label}
  </span>
}
