// A press from its start to its end, whether it's of the mouse, a pen, a finger or the key U. This
// decides when the viewer's hand is pressed, held and released, and hand.stet says what it pours.
import browser
import shading { Vec2, vec2 }
import extra/gestures
import ../hand { Input }
import ../world
import ./session

// These are by the viewer's clock, whatever the moss's pace.
const wait_for_second_finger = 150ms
const longest_click = 150ms

// ## The pointer

// A press goes through these in order, and may end at any of them. Only a finger is ever `waiting`,
// to see whether it's the first of a pinch, since water can't be taken back.
type Press =
  | waiting(since: MonotonicTime, landed: Vec2, slid_to: Vec2)
  | clicking(since: MonotonicTime)
  | holding

// A finger's landing, anywhere on the page. It's paired if another had only just landed.
data Landing { time: MonotonicTime, is_paired: Bool = false }

var press: Press? = none
var on_picture = gestures.Pointers.new()
var last_landing = Landing { time: Clock.monotonic() }

// Two pointers on the picture are a pinch, however far apart they landed. So is a waiting finger
// that has a pair, which may have missed the picture.
fn is_pinch() -> Bool {
  @on_picture.count() > 1 or (@press is some(:waiting(_, _, _)) and @last_landing.is_paired)
}

pub fn pointer_down(event: PointerEvent) {
  if event.button != 0 { return }
  @on_picture.press(event)
  if is_pinch() { return end_pointer_press() }
  (now, point) = (Clock.monotonic(), point_of(event))
  if event.touch { wait_as_finger(now, point) } else { begin_click(now, point) }
}

action wait_as_finger(since: MonotonicTime, point: Vec2) {
  restart if running

  @press = :waiting(since, point, point)
  await sleep(wait_for_second_finger)
  stop_waiting()
}

fn stop_waiting() {
  some(:waiting(since, landed, slid_to)) = @press else return
  if is_pinch() { return end_pointer_press() }
  begin_click(since, landed)
  session.move(slid_to)
}

fn begin_click(since: MonotonicTime, point: Vec2) {
  @press = :clicking(since)
  use_tool(:pointer, point)
}

// This goes by the frames, and not by a timer, so that it's never late for the ticks that a frame
// takes.
pub fn before_frame() {
  if @press is some(:clicking(since)) and Clock.monotonic() - since > longest_click {
    @press = :holding
    session.hold(:pointer)
  }
}

pub fn pointer_move(event: PointerEvent) {
  if @on_picture.move(event) is some(motion) { session.zoom(motion.scale) }
  point = point_of(event)
  if @press is some(:waiting(since, landed, _)) { @press = :waiting(since, landed, point) }
  session.move(point)
}

pub fn pointer_up(event: PointerEvent) {
  stop_waiting()
  pointer_cancel(event)
}

// Only a pointer that's alone can be pressing, so no other's going ends the press.
pub fn pointer_cancel(event: PointerEvent) {
  @on_picture.cancel(event)
  if @on_picture.count() == 0 { end_pointer_press() }
}

fn end_pointer_press() {
  @press = none
  session.release(:pointer)
}

fn point_of(event: PointerEvent) -> Vec2 {
  camera = world.camera_for(F32(event.width / event.height))
  camera.top_left + vec2(F32(event.x / event.width), F32(event.y / event.height)) * camera.size
}

fn use_tool(input: Input, point: Vec2) {
  if session.tool == :look { session.pick_out_bear(point) }
  session.press(input, point)
}

// ## The key U

// The code of the key that typed U, for as long as that press lasts.
var pressed_key: Text? = none

pub fn key_down(event: KeyEvent) {
  if event.repeat { hold_key() } else { click_key(event.code) }
}

// U is a whole click in the middle of the glass. Like any click, it cuts short the one before it,
// so the pointer lets go too.
fn click_key(code: Str) {
  for input in Input.all { session.release(input) }
  use_tool(:key, session.state.lens.at)
  session.release(:key)
  @pressed_key = code
}

// The first repeat takes the tool up again and holds it, but picks out no other bear.
fn hold_key() {
  if @pressed_key is none or session.state.is_pressed(:key) { return }
  session.press(:key, session.state.lens.at)
  session.hold(:key)
}

fn end_key_press() {
  @pressed_key = none
  session.release(:key)
}

// ## The rest of the page

// These listeners hear an event first, wherever it is on the page, and even in Help.
task watch_page {
  window.on_pointerdown(notice_finger, capture: true)
  window.on_pointermove(notice_button, capture: true)
  window.on_keyup(key => if @pressed_key == key.code { end_key_press() }, capture: true)

  // A Mac doesn't report a key that's let go while Command is down.
  window.on_keydown(key => if key.meta_key { end_key_press() }, capture: true)
  loop {
    await Window.wait_for(["visibilitychange", "blur"])
    end_all()
  }
}

fn notice_finger(seen: browser.PointerEvent) {
  if seen.pointer_type != "touch" { return }
  now = Clock.monotonic()
  is_paired = not seen.is_primary and now - @last_landing.time <= wait_for_second_finger
  @last_landing = Landing { time: now, is_paired }
}

fn notice_button(seen: browser.PointerEvent) {
  is_up = seen.pointer_type != "touch" and (seen.buttons & 1) == 0
  if is_up { pointer_cancel(PointerEvent { id: seen.pointer_id }) }
}

// A phone takes a long press as a call for a menu, where here it makes a pool.
pub fn refuse_long_press_menu(event: PointerEvent) {
  if event.touch or event.pen {
    event.prevent_default()
    event.stop_propagation()
  }
}

// A button or a key that's let go in another tab, another window or a menu is never reported.
pub fn end_all() {
  @on_picture = gestures.Pointers.new()
  end_pointer_press()
  end_key_press()
}
