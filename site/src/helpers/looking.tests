// Helpers for the tests that open the page and look at its picture.
//
// Every test that opens a Viewer begins with `set_time_limit(12m)`. Stet allows a run 30 seconds,
// but these run thousands of bears in Chromium, on a GPU that's drawn in software. The slowest take
// about three minutes on a busy machine, so twelve leaves room for a slower one. Stet only takes
// the limit as a literal in the test's own block, so it can't be set once here.
import shading { Vec2, vec2 }
import test_tabs { BrowserTab, TestColor, css, open_blank_tab, wait }
import ../magnifier
import ../rules/land { Crevice }
import ../world { World }
import ./reading { row, wait_for_clock }

// Two places on the open moss, too far apart for one drop to wet both.
pub const hummock = vec2(-28, -32)
pub const far_hummock = vec2(28, -32)

// A tab, and the size of its canvas. It only draws when it's asked to, since that's slow.
pub data Viewer { tab: BrowserTab, size: Vec2 }

pub fn Viewer.new(width: Int = 1100, height: Int = 600, has_touch: Bool = false) -> Viewer {
  tab = open_blank_tab()
  tab.add_gpu()
  if has_touch { tab.add_touch_screen() }
  tab.resize(width, height)
  tab.set_frame_rate(4)
  tab.set_gpu_drawing(false)
  tab.visit("/")
  wait(250ms)
  Viewer { tab, size: Vec2.zero() }.measured_again()
}

// The page under None, with a crevice's sheet open and the glass over it.
pub fn looking_at(crevice: Crevice) -> Viewer {
  viewer = Viewer.new()
  for target in ["None", row(crevice)] { viewer.tab.click(target) }
  viewer
}

// On a phone, the canvas shrinks while a sheet is open.
pub fn Viewer.measured_again(self) -> Viewer {
  box = @tab.bounding_box(css("canvas"))
  Viewer { tab: @tab, size: vec2(F32(box.width), F32(box.height)) }
}

// Lets half a second pass, and leaves a fresh picture on the canvas.
pub fn Viewer.draw(self) {
  @tab.set_gpu_drawing(true)
  wait(500ms)
}

pub fn Viewer.wait(self, time: Duration) {
  @tab.set_gpu_drawing(false)
  wait(time)
}

pub fn Viewer.pixel_of(self, at: Vec2) -> Vec2 {
  camera = world.camera_for(@size.x / @size.y)
  (at - camera.top_left) / camera.size * @size
}

pub fn Viewer.point_at(self, at: Vec2) {
  pixel = @pixel_of(at)
  @tab.point_at(css("canvas"), F64(pixel.x), F64(pixel.y))
}

pub fn Viewer.touch(self, at: Vec2) {
  @point_at(at)
  @tab.pointer_down()
  @tab.pointer_up()
}

pub fn Viewer.color_at(self, at: Vec2) -> TestColor {
  pixel = @pixel_of(at)
  @tab.color_at(css("canvas"), F64(pixel.x), F64(pixel.y))
}

// The mean of nine points, which evens out the single leaves and bears.
pub fn Viewer.color_around(self, at: Vec2) -> TestColor {
  colors = List.filled_by(9, k => @color_at(at + vec2(F32(k % 3 - 1), F32(k / 3 - 1)) * 2.5))
  TestColor {
    r: colors.sum(color => color.r) / 9,
    g: colors.sum(color => color.g) / 9,
    b: colors.sum(color => color.b) / 9,
  }
}

pub fn is_brown(color: TestColor) -> Bool { color.r > color.g + 8 and color.g > color.b + 8 }

pub fn is_green(color: TestColor) -> Bool { color.g > color.r + 12 and color.g > color.b + 12 }

pub fn is_orange(color: TestColor) -> Bool { color.r > 130 and color.r > color.b + 55 }

pub fn is_blue(color: TestColor) -> Bool { color.b > 120 and color.b > color.r + 30 }

pub fn Viewer.drag(self, from: Vec2, to: Vec2) {
  @point_at(from)
  @tab.pointer_down()
  @point_at(to)
  @tab.pointer_up()
}

// Drags the magnifier by its rim.
pub fn Viewer.carry_magnifier(self, to: Vec2, from: Vec2 = land.mouth_of_well) {
  rim = vec2(-magnifier.radius - 1, 0)
  @drag(from + rim, to + rim)
}

// Turns the magnifier up to its highest power, at which its middle enlarges sixteen times.
pub fn Viewer.zoom_in(self) {
  for _ in 0..4 { @tab.press_in(css("canvas"), "+") }
}

// The colors along a ray, between two distances from where it starts.
pub fn Viewer.colors_along(self, at: Vec2, angle: F32, from: F32, to: F32) -> List<TestColor> {
  List.filled_by(
    16,
    k => @color_at(at + shading.direction(angle) * shading.mix(from, to, F32(k) / 15)),
  )
}

// The colors at eighty points that are spread evenly over a disk.
pub fn Viewer.colors_within(self, at: Vec2, radius: F32) -> List<TestColor> {
  List.filled_by(
    80,
    k => @color_at(at + shading.direction(F32(k) * 2.4) * (radius * (F32(k) / 80).sqrt())),
  )
}

pub fn is_white(color: TestColor) -> Bool { min(color.r, min(color.g, color.b)) > 190 }

pub fn is_pale(color: TestColor) -> Bool { min(color.r, min(color.g, color.b)) > 130 }

pub fn is_ashen(color: TestColor) -> Bool {
  least = min(color.r, min(color.g, color.b))
  least > 80 and max(color.r, max(color.g, color.b)) - least < 35
}

pub fn is_golden(color: TestColor) -> Bool {
  color.r > 150 and (color.r - color.g).abs() < 30 and color.b < color.r - 50
}

pub fn is_brass(color: TestColor) -> Bool { color.r > 130 and color.r > color.g > color.b + 30 }

pub fn Viewer.put_finger(self, at: Vec2) {
  pixel = @pixel_of(at).to_f64()
  @tab.finger_down(css("canvas"), pixel.x, pixel.y)
}

// Slides the finger that landed on a place to this many pixels to the left of it.
pub fn Viewer.slide_finger(self, at: Vec2, pixels: F64) {
  pixel = @pixel_of(at).to_f64()
  @tab.finger_move(css("canvas"), pixel.x - pixels, pixel.y)
}

// Lands one finger on a place, from which it may slide. Another lands a moment later, and moves to
// this many times its distance.
pub fn Viewer.pinch(self, at: Vec2, times: F64, slide: F64 = 0.0, gap: Duration = 100ms) {
  pixel = @pixel_of(at).to_f64()
  @put_finger(at)
  if slide != 0.0 { @slide_finger(at, slide) }
  wait(gap)
  @tab.finger_down(css("canvas"), pixel.x + 40.0, pixel.y, finger: 2)
  @tab.finger_move(css("canvas"), pixel.x + 40.0 * times, pixel.y, finger: 2)
  @tab.finger_up(finger: 2)
  @tab.finger_up()
}

// Pauses the page in its first rain, and returns a world that has run for as long. The page may be
// up to four ticks further on.
pub fn pause_in_the_rain(tab: BrowserTab) -> World {
  tab.click("Hurry")
  wait_for_clock(tab, "1:40", within: 30s)
  tab.click("Pause")
  var model = World.new(1)
  while model.moss.ticks < 1000 { model.advance(0.5) }
  model
}
