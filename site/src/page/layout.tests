// What's in view, and what keeps clear of what, in windows of each shape.
import shading { Vec2, vec2 }
import test_tabs { BoundingBox, css, open_tab }
import ../helpers/looking { Viewer }
import ../helpers/reading { row }
import ../rules/land { Crevice }

with test_tabs

test "on a phone the page fits" {
  set_time_limit(12m)
  expect not Viewer.new(390, 800, has_touch: true).tab.overflows_horizontally(css("html"))
}

test "Help opens at its top, even in a window that's too short for it" {
  tab = open_tab("/")
  tab.resize(844, 390)
  tab.click("Help")
  expect tab.bounding_box(css("dialog h2")).y > 0.0
  tab.click("Close")
  expect not tab.is_visible(css("dialog"))
}

// ## The card

// Whether the card covers any of a bear that's in the middle of the glass, at this place.
fn hides_bear_at(viewer: Viewer, at: Vec2) -> Bool {
  pixel = viewer.pixel_of(at).to_f64()
  bear = BoundingBox { x: pixel.x - 10.0, y: pixel.y - 10.0, width: 20.0, height: 20.0 }
  viewer.tab.bounding_box(css(".portrait")).overlaps(bear)
}

test "on a phone on its side, the card doesn't hide a bear in The Scratch" {
  set_time_limit(12m)
  viewer = Viewer.new(844, 390)
  viewer.tab.click(row(:scratch))
  viewer.tab.click("Follow")
  expect not hides_bear_at(viewer, Crevice.scratch.middle)
}

test "the card never hides its bear, the tools or the hint, in a window of any shape" {
  set_time_limit(12m)
  (width, height) = each((1280, 720), (844, 390), (768, 560), (768, 1024), (390, 800))
  viewer = Viewer.new(width, height)
  viewer.tab.press("p")
  rim = vec2(29, 39)
  var from = land.mouth_of_well
  for at in [
    vec2(75, -65), vec2(-75, 65), vec2(75, -1), vec2(-75, -65), vec2(75, 1), vec2(75, 65),
  ] {
    viewer.drag(from + rim, at + rim)
    from = at
    viewer.tab.press("f")
    expect not hides_bear_at(viewer, at)
    card = viewer.tab.bounding_box(css(".portrait"))
    expect not viewer.tab.bounding_boxes(css(".toolbar, .hint")).any(box => box.overlaps(card))
    viewer.tab.press("f")
  }

  viewer.tab.press("f")
  viewer.tab.click("Stop following")
  expect not viewer.tab.is_visible(css(".portrait"))
}

// ## An open sheet

test "the whole sheet and the whole moss are in view together, in a window of any shape" {
  set_time_limit(12m)
  (width, height) = each((1280, 720), (390, 800), (844, 390))
  tab = Viewer.new(width, height, has_touch: true).tab
  tab.tap(row(:well))
  (moss, sheet) = (tab.bounding_box(css("canvas")), tab.bounding_box(css("#sheet")))
  for box in [moss, sheet] {
    expect box.y >= 0.0 and box.y + box.height <= F64(height) and box.height > 150.0
  }

  expect not moss.overlaps(sheet) and not tab.bounding_box(css(".toolbar")).overlaps(sheet)
  expect not tab.overflows_horizontally(css("html, aside, .lines"))
}

test "on a phone, touching the moss or a tool leaves the sheet where it is" {
  set_time_limit(12m)
  tab = Viewer.new(390, 800, has_touch: true).tab
  tab.tap(row(:well))
  before = tab.bounding_box(css("#sheet"))
  for target in ["Pause", css("canvas")] {
    tab.tap(target)
    expect tab.bounding_box(css("#sheet")) == before
  }
}

fn is_on_screen(box: BoundingBox, width: Int, height: Int) -> Bool {
  box.x >= 0.0
    and box.y >= 0.0
    and box.x + box.width <= F64(width)
    and box.y + box.height <= F64(height)
}

// Pointing at something fails if anything else lies over it there.
fn expect_in_view(viewer: Viewer, targets: [Text], width: Int, height: Int) {
  for target in targets {
    box = viewer.tab.bounding_box(target)
    expect is_on_screen(box, width, height)
    viewer.tab.point_at(target, box.width / 2.0, box.height / 2.0)
    expect viewer.tab.bounding_box(target) == box
  }
}

fn what_times_a_blot() -> List<Text> {
  [css("canvas"), css(".portrait dl div", showing: "Delay"), css(".doing"), "Blot"]
}

test "on a phone, a blot can be timed by the followed bear's wait" {
  set_time_limit(12m)
  (width, height) = each((390, 750), (360, 640))
  viewer = Viewer.new(width, height, has_touch: true)
  tab = viewer.tab
  for target in ["None", row(:well)] { tab.tap(target) }
  expect_in_view(viewer, ["Blot"], width, height)

  tab.tap("Follow")
  viewer.wait(1s)
  shrunk = viewer.measured_again()
  shrunk.put_finger(Crevice.well.middle)
  tab.finger_up()
  viewer.wait(500ms)
  expect tab.texts(css(".doing")) == ["Wet for 0.5 s, and waiting."]
  expect_in_view(viewer, what_times_a_blot(), width, height)
  expect not hides_bear_at(shrunk, Crevice.well.middle)

  tab.tap("Blot")
  viewer.wait(250ms)
  expect tab.texts(css(".doing")) == ["Curled up and dry."]
}

test "in any narrow window, each sheet, the moss and the card are in view, and so is the bear" {
  set_time_limit(12m)
  (width, height) = each((360, 640), (375, 667), (390, 750), (412, 915), (760, 640))
  viewer = Viewer.new(width, height, has_touch: true)
  tab = viewer.tab

  // This gives The Well's sheet a wet spell to report.
  for key in ["u", "p"] { tab.press(key) }
  for crevice in Crevice.all {
    tab.tap(row(crevice))
    tab.press("b")
    expect_in_view(viewer, [css("#sheet"), "Close the sheet", "Blot", "Follow"], width, height)
    tab.tap("Follow")
    expect_in_view(viewer, what_times_a_blot(), width, height)
    expect not hides_bear_at(viewer.measured_again(), crevice.middle)
  }

  shrunk = viewer.measured_again()
  tab.tap(row(:well))
  rim = vec2(-48, 0)
  var from = Crevice.well.middle
  for at in [vec2(0, 95), vec2(-40, -1), vec2(-40, -90), vec2(100, 1)] {
    shrunk.drag(from + rim, at + rim)
    from = at
    tab.press("f")
    expect_in_view(viewer, what_times_a_blot(), width, height)
    expect not hides_bear_at(shrunk, at)
    tab.press("f")
  }
}
