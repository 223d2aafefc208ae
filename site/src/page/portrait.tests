import shading { Vec2, vec2 }
import test_tabs { BoundingBox, css }
import ../helpers/looking { Viewer }
import ../helpers/reading { row }
import ../rules/colony { Founder }
import ../rules/land
import ./session { Opening }

test "the card tells a bear's story as it happens" {
  var state = Life.new(20, 7, age: 1), story: List<Text> = [doing(state)]
  for (moisture, ticks) in [(life.Moisture.wet, 15), (:wet, 5), (:wet, 10), (:dry, 1)] {
    for _ in 0..ticks { state.tick(moisture) }
    story.push(doing(state))
  }

  expect story == [
    "Curled up and dry.",
    "Wet for 1.5 s, and waiting.",
    "Waking, which cost 3 units.",
    "Too weak to curl. It must eat!",
    "Dried out, too weak to curl.",
  ]
  expect doing(Life.new(20, 10)) == "An egg, waiting for water."
}

test "the card tells of curling, and of old age" {
  var state = Life.new(20, 10, age: 1)
  for _ in 0..40 { state.tick(:wet) }
  state.tick(:thin)
  expect doing(state) == "Curling, which cost 2 units."
  for _ in 0..800 { state.tick(:wet) }
  expect doing(state) == "Died of old age."
}

test "an egg is no loss to a waking, and a bear that dries out has paid only to wake" {
  var parent = Life.new(20, 15, age: 1), weak = Life.new(20, 3, age: 1)
  expect account(parent) == "No waking yet."
  while parent.waking.eaten < 14 {
    parent.tick(:wet)
    if parent.is_hungry() { parent.eat() }
    if parent.can_lay() { _ = parent.lay(0) }
  }

  expect account(parent) == "This waking: ate 14, paid 3, gained +11."
  parent.tick(:thin)
  expect parent.energy == 14 and account(parent) == "Last waking: ate 14, paid 5, gained +9."

  while not weak.is_hungry() { weak.tick(:wet) }
  weak.eat()
  weak.tick(:dry)
  expect weak.stage == :dried and account(weak) == "Last waking: ate 1, paid 3, gained -2."
}

// One bear in Sunny Nick, which wakes too late to eat before a drop has passed.
data LateRiser {}

LateRiser is Opening {
  fn founders(self) -> List<Founder>? {
    [Founder { at: land.Crevice.nick.middle, delay: 40, energy: 10 }]
  }
}

test "the card shows a waking from before its bear was followed"
    with test_tabs, Opening = LateRiser {} {
  set_time_limit(12m)
  viewer = Viewer.new()
  viewer.tab.click("None")
  viewer.touch(land.Crevice.nick.middle)
  viewer.wait(8s)
  viewer.tab.click("Follow")
  expect viewer.tab.texts(css(".waking")) == ["Last waking: ate 0, paid 5, gained -5."]
}

// Whether the card covers any of a bear that's in the middle of the glass, at this place.
fn hides_bear_at(viewer: Viewer, at: Vec2) -> Bool {
  pixel = viewer.pixel_of(at).to_f64()
  bear = BoundingBox { x: pixel.x - 10.0, y: pixel.y - 10.0, width: 20.0, height: 20.0 }
  viewer.tab.bounding_box(css(".portrait")).overlaps(bear)
}

test "on a phone on its side, the card doesn't hide a bear in The Scratch" with test_tabs {
  set_time_limit(12m)
  viewer = Viewer.new(844, 390)
  viewer.tab.click(row(:scratch))
  viewer.tab.click("Follow")
  expect not hides_bear_at(viewer, land.Crevice.scratch.middle)
}

test "the card never hides its bear, the tools or the hint, in a window of any shape"
    with test_tabs {
  set_time_limit(12m)
  (width, height) = each((1280, 720), (844, 390), (768, 560), (768, 1024), (390, 800))
  viewer = Viewer.new(width, height)
  viewer.tab.press("p")
  rim = vec2(29, 39)
  var from = land.mouth_of_well
  for at in [
    vec2(75, -65), vec2(-75, 65), vec2(75, -1), vec2(-75, -65), vec2(75, 1), vec2(75, 65),
  ] {
    viewer.drag(from + rim, at + rim)
    from = at
    viewer.tab.press("f")
    expect not hides_bear_at(viewer, at)
    card = viewer.tab.bounding_box(css(".portrait"))
    expect not viewer.tab.bounding_boxes(css(".toolbar, .hint")).any(box => box.overlaps(card))
    viewer.tab.press("f")
  }

  viewer.tab.press("f")
  viewer.tab.click("Stop following")
  expect not viewer.tab.is_visible(css(".portrait"))
}

fn is_on_screen(box: BoundingBox, width: Int, height: Int) -> Bool {
  box.x >= 0.0
    and box.y >= 0.0
    and box.x + box.width <= F64(width)
    and box.y + box.height <= F64(height)
}

// Pointing at something fails if anything else lies over it there.
fn expect_in_view(viewer: Viewer, targets: [Text], width: Int, height: Int) {
  for target in targets {
    box = viewer.tab.bounding_box(target)
    expect is_on_screen(box, width, height)
    viewer.tab.point_at(target, box.width / 2.0, box.height / 2.0)
    expect viewer.tab.bounding_box(target) == box
  }
}

fn what_times_a_blot() -> List<Text> {
  [css("canvas"), css(".portrait dl div", showing: "Delay"), css(".doing"), "Blot"]
}

test "on a phone, a blot can be timed by the followed bear's wait" with test_tabs {
  set_time_limit(12m)
  (width, height) = each((390, 750), (360, 640))
  viewer = Viewer.new(width, height, has_touch: true)
  tab = viewer.tab
  for target in ["None", row(:well)] { tab.tap(target) }
  expect_in_view(viewer, ["Blot"], width, height)

  tab.tap("Follow")
  viewer.wait(1s)
  shrunk = viewer.measured_again()
  shrunk.put_finger(land.Crevice.well.middle)
  tab.finger_up()
  viewer.wait(500ms)
  expect tab.texts(css(".doing")) == ["Wet for 0.5 s, and waiting."]
  expect_in_view(viewer, what_times_a_blot(), width, height)
  expect not hides_bear_at(shrunk, land.Crevice.well.middle)

  tab.tap("Blot")
  viewer.wait(250ms)
  expect tab.texts(css(".doing")) == ["Curled up and dry."]
}

test "in any narrow window, each sheet, the moss and the card are in view, and so is the bear"
    with test_tabs {
  set_time_limit(12m)
  (width, height) = each((360, 640), (375, 667), (390, 750), (412, 915), (760, 640))
  viewer = Viewer.new(width, height, has_touch: true)
  tab = viewer.tab

  // This gives The Well's sheet a wet spell to report.
  for key in ["u", "p"] { tab.press(key) }
  for crevice in land.Crevice.all {
    tab.tap(row(crevice))
    tab.press("b")
    expect_in_view(viewer, [css("#sheet"), "Close the sheet", "Blot", "Follow"], width, height)
    tab.tap("Follow")
    expect_in_view(viewer, what_times_a_blot(), width, height)
    expect not hides_bear_at(viewer.measured_again(), crevice.middle)
  }

  shrunk = viewer.measured_again()
  tab.tap(row(:well))
  rim = vec2(-48, 0)
  var from = land.Crevice.well.middle
  for at in [vec2(0, 95), vec2(-40, -1), vec2(-40, -90), vec2(100, 1)] {
    shrunk.drag(from + rim, at + rim)
    from = at
    tab.press("f")
    expect_in_view(viewer, what_times_a_blot(), width, height)
    expect not hides_bear_at(shrunk, at)
    tab.press("f")
  }
}
