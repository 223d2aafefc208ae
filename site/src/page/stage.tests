import shading { vec2 }
import test_tabs { TestColor, css }
import ../helpers/looking { Viewer }
import ../helpers/reading { Headcount, covered_names, headcount, last_spell, row }

with test_tabs

test "all six names show at the start, and none touches the magnifier" {
  set_time_limit(12m)
  (width, height) = each((1280, 720), (390, 800))
  viewer = Viewer.new(width, height)
  expect viewer.tab.texts(css(".label:not(.covered)")) == Crevice.all.map(one => "{one.label}")

  middle = viewer.pixel_of(land.mouth_of_well).to_f64()
  rim = viewer.pixel_of(land.mouth_of_well + vec2(magnifier.radius + magnifier.rim_width, 0))
  for box in viewer.tab.bounding_boxes(css(".label")) {
    across = middle.x - middle.x.clamp(box.x, box.x + box.width)
    down = middle.y - middle.y.clamp(box.y, box.y + box.height)
    expect (across * across + down * down).sqrt() > F64(rim.x) - middle.x
  }
}

test "a pinch with the dropper in hand spills nothing" {
  set_time_limit(12m)
  viewer = Viewer.new(390, 800, has_touch: true)
  viewer.tab.click("None")
  viewer.pinch(land.mouth_of_well, 2)
  viewer.wait(3s)
  expect headcount(viewer.tab) == Headcount { asleep: 2600 }
}

// The tool and the pace, the bear that's followed, and the crevices that the magnifier is over.
fn settings(viewer: Viewer) -> List<Text> {
  viewer.tab.texts(css(".toolbar [aria-pressed=true], .portrait h2, .covered"))
}

test "a pinch or a canceled touch never pours, ends a pause, moves the glass or loses a bear" {
  set_time_limit(12m)
  viewer = Viewer.new(390, 800, has_touch: true)
  for button in ["Follow", "Pause", each("Drip", "Mist", "Look")] { viewer.tab.click(button) }
  before = settings(viewer)
  for at in [land.mouth_of_well - vec2(30, 0), land.mouth_of_well - vec2(48, 0), vec2(-58, -42)] {
    viewer.pinch(at, 1.5)
    viewer.wait(500ms)
    expect settings(viewer) == before

    viewer.put_finger(at)
    viewer.tab.cancel_touch()
    viewer.wait(500ms)
    expect settings(viewer) == before
  }

  viewer.tab.click("Mine")
  expect viewer.tab.has_text(css(".toast"), "Water the moss by hand")
}

test "a pinch whose first finger slides leaves the page paused, on the same bear and dry" {
  set_time_limit(12m)
  viewer = Viewer.new(390, 800, has_touch: true)
  for button in ["Follow", "Pause"] { viewer.tab.click(button) }
  viewer.wait(2s)
  for tool in ["Drip", "Mist", "Look"] {
    viewer.tab.click(tool)
    before = settings(viewer)
    for (from_middle, slide) in [(10, 12.0), (10, 40.0), (48, 12.0), (48, 40.0)] {
      viewer.pinch(land.mouth_of_well - vec2(F32(from_middle), 0), 1.5, slide: slide, gap: 50ms)
      viewer.wait(500ms)
      expect settings(viewer) == before
    }
  }

  viewer.tab.click("Mine")
  expect viewer.tab.has_text(css(".toast"), "Water the moss by hand first.")
}

test "two fingers within 0.15 seconds use no tool, wherever they land and however they slide" {
  set_time_limit(12m)
  viewer = Viewer.new(390, 800, has_touch: true)
  tab = viewer.tab
  for button in ["Follow", "Pause", each("Drip", "Look")] { tab.click(button) }
  viewer.wait(2s)
  before = settings(viewer)
  glass = viewer.pixel_of(land.mouth_of_well - vec2(10, 0))
  rim = viewer.pixel_of(land.mouth_of_well - vec2(48, 0))
  moss = viewer.pixel_of(vec2(-58, -42))
  margin = vec2(100, viewer.size.y + 4)
  for (first, second) in [
    (glass, moss),
    (rim, glass),
    (moss, rim),
    (glass, margin),
    (margin, moss),
  ] {
    (from, to) = (first.to_f64(), second.to_f64())
    for (gap, slide) in [(0ms, 0.0), (0ms, 60.0), (70ms, 5.0), (149ms, 0.0), (149ms, 25.0)] {
      tab.finger_down(css("main"), from.x, from.y)
      if first != margin { tab.finger_move(css("main"), from.x - slide, from.y) }
      viewer.wait(gap)
      tab.finger_down(css("main"), to.x, to.y, finger: 2)

      // Either finger may be left alone afterward.
      for finger in if slide == 0.0 { [1, 2] } else { [2, 1] } {
        viewer.wait(200ms)
        tab.finger_up(finger: finger)
      }

      expect settings(viewer) == before
    }
  }

  tab.click("Mine")
  expect tab.has_text(css(".toast"), "Water the moss by hand first.")
}

test "a second finger that comes later only ends the press" {
  set_time_limit(12m)
  viewer = Viewer.new(390, 800, has_touch: true)
  viewer.tab.click("None")
  viewer.put_finger(land.Crevice.nick.middle)
  viewer.wait(160ms)
  viewer.tab.finger_down(css("canvas"), 200.0, 300.0, finger: 2)
  viewer.wait(6s)
  for finger in [1, 2] { viewer.tab.finger_up(finger: finger) }
  viewer.tab.click(row(:nick))
  expect last_spell(viewer.tab) == 4.5
}

fn flick(viewer: Viewer, at: Vec2) {
  viewer.put_finger(at)
  viewer.wait(50ms)
  viewer.slide_finger(at, 60)
  viewer.wait(50ms)
  viewer.tab.finger_up()
}

fn is_brass(color: TestColor) -> Bool { color.r > 130 and color.r > color.g > color.b + 30 }

test "a quick flick of the rim carries the glass all the way, and spills nothing" {
  set_time_limit(12m)
  viewer = Viewer.new(390, 800, has_touch: true)
  viewer.tab.click("None")
  flick(viewer, land.mouth_of_well - vec2(48, 0))
  viewer.draw()

  // The picture is 240 units wide.
  goal = land.mouth_of_well - vec2(60.0 * 240 / 390, 0)
  for way in [vec2(-1, 0), vec2(0, -1), vec2(1, 0)] {
    expect is_brass(viewer.color_at(goal + way * 48.5))
  }

  viewer.tab.click("Mine")
  expect viewer.tab.has_text(css(".toast"), "Water the moss by hand first.")
}

test "a quick flick on the open moss lets one drop fall, where the finger landed" {
  set_time_limit(12m)
  viewer = Viewer.new(390, 800, has_touch: true)
  viewer.tab.click("None")
  flick(viewer, land.Crevice.nick.middle)
  viewer.wait(6s)
  viewer.tab.click(row(:nick))
  expect last_spell(viewer.tab) == 4.5
}

test "one finger still taps, holds and drags" {
  set_time_limit(12m)
  viewer = Viewer.new(390, 800, has_touch: true)
  (tab, nick) = (viewer.tab, land.Crevice.nick.middle)

  // Water ends a pause, which shows when it falls.
  tab.click("Pause")
  viewer.put_finger(nick)
  tab.finger_up()
  expect settings(viewer) == ["Drip"]

  tab.click("Pause")
  viewer.put_finger(nick)
  viewer.wait(200ms)
  expect settings(viewer) == ["Drip"]
  tab.finger_up()

  rim = vec2(48, 0)
  goal = viewer.pixel_of(nick + rim).to_f64()
  viewer.put_finger(land.mouth_of_well + rim)
  tab.finger_move(css("canvas"), goal.x, goal.y)
  tab.finger_up()
  expect settings(viewer).first() == "Sunny Nick"
}

// The page under None and Hurry, at a real screen's frame rate or a struggling one's.
fn hurried_page(frames_per_second: Int) -> Viewer {
  viewer = Viewer.new(390, 800, has_touch: true)
  for button in ["None", "Hurry"] { viewer.tab.click(button) }
  viewer.tab.set_frame_rate(frames_per_second)

  // This stops just short of a slow page's next frame.
  viewer.wait(240ms)
  viewer
}

fn press_for(viewer: Viewer, time: Duration, is_finger: Bool) {
  if is_finger {
    viewer.put_finger(land.Crevice.nick.middle)
    viewer.wait(time)
    viewer.tab.finger_up()
  } else {
    viewer.point_at(land.Crevice.nick.middle)
    viewer.tab.pointer_down()
    viewer.wait(time)
    viewer.tab.pointer_up()
  }
}

// Whether any bear is awake at about 3 and 8 of the moss's seconds. One drop in Sunny Nick is over
// between the two, and any more would outlast both.
fn is_awake_early_and_late(viewer: Viewer) -> List<Bool> {
  viewer.tab.set_frame_rate(10)
  [500ms, 1s].map(time => {
    viewer.wait(time)
    headcount(viewer.tab).awake > 0
  })
}

test "under Hurry, a click or a tap of 0.15 seconds lets one drop fall" {
  set_time_limit(12m)
  viewer = hurried_page(each(60, 4))
  is_finger = each(false, true)
  press_for(viewer, 150ms, is_finger)
  expect is_awake_early_and_late(viewer) == [true, false]
}

test "under Hurry, a press that's a little longer makes a pool" {
  set_time_limit(12m)
  viewer = hurried_page(60)
  press_for(viewer, 240ms, is_finger: each(false, true))
  expect is_awake_early_and_late(viewer) == [true, true]
}

test "under Hurry, one press of U lets one drop fall, however long the key is down" {
  set_time_limit(12m)
  viewer = hurried_page(10)
  viewer.tab.click(row(:nick))
  viewer.tab.key_down("u")
  expect is_awake_early_and_late(viewer) == [true, false]
}

test "each arrow moves the magnifier its own way" {
  set_time_limit(12m)
  tab = Viewer.new().tab
  tab.click(row(:seam))
  for (key, presses, covered) in [
    ("up", 32, "The Scratch"),
    ("left", 20, "Sunny Nick"),
    ("down", 44, "Dry Furrow"),
    ("right", 50, "The Well"),
  ] {
    for _ in 0..presses { tab.press_in(css("canvas"), key) }
    expect covered_names(tab) == [covered]
  }
}
