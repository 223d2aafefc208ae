import shading { vec2 }
import test_tabs { css }
import ../looking { Viewer }

with test_tabs

test "a pinch with the dropper in hand spills nothing" {
  set_time_limit(12m)
  viewer = Viewer.new(390, 800, has_touch: true)
  viewer.tab.click("None")
  viewer.pinch(land.mouth_of_well, 2)
  viewer.wait(3s)
  expect viewer.tab.texts(css(".numbers dd")) == ["2,600", "0", "0", "0"]
}

// The tool and the pace, the bear that's followed, and the crevices that the magnifier is over.
fn settings(viewer: Viewer) -> List<Text> {
  viewer.tab.texts(css(".toolbar [aria-pressed=true], .portrait h2, .covered"))
}

test "a pinch or a canceled touch never pours, ends a pause, moves the glass or loses a bear" {
  set_time_limit(12m)
  viewer = Viewer.new(390, 800, has_touch: true)
  for button in ["Follow", "Pause", each("Drip", "Mist", "Look")] { viewer.tab.click(button) }
  before = settings(viewer)
  for at in [land.mouth_of_well - vec2(30, 0), land.mouth_of_well - vec2(48, 0), vec2(-58, -42)] {
    viewer.pinch(at, 1.5)
    viewer.wait(500ms)
    expect settings(viewer) == before

    viewer.put_finger(at)
    viewer.tab.cancel_touch()
    viewer.wait(500ms)
    expect settings(viewer) == before
  }

  viewer.tab.click("Mine")
  expect viewer.tab.has_text(css(".toast"), "Water the moss by hand")
}

test "one finger still taps, holds and drags" {
  set_time_limit(12m)
  viewer = Viewer.new(390, 800, has_touch: true)
  (tab, nick) = (viewer.tab, land.Crevice.nick.middle)

  // Water ends a pause, which shows when it falls.
  tab.click("Pause")
  viewer.put_finger(nick)
  tab.finger_up()
  expect settings(viewer) == ["Shady Fold", "The Well", "Drip"]

  tab.click("Pause")
  viewer.put_finger(nick)
  viewer.wait(200ms)
  expect settings(viewer) == ["Shady Fold", "The Well", "Drip"]
  tab.finger_up()

  rim = vec2(48, 0)
  goal = viewer.pixel_of(nick + rim).to_f64()
  viewer.put_finger(land.mouth_of_well + rim)
  tab.finger_move(css("canvas"), goal.x, goal.y)
  tab.finger_up()
  expect settings(viewer).first() == "Sunny Nick"
}

test "each arrow moves the magnifier its own way" {
  set_time_limit(12m)
  tab = Viewer.new().tab
  tab.click(css(".crevice span", text: "Middle Seam"))
  for (key, presses, covered) in [
    ("up", 32, "The Scratch"),
    ("left", 20, "Sunny Nick"),
    ("down", 44, "Dry Furrow"),
    ("right", 50, "The Well"),
  ] {
    for _ in 0..presses { tab.press_in(css("canvas"), key) }
    expect tab.texts(css(".covered")) == [covered]
  }
}
