import shading { vec2 }
import test_tabs { css }
import ../helpers/looking { Viewer }
import ../helpers/reading { covered_names, row }

with test_tabs

test "all six names show at the start, and none touches the magnifier" {
  set_time_limit(12m)
  (width, height) = each((1280, 720), (390, 800))
  viewer = Viewer.new(width, height)
  expect viewer.tab.texts(css(".label:not(.covered)")) == Crevice.all.map(one => "{one.label}")

  middle = viewer.pixel_of(land.mouth_of_well).to_f64()
  rim = viewer.pixel_of(land.mouth_of_well + vec2(magnifier.radius + magnifier.rim_width, 0))
  for box in viewer.tab.bounding_boxes(css(".label")) {
    across = middle.x - middle.x.clamp(box.x, box.x + box.width)
    down = middle.y - middle.y.clamp(box.y, box.y + box.height)
    expect (across * across + down * down).sqrt() > F64(rim.x) - middle.x
  }
}

test "each arrow moves the magnifier its own way" {
  set_time_limit(12m)
  tab = Viewer.new().tab
  tab.click(row(:seam))
  for (key, presses, covered) in [
    ("up", 32, "The Scratch"),
    ("left", 20, "Sunny Nick"),
    ("down", 44, "Dry Furrow"),
    ("right", 50, "The Well"),
  ] {
    for _ in 0..presses { tab.press_in(css("canvas"), key) }
    expect covered_names(tab) == [covered]
  }
}
