import shading { vec2 }
import test_tabs { becomes_true, css, open_tab }
import ../helpers/looking { Viewer, hummock, is_green }
import ../helpers/reading { covered_names, row }

with test_tabs

test "all six names show at the start, and none touches the magnifier" {
  set_time_limit(12m)
  (width, height) = each((1280, 720), (390, 800))
  viewer = Viewer.new(width, height)
  expect viewer.tab.texts(css(".label:not(.covered)")) == Crevice.all.map(one => "{one.label}")

  middle = viewer.pixel_of(land.mouth_of_well).to_f64()
  rim = viewer.pixel_of(land.mouth_of_well + vec2(magnifier.radius + magnifier.rim_width, 0))
  for box in viewer.tab.bounding_boxes(css(".label")) {
    across = middle.x - middle.x.clamp(box.x, box.x + box.width)
    down = middle.y - middle.y.clamp(box.y, box.y + box.height)
    expect (across * across + down * down).sqrt() > F64(rim.x) - middle.x
  }
}

test "a crevice's name is written beside it, and its row brings the magnifier there" {
  set_time_limit(12m)
  viewer = Viewer.new()
  box = viewer.tab.bounding_box(css(".label", text: "Sunny Nick"))
  middle = vec2(F32(box.x + box.width / 2.0), F32(box.y + box.height / 2.0))
  expect (middle - viewer.pixel_of(Crevice.nick.middle - vec2(0, 11))).length() < 2
  expect covered_names(viewer.tab).is_empty()
  viewer.tab.click(row(:nick))
  expect covered_names(viewer.tab).first() == "Sunny Nick"
}

test "each arrow moves the magnifier its own way" {
  set_time_limit(12m)
  tab = Viewer.new().tab
  tab.click(row(:seam))
  for (key, presses, covered) in [
    ("up", 32, "The Scratch"),
    ("left", 20, "Sunny Nick"),
    ("down", 44, "Dry Furrow"),
    ("right", 50, "The Well"),
  ] {
    for _ in 0..presses { tab.press_in(css("canvas"), key) }
    expect covered_names(tab) == [covered]
  }
}

test "the bears outlive a lost GPU, and are drawn again once it's back" {
  set_time_limit(12m)
  viewer = Viewer.new()
  viewer.touch(hummock)
  viewer.wait(2.5s)
  viewer.tab.lose_gpu()
  viewer.wait(3s)
  expect viewer.tab.is_visible("This page needs WebGPU.")
  expect becomes_true(10s, () => not viewer.tab.is_visible("This page needs WebGPU."))
  viewer.draw()
  viewer.draw()
  expect is_green(viewer.color_around(hummock))
}

test "a browser with no GPU is told so" {
  expect open_tab("/").is_visible("This page needs WebGPU.")
}
