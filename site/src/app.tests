import test_tabs { open_tab }
import ./looking { Viewer, is_brown, is_green }

with test_tabs

const hummock = vec2(-28, -32)
const far_hummock = vec2(28, -32)

test "brown moss stands on gray stone, and turns green where it's touched" {
  set_time_limit(3m)
  viewer = Viewer.new()
  viewer.draw()
  expect is_brown(viewer.color_around(hummock))
  stone = viewer.color_around(vec2(-100, -85))
  expect 20 < stone.r <= stone.b < 100

  viewer.touch(hummock)
  viewer.wait(3s)
  viewer.draw()
  expect is_green(viewer.color_around(hummock))
  expect is_brown(viewer.color_around(far_hummock))
}

test "a browser with no GPU is told so" {
  expect open_tab("/").is_visible("This page needs WebGPU.")
}
