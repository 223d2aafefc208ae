import test_tabs { css }
import ../looking { Viewer }

with test_tabs

test "a pinch with the dropper in hand spills nothing" {
  set_time_limit(12m)
  viewer = Viewer.new(390, 800, has_touch: true)
  viewer.tab.click("None")
  viewer.pinch(land.mouth_of_well, 2)
  viewer.wait(3s)
  expect viewer.tab.texts(css(".numbers dd")) == ["2,600", "0", "0", "0"]
}
