import shading { vec2 }
import test_tabs { css }
import ../helpers/looking { Viewer }
import ../helpers/reading { Headcount, headcount }
import ../rules/colony { Founder }
import ./session { Opening }

// Three bears in Sunny Nick with just enough energy to wake. They do so after 3.6 to 4.4 seconds,
// which is too late to eat before a puff of mist has passed.
data LastThree {}

LastThree is Opening {
  fn founders(self) -> List<Founder>? {
    List.filled_by(3, k => Founder {
      at: Crevice.nick.middle + vec2(F32(k) * 2 - 2, 0),
      delay: 36 + k * 4,
      energy: 3,
    })
  }
}

test "when the last bear dries out the notebook says so, and New cushion starts again"
    with test_tabs, Opening = LastThree {} {
  set_time_limit(12m)
  viewer = Viewer.new()
  (tab, crevices) = (viewer.tab, css(".crevice b"))
  for button in ["None", "Mist"] { tab.click(button) }
  expect headcount(tab) == Headcount { asleep: 3 }

  viewer.touch(Crevice.nick.middle)
  viewer.wait(5s)
  expect headcount(tab) == Headcount { awake: 3 }
  expect tab.texts(crevices) == ["4.0 s", "empty", "empty", "empty", "empty", "empty"]
  expect not tab.is_visible("The last bear is gone.")

  // By then the dead have faded too, so the picture has no bear at all.
  viewer.wait(7s)
  viewer.draw()
  expect tab.is_visible("The last bear is gone.")
  expect headcount(tab) == Headcount { dried_out: 3 }
  expect tab.texts(crevices) == List.filled(6, "empty")

  tab.click("New cushion")
  expect headcount(tab) == Headcount { asleep: 2600 }
  expect not tab.is_visible("The last bear is gone.") and not tab.has_text(crevices, "empty")
}
