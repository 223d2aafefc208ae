import shading { vec2 }
import test_tabs { BrowserTab, css, wait }
import ../helpers/looking { Viewer, pause_in_the_rain }
import ../helpers/reading { Headcount, headcount, row, wait_for_clock }
import ../rules/colony { Founder }
import ./session { Opening }

with test_tabs

// How much of a chart's height one of its bars fills.
fn share_filled(tab: BrowserTab, bar: Str) -> F64 {
  height = tab.attribute(bar, "height") else ""
  (height.to_float() else panic("the bar has no height")) / 20.0
}

test "the notebook shows the colony's real numbers as they change" {
  set_time_limit(12m)
  tab = Viewer.new().tab
  expect headcount(tab) == Headcount { asleep: 2600 }

  model = pause_in_the_rain(tab)
  (whole, colony) = (model.count.whole, model.moss.colony)
  expect headcount(tab) == Headcount {
    asleep: whole.asleep,
    awake: whole.awake,
    eggs_laid: colony.eggs_laid(),
    dried_out: colony.ledger.dried_out,
  }

  delays = Crevice.all.map(crevice => model.count.of(crevice).mean_delay() else 0.0)
  expect tab.texts(css(".crevice b")) == delays.map(delay => "{delay.to_fixed(1)} s")
  expect tab.count(css(".delays rect")) == 10 and tab.count(css(".crevice rect")) == 6 * 21 * 3

  // The last bar of all is for the patient sleepers of The Well, and the first is for the quickest.
  well = model.count.of(:well)
  patient_share = F64(well.bands[6..].sum()) / F64(well.living())
  expect (share_filled(tab, row(:well, "rect:last-of-type")) - patient_share).abs() < 0.01
  quickest_share = F64(whole.bands[0]) / F64(whole.bands.max() else 1)
  expect (share_filled(tab, css(".delays rect:first-of-type")) - quickest_share).abs() < 0.01

  tab.click("New cushion")
  expect headcount(tab) == Headcount { asleep: 2600 }
}

test "left alone, the page has 2,709 bears at five minutes" {
  set_time_limit(12m)
  tab = Viewer.new().tab
  tab.click("Hurry")
  wait(59s)
  tab.click("Hurry")
  wait_for_clock(tab, "5:00", within: 10s)
  expect headcount(tab).living() == 2709
  expect tab.texts(row(:nick)) == ["Sunny Nick 7.0 s"]
  expect tab.texts(row(:fold)) == ["Shady Fold 2.5 s"]
}

// Three bears in Sunny Nick with just enough energy to wake. They do so after 3.6 to 4.4 seconds,
// which is too late to eat before a puff of mist has passed.
data LastThree {}

LastThree is Opening {
  fn founders(self) -> List<Founder>? {
    List.filled_by(3, k => Founder {
      at: Crevice.nick.middle + vec2(F32(k) * 2 - 2, 0),
      delay: 36 + k * 4,
      energy: 3,
    })
  }
}

test "when the last bear dries out the notebook says so, and New cushion starts again"
    with Opening = LastThree {} {
  set_time_limit(12m)
  viewer = Viewer.new()
  (tab, crevices) = (viewer.tab, css(".crevice b"))
  for button in ["None", "Mist"] { tab.click(button) }
  expect headcount(tab) == Headcount { asleep: 3 }

  viewer.touch(Crevice.nick.middle)
  viewer.wait(5s)
  expect headcount(tab) == Headcount { awake: 3 }
  expect tab.texts(crevices) == ["4.0 s", "empty", "empty", "empty", "empty", "empty"]
  expect not tab.is_visible("The last bear is gone.")

  // By then the dead have faded too, so the picture has no bear at all.
  viewer.wait(7s)
  viewer.draw()
  expect tab.is_visible("The last bear is gone.")
  expect headcount(tab) == Headcount { dried_out: 3 }
  expect tab.texts(crevices) == List.filled(6, "empty")

  tab.click("New cushion")
  expect headcount(tab) == Headcount { asleep: 2600 }
  expect not tab.is_visible("The last bear is gone.") and not tab.has_text(crevices, "empty")
}
