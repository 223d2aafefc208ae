import test_tabs { css, open_tab, wait }
import ../blotting
import ../helpers/looking { Viewer, looking_at }
import ../helpers/reading {
  chosen_buttons, headcount, last_spell, number_in, row, sheet_lines, wait_for_clock,
}
import ../rules/colony { Founder }
import ./session { Opening }

with test_tabs

const no_wakings: List<Text> = ["Quick risers 0 – 0", "Middling 0 – 0", "Patient 0 – 0"]

test "a row opens its sheet by the keyboard, and Escape goes back to the row" {
  tab = open_tab("/")
  expect not tab.is_visible(css("#sheet"))
  for crevice in Crevice.all {
    tab.press_in(row(crevice), "enter")
    expect tab.texts(css("#sheet h2")) == [crevice.label] and tab.is_focused(css("#sheet h2"))
    expect tab.texts(css(".crevice[aria-expanded=true] > span")) == [crevice.label]
    expect sheet_lines(tab) == no_wakings
    expect tab.texts(css(".spell")) == ["No wet spell has finished at its middle yet."]
  }

  if each(false, true) { tab.press("escape") } else { tab.click("Close the sheet") }
  expect not tab.is_visible(css("#sheet")) and tab.is_focused(row(:well))
}

test "each line has the color of its kind in the charts" {
  tab = open_tab("/")
  tab.click(row(:nick))
  for (place, color) in [(1, "rgb(255 138 43)"), (2, "rgb(247 143 184)"), (3, "rgb(92 180 255)")] {
    expect tab.attribute(row(:nick, "rect:nth-of-type({place})"), "fill") == color
    style = tab.attribute(css(".lines tbody tr:nth-of-type({place}) td:first-child span"), "style")
    expect (style else "").replace(",", "").contains(color)
  }
}

test "opening the sheets changes nothing, and at five minutes they say what waking has earned" {
  set_time_limit(12m)
  tab = Viewer.new().tab
  tab.click("Hurry")
  for crevice in Crevice.all {
    tab.click(row(crevice))
    wait(9.75s)
  }

  tab.click("Hurry")
  wait_for_clock(tab, "5:00", within: 10s)
  tab.click("Pause")
  expect headcount(tab).living() == 2709 and headcount(tab).dried_out == 2117
  expect sheet_lines(tab)
    == ["Quick risers 6,846 +1.7 187", "Middling 1,770 +0.4 151", "Patient 1,260 -0.9 261"]
  tab.click(row(:nick))
  expect sheet_lines(tab)
    == ["Quick risers 1,332 0.0 99", "Middling 340 -1.7 109", "Patient 361 +6.3 0"]

  var dried_out = 0
  for crevice in Crevice.all {
    tab.click(row(crevice))
    dried_out += tab.texts(css(".lines td:last-child")).sum(figure => number_in(figure))
  }

  expect dried_out == 2117
}

test "the whole sheet and the whole moss are in view together, in a window of any shape" {
  set_time_limit(12m)
  (width, height) = each((1280, 720), (390, 800), (844, 390))
  tab = Viewer.new(width, height, has_touch: true).tab
  tab.tap(row(:well))
  (moss, sheet) = (tab.bounding_box(css("canvas")), tab.bounding_box(css("#sheet")))
  for box in [moss, sheet] {
    expect box.y >= 0.0 and box.y + box.height <= F64(height) and box.height > 150.0
  }

  expect not moss.overlaps(sheet) and not tab.bounding_box(css(".toolbar")).overlaps(sheet)
  expect not tab.overflows_horizontally(css("html, aside, .lines"))
}

test "on a phone, touching the moss or a tool leaves the sheet where it is" {
  set_time_limit(12m)
  tab = Viewer.new(390, 800, has_touch: true).tab
  tab.tap(row(:well))
  before = tab.bounding_box(css("#sheet"))
  for target in ["Pause", css("canvas")] {
    tab.tap(target)
    expect tab.bounding_box(css("#sheet")) == before
  }
}

data OneSleeper {}

OneSleeper is Opening {
  fn founders(self) -> List<Founder>? { blotting.one_sleeper() }
}

test "Blot ends a drop's spell short of a sleeper's delay, and leaves the counts and the chart"
    with Opening = OneSleeper {} {
  set_time_limit(12m)
  viewer = looking_at(:well)
  tab = viewer.tab
  marks = tab.count(css(".history line"))
  viewer.touch(Crevice.well.middle)
  wait(4s)
  tab.click("Blot")
  expect last_spell(tab) == 4.0

  wait(1m)
  tab.click("Follow")
  expect tab.texts(css(".portrait dd")).last() == "12 of 22"
  expect tab.texts(css(".waking")) == ["No waking yet."]
  expect tab.texts(css("#sheet h3")) == ["What waking has earned since 0:00"]
  expect tab.count(css(".history line")) == marks
}

test "B ends a pool's spell, and a B that's held down blots only once"
    with Opening = OneSleeper {} {
  set_time_limit(12m)
  viewer = looking_at(:well)
  tab = viewer.tab
  viewer.point_at(Crevice.well.middle)
  tab.pointer_down()
  wait(3s)
  tab.pointer_up()
  tab.key_down("b")
  expect last_spell(tab) == 3.0

  wait(1s)
  viewer.touch(Crevice.well.middle)
  wait(1s)
  tab.key_repeat("b")
  wait(11s)
  expect last_spell(tab) == 10.1
}

test "B does nothing with no sheet open, and blotting dry ground only ends the pause" {
  set_time_limit(12m)
  tab = Viewer.new().tab
  tab.click("Pause")
  tab.press("b")
  expect chosen_buttons(tab) == ["Drip", "Pause"]
  tab.click(row(:nick))
  tab.press("b")
  expect chosen_buttons(tab) == ["Drip"]

  tab.click("Hurry")
  tab.press("b")
  expect chosen_buttons(tab) == ["Drip", "Hurry"]
  wait(59s)
  tab.click("Hurry")
  wait_for_clock(tab, "5:00", within: 10s)
  expect headcount(tab).living() == 2709
}
