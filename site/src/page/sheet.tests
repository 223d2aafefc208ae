import test_tabs { css, open_tab, wait }
import ../helpers/looking { Viewer }
import ../helpers/reading {
  Headcount, headcount, last_spell, number_in, row, sheet_lines, wait_for_clock,
}

with test_tabs

const no_wakings: List<Text> = ["Quick risers 0 – 0", "Middling 0 – 0", "Patient 0 – 0"]

test "a row opens its sheet by the keyboard, and Escape goes back to the row" {
  tab = open_tab("/")
  expect not tab.is_visible(css("#sheet"))
  for crevice in Crevice.all {
    tab.press_in(row(crevice), "enter")
    expect tab.texts(css("#sheet h2")) == [crevice.label] and tab.is_focused(css("#sheet h2"))
    expect tab.texts(css(".crevice[aria-expanded=true] > span")) == [crevice.label]
    expect sheet_lines(tab) == no_wakings
    expect tab.texts(css(".spell")) == ["No wet spell has finished at its middle yet."]
  }

  if each(false, true) { tab.press("escape") } else { tab.click("Close the sheet") }
  expect not tab.is_visible(css("#sheet")) and tab.is_focused(row(:well))
}

test "each line has the color of its kind in the charts" {
  tab = open_tab("/")
  tab.click(row(:nick))
  for (place, color) in [(1, "rgb(255 138 43)"), (2, "rgb(247 143 184)"), (3, "rgb(92 180 255)")] {
    expect tab.attribute(row(:nick, "rect:nth-of-type({place})"), "fill") == color
    style = tab.attribute(css(".lines tbody tr:nth-of-type({place}) td:first-child span"), "style")
    expect (style else "").replace(",", "").contains(color)
  }
}

test "opening the sheets changes nothing, and at five minutes they say what waking has earned" {
  set_time_limit(12m)
  tab = Viewer.new().tab
  tab.click("Hurry")
  for crevice in Crevice.all {
    tab.click(row(crevice))
    wait(9.75s)
  }

  tab.click("Hurry")
  wait_for_clock(tab, "5:00", within: 10s)
  tab.click("Pause")
  expect headcount(tab).living() == 2709 and headcount(tab).dried_out == 2117
  expect sheet_lines(tab)
    == ["Quick risers 6,846 +1.7 187", "Middling 1,770 +0.4 151", "Patient 1,260 -0.9 261"]
  tab.click(row(:nick))
  expect sheet_lines(tab)
    == ["Quick risers 1,332 0.0 99", "Middling 340 -1.7 109", "Patient 361 +6.3 0"]

  var dried_out = 0
  for crevice in Crevice.all {
    tab.click(row(crevice))
    dried_out += tab.texts(css(".lines td:last-child")).sum(figure => number_in(figure))
  }

  expect dried_out == 2117
}

test "README.md's example comes out as written, however long the reader takes between steps" {
  set_time_limit(12m)

  // The page's first drop falls at 0:03, and its first mist is still crossing at 0:13.
  delay = each(0s, 4.3s, 13.1s)
  tab = Viewer.new().tab
  for button in ["None", "New cushion"] {
    wait(delay)
    tab.click(button)
  }

  wait(delay)
  expect headcount(tab) == Headcount { asleep: 2600 }
  for (crevice, later, spell) in [(Crevice.nick, 5s, 4.5), (Crevice.well, 11s, 10.1)] {
    tab.click(row(crevice))
    wait(delay)
    tab.press("u")
    wait(later)
    expect last_spell(tab) == spell
  }
}
