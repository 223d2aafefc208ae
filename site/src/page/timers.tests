import test_tabs { BrowserTab, css, open_tab, wait }
import ../helpers/looking { Viewer }
import ../helpers/reading { chosen_buttons, last_spell, row }

with test_tabs

const sheltered_rows = ".crevice:has([aria-label=Sheltered]) > span"

fn shown(tab: BrowserTab, selector: Str) -> Text { tab.texts(css(selector)).join(" | ") }

fn settings_shown(tab: BrowserTab) -> (Bool, Text) {
  values = ["Spritz every", "Soak every", "Lasting"].map(label => tab.value(label))
  (tab.is_checked("Shelter"), values.join(","))
}

fn marks(tab: BrowserTab) -> List<Int> {
  Crevice.all.map(crevice => tab.count(row(crevice, ".history line")))
}

// A fresh cushion that's paused at 0:00, with one crevice sheltered.
fn paused_with_shelter(habit: Str, crevice: Crevice) -> Viewer {
  viewer = Viewer.new()
  for button in [habit, "Pause", "New cushion"] { viewer.tab.click(button) }
  viewer.tab.click(row(crevice))
  viewer.tab.click("Shelter")
  viewer
}

test "only whole seconds within the limits are offered, and each crevice has its own settings" {
  tab = open_tab("/")
  tab.click(row(:nick))
  for (place, off, from, to) in [(1, 1, 5, 60), (2, 1, 20, 180), (3, 0, 1, 20)] {
    option = ".timers label:nth-of-type({place}) option"
    expect tab.count(css(option)) == off + to - from + 1
    for seconds in from..=to { expect tab.count(css("{option}[value='{seconds}']")) == 1 }
  }

  tab.click("Shelter")
  for (label, choice) in [("Spritz every", "60 s"), ("Lasting", "1 s"), ("Soak every", "180 s")] {
    tab.type(label, choice)
  }

  tab.click(row(:well))
  expect settings_shown(tab) == (false, ",30,5")
  expect shown(tab, "[role=timer]") == "The timers only run under the shelter."
  tab.click(row(:nick))
  expect settings_shown(tab) == (true, "60,180,1") and shown(tab, sheltered_rows) == "Sunny Nick"
  expect shown(tab, "[role=timer]") == "Spritz in 60 s. Soak in 180 s."
}

test "the keyboard alone can shelter a crevice, set a timer and pause" {
  set_time_limit(12m)
  tab = Viewer.new().tab
  tab.press_in(row(:fold), "enter")
  for key in ["tab", "tab", "space", "tab", "down", "down", "p"] { tab.press(key) }
  expect settings_shown(tab) == (true, "6,30,5") and shown(tab, sheltered_rows) == "Shady Fold"
  expect chosen_buttons(tab) == ["Drip", "Pause"]
}

test "the sheet tells of a spritz, which Mine doesn't record" {
  set_time_limit(12m)
  tab = paused_with_shelter("None", :nick).tab
  tab.type("Spritz every", "10 s")
  tab.type("Soak every", "Off")
  tab.click("Pause")
  wait(18s)
  expect last_spell(tab) == 2.3
  expect shown(tab, "[role=timer]") == "Spritz in 2 s."
  means = tab.texts(css(".lines td:nth-child(3)"))
  expect -5.0 <= (means[0].to_float() else panic("no mean")) <= -4.5 and means[1..] == ["–", "–"]

  tab.click("Mine")
  expect tab.has_text(css(".toast"), "Water the moss by hand first")
  expect marks(tab) == [1, 0, 0, 0, 0, 0]
}

test "the sheet counts down to a soak and through it, at the moss's pace" {
  set_time_limit(12m)
  tab = paused_with_shelter("None", :nick).tab
  expect shown(tab, "[role=timer]") == "Soak in 30 s."
  for (button, time, words) in [
    ("Pause", 32s, "Soaking for 3 s more."),
    ("Drip", 18s, "Soak in 10 s."),
    ("Pause", 5s, "Soak in 10 s."),
    ("Hurry", 1s, "Soak in 5 s."),
  ] {
    tab.click(button)
    wait(time)
    expect shown(tab, "[role=timer]") == words
  }

  expect last_spell(tab) == 9.4
}

test "a new habit marks and clears the open crevices, and New cushion keeps only the settings" {
  set_time_limit(12m)
  tab = paused_with_shelter("Teasing", :well).tab
  tab.type("Soak every", "Off")
  expect shown(tab, "[role=timer]") == "Both timers are off." and tab.is_disabled("Lasting")
  tab.click("Hurry")
  wait(12s)
  tab.click("Pause")
  tab.click(row(:nick))
  expect shown(tab, ".lines td:nth-child(2)") != "0 | 0 | 0" and marks(tab) == [0, 0, 0, 0, 0, 1]

  tab.click("Faithful")
  expect shown(tab, ".lines td:nth-child(2)") == "0 | 0 | 0" and marks(tab) == [1, 1, 1, 1, 1, 1]
  expect shown(tab, "#sheet h3") == "What waking has earned since 1:00"

  // The mark is where the column for 1:00 begins, which is the last of thirteen.
  x = (tab.attribute(row(:nick, ".history line"), "x1") else "").to_float() else panic("no x")
  expect (x - 100.0 * 12.0 / 13.0).abs() < 0.01
  tab.click(row(:well))
  expect shown(tab, "#sheet h3") == "What waking has earned since 0:00"

  tab.type("Spritz every", "12 s")
  tab.click("Pause")
  wait(5s)
  expect shown(tab, "[role=timer]") == "Spritz in 7 s."
  tab.click("New cushion")
  expect settings_shown(tab) == (true, "12,,5") and shown(tab, sheltered_rows) == "The Well"
  expect shown(tab, "[role=timer]") == "Spritz in 12 s." and marks(tab) == [0, 0, 0, 0, 0, 0]
  expect shown(tab, "#sheet h3") == "What waking has earned since 0:00"
}

test "Blot leaves the countdowns alone, unless it ends a soak" {
  set_time_limit(12m)
  tab = paused_with_shelter("None", :nick).tab
  for (label, choice) in [("Spritz every", "50 s"), ("Soak every", "60 s"), ("Lasting", "20 s")] {
    tab.type(label, choice)
  }

  tab.click("Pause")
  wait(10s)
  tab.click("Blot")
  expect shown(tab, "[role=timer]") == "Spritz in 40 s. Soak in 50 s."
  wait(53s)
  expect shown(tab, "[role=timer]") == "Spritz in 37 s. Soaking for 17 s more."

  // B works from a timer's list too.
  tab.press_in("Lasting", "b")
  expect shown(tab, "[role=timer]") == "Spritz in 50 s. Soak in 60 s."
  expect last_spell(tab) == 3.1
  expect marks(tab) == [1, 0, 0, 0, 0, 0]
}
