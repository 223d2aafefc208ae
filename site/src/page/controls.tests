import test_tabs { css, open_tab }
import ../helpers/looking { Viewer, looking_at }
import ../helpers/reading {
  chosen_buttons, clock, covered_names, followed_bear, last_spell, sheet_lines, wait_for_clock,
}
import ../rules/land { Crevice }

with test_tabs

test "the keys choose tools and the pace, and open the help" {
  tab = open_tab("/")
  expect chosen_buttons(tab) == ["Drip"]
  tab.press("m")
  tab.press("p")
  expect chosen_buttons(tab) == ["Mist", "Pause"]
  expect tab.has_text(css(".hint"), "Sweep over the moss")
  tab.press("u")
  expect chosen_buttons(tab) == ["Mist"]
  for (key, buttons) in [
    ("l", "Look"),
    ("h", "Look Hurry"),
    ("f", "Look Follow Hurry"),
    ("d", "Drip Follow Hurry"),
    ("f", "Drip Hurry"),
  ] {
    tab.press(key)
    expect chosen_buttons(tab).join(" ") == buttons
  }

  tab.press("?")
  expect tab.has_text(css("dialog"), "waking costs 3 units of energy and curling up costs 2")
}

test "Hurry runs time at five times its pace, and Pause stops it" {
  set_time_limit(12m)
  viewer = Viewer.new()
  tab = viewer.tab
  tab.click("None")
  wait_for_clock(tab, "0:02", within: 3s)
  for (button, time) in [("Hurry", "0:52"), ("Pause", "0:52"), ("Pause", "1:02")] {
    tab.click(button)
    viewer.wait(10s)
    expect clock(tab) == time
  }
}

test "a click ends a pause at the normal pace, even if Hurry was on before it" {
  set_time_limit(12m)
  viewer = looking_at(:nick)
  tab = viewer.tab
  for button in ["Hurry", "Pause"] { tab.click(button) }
  viewer.touch(Crevice.nick.middle)
  viewer.wait(10s)
  expect chosen_buttons(tab) == ["Drip"] and clock(tab) == "0:10" and last_spell(tab) == 4.5
  expect sheet_lines(tab) == ["Quick risers 14 -3.6 0", "Middling 5 -5.0 0", "Patient 0 – 0"]
}

test "New cushion keeps the tool, the pause and the sheet, but not the bear or the glass's place" {
  set_time_limit(12m)
  viewer = looking_at(:nick)
  tab = viewer.tab
  tab.click("Mist")
  viewer.wait(3s)
  for button in ["Pause", "Follow", "New cushion"] { tab.click(button) }
  viewer.wait(2s)
  expect chosen_buttons(tab) == ["Mist", "Pause"] and clock(tab) == "0:00"
  expect tab.texts(css("#sheet h2")) == ["Sunny Nick"] and followed_bear(tab) is none
  expect tab.count(css(".label")) == 6 and covered_names(tab).is_empty()
}

test "a P that's held down leaves the page paused" {
  tab = open_tab("/")
  tab.key_down("p")
  tab.key_repeat("p")
  tab.key_up("p")
  expect chosen_buttons(tab) == ["Drip", "Pause"]
}

test "no key undoes what it did by repeating" {
  keys = commands[each(0..commands.size)].keys
  tab = open_tab("/")
  chosen = css("[aria-pressed=true], dialog h2")
  tab.key_down(keys)
  after_one_press = tab.texts(chosen)
  for _ in 0..3 {
    tab.key_repeat(keys)
    expect tab.texts(chosen) == after_one_press
  }
}

test "the dropper's hint and Help tell a drop from a pool, and Help says how bears are counted" {
  tab = open_tab("/")
  expect tab.texts(css(".hint"))
    == ["Touch for one drop, which soon passes in the sun. Hold to make a pool."]
  tab.click("Help")
  for words in [
    "One drop from the dropper soon passes in the sun.",
    "Hold the dropper to make a pool",
    "Each bear counts with its nearest crevice, so the notebook's six rows cover the whole colony.",
  ] {
    expect tab.has_text(css("dialog"), words)
  }
}

test "Help explains the sheet, and suggests an experiment" {
  tab = open_tab("/")
  tab.click("Help")
  for words in [
    "Choose a crevice's row to open its sheet",
    "Shelter keeps the habit's water off that ground",
    "Try this. Under Changeable, patient sleepers inherit Sunny Nick.",
  ] {
    expect tab.has_text(css("dialog"), words)
  }
}

test "Help mentions Blot and its key" {
  tab = open_tab("/")
  tab.click("Help")
  expect tab.has_text(css("dialog"), "A sheet's Blot button, or the key B, takes the water off")
  expect tab.has_text(css("dialog dl"), "Blot the crevice whose sheet is open")
}
