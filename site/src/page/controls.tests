import test_tabs { css, open_tab }

with test_tabs

test "a P that's held down leaves the page paused" {
  tab = open_tab("/")
  tab.key_down("p")
  tab.key_repeat("p")
  tab.key_up("p")
  expect tab.texts(css(".toolbar [aria-pressed=true]")) == ["Drip", "Pause"]
}

test "no key undoes what it did by repeating" {
  keys = commands[each(0..commands.size)].keys
  tab = open_tab("/")
  chosen = css("[aria-pressed=true], dialog h2")
  tab.key_down(keys)
  after_one_press = tab.texts(chosen)
  for _ in 0..3 {
    tab.key_repeat(keys)
    expect tab.texts(chosen) == after_one_press
  }
}

test "a U that's held down goes on pouring, as a held pointer does" {
  tab = open_tab("/")
  tab.key_down("u")
  tab.click("Pause")
  tab.key_repeat("u")
  expect tab.texts(css(".toolbar [aria-pressed=true]")) == ["Drip"]
}
