import test_tabs { css, open_tab }

with test_tabs

test "a P that's held down leaves the page paused" {
  tab = open_tab("/")
  tab.key_down("p")
  tab.key_repeat("p")
  tab.key_up("p")
  expect tab.texts(css(".toolbar [aria-pressed=true]")) == ["Drip", "Pause"]
}
