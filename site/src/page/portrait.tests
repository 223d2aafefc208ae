import test_tabs { css }
import ../helpers/looking { Viewer, is_blue, is_white, looking_at }
import ../helpers/reading { chosen_buttons, followed_bear, row }
import ../helpers/worlds { founders_apart }
import ../rules/colony { Founder }
import ../rules/land
import ./session { Opening }

test "the card tells a bear's story as it happens" {
  var state = Life.new(20, 7, age: 1), story: List<Text> = [doing(state)]
  for (moisture, ticks) in [(life.Moisture.wet, 15), (:wet, 5), (:wet, 10), (:dry, 1)] {
    for _ in 0..ticks { state.tick(moisture) }
    story.push(doing(state))
  }

  expect story == [
    "Curled up and dry.",
    "Wet for 1.5 s, and waiting.",
    "Waking, which cost 3 units.",
    "Too weak to curl. It must eat!",
    "Dried out, too weak to curl.",
  ]
  expect doing(Life.new(20, 10)) == "An egg, waiting for water."
}

test "the card tells of curling, and of old age" {
  var state = Life.new(20, 10, age: 1)
  for _ in 0..40 { state.tick(:wet) }
  state.tick(:thin)
  expect doing(state) == "Curling, which cost 2 units."
  for _ in 0..800 { state.tick(:wet) }
  expect doing(state) == "Died of old age."
}

test "an egg is no loss to a waking, and a bear that dries out has paid only to wake" {
  var parent = Life.new(20, 15, age: 1), weak = Life.new(20, 3, age: 1)
  expect account(parent) == "No waking yet."
  while parent.waking.eaten < 14 {
    parent.tick(:wet)
    if parent.is_hungry() { parent.eat() }
    if parent.can_lay() { _ = parent.lay(0) }
  }

  expect account(parent) == "This waking: ate 14, paid 3, gained +11."
  parent.tick(:thin)
  expect parent.energy == 14 and account(parent) == "Last waking: ate 14, paid 5, gained +9."

  while not weak.is_hungry() { weak.tick(:wet) }
  weak.eat()
  weak.tick(:dry)
  expect weak.stage == :dried and account(weak) == "Last waking: ate 1, paid 3, gained -2."
}

// One bear in Sunny Nick, which wakes too late to eat before a drop has passed.
data LateRiser {}

LateRiser is Opening {
  fn founders(self) -> List<Founder>? {
    [Founder { at: land.Crevice.nick.middle, delay: 40, energy: 10 }]
  }
}

test "the card shows a waking from before its bear was followed"
    with test_tabs, Opening = LateRiser {} {
  set_time_limit(12m)
  viewer = Viewer.new()
  viewer.tab.click("None")
  viewer.touch(land.Crevice.nick.middle)
  viewer.wait(8s)
  viewer.tab.click("Follow")
  expect viewer.tab.texts(css(".waking")) == ["Last waking: ate 0, paid 5, gained -5."]
}

test "a followed bear has a card and a halo, and is seen to wait and then to stretch out"
    with test_tabs {
  set_time_limit(12m)
  viewer = Viewer.new()
  sleeper = founders_apart()
      .first_where(one => 72 <= one.life.delay <= 80 and one.body.at.length() < 30)
    else panic("there's no such founder")
  viewer.carry_magnifier(sleeper.body.at)
  viewer.tab.click("None")
  viewer.tab.click("Follow")
  viewer.zoom_in()
  expect followed_bear(viewer.tab) == "Bear {sleeper.id + 1}"
  delay = (F64(sleeper.life.delay) / 10.0).to_fixed(1)
  expect viewer.tab.texts(css(".portrait dd"))
    == ["{delay} s", "1", "0", "{sleeper.life.energy} of 22"]
  expect viewer.tab.count(css(".units .held")) == sleeper.life.energy
  expect viewer.tab.texts(css(".doing")) == ["Curled up and dry."]
  viewer.draw()
  at = sleeper.body.at
  expect List
    .filled_by(4, k => viewer.colors_along(at, F32(k) * 0.4, 23, 28))
    .any(line => line.any(is_white))
  curled_area = viewer.colors_within(at, 16).count(is_blue)
  expect not viewer.colors_along(at, 0, 11, 17).any(is_blue)

  // Halfway through its delay, the ring has gone round its right side but not its left.
  viewer.point_at(at)
  viewer.tab.pointer_down()
  viewer.wait(1s)
  viewer.tab.pointer_up()
  viewer.wait(2s)
  viewer.draw()
  expect viewer.tab.has_text(css(".doing"), "Wet for 3.")
  expect viewer.colors_along(at, 0, 11, 17).any(is_blue)
  expect not viewer.colors_along(at, -2.6, 11, 17).any(is_blue)

  viewer.wait(5.25s)
  viewer.draw()
  expect viewer.tab.texts(css(".doing")) == ["Crawling after algae."]
  expect viewer.colors_within(at, 16).count(is_blue) > curled_area * 3 / 2 > 10
}

test "a bear is followed through a zoom, a habit and a sheet's closing, until the glass is moved"
    with test_tabs {
  set_time_limit(12m)
  tab = looking_at(:nick).tab
  tab.click("Follow")
  expect followed_bear(tab) == "Bear 2343"
  tab.press_in(css("canvas"), "+")
  for button in ["Faithful", "Close the sheet"] { tab.click(button) }
  expect followed_bear(tab) == "Bear 2343"

  tab.press_in(css("canvas"), "left")
  expect followed_bear(tab) is none
  tab.click("Follow")
  expect followed_bear(tab) is not none
  tab.click(row(:well))
  expect followed_bear(tab) is none
}

test "the card still tells how its bear died after the body has faded" with test_tabs {
  set_time_limit(12m)
  viewer = looking_at(:nick)
  tab = viewer.tab
  for button in ["Follow", "Mist", "Hurry"] { tab.click(button) }
  viewer.wait(1s)
  tab.key_down("u")
  tab.key_repeat("u")
  viewer.wait(20s)
  tab.key_up("u")
  expect followed_bear(tab) == "Bear 2343" and tab.texts(css(".doing")) == ["Died of old age."]

  viewer.wait(12s)
  expect followed_bear(tab) == "Bear 2343" and tab.texts(css(".doing")) == ["Died of old age."]
  expect chosen_buttons(tab) == ["Mist", "Follow", "Hurry"]
}
