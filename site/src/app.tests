import shading { Vec2, vec2 }
import test_tabs { BrowserTab, becomes_true, css, open_tab, wait }
import ./draw/beads
import ./draw/stalks
import ./helpers/looking {
  Viewer, is_ashen, is_blue, is_brass, is_brown, is_golden, is_green, is_orange, is_pale, is_white,
}
import ./helpers/reading {
  Headcount, chosen_buttons, clock, covered_names, headcount, row, wait_for_clock,
}
import ./helpers/worlds { apart, founders_apart, lone_patient_founder }
import ./magnifier
import ./rules/land { Crevice }
import ./world { World }

with test_tabs

const hummock = vec2(-28, -32)
const far_hummock = vec2(28, -32)

test "brown moss stands on gray stone, and turns green where it's touched" {
  set_time_limit(12m)
  viewer = Viewer.new()
  viewer.draw()
  expect is_brown(viewer.color_around(hummock))
  stone = viewer.color_around(vec2(-100, -85))
  expect 20 < stone.r <= stone.b < 100
  stalk = stalks.all()[9]
  tip = stalk.root + vec2(1, stalk.bend).rotate(shading.direction(stalk.angle)) * stalk.length
  expect viewer.colors_within(tip, 1.5).any(color => color.r > 110 and is_brown(color))

  viewer.touch(hummock)
  viewer.wait(3s)
  viewer.draw()
  expect is_green(viewer.color_around(hummock))
  expect is_brown(viewer.color_around(far_hummock))
}

test "sleepers are drawn in their places, in the colors of their delays" {
  set_time_limit(12m)
  viewer = Viewer.new(1300, 900)
  viewer.draw()
  western = founders_apart().filter(one => -60 < one.body.at.x < -10 and one.body.at.y < 0)
  quick = western.filter(one => one.life.delay <= 20)
  patient = western.filter(one => one.life.delay >= 80)
  for one in quick[..5] { expect is_orange(viewer.color_at(one.body.at)) }
  for one in patient[..5] { expect is_blue(viewer.color_at(one.body.at)) }
}

test "the magnifier is dragged by its rim, and shows a sleeper many times its size" {
  set_time_limit(12m)
  viewer = Viewer.new()
  sleeper = lone_patient_founder()
  at = sleeper.body.at
  viewer.carry_magnifier(at)
  viewer.draw()
  side = shading.direction(sleeper.body.heading)
  expect is_blue(viewer.color_at(at + side * 1.8)) and is_blue(viewer.color_at(at - side * 1.8))
  expect not is_blue(viewer.color_at(at + side * 6))

  expect is_brass(viewer.color_at(at + vec2(0, -48.5)))
  expect is_brown(viewer.color_around(at + magnifier.handle_way * 92))

  // Three notches of the wheel make it larger still.
  for _ in 0..3 { viewer.tab.scroll_by(css("canvas"), 0.0, -100.0) }
  viewer.draw()
  expect is_blue(viewer.color_at(at + side * 6))
}

// The brightest of some points along a line, by its blue, which neither moss nor stone has much of.
fn bluest(viewer: Viewer, from: Vec2, to: Vec2) -> Int {
  List.filled_by(12, k => viewer.color_at(from.mix(to, F32(k) / 11)).b).max() else 0
}

test "a drop makes rings on the stone, and leaves a puddle with a bright shore" {
  set_time_limit(12m)
  viewer = Viewer.new()
  (far_stone, near_stone) = (vec2(110, -90), vec2(-78, -72))
  viewer.touch(near_stone)
  viewer.wait(1s)
  viewer.touch(far_stone)
  viewer.draw()
  expect bluest(viewer, far_stone - vec2(12, 0), far_stone - vec2(17.5, 0)) > 105
  expect bluest(viewer, far_stone + vec2(0, 24), far_stone + vec2(0, 30)) < 75
  expect bluest(viewer, near_stone + vec2(0, 13), near_stone + vec2(0, 19)) > 105
}

test "mist is a pale cloud, and greens more moss than a drop does" {
  set_time_limit(12m)
  viewer = Viewer.new()
  viewer.tab.click("Mist")
  viewer.point_at(hummock)
  viewer.tab.pointer_down()
  viewer.wait(3s)
  viewer.draw()
  viewer.tab.pointer_up()
  expect viewer.color_around(hummock).b > 80
  expect is_green(viewer.color_around(hummock + vec2(22, -8)))
}

test "the keys choose tools and the pace, and open the help" {
  tab = open_tab("/")
  expect chosen_buttons(tab) == ["Drip"]
  tab.press("m")
  tab.press("p")
  expect chosen_buttons(tab) == ["Mist", "Pause"]
  expect tab.has_text(css(".hint"), "Sweep over the moss")
  tab.press("u")
  expect chosen_buttons(tab) == ["Mist"]
  for (key, buttons) in [
    ("l", "Look"),
    ("h", "Look Hurry"),
    ("f", "Look Follow Hurry"),
    ("d", "Drip Follow Hurry"),
    ("f", "Drip Hurry"),
  ] {
    tab.press(key)
    expect chosen_buttons(tab).join(" ") == buttons
  }

  tab.press("?")
  expect tab.has_text(css("dialog"), "waking costs 3 units of energy and curling up costs 2")
}

test "Hurry runs time at five times its pace, and Pause stops it" {
  set_time_limit(12m)
  viewer = Viewer.new()
  tab = viewer.tab
  tab.click("None")
  wait_for_clock(tab, "0:02", within: 3s)
  for (button, time) in [("Hurry", "0:52"), ("Pause", "0:52"), ("Pause", "1:02")] {
    tab.click(button)
    viewer.wait(10s)
    expect clock(tab) == time
  }
}

test "the viewer's own watering can be made a habit, and with no habit the moss stays dry" {
  set_time_limit(12m)
  viewer = Viewer.new()
  viewer.tab.click("Mine")
  expect viewer.tab.has_text(css(".toast"), "Water the moss by hand first")
  viewer.tab.click("None")
  viewer.touch(hummock)
  viewer.wait(4.5s)
  viewer.tab.click("Mine")
  expect viewer.tab.has_text(css(".habit-note"), "It comes round every 5 seconds.")

  viewer.wait(32s)
  viewer.draw()
  expect is_green(viewer.color_around(hummock))
  expect is_brown(viewer.color_around(far_hummock))
}

// Pauses the page in its first rain, and returns a world that has run for as long. The page may be
// up to four ticks further on.
fn pause_in_the_rain(tab: BrowserTab) -> World {
  tab.click("Hurry")
  wait_for_clock(tab, "1:40", within: 30s)
  tab.click("Pause")
  var model = World.new(1)
  while model.moss.ticks < 1000 { model.advance(0.5) }
  model
}

// How much of a chart's height one of its bars fills.
fn share_filled(tab: BrowserTab, bar: Str) -> F64 {
  height = tab.attribute(bar, "height") else ""
  (height.to_float() else panic("the bar has no height")) / 20.0
}

test "the notebook shows the colony's real numbers as they change" {
  set_time_limit(12m)
  tab = Viewer.new().tab
  expect headcount(tab) == Headcount { asleep: 2600 }

  model = pause_in_the_rain(tab)
  (whole, colony) = (model.count.whole, model.moss.colony)
  expect headcount(tab) == Headcount {
    asleep: whole.asleep,
    awake: whole.awake,
    eggs_laid: colony.eggs_laid(),
    dried_out: colony.ledger.dried_out,
  }

  delays = Crevice.all.map(crevice => model.count.of(crevice).mean_delay() else 0.0)
  expect tab.texts(css(".crevice b")) == delays.map(delay => "{delay.to_fixed(1)} s")
  expect tab.count(css(".delays rect")) == 10 and tab.count(css(".crevice rect")) == 6 * 21 * 3

  // The last bar of all is for the patient sleepers of The Well, and the first is for the quickest.
  well = model.count.of(:well)
  patient_share = F64(well.bands[6..].sum()) / F64(well.living())
  expect (share_filled(tab, row(:well, "rect:last-of-type")) - patient_share).abs() < 0.01
  quickest_share = F64(whole.bands[0]) / F64(whole.bands.max() else 1)
  expect (share_filled(tab, css(".delays rect:first-of-type")) - quickest_share).abs() < 0.01

  tab.click("New cushion")
  expect headcount(tab) == Headcount { asleep: 2600 }
}

test "left alone, the page has 2,709 bears at five minutes" {
  set_time_limit(12m)
  tab = Viewer.new().tab
  tab.click("Hurry")
  wait(59s)
  tab.click("Hurry")
  wait_for_clock(tab, "5:00", within: 10s)
  expect headcount(tab).living() == 2709
  expect tab.texts(row(:nick)) == ["Sunny Nick 7.0 s"]
  expect tab.texts(row(:fold)) == ["Shady Fold 2.5 s"]
}

test "a followed bear has a card and a halo, and is seen to wait and then to stretch out" {
  set_time_limit(12m)
  viewer = Viewer.new()
  sleeper = founders_apart()
      .first_where(one => 72 <= one.life.delay <= 80 and one.body.at.length() < 30)
    else panic("there's no such founder")
  viewer.carry_magnifier(sleeper.body.at)
  viewer.tab.click("None")
  viewer.tab.click("Follow")
  viewer.zoom_in()
  expect viewer.tab.texts(css(".portrait h2")) == ["Bear {sleeper.id + 1}"]
  delay = (F64(sleeper.life.delay) / 10.0).to_fixed(1)
  expect viewer.tab.texts(css(".portrait dd"))
    == ["{delay} s", "1", "0", "{sleeper.life.energy} of 22"]
  expect viewer.tab.count(css(".units .held")) == sleeper.life.energy
  expect viewer.tab.texts(css(".doing")) == ["Curled up and dry."]
  viewer.draw()
  at = sleeper.body.at
  expect List
    .filled_by(4, k => viewer.colors_along(at, F32(k) * 0.4, 23, 28))
    .any(line => line.any(is_white))
  curled_area = viewer.colors_within(at, 16).count(is_blue)
  expect not viewer.colors_along(at, 0, 11, 17).any(is_blue)

  // Halfway through its delay, the ring has gone round its right side but not its left.
  viewer.point_at(at)
  viewer.tab.pointer_down()
  viewer.wait(1s)
  viewer.tab.pointer_up()
  viewer.wait(2s)
  viewer.draw()
  expect viewer.tab.has_text(css(".doing"), "Wet for 3.")
  expect viewer.colors_along(at, 0, 11, 17).any(is_blue)
  expect not viewer.colors_along(at, -2.6, 11, 17).any(is_blue)

  viewer.wait(5.25s)
  viewer.draw()
  expect viewer.tab.texts(css(".doing")) == ["Crawling after algae."]
  expect viewer.colors_within(at, 16).count(is_blue) > curled_area * 3 / 2 > 10
}

test "the magnifier shows an egg, a dead bear and a bead of algae where the rules have them" {
  set_time_limit(12m)
  viewer = Viewer.new()
  model = pause_in_the_rain(viewer.tab)
  viewer.zoom_in()

  // Few eggs or husks lie clear of other bears, so this takes the most central on the whole
  // cushion.
  loners = apart(model.moss.colony.bears, 1.6).sorted_by(one => one.body.at.length())

  egg = loners.first_where(one => one.life.is_egg() and one.life.delay > one.life.ticks + 8)
    else panic("there's no such egg")
  viewer.carry_magnifier(egg.body.at)
  viewer.draw()
  expect is_pale(viewer.color_at(egg.body.at))

  husk = loners.first_where(one => one.life.is_dead() and 12 < one.life.ticks < 20)
    else panic("there's no such husk")
  viewer.carry_magnifier(husk.body.at, from: egg.body.at)
  viewer.draw()
  expect viewer.colors_within(husk.body.at, 16).count(is_ashen) > 12

  bead = beads.all_of(model.moss.colony.food).first_where(one => {
    one.at.length() < 55
      and model.moss.colony.bears.all(near => (near.body.at - one.at).length() > 3)
  }) else panic("there's no such bead")

  viewer.carry_magnifier(bead.at, from: husk.body.at)
  viewer.draw()
  expect viewer.colors_within(bead.at, 3).count(is_golden) > 20
}

test "a crevice's name is written beside it, and its row brings the magnifier there" {
  set_time_limit(12m)
  viewer = Viewer.new()
  box = viewer.tab.bounding_box(css(".label", text: "Sunny Nick"))
  middle = vec2(F32(box.x + box.width / 2.0), F32(box.y + box.height / 2.0))
  expect (middle - viewer.pixel_of(Crevice.nick.middle - vec2(0, 11))).length() < 2
  expect covered_names(viewer.tab).is_empty()
  viewer.tab.click(row(:nick))
  expect covered_names(viewer.tab).first() == "Sunny Nick"
}

test "the bears outlive a lost GPU, and are drawn again once it's back" {
  set_time_limit(12m)
  viewer = Viewer.new()
  viewer.touch(hummock)
  viewer.wait(2.5s)
  viewer.tab.lose_gpu()
  viewer.wait(3s)
  expect viewer.tab.is_visible("This page needs WebGPU.")
  expect becomes_true(10s, () => not viewer.tab.is_visible("This page needs WebGPU."))
  viewer.draw()
  viewer.draw()
  expect is_green(viewer.color_around(hummock))
}

test "a browser with no GPU is told so" {
  expect open_tab("/").is_visible("This page needs WebGPU.")
}

test "on a phone the page fits" {
  set_time_limit(12m)
  expect not Viewer.new(390, 800, has_touch: true).tab.overflows_horizontally(css("html"))
}
