import shading { Vec2, vec2 }
import test_tabs { becomes_true, css, open_tab }
import ./world { World }
import ./rules/bear { Bear }
import ./magnifier
import ./rules/land { Crevice }
import ./looking { Viewer, is_blue, is_brown, is_green, is_orange, is_white }

with test_tabs

const hummock = vec2(-28, -32)
const far_hummock = vec2(28, -32)

test "brown moss stands on gray stone, and turns green where it's touched" {
  set_time_limit(3m)
  viewer = Viewer.new()
  viewer.draw()
  expect is_brown(viewer.color_around(hummock))
  stone = viewer.color_around(vec2(-100, -85))
  expect 20 < stone.r <= stone.b < 100

  viewer.touch(hummock)
  viewer.wait(3s)
  viewer.draw()
  expect is_green(viewer.color_around(hummock))
  expect is_brown(viewer.color_around(far_hummock))
}

// The page's first cushion always has these bears. Those with close neighbors are left out.
fn founders_apart() -> List<Bear> {
  all = World.new(1).moss.colony.bears
  all.filter(one => all.count(other => (other.body.at - one.body.at).length() < 2.5) == 1)
}

test "sleepers are drawn in their places, in the colors of their delays" {
  set_time_limit(3m)
  viewer = Viewer.new(1300, 900)
  viewer.draw()
  western = founders_apart().filter(one => -60 < one.body.at.x < -10 and one.body.at.y < 0)
  quick = western.filter(one => one.life.delay <= 20)
  patient = western.filter(one => one.life.delay >= 80)
  for one in quick[..5] { expect is_orange(viewer.color_at(one.body.at)) }
  for one in patient[..5] { expect is_blue(viewer.color_at(one.body.at)) }
}

// Drags the magnifier by its rim from where it starts.
fn carry_magnifier(viewer: Viewer, to: Vec2) {
  rim = vec2(-magnifier.radius - 1, 0)
  viewer.drag(land.mouth_of_well + rim, to + rim)
}

test "the magnifier is dragged by its rim, and shows a sleeper many times its size" {
  set_time_limit(3m)
  viewer = Viewer.new()
  sleeper = founders_apart().first_where(one => one.life.delay >= 80 and one.body.at.length() < 30)
    else panic("there's no such founder")
  at = sleeper.body.at
  carry_magnifier(viewer, at)
  viewer.draw()
  side = shading.direction(sleeper.body.heading)
  expect is_blue(viewer.color_at(at + side * 1.8)) and is_blue(viewer.color_at(at - side * 1.8))
  expect not is_blue(viewer.color_at(at + side * 6))

  brass = viewer.color_at(at + vec2(0, -48.5))
  expect brass.r > 130 and brass.r > brass.g > brass.b + 30
  expect is_brown(viewer.color_around(at + magnifier.handle_way * 92))
}

// The brightest of some points along a line, by its blue, which neither moss nor stone has much of.
fn bluest(viewer: Viewer, from: Vec2, to: Vec2) -> Int {
  List.filled_by(12, k => viewer.color_at(from.mix(to, F32(k) / 11)).b).max() else 0
}

test "a drop makes rings on the stone, and leaves a puddle with a bright shore" {
  set_time_limit(3m)
  viewer = Viewer.new()
  (far_stone, near_stone) = (vec2(110, -90), vec2(-78, -72))
  viewer.touch(near_stone)
  viewer.wait(1s)
  viewer.touch(far_stone)
  viewer.draw()
  expect bluest(viewer, far_stone - vec2(12, 0), far_stone - vec2(17.5, 0)) > 105
  expect bluest(viewer, far_stone + vec2(0, 24), far_stone + vec2(0, 30)) < 75
  expect bluest(viewer, near_stone + vec2(0, 13), near_stone + vec2(0, 19)) > 105
}

test "mist is a pale cloud, and greens more moss than a drop does" {
  set_time_limit(3m)
  viewer = Viewer.new()
  viewer.tab.click("Mist")
  viewer.point_at(hummock)
  viewer.tab.pointer_down()
  viewer.wait(3s)
  viewer.draw()
  viewer.tab.pointer_up()
  expect viewer.color_around(hummock).b > 80
  expect is_green(viewer.color_around(hummock + vec2(22, -8)))
}

test "the keys choose tools and the pace, and open the help" {
  tab = open_tab("/")
  pressed = css(".toolbar [aria-pressed=true]")
  expect tab.texts(pressed) == ["Drip"]
  tab.press("m")
  tab.press("p")
  expect tab.texts(pressed) == ["Mist", "Pause"]
  expect tab.has_text(css(".hint"), "Sweep over the moss")
  tab.press("u")
  expect tab.texts(pressed) == ["Mist"]
  tab.press("?")
  expect tab.has_text(css("dialog"), "waking costs 3 units of energy and curling up costs 2")
}

test "the viewer's own watering can be made a habit, and with no habit the moss stays dry" {
  set_time_limit(3m)
  viewer = Viewer.new()
  viewer.tab.click("Mine")
  expect viewer.tab.has_text(css(".toast"), "Water the moss by hand first")
  viewer.tab.click("None")
  viewer.touch(hummock)
  viewer.wait(4.5s)
  viewer.tab.click("Mine")
  expect viewer.tab.has_text(css(".habit-note"), "It comes round every 5 seconds.")

  viewer.wait(32s)
  viewer.draw()
  expect is_green(viewer.color_around(hummock))
  expect is_brown(viewer.color_around(far_hummock))
}

test "the notebook shows the colony's real numbers as they change" {
  set_time_limit(3m)
  viewer = Viewer.new()
  tab = viewer.tab
  expect tab.texts(css(".numbers dd")) == ["2,600", "0", "0", "0"]

  tab.click("Hurry")
  expect becomes_true(30s, () => tab.has_text(css("footer"), "1:40 under"))
  tab.click("Pause")
  var model = World.new(1)
  while model.moss.ticks < 1000 { model.advance(0.5) }
  (whole, colony) = (model.count.whole, model.moss.colony)
  figures = [whole.asleep, whole.awake, colony.eggs_laid(), colony.ledger.dried_out]
  expect tab.texts(css(".numbers dd")) == figures.map(figure => figure.with_commas())
  delays = Crevice.all.map(crevice => model.count.of(crevice).mean_delay() else 0.0)
  expect tab.texts(css(".crevice b")) == delays.map(delay => "{delay.to_fixed(1)} s")
  expect tab.count(css(".delays rect")) == 10 and tab.count(css(".crevice rect")) == 6 * 21 * 3

  tab.click("New cushion")
  expect tab.texts(css(".numbers dd")) == ["2,600", "0", "0", "0"]
}

test "a followed bear has a card and a halo, and is seen to wait and then to stretch out" {
  set_time_limit(3m)
  viewer = Viewer.new()
  sleeper = founders_apart()
      .first_where(one => 72 <= one.life.delay <= 80 and one.body.at.length() < 30)
    else panic("there's no such founder")
  carry_magnifier(viewer, sleeper.body.at)
  viewer.tab.click("None")
  viewer.tab.click("Follow")
  viewer.zoom_in()
  expect viewer.tab.texts(css(".portrait h2")) == ["Bear {sleeper.id + 1}"]
  expect viewer.tab.count(css(".units .held")) == sleeper.life.energy
  expect viewer.tab.texts(css(".doing")) == ["Curled up and dry."]
  viewer.draw()
  at = sleeper.body.at
  expect List
    .filled_by(4, k => viewer.colors_along(at, F32(k) * 0.4, 23, 28))
    .any(line => line.any(is_white))
  curled_area = viewer.colors_within(at, 16).count(is_blue)
  expect not viewer.colors_along(at, 0, 11, 17).any(is_blue)

  // Halfway through its delay, the ring has gone round its right side but not its left.
  viewer.point_at(at)
  viewer.tab.pointer_down()
  viewer.wait(1s)
  viewer.tab.pointer_up()
  viewer.wait(2s)
  viewer.draw()
  expect viewer.tab.has_text(css(".doing"), "Wet for 3.")
  expect viewer.colors_along(at, 0, 11, 17).any(is_blue)
  expect not viewer.colors_along(at, -2.6, 11, 17).any(is_blue)

  viewer.wait(5.25s)
  viewer.draw()
  expect viewer.tab.texts(css(".doing")) == ["Crawling after algae."]
  expect viewer.colors_within(at, 16).count(is_blue) > curled_area * 3 / 2 > 10
}

test "a browser with no GPU is told so" {
  expect open_tab("/").is_visible("This page needs WebGPU.")
}
