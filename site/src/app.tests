// The picture: what the GPU draws of the moss, the water, the bears and the magnifier.
import shading { Vec2, vec2 }
import test_tabs { css }
import ./draw/beads
import ./draw/stalks
import ./helpers/looking {
  Viewer, far_hummock, hummock, is_ashen, is_blue, is_brass, is_brown, is_golden, is_green,
  is_orange, is_pale, pause_in_the_rain,
}
import ./helpers/worlds { apart, founders_apart, lone_patient_founder }
import ./magnifier

with test_tabs

test "brown moss stands on gray stone, and turns green where it's touched" {
  set_time_limit(12m)
  viewer = Viewer.new()
  viewer.draw()
  expect is_brown(viewer.color_around(hummock))
  stone = viewer.color_around(vec2(-100, -85))
  expect 20 < stone.r <= stone.b < 100
  stalk = stalks.all()[9]
  tip = stalk.root + vec2(1, stalk.bend).rotate(shading.direction(stalk.angle)) * stalk.length
  expect viewer.colors_within(tip, 1.5).any(color => color.r > 110 and is_brown(color))

  viewer.touch(hummock)
  viewer.wait(3s)
  viewer.draw()
  expect is_green(viewer.color_around(hummock))
  expect is_brown(viewer.color_around(far_hummock))
}

test "sleepers are drawn in their places, in the colors of their delays" {
  set_time_limit(12m)
  viewer = Viewer.new(1300, 900)
  viewer.draw()
  western = founders_apart().filter(one => -60 < one.body.at.x < -10 and one.body.at.y < 0)
  quick = western.filter(one => one.life.delay <= 20)
  patient = western.filter(one => one.life.delay >= 80)
  for one in quick[..5] { expect is_orange(viewer.color_at(one.body.at)) }
  for one in patient[..5] { expect is_blue(viewer.color_at(one.body.at)) }
}

test "the magnifier is dragged by its rim, and shows a sleeper many times its size" {
  set_time_limit(12m)
  viewer = Viewer.new()
  sleeper = lone_patient_founder()
  at = sleeper.body.at
  viewer.carry_magnifier(at)
  viewer.draw()
  side = shading.direction(sleeper.body.heading)
  expect is_blue(viewer.color_at(at + side * 1.8)) and is_blue(viewer.color_at(at - side * 1.8))
  expect not is_blue(viewer.color_at(at + side * 6))

  expect is_brass(viewer.color_at(at + vec2(0, -48.5)))
  expect is_brown(viewer.color_around(at + magnifier.handle_way * 92))

  // Three notches of the wheel make it larger still.
  for _ in 0..3 { viewer.tab.scroll_by(css("canvas"), 0.0, -100.0) }
  viewer.draw()
  expect is_blue(viewer.color_at(at + side * 6))
}

// The brightest of some points along a line, by its blue, which neither moss nor stone has much of.
fn bluest(viewer: Viewer, from: Vec2, to: Vec2) -> Int {
  List.filled_by(12, k => viewer.color_at(from.mix(to, F32(k) / 11)).b).max() else 0
}

test "a drop makes rings on the stone, and leaves a puddle with a bright shore" {
  set_time_limit(12m)
  viewer = Viewer.new()
  (far_stone, near_stone) = (vec2(110, -90), vec2(-78, -72))
  viewer.touch(near_stone)
  viewer.wait(1s)
  viewer.touch(far_stone)
  viewer.draw()
  expect bluest(viewer, far_stone - vec2(12, 0), far_stone - vec2(17.5, 0)) > 105
  expect bluest(viewer, far_stone + vec2(0, 24), far_stone + vec2(0, 30)) < 75
  expect bluest(viewer, near_stone + vec2(0, 13), near_stone + vec2(0, 19)) > 105
}

test "mist is a pale cloud, and greens more moss than a drop does" {
  set_time_limit(12m)
  viewer = Viewer.new()
  viewer.tab.click("Mist")
  viewer.point_at(hummock)
  viewer.tab.pointer_down()
  viewer.wait(3s)
  viewer.draw()
  viewer.tab.pointer_up()
  expect viewer.color_around(hummock).b > 80
  expect is_green(viewer.color_around(hummock + vec2(22, -8)))
}

test "the magnifier shows an egg, a dead bear and a bead of algae where the rules have them" {
  set_time_limit(12m)
  viewer = Viewer.new()
  model = pause_in_the_rain(viewer.tab)
  viewer.zoom_in()

  // Few eggs or husks lie clear of other bears, so this takes the most central on the whole
  // cushion.
  loners = apart(model.moss.colony.bears, 1.6).sorted_by(one => one.body.at.length())

  egg = loners.first_where(one => one.life.is_egg() and one.life.delay > one.life.ticks + 8)
    else panic("there's no such egg")
  viewer.carry_magnifier(egg.body.at)
  viewer.draw()
  expect is_pale(viewer.color_at(egg.body.at))

  husk = loners.first_where(one => one.life.is_dead() and 12 < one.life.ticks < 20)
    else panic("there's no such husk")
  viewer.carry_magnifier(husk.body.at, from: egg.body.at)
  viewer.draw()
  expect viewer.colors_within(husk.body.at, 16).count(is_ashen) > 12

  bead = beads.all_of(model.moss.colony.food).first_where(one => {
    one.at.length() < 55
      and model.moss.colony.bears.all(near => (near.body.at - one.at).length() > 3)
  }) else panic("there's no such bead")

  viewer.carry_magnifier(bead.at, from: husk.body.at)
  viewer.draw()
  expect viewer.colors_within(bead.at, 3).count(is_golden) > 20
}
