// When the viewer's hand pours: during a press of the mouse, a finger or U, and at no other time.
import shading { Vec2, vec2 }
import test_tabs { css, open_tab }
import ../helpers/looking { Viewer, is_blue, is_brass, looking_at }
import ../helpers/reading {
  chosen_buttons, clock, covered_names, followed_bear, headcount, last_spell, row, wait_for_clock,
}
import ../helpers/worlds { lone_patient_founder }
import ../rules/land { Crevice }
import ../world { World }

with test_tabs

const nick = Crevice.nick.middle

// The mouse and a finger press in the middle of Sunny Nick, and U in the middle of the glass.
type Holder = mouse | finger | key

fn Holder.press(self, viewer: Viewer) {
  match self {
    :mouse => {
      viewer.point_at(nick)
      viewer.tab.pointer_down()
    }
    :finger => viewer.put_finger(nick)
    :key => viewer.tab.key_down("u")
  }
}

fn Holder.release(self, viewer: Viewer) {
  match self {
    :mouse => viewer.tab.pointer_up()
    :finger => viewer.tab.finger_up()
    :key => viewer.tab.key_up("u")
  }
}

fn Holder.press_for(self, viewer: Viewer, time: Duration) {
  @press(viewer)
  viewer.wait(time)
  @release(viewer)
}

// Mine gives the time since the first pour after it was last chosen, so its note changes between
// two different waits just when the hand pours in them.
fn is_pouring(viewer: Viewer, repeats_u: Bool = false) -> Bool {
  notes = [0, 1, 3].map(half_seconds => {
    for _ in 0..half_seconds {
      if repeats_u { viewer.tab.key_repeat("u") }
      viewer.wait(500ms)
    }

    viewer.tab.fire_event("Mine", "click")
    viewer.tab.texts(css(".habit-note"))
  })

  notes[1] != notes[2]
}

// The tool and the pace, the bear that's followed, and the crevices that the magnifier is over.
fn settings(viewer: Viewer) -> List<Text> {
  viewer.tab.texts(css(".toolbar [aria-pressed=true], .portrait h2, .covered"))
}

// ## A click or a hold

// The page under None and Hurry, at a real screen's frame rate or a struggling one's.
fn hurried_page(frames_per_second: Int) -> Viewer {
  viewer = Viewer.new(390, 800, has_touch: true)
  for button in ["None", "Hurry"] { viewer.tab.click(button) }
  viewer.tab.set_frame_rate(frames_per_second)

  // This stops just short of a slow page's next frame.
  viewer.wait(240ms)
  viewer
}

// Whether any bear is awake at about 3 and 8 of the moss's seconds. One drop in Sunny Nick is over
// between the two, and any more would outlast both.
fn is_awake_early_and_late(viewer: Viewer) -> List<Bool> {
  viewer.tab.set_frame_rate(10)
  [500ms, 1s].map(time => {
    viewer.wait(time)
    headcount(viewer.tab).awake > 0
  })
}

test "under Hurry, a click or a tap of 0.15 seconds lets one drop fall" {
  set_time_limit(12m)
  viewer = hurried_page(each(60, 4))
  each(Holder.mouse, Holder.finger).press_for(viewer, 150ms)
  expect is_awake_early_and_late(viewer) == [true, false]
}

test "under Hurry, a press that's a little longer makes a pool" {
  set_time_limit(12m)
  viewer = hurried_page(60)
  each(Holder.mouse, Holder.finger).press_for(viewer, 240ms)
  expect is_awake_early_and_late(viewer) == [true, true]
}

test "under Hurry, one press of U lets one drop fall, however long the key is down" {
  set_time_limit(12m)
  viewer = hurried_page(10)
  viewer.tab.click(row(:nick))
  viewer.tab.key_down("u")
  expect is_awake_early_and_late(viewer) == [true, false]
}

test "a press keeps its tool when another is chosen, and the next press has the new one" {
  set_time_limit(12m)
  viewer = looking_at(:nick)
  Holder.mouse.press(viewer)
  viewer.wait(250ms)
  viewer.tab.press("m")
  viewer.wait(750ms)
  Holder.mouse.release(viewer)
  viewer.wait(20s)
  expect chosen_buttons(viewer.tab) == ["Mist"] and last_spell(viewer.tab) == 13.5

  Holder.mouse.press_for(viewer, 1s)
  viewer.wait(6s)
  expect last_spell(viewer.tab) == 5.4
}

test "a held dropper waits out a pause, and then drips as if there had been none" {
  set_time_limit(12m)
  viewer = looking_at(:nick)
  tab = viewer.tab
  Holder.mouse.press(viewer)
  viewer.wait(500ms)
  tab.press("p")
  viewer.wait(10s)
  expect chosen_buttons(tab) == ["Drip", "Pause"] and clock(tab) == "0:00"

  tab.press("p")
  viewer.wait(500ms)
  Holder.mouse.release(viewer)
  viewer.wait(14s)
  expect last_spell(tab) == 13.5
}

// ## How a press ends

fn leave_and_come_back(viewer: Viewer) {
  viewer.tab.hide()
  viewer.wait(1s)
  viewer.tab.show()
}

test "a dropper that's let go in another tab stops, and the next click is one drop" {
  set_time_limit(12m)
  viewer = looking_at(:nick)
  Holder.mouse.press(viewer)
  viewer.wait(1s)
  leave_and_come_back(viewer)
  viewer.point_at(nick + vec2(5, 5))
  wait_for_clock(viewer.tab, "1:00", within: 1m)
  expect headcount(viewer.tab).awake == 0
  expect last_spell(viewer.tab) == 13.5

  viewer.tab.pointer_up()
  viewer.touch(nick)
  viewer.wait(6s)
  expect last_spell(viewer.tab) == 4.5
}

test "the mister stops when the page is hidden" {
  set_time_limit(12m)
  viewer = looking_at(:nick)
  viewer.tab.click("Mist")
  Holder.mouse.press(viewer)
  expect is_pouring(viewer)
  leave_and_come_back(viewer)
  viewer.point_at(nick + vec2(5, 5))
  expect not is_pouring(viewer)
}

test "the glass is put down when the page is hidden" {
  set_time_limit(12m)
  viewer = looking_at(:nick)
  viewer.tab.click(each("Drip", "Look"))
  rim = vec2(48, 0)
  viewer.point_at(nick + rim)
  viewer.tab.pointer_down()
  viewer.point_at(Crevice.well.middle + rim)
  expect covered_names(viewer.tab) == ["The Well"]
  leave_and_come_back(viewer)
  viewer.point_at(nick + rim)
  expect covered_names(viewer.tab) == ["The Well"] and not is_pouring(viewer)
}

test "a held U stops when the page is hidden, even if it goes on repeating" {
  set_time_limit(12m)
  viewer = looking_at(:nick)
  viewer.tab.key_down("u")
  expect is_pouring(viewer, repeats_u: true)
  leave_and_come_back(viewer)
  expect not is_pouring(viewer, repeats_u: true)
}

type Mishap =
  | none_at_all
  | hidden
  | menu
  | mouse_up_on_moss
  | mouse_up_on_notebook
  | other_key
  | help

table ends_press(mishap: Mishap, holder: Holder) -> Bool {
  :hidden or :menu | _                                => true
  :mouse_up_on_moss or :mouse_up_on_notebook | :mouse => true
  _                | _                                => false
}

// A move that's fired has no button down.
fn Mishap.happen(self, viewer: Viewer) {
  match self {
    :none_at_all => {}
    :hidden => leave_and_come_back(viewer)
    :menu => viewer.tab.fire_event(css("canvas"), "contextmenu")
    :mouse_up_on_moss => viewer.tab.fire_event(css("canvas"), "pointermove")
    :mouse_up_on_notebook => viewer.tab.fire_event(css("aside"), "pointermove")
    :other_key => viewer.tab.press("x")
    :help => viewer.tab.fire_event("Help", "click")
  }
}

test "the hand pours from each press until it's let go or interrupted, and never after" {
  set_time_limit(12m)
  holder = each(Holder.all)
  viewer = looking_at(:nick)
  for tool in ["Drip", "Mist"] {
    viewer.tab.click(tool)
    for mishap in Mishap.all {
      holder.press(viewer)
      expect is_pouring(viewer, repeats_u: holder == :key)
      mishap.happen(viewer)

      // A key's repeats don't reach the page behind Help.
      if mishap != :help {
        expect is_pouring(viewer, repeats_u: holder == :key) == not ends_press(mishap, holder)
      }

      holder.release(viewer)
      if mishap == :help { viewer.tab.click("Close") }
      expect not is_pouring(viewer)
    }
  }
}

// ## The key U

// Holds U for half a second, and then for this many milliseconds more while it repeats.
fn hold_u(viewer: Viewer, repeating_ms: Int, ms_between_repeats: Int) {
  viewer.tab.key_down("u")
  viewer.wait(500ms)
  for ms in 0..repeating_ms by ms_between_repeats {
    viewer.tab.key_repeat("u")
    viewer.wait(Duration.from_ms(min(ms_between_repeats, repeating_ms - ms)))
  }

  viewer.tab.key_up("u")
}

// Two drops keep Sunny Nick wet for 9.6 seconds, three for 12.0, and the mouse's four for 13.5.
test "U that's held for a second lets three drops fall, and one press lets one" {
  set_time_limit(12m)
  viewer = looking_at(:nick)
  hold_u(viewer, 500, ms_between_repeats: each(33, 16))
  viewer.wait(19s)
  expect last_spell(viewer.tab) == 12.0

  viewer.tab.press("u")
  viewer.wait(6s)
  expect last_spell(viewer.tab) == 4.5
}

test "a held U wets the moss as a click and a held mouse do, however fast it repeats" {
  set_time_limit(12m)
  (tool, repeating_ms) = each(("Drip", 1500), ("Mist", 500))
  viewer = looking_at(:nick)
  viewer.tab.click(tool)
  viewer.touch(nick)
  viewer.wait(500ms)
  viewer.tab.pointer_down()
  viewer.wait(Duration.from_ms(repeating_ms))
  viewer.tab.pointer_up()
  viewer.wait(20s)
  by_mouse = last_spell(viewer.tab)

  for ms_between_repeats in [16, 100, 2000] {
    // This leaves the sheet with another spell.
    viewer.tab.press("u")
    viewer.wait(6s)
    expect last_spell(viewer.tab) < by_mouse

    hold_u(viewer, repeating_ms, ms_between_repeats)
    viewer.wait(20s)
    expect last_spell(viewer.tab) == by_mouse
  }
}

test "a U that's held down goes on pouring, as a held pointer does" {
  tab = open_tab("/")
  tab.key_down("u")
  tab.click("Pause")
  tab.key_repeat("u")
  expect chosen_buttons(tab) == ["Drip"]
}

test "one press of U lets one drop fall, and ends the mouse's press" {
  set_time_limit(12m)
  viewer = looking_at(:nick)
  Holder.mouse.press(viewer)
  viewer.wait(1s)
  viewer.tab.press("u")
  viewer.wait(30s)
  expect headcount(viewer.tab).awake == 0 and last_spell(viewer.tab) == 14.8
}

test "with Look, any press picks out the bear that's under it, but U's repeats don't" {
  set_time_limit(12m)
  viewer = looking_at(:nick)
  tab = viewer.tab
  for button in ["Look", "Follow"] { tab.click(button) }
  viewer.wait(2s)
  tab.press("f")
  tab.key_down("u")
  expect followed_bear(tab) == "Bear 2343"
  tab.press("f")
  tab.key_repeat("u")
  expect followed_bear(tab) is none
  tab.key_up("u")

  at = World.new(1).moss.colony.bears[2342].body.at
  viewer.touch(at)
  expect followed_bear(tab) == "Bear 2343"
  tab.press("f")
  viewer.put_finger(at)
  tab.finger_up()
  expect followed_bear(tab) == "Bear 2343"
}

test "Command ends a held U, since a Mac won't say when it's let go" {
  set_time_limit(12m)
  viewer = looking_at(:nick)
  viewer.tab.key_down("u")
  viewer.tab.key_repeat("u")
  expect is_pouring(viewer)
  viewer.tab.key_down("meta")
  expect not is_pouring(viewer)
}

// ## One finger

test "one finger still taps, holds and drags" {
  set_time_limit(12m)
  viewer = Viewer.new(390, 800, has_touch: true)
  tab = viewer.tab

  // Water ends a pause, which shows when it falls.
  tab.click("Pause")
  viewer.put_finger(nick)
  tab.finger_up()
  expect settings(viewer) == ["Drip"]

  tab.click("Pause")
  viewer.put_finger(nick)
  viewer.wait(200ms)
  expect settings(viewer) == ["Drip"]
  tab.finger_up()

  rim = vec2(48, 0)
  goal = viewer.pixel_of(nick + rim).to_f64()
  viewer.put_finger(land.mouth_of_well + rim)
  tab.finger_move(css("canvas"), goal.x, goal.y)
  tab.finger_up()
  expect settings(viewer).first() == "Sunny Nick"
}

fn flick(viewer: Viewer, at: Vec2) {
  viewer.put_finger(at)
  viewer.wait(50ms)
  viewer.slide_finger(at, 60)
  viewer.wait(50ms)
  viewer.tab.finger_up()
}

test "a quick flick of the rim carries the glass all the way, and spills nothing" {
  set_time_limit(12m)
  viewer = Viewer.new(390, 800, has_touch: true)
  viewer.tab.click("None")
  flick(viewer, land.mouth_of_well - vec2(48, 0))
  viewer.draw()

  // The picture is 240 units wide.
  goal = land.mouth_of_well - vec2(60.0 * 240 / 390, 0)
  for way in [vec2(-1, 0), vec2(0, -1), vec2(1, 0)] {
    expect is_brass(viewer.color_at(goal + way * 48.5))
  }

  viewer.tab.click("Mine")
  expect viewer.tab.has_text(css(".toast"), "Water the moss by hand first.")
}

test "a quick flick on the open moss lets one drop fall, where the finger landed" {
  set_time_limit(12m)
  viewer = Viewer.new(390, 800, has_touch: true)
  viewer.tab.click("None")
  flick(viewer, nick)
  viewer.wait(6s)
  viewer.tab.click(row(:nick))
  expect last_spell(viewer.tab) == 4.5
}

// ## Pinches

test "a pinch zooms the magnifier" {
  set_time_limit(12m)
  viewer = Viewer.new(390, 800, has_touch: true)
  sleeper = lone_patient_founder()
  viewer.carry_magnifier(sleeper.body.at)
  viewer.tab.click("Look")
  viewer.pinch(sleeper.body.at + vec2(-48, 0), 3, slide: each(0.0, 12.0))
  viewer.draw()
  expect is_blue(viewer.color_at(sleeper.body.at + shading.direction(sleeper.body.heading) * 6))
}

test "a pinch or a canceled touch never pours, ends a pause, moves the glass or loses a bear" {
  set_time_limit(12m)
  viewer = Viewer.new(390, 800, has_touch: true)
  for button in ["Follow", "Pause", each("Drip", "Mist", "Look")] { viewer.tab.click(button) }
  before = settings(viewer)
  for at in [land.mouth_of_well - vec2(30, 0), land.mouth_of_well - vec2(48, 0), vec2(-58, -42)] {
    viewer.pinch(at, 1.5)
    viewer.wait(500ms)
    expect settings(viewer) == before

    viewer.put_finger(at)
    viewer.tab.cancel_touch()
    viewer.wait(500ms)
    expect settings(viewer) == before
  }

  viewer.tab.click("Mine")
  expect viewer.tab.has_text(css(".toast"), "Water the moss by hand")
}

test "a pinch whose first finger slides leaves the page paused, on the same bear and dry" {
  set_time_limit(12m)
  viewer = Viewer.new(390, 800, has_touch: true)
  for button in ["Follow", "Pause"] { viewer.tab.click(button) }
  viewer.wait(2s)
  for tool in ["Drip", "Mist", "Look"] {
    viewer.tab.click(tool)
    before = settings(viewer)
    for (from_middle, slide) in [(10, 12.0), (10, 40.0), (48, 12.0), (48, 40.0)] {
      viewer.pinch(land.mouth_of_well - vec2(F32(from_middle), 0), 1.5, slide: slide, gap: 50ms)
      viewer.wait(500ms)
      expect settings(viewer) == before
    }
  }

  viewer.tab.click("Mine")
  expect viewer.tab.has_text(css(".toast"), "Water the moss by hand first.")
}

test "two fingers within 0.15 seconds use no tool, wherever they land and however they slide" {
  set_time_limit(12m)
  viewer = Viewer.new(390, 800, has_touch: true)
  tab = viewer.tab
  for button in ["Follow", "Pause", each("Drip", "Look")] { tab.click(button) }
  viewer.wait(2s)
  before = settings(viewer)
  glass = viewer.pixel_of(land.mouth_of_well - vec2(10, 0))
  rim = viewer.pixel_of(land.mouth_of_well - vec2(48, 0))
  moss = viewer.pixel_of(vec2(-58, -42))
  margin = vec2(100, viewer.size.y + 4)
  for (first, second) in [
    (glass, moss),
    (rim, glass),
    (moss, rim),
    (glass, margin),
    (margin, moss),
  ] {
    (from, to) = (first.to_f64(), second.to_f64())
    for (gap, slide) in [(0ms, 0.0), (0ms, 60.0), (70ms, 5.0), (149ms, 0.0), (149ms, 25.0)] {
      tab.finger_down(css("main"), from.x, from.y)
      if first != margin { tab.finger_move(css("main"), from.x - slide, from.y) }
      viewer.wait(gap)
      tab.finger_down(css("main"), to.x, to.y, finger: 2)

      // Either finger may be left alone afterward.
      for finger in if slide == 0.0 { [1, 2] } else { [2, 1] } {
        viewer.wait(200ms)
        tab.finger_up(finger: finger)
      }

      expect settings(viewer) == before
    }
  }

  tab.click("Mine")
  expect tab.has_text(css(".toast"), "Water the moss by hand first.")
}

test "a second finger that comes later only ends the press" {
  set_time_limit(12m)
  viewer = Viewer.new(390, 800, has_touch: true)
  viewer.tab.click("None")
  viewer.put_finger(nick)
  viewer.wait(160ms)
  viewer.tab.finger_down(css("canvas"), 200.0, 300.0, finger: 2)
  viewer.wait(6s)
  for finger in [1, 2] { viewer.tab.finger_up(finger: finger) }
  viewer.tab.click(row(:nick))
  expect last_spell(viewer.tab) == 4.5
}
