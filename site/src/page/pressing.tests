// When the viewer's hand pours: during a press of the mouse, a finger or U, and at no other time.
import shading { vec2 }
import test_tabs { css }
import ../helpers/looking { Viewer, looking_at }
import ../helpers/reading { covered_names, headcount, last_spell, wait_for_clock }
import ../rules/land { Crevice }

with test_tabs

const nick = Crevice.nick.middle

fn leave_and_come_back(viewer: Viewer) {
  viewer.tab.hide()
  viewer.wait(1s)
  viewer.tab.show()
}

// Mine gives the time since the first pour after it was last chosen, so its note changes between
// two different waits just when the hand pours in them.
fn is_pouring(viewer: Viewer, repeats_u: Bool = false) -> Bool {
  notes = [0, 1, 3].map(half_seconds => {
    for _ in 0..half_seconds {
      if repeats_u { viewer.tab.key_repeat("u") }
      viewer.wait(500ms)
    }

    viewer.tab.fire_event("Mine", "click")
    viewer.tab.texts(css(".habit-note"))
  })

  notes[1] != notes[2]
}

test "a dropper that's let go in another tab stops, and the next click is one drop" {
  set_time_limit(12m)
  viewer = looking_at(:nick)
  viewer.point_at(nick)
  viewer.tab.pointer_down()
  viewer.wait(1s)
  leave_and_come_back(viewer)
  viewer.point_at(nick + vec2(5, 5))
  wait_for_clock(viewer.tab, "1:00", within: 1m)
  expect headcount(viewer.tab).awake == 0
  expect last_spell(viewer.tab) == 13.5

  viewer.tab.pointer_up()
  viewer.touch(nick)
  viewer.wait(6s)
  expect last_spell(viewer.tab) == 4.5
}

test "the mister stops when the page is hidden" {
  set_time_limit(12m)
  viewer = looking_at(:nick)
  viewer.tab.click("Mist")
  viewer.point_at(nick)
  viewer.tab.pointer_down()
  expect is_pouring(viewer)
  leave_and_come_back(viewer)
  viewer.point_at(nick + vec2(5, 5))
  expect not is_pouring(viewer)
}

test "the glass is put down when the page is hidden" {
  set_time_limit(12m)
  viewer = looking_at(:nick)
  viewer.tab.click(each("Drip", "Look"))
  rim = vec2(48, 0)
  viewer.point_at(nick + rim)
  viewer.tab.pointer_down()
  viewer.point_at(Crevice.well.middle + rim)
  expect covered_names(viewer.tab) == ["The Well"]
  leave_and_come_back(viewer)
  viewer.point_at(nick + rim)
  expect covered_names(viewer.tab) == ["The Well"] and not is_pouring(viewer)
}

test "a held U stops when the page is hidden, even if it goes on repeating" {
  set_time_limit(12m)
  viewer = looking_at(:nick)
  viewer.tab.key_down("u")
  expect is_pouring(viewer, repeats_u: true)
  leave_and_come_back(viewer)
  expect not is_pouring(viewer, repeats_u: true)
}

type Holder = mouse | finger | key

type Mishap =
  | none_at_all
  | hidden
  | menu
  | mouse_up_on_moss
  | mouse_up_on_notebook
  | other_key
  | help

table ends_press(mishap: Mishap, holder: Holder) -> Bool {
  :hidden or :menu | _                                => true
  :mouse_up_on_moss or :mouse_up_on_notebook | :mouse => true
  _                | _                                => false
}

fn Holder.press(self, viewer: Viewer) {
  match self {
    :mouse => {
      viewer.point_at(nick)
      viewer.tab.pointer_down()
    }
    :finger => viewer.put_finger(nick)
    :key => viewer.tab.key_down("u")
  }
}

fn Holder.release(self, viewer: Viewer) {
  match self {
    :mouse => viewer.tab.pointer_up()
    :finger => viewer.tab.finger_up()
    :key => viewer.tab.key_up("u")
  }
}

// A move that's fired has no button down.
fn Mishap.happen(self, viewer: Viewer) {
  match self {
    :none_at_all => {}
    :hidden => leave_and_come_back(viewer)
    :menu => viewer.tab.fire_event(css("canvas"), "contextmenu")
    :mouse_up_on_moss => viewer.tab.fire_event(css("canvas"), "pointermove")
    :mouse_up_on_notebook => viewer.tab.fire_event(css("aside"), "pointermove")
    :other_key => viewer.tab.press("x")
    :help => viewer.tab.fire_event("Help", "click")
  }
}

test "the hand pours from each press until it's let go or interrupted, and never after" {
  set_time_limit(12m)
  holder = each(Holder.all)
  viewer = looking_at(:nick)
  for tool in ["Drip", "Mist"] {
    viewer.tab.click(tool)
    for mishap in Mishap.all {
      holder.press(viewer)
      expect is_pouring(viewer, repeats_u: holder == :key)
      mishap.happen(viewer)

      // A key's repeats don't reach the page behind Help.
      if mishap != :help {
        expect is_pouring(viewer, repeats_u: holder == :key) == not ends_press(mishap, holder)
      }

      holder.release(viewer)
      if mishap == :help { viewer.tab.click("Close") }
      expect not is_pouring(viewer)
    }
  }
}

// Holds U for half a second, and then for this many milliseconds more while it repeats.
fn hold_u(viewer: Viewer, repeating_ms: Int, ms_between_repeats: Int) {
  viewer.tab.key_down("u")
  viewer.wait(500ms)
  for ms in 0..repeating_ms by ms_between_repeats {
    viewer.tab.key_repeat("u")
    viewer.wait(Duration.from_ms(min(ms_between_repeats, repeating_ms - ms)))
  }

  viewer.tab.key_up("u")
}

// Two drops keep Sunny Nick wet for 9.6 seconds, three for 12.0, and the mouse's four for 13.5.
test "U that's held for a second lets three drops fall, and one press lets one" {
  set_time_limit(12m)
  viewer = looking_at(:nick)
  hold_u(viewer, 500, ms_between_repeats: each(33, 16))
  viewer.wait(19s)
  expect last_spell(viewer.tab) == 12.0

  viewer.tab.press("u")
  viewer.wait(6s)
  expect last_spell(viewer.tab) == 4.5
}

test "a held U wets the moss as a click and a held mouse do, however fast it repeats" {
  set_time_limit(12m)
  (tool, repeating_ms) = each(("Drip", 1500), ("Mist", 500))
  viewer = looking_at(:nick)
  viewer.tab.click(tool)
  viewer.touch(nick)
  viewer.wait(500ms)
  viewer.tab.pointer_down()
  viewer.wait(Duration.from_ms(repeating_ms))
  viewer.tab.pointer_up()
  viewer.wait(20s)
  by_mouse = last_spell(viewer.tab)

  for ms_between_repeats in [16, 100, 2000] {
    // This leaves the sheet with another spell.
    viewer.tab.press("u")
    viewer.wait(6s)
    expect last_spell(viewer.tab) < by_mouse

    hold_u(viewer, repeating_ms, ms_between_repeats)
    viewer.wait(20s)
    expect last_spell(viewer.tab) == by_mouse
  }
}

test "Command ends a held U, since a Mac won't say when it's let go" {
  set_time_limit(12m)
  viewer = looking_at(:nick)
  viewer.tab.key_down("u")
  viewer.tab.key_repeat("u")
  expect is_pouring(viewer)
  viewer.tab.key_down("meta")
  expect not is_pouring(viewer)
}
