import test_tabs { BrowserTab, css, open_tab, wait }
import ../helpers/looking { Viewer, far_hummock, hummock, is_brown, is_green }
import ../helpers/reading { chosen_habit, headcount, wait_for_clock }
import ../helpers/waters { run_under }
import ../helpers/worlds { choose_mine }
import ../rules/cushion { Cushion }
import ../rules/habit { Habit }
import ../rules/land
import ../world { World }

with test_tabs

// What each button promises. This is written out again, so that a slip in the page's list shows.
fn promised_by(label: Str) -> (Habit, Str) {
  match label {
    "Changeable" => (habit.changeable(), "Mists that pass in the sun")
    "Teasing" => (habit.teasing(), "Spritz after spritz")
    "Faithful" => (habit.faithful(), "Short rains")
    else => (habit.drought(), "No water but what you give")
  }
}

// The page after one second, when no water has fallen yet.
fn page_at_one_second() -> BrowserTab {
  tab = Viewer.new().tab
  wait_for_clock(tab, "0:01", within: 2s)
  tab
}

// How many bears are awake at 5, 10 and 15 seconds, which tells any two habits apart.
fn awake_under(take watering: Habit, from_second: Int = 0) -> List<Int> {
  var model = Cushion.new(1)
  for _ in 0..from_second * 10 { model.tick() }
  [50, 100, 150].map(tick => {
    run_under(edit model, edit watering, ticks: tick - model.ticks)
    model.census().whole.awake
  })
}

fn awake_on_page(tab: BrowserTab) -> List<Int> {
  ["0:05", "0:10", "0:15"].map(time => {
    wait_for_clock(tab, time, within: 6s)
    headcount(tab).awake
  })
}

// A new cushion has other founders than the model's, so its numbers are only much the same.
fn expect_much_the_same(seen: [Int], modeled: [Int]) {
  for at, awake in modeled {
    expect (seen[at] - awake).abs() <= awake / 3 + min(awake, 20)
  }
}

test "each button waters as it says, and New cushion keeps to it" {
  set_time_limit(12m)
  label = each("Changeable", "Teasing", "Faithful", "None")
  (watering, note) = promised_by(label)
  tab = page_at_one_second()
  tab.click(if label == "None" { "Faithful" } else { "None" })
  tab.click(label)
  expect awake_on_page(tab) == awake_under(watering, from_second: 1)

  tab.click("New cushion")
  expect chosen_habit(tab) == label
  expect tab.has_text(css(".habit-note"), note)
  expect_much_the_same(awake_on_page(tab), awake_under(watering))
}

test "the viewer's own watering can be made a habit, and with no habit the moss stays dry" {
  set_time_limit(12m)
  viewer = Viewer.new()
  viewer.tab.click("Mine")
  expect viewer.tab.has_text(css(".toast"), "Water the moss by hand first")
  viewer.tab.click("None")
  viewer.touch(hummock)
  viewer.wait(4.5s)
  viewer.tab.click("Mine")
  expect viewer.tab.has_text(css(".habit-note"), "It comes round every 5 seconds.")

  viewer.wait(32s)
  viewer.draw()
  expect is_green(viewer.color_around(hummock))
  expect is_brown(viewer.color_around(far_hummock))
}

test "New cushion keeps the viewer's own habit, and has new founders" {
  set_time_limit(12m)
  tab = Viewer.new().tab
  first_founders = tab.texts(css(".crevice b"))
  tab.press("u")
  wait(2.5s)
  tab.click("Mine")
  tab.click("New cushion")
  expect tab.texts(css(".crevice b")) != first_founders
  expect chosen_habit(tab) == "Mine"

  var model = World.new(1)
  expect model.press(:pointer, :drip, model.lens.at)
  model.release(:pointer)
  model.advance(2)
  own = choose_mine(edit model)
  expect_much_the_same(awake_on_page(tab), awake_under(own))
}

test "with nothing to repeat, Mine leaves the habit as it was" {
  set_time_limit(12m)
  tab = page_at_one_second()
  tab.click("Teasing")
  tab.click("Mine")
  expect chosen_habit(tab) == "Teasing"
  expect awake_on_page(tab) == awake_under(habit.teasing(), from_second: 1)
}

test "watering that's done just before New cushion can still be made a habit" {
  tab = open_tab("/")
  tab.press("u")
  tab.click("New cushion")
  tab.click("Mine")
  expect chosen_habit(tab) == "Mine"
}

test "no other button loses the viewer's watering, before it's made a habit or after" {
  tab = open_tab("/")
  tab.press("u")
  if each(false, true) { tab.click("Mine") }
  others = tab.texts(css("button:not(.crevice)")).filter(label => label != "Mine")
  expect others.size == 12
  tab.click(others[each(0..12)])
  tab.press("escape")
  tab.click("Mine")
  expect chosen_habit(tab) == "Mine"
}

test "Mine's advice says how long the viewer has to choose it" {
  set_time_limit(12m)
  (waited, habit_after) = each((11.5s, "Mine"), (12.5s, "None"))
  tab = Viewer.new().tab
  for button in ["None", "Hurry", "Mine"] { tab.click(button) }
  expect tab.has_text(css(".toast"), "within a minute, or 12 seconds if Hurry is on")

  tab.press("u")
  wait(waited)
  tab.click("Mine")
  expect chosen_habit(tab) == habit_after
}

// Whether any bear is awake after each of four waits of five seconds.
fn is_awake_through_a_round(tab: BrowserTab) -> List<Bool> {
  List.filled_by(4, _ => {
    wait(5s)
    headcount(tab).awake > 0
  })
}

test "Mine repeats one click every 20 seconds, and warns that new watering would replace it" {
  set_time_limit(12m)
  viewer = Viewer.new()
  (tab, note) = (viewer.tab, css(".habit-note"))
  tab.click("None")
  viewer.touch(land.Crevice.nick.middle)
  expect is_awake_through_a_round(tab) == [true, false, false, false]
  expect not tab.has_text(note, "replaces")

  tab.click("Mine")
  expect tab.texts(note) == [
    "Your own watering, over and over. It comes round every 20 seconds. "
      + "Choosing Mine after new watering replaces this habit.",
  ]
  for _ in 0..2 {
    expect is_awake_through_a_round(tab) == [true, false, false, false]
  }

  // With nothing new, choosing it again keeps the habit.
  tab.click("Mine")
  expect tab.has_text(note, "every 20 seconds")
  tab.press("u")
  wait(3s)
  tab.click("Mine")
  expect tab.has_text(note, "every 3 seconds")
}

const too_long_ago = "That watering was too long ago, so Mine repeats your earlier habit. "
  + "Choose Mine within a minute, or 12 seconds if Hurry is on."

test "Mine says so when new watering has been forgotten, and plays the old habit" {
  set_time_limit(12m)
  (waited, round, message_count) = each((13s, 10, 1), (11s, 55, 0))
  viewer = Viewer.new()
  (tab, note, messages) = (viewer.tab, css(".habit-note"), css(".toast"))
  tab.click("None")
  viewer.touch(land.Crevice.nick.middle)
  wait(10s)
  for button in ["Mine", "None", "Hurry"] { tab.click(button) }
  viewer.touch(land.Crevice.furrow.middle)
  wait(waited)
  for buttons in [["Hurry", "Mine"], ["None", "Mine"]] {
    for button in buttons { tab.click(button) }
    expect tab.count(messages) == message_count
    expect tab.count(messages, showing: too_long_ago) == message_count
    expect tab.has_text(note, "It comes round every {round} seconds.")
  }
}

type Step = pour | outlast_diary | new_cushion

test "whatever came before, Mine repeats new watering or says why it doesn't" {
  set_time_limit(12m)
  tab = Viewer.new().tab
  for button in ["None", "Hurry"] { tab.click(button) }
  histories: List<List<Step>> = [
    [],
    [:pour, :outlast_diary],
    [:pour, :outlast_diary, :pour],
    [:outlast_diary],
    [:pour, :new_cushion, :outlast_diary],
    [],
    [:pour, :outlast_diary, :new_cushion],
    [:pour, :outlast_diary, :pour],
  ]

  var has_habit = false
  for history in histories {
    var has_poured = false, is_remembered = false
    for step in history {
      match step {
        :pour => {
          tab.press("u")
          (has_poured, is_remembered) = (true, true)
        }
        :outlast_diary => {
          wait(12.5s)
          is_remembered = false
        }
        :new_cushion => tab.click("New cushion")
      }
    }

    counts = [
      messages_that_say(tab, "Water the moss by hand"),
      messages_that_say(tab, too_long_ago),
    ]
    tab.click("Mine")
    has_habit = has_habit or is_remembered
    is_lost = has_habit and has_poured and not is_remembered
    expect messages_that_say(tab, "Water the moss by hand") == counts[0] + Int(not has_habit)
    expect messages_that_say(tab, too_long_ago) == counts[1] + Int(is_lost)
    expect chosen_habit(tab) == (if has_habit { "Mine" } else { "None" })
    tab.click("None")
  }
}

fn messages_that_say(tab: BrowserTab, words: Str) -> Int {
  tab.count(css(".toast"), showing: words)
}
