// Experiments with shelters, on fresh cushions, with everything set at 0:00.
import ./helpers/worlds { is_wet, run_until, step, water_on, world_under }
import ./rules/earnings { Earnings, Line, Temper }
import ./rules/land { Crevice }
import ./rules/shelter { Settings }
import ./rules/watering { Routine }
import ./world { World }

const as_it_starts = Settings { is_on: true }
const no_timers = Settings { is_on: true, soak_every: none }

fn experiment(routine: Routine, crevice: Crevice, settings: Settings) -> World {
  var state = world_under(routine, seed: each(1, 2, 3))
  state.adjust(crevice, settings)
  state
}

fn lines(state: World, crevice: Crevice) -> List<Line> {
  Temper.all.map(temper => state.count.earned.of(crevice, temper))
}

fn wakings(state: World, crevice: Crevice) -> Int {
  lines(state, crevice).sum(line => line.wakings)
}

fn mean(line: Line) -> F64 { F64(line.gain) / F64(line.wakings) }

test "a spritz every 10 seconds costs Sunny Nick's quick risers, and wakes no others" {
  var state = experiment(:drought, :nick, Settings { ..no_timers, spritz_every: 10 })
  while state.moss.ticks < 180 {
    if state.moss.ticks < 100 { expect state.moss.water.depths.sum() == 0 }
    expect state.moss.water.depths.sum() == water_on(state, :nick)
    step(edit state)
  }

  [quick, middling, patient] = lines(state, :nick) else panic("there are three")
  expect state.logbook(:nick).last_spell == 23
  expect quick.wakings > 40 and -5.0 <= mean(quick) <= -4.5
  expect middling == Line {} and patient == Line {}

  woken = state.moss.colony.bears.filter(one => {
    15 <= one.life.delay <= 20 and state.moss.ground[one.body.cell].belongs_to(:nick)
  })

  expect woken.size > 10
  for one in woken {
    expect (one.life.waking.eaten, one.life.waking.paid) == (0, 5)
  }

  expect state.choose_habit(:mine) == :refused
}

test "the soak that a shelter starts with pays quick risers, and costs the patient" {
  var state = experiment(:drought, :nick, as_it_starts)
  run_until(edit state, 50)
  [quick, middling, patient] = lines(state, :nick) else panic("there are three")
  expect state.logbook(:nick).last_spell == 94
  expect mean(quick) > 2.0 and -1.5 < mean(middling) < 0.0 and mean(patient) < -3.5
}

test "a sheltered Well sleeps through Teasing, and keeps counting when the habit changes" {
  var state = experiment(:teasing, :well, no_timers)
  while state.moss.ticks < 600 {
    step(edit state)
    expect water_on(state, :well) == 0
  }

  for one in state.moss.colony.bears {
    expect not (one.life.has_woken() and state.moss.ground[one.body.woke_in].crevice == :well)
  }

  for crevice in Crevice.all { expect (wakings(state, crevice) == 0) == (crevice == :well) }

  expect state.choose_habit(:faithful) == :as_asked
  expect state.count.earned == Earnings.new()
  for crevice in Crevice.all {
    expect state.logbook(crevice).changes == (if crevice == :well { [0] } else { [0, 600] })
  }
}

test "the hand waters sheltered ground, but Mine doesn't until the shelter is off" {
  var state = experiment(:drought, :nick, no_timers)
  expect state.press(:pointer, :drip, Crevice.nick.middle)
  state.release(:pointer)
  run_until(edit state, 20)
  from_click = lines(state, :nick)
  expect state.logbook(:nick).last_spell == 45 and wakings(state, :nick) > 10

  expect state.choose_habit(:mine) == :as_asked
  while state.moss.ticks < 800 {
    step(edit state)
    expect not is_wet(state, :nick)
  }

  expect lines(state, :nick) == from_click and state.logbook(:nick).counted_since() == 0
  state.adjust(:nick, Settings { ..no_timers, is_on: false })
  expect wakings(state, :nick) == 0 and state.logbook(:nick).counted_since() == 800
  step(edit state)
  expect is_wet(state, :nick)
}

test "two shelters make the usual winners change places, and outlast New cushion" {
  set_time_limit(2m)
  for_well = Settings { is_on: true, spritz_every: 12, soak_every: 60, soak_length: 10 }
  var state = experiment(:changeable, :nick, as_it_starts)
  state.adjust(:well, for_well)
  state.advance(300)
  delay_in = Crevice.all.map(crevice => state.count.of(crevice).mean_delay() else panic("empty"))
  expect delay_in[Int(Crevice.nick)] < 3.5 and delay_in[Int(Crevice.well)] > 5.8
  expect delay_in[Int(Crevice.fold)] < 3.5

  // This stops partway through every wait.
  state.advance(7)
  state.start_again(4)
  expect (state.settings(:nick), state.settings(:well)) == (as_it_starts, for_well)
  expect state.count.earned == Earnings.new()
  for crevice in Crevice.all {
    expect state.moss.shelter_of(crevice).ticks == 0
    expect state.logbook(crevice).changes.is_empty() and state.logbook(crevice).last_spell is none
  }
}

test "Help's experiment gives Sunny Nick to the quick risers, and its sheet shows why" {
  set_time_limit(2m)
  var state = experiment(:changeable, :nick, as_it_starts)
  state.advance(300)
  [quick, middling, patient] = lines(state, :nick) else panic("there are three")
  expect mean(quick) > 0.0 > mean(middling) > mean(patient)
  expect (state.count.of(:nick).mean_delay() else panic("it's empty")) < 3.5
}

test "a change ends a soak but leaves its water, and the wakings under way go in the new counts" {
  long_soaks = Settings { is_on: true, soak_every: 60, soak_length: 20 }
  var state = experiment(:drought, :nick, long_soaks)
  run_until(edit state, 62)
  (under_way, water) = (state.count.whole.awake, copy state.moss.water)
  state.adjust(:nick, Settings { ..long_soaks, soak_every: 40 })
  expect state.moss.water == water and under_way > 30

  var wet_ticks = List<Int>()
  while state.moss.ticks < 1020 {
    step(edit state)
    if is_wet(state, :nick) { wet_ticks.push(state.moss.ticks - 620) }
  }

  expect wet_ticks == List.filled_by(44, k => k + 1) + [400]
  expect wakings(state, :nick) == state.moss.colony.ledger.wakings > under_way
}

test "only a change to a crevice's watering starts its counts afresh, and no other's" {
  var state = World.new(1)
  run_until(edit state, 25)
  before = copy state.count.earned
  state.adjust(:nick, Settings { spritz_every: 7 })
  expect state.press(:pointer, :mist, Crevice.nick.middle)
  expect state.count.earned == before and state.logbook(:nick).changes.is_empty()

  state.adjust(:nick, as_it_starts)
  for crevice in Crevice.all { expect (wakings(state, crevice) == 0) == (crevice == :nick) }

  // Choosing what's already chosen is no change.
  run_until(edit state, 26)
  state.adjust(:nick, as_it_starts)
  expect state.logbook(:nick).changes == [250] and state.moss.shelter_of(:nick).ticks == 10
  state.adjust(:nick, no_timers)
  expect state.logbook(:nick).changes == [250, 260]
}
