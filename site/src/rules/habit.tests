import ./census { Census }
import ./cushion { Cushion }
import ./land { Crevice }

fn census_after(minutes: Int, take habit: Habit, seed: Int) -> Census {
  var moss = Cushion.new(seed)
  for _ in 0..minutes * 60 * ticks_per_second {
    for poured in habit.next() { moss.receive(poured) }
    moss.tick()
  }

  count = moss.census()
  expect 1500 < count.whole.living() < 5500
  count
}

fn delay_in(count: Census, crevice: Crevice) -> F64 {
  count.of(crevice).mean_delay() else panic("{crevice.label} is empty")
}

test "the founders' delays are much the same in every crevice" {
  count = census_after(0, drought(), each(1, 2))
  for crevice in Crevice.all { expect 4.7 < delay_in(count, crevice) < 5.8 }
}

test "changeable weather favors quick risers in deep crevices, and patience in sunny ones" {
  set_time_limit(2m)
  count = census_after(9, changeable(), each(1, 2))
  expect delay_in(count, :well) < 3.5 and delay_in(count, :fold) < 3.5
  expect delay_in(count, :nick) > 6.0 and delay_in(count, :furrow) > 5.8
}

test "teasing favors patience everywhere" {
  set_time_limit(2m)
  count = census_after(5, teasing(), 1)
  for crevice in Crevice.all { expect delay_in(count, crevice) > 6.2 }
}

test "faithful rain favors quick risers, most of all where it dries soonest" {
  set_time_limit(2m)
  count = census_after(5, faithful(), 1)
  expect delay_in(count, :nick) < 3.0
  for crevice in Crevice.all {
    expect delay_in(count, :nick) <= delay_in(count, crevice) < 5.0
  }
}

test "a habit comes round again" {
  var habit = faithful()
  first_round = List.filled_by(260, _ => habit.next())
  expect List.filled_by(260, _ => habit.next()) == first_round
  expect first_round.sum(pours => pours.size) > 80
}

test "a diary repeats what was poured, with the waits between and after" {
  (drop, mist) = (Pour { kind: :drop, at: vec2(1, 2) }, Pour { kind: :mist, at: vec2(3, 4) })
  var diary = Diary.new()
  diary.tick()
  expect diary.habit() is none
  diary.note(drop)
  diary.tick()
  diary.tick()
  diary.note(mist)
  diary.tick()
  var habit = diary.habit() else panic("there's a drop in it")
  expect List.filled_by(5, _ => habit.next()) == [[drop], [], [mist], [], [drop]]
}

test "a diary forgets after a minute" {
  var diary = Diary.new()
  diary.note(Pour { kind: :drop, at: vec2(1, 2) })
  for _ in 0..600 { diary.tick() }
  expect diary.habit() is not none
  diary.tick()
  expect diary.habit() is none
}
