import ../helpers/waters { run_under }
import ./census { Census }
import ./cushion { Cushion }
import ./land { Crevice }

fn census_after(minutes: Int, take habit: Habit, seed: Int) -> Census {
  var moss = Cushion.new(seed)
  run_under(edit moss, edit habit, minutes * 60 * ticks_per_second)
  count = moss.census()
  expect 1500 < count.whole.living() < 5500
  count
}

fn delay_in(count: Census, crevice: Crevice) -> F64 {
  count.of(crevice).mean_delay() else panic("{crevice.label} is empty")
}

test "the founders' delays are much the same in every crevice" {
  count = census_after(0, drought(), each(1, 2))
  for crevice in Crevice.all { expect 4.7 < delay_in(count, crevice) < 5.8 }
}

test "changeable weather favors quick risers in deep crevices, and patience in sunny ones" {
  set_time_limit(2m)
  count = census_after(9, changeable(), each(1, 2))
  expect delay_in(count, :well) < 3.5 and delay_in(count, :fold) < 3.5
  expect delay_in(count, :nick) > 6.0 and delay_in(count, :furrow) > 5.8
}

test "in its first five minutes, teasing favors patience everywhere" {
  set_time_limit(2m)
  count = census_after(5, teasing(), each(1, 3, 12))
  for crevice in Crevice.all { expect delay_in(count, crevice) > 6.2 }
}

test "in its first five minutes, faithful rain favors quick risers most where it dries soonest" {
  set_time_limit(2m)
  count = census_after(5, faithful(), each(1, 3, 12, 22))
  expect delay_in(count, :nick) < 3.0
  for crevice in Crevice.all {
    // Shady Fold favors neither kind, and may stay about where it began.
    limit = match crevice {
      :fold => 5.5
      :well => 5.0
      else => 3.5
    }

    expect delay_in(count, :nick) <= delay_in(count, crevice) < limit
  }
}

// How many founders the first seconds of a habit leave richer, counting their eggs, and how many
// poorer or dead.
fn winners_and_losers(take habit: Habit, seconds: Int) -> (Int, Int) {
  var moss = Cushion.new(1)
  founders = copy moss.colony.bears
  run_under(edit moss, edit habit, seconds * ticks_per_second)
  for _ in 0..30 * ticks_per_second { moss.tick() }

  gains = founders.map(was => {
    (moss.colony.find(was.id).map(now => now.life.energy + now.eggs_laid * 10) else 0)
      - was.life.energy
  })

  (gains.count(gain => gain > 0), gains.count(gain => gain < 0))
}

test "teasing's spritzes are hardly ever worth waking for, and a faithful rain mostly is" {
  (teased_winners, teased_losers) = winners_and_losers(teasing(), 67)
  expect teased_losers > 1000 and teased_winners < 50
  (rained_winners, rained_losers) = winners_and_losers(faithful(), 25)
  expect rained_winners > 2000 and rained_losers < 300
}

test "a habit comes round again" {
  var habit = faithful()
  first_round = List.filled_by(260, _ => habit.next())
  expect List.filled_by(260, _ => habit.next()) == first_round
  expect first_round.sum(pours => pours.size) > 80
}

test "a diary repeats what was poured, with the waits between and after" {
  (drop, mist) = (Pour { kind: :drop, at: vec2(1, 2) }, Pour { kind: :mist, at: vec2(3, 4) })
  var diary = Diary.new()
  diary.tick()
  expect diary.habit() is none
  diary.note(drop)
  diary.tick()
  diary.tick()
  diary.note(mist)
  var at_once = diary.habit() else panic("there's a drop in it")
  expect List.filled_by(4, _ => at_once.next()) == [[drop], [], [mist], [drop]]

  diary.tick()
  diary.tick()
  var habit = diary.habit() else panic("there's a drop in it")
  expect List.filled_by(5, _ => habit.next()) == [[drop], [], [mist], [], [drop]]
}

test "a diary forgets after a minute" {
  var diary = Diary.new()
  diary.note(Pour { kind: :drop, at: vec2(1, 2) })
  for _ in 0..600 { diary.tick() }
  expect diary.habit() is not none and not diary.has_forgotten_all()
  diary.tick()
  expect diary.habit() is none and diary.has_forgotten_all()
}
