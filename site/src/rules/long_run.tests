// Where an hour of each habit leads. These are the figures in README.md's table. They're means
// from twelve seeds, each of which was inside the margins here.
import ../helpers/waters { run_under }
import ./cushion { Cushion }
import ./habit { Habit }
import ./land { Crevice }

// Each crevice's mean delay at each minute of the second half hour, in seconds.
fn late_delays(take watering: Habit, seed: Int) -> List<List<F64>> {
  var moss = Cushion.new(seed), delays: List<List<F64>> = Crevice.all.map(_ => [])
  for minute in 1..=60 {
    run_under(edit moss, edit watering, ticks: 600)
    count = moss.census()
    expect 1500 < count.whole.living() < 5500
    if minute <= 30 { continue }
    for crevice in Crevice.all {
      delay = count.of(crevice).mean_delay() else panic("{crevice.label} is empty")
      delays[Int(crevice)].push(delay)
    }
  }

  delays
}

// The delays average out within a margin of the figure, and at no minute are they far from it.
fn expect_settled(delays: [List<F64>], crevice: Crevice, seconds: F64, margin: F64 = 0.4) {
  own = delays[Int(crevice)]
  expect seconds - margin < own.sum() / F64(own.size) < seconds + margin
  for delay in own { expect seconds - 1.25 < delay < seconds + 1.25 }
}

test "under Changeable, quick risers keep the deep crevices and patient sleepers keep the rest" {
  set_time_limit(15m)
  delays = late_delays(habit.changeable(), each(1, 77))
  expect_settled(delays, :nick, 6.9)
  expect_settled(delays, :scratch, 6.4)
  expect_settled(delays, :furrow, 5.9)
  expect_settled(delays, :seam, 6.3)
  expect_settled(delays, :fold, 2.3)
  expect_settled(delays, :well, 2.8)
}

test "under Teasing, patience only lasts in the deep crevices" {
  set_time_limit(15m)
  delays = late_delays(habit.teasing(), each(1, 77))
  expect_settled(delays, :nick, 5.0)
  expect_settled(delays, :scratch, 5.4)
  expect_settled(delays, :furrow, 5.6)
  expect_settled(delays, :seam, 5.8)
  expect_settled(delays, :fold, 7.2)
  expect_settled(delays, :well, 7.2)
}

test "under Faithful, quick risers keep the shallow crevices, and the deep ones drift" {
  set_time_limit(15m)
  delays = late_delays(habit.faithful(), each(1, 77))
  expect_settled(delays, :nick, 1.3)
  expect_settled(delays, :scratch, 2.0)
  expect_settled(delays, :furrow, 2.5)
  expect_settled(delays, :seam, 2.7)
  expect_settled(delays, :fold, 5.3, margin: 0.8)
  expect_settled(delays, :well, 4.7, margin: 0.8)
}
