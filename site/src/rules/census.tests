import ./body { Body }
import ./life { Life, Moisture }

fn bear_in(crevice: Crevice, delay: Delay, weather: [Moisture] = []) -> Bear {
  var one = Bear { id: 0, life: Life.new(delay, 10), body: Body.new(crevice.middle, 0) }
  for moisture in weather { one.life.tick(moisture) }
  one
}

test "the living are counted by their crevice and their delay, and the dead aren't" {
  wet_second: List<Moisture> = List.filled(10, :wet)
  bears = [
    bear_in(:nick, 100),
    bear_in(:nick, 11),
    bear_in(:well, 10, wet_second),
    bear_in(:well, 5, wet_second + [:dry]),
  ]
  count = Census.new(bears, land.survey())
  expect (count.whole.asleep, count.whole.awake) == (2, 1)
  expect count.whole.bands == [1, 1, 0, 0, 0, 0, 0, 0, 0, 1]
  expect count.of(:nick).mean_delay() == 5.55
  expect count.of(:nick).share_waiting_over(1) == 1.0
  expect count.of(:nick).share_waiting_over(2) == 0.5
  expect count.of(:well).mean_delay() == 1.0
  expect count.of(:seam).mean_delay() is none
}

test "a long history stays short and evenly spaced, and still goes back to the start" {
  ground = land.survey()
  var history = History.new()
  for k in 0..=140 {
    history.record(k * 50, Census.new(List.filled(k, bear_in(:nick, 9)), ground))
  }

  expect history.counts.map(count => count.whole.living()) == List.filled_by(36, k => k * 4)
}
