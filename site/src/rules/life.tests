fn Life.spend(edit self, moisture: Moisture, ticks: Int) {
  for _ in 0..ticks { @tick(moisture) }
}

fn active_bear(energy: Energy) -> Life {
  Life { delay: 20, energy, stage: :active, waking: Waking { paid: 3 } }
}

test "a sleeper wakes on the last tick of its delay, and pays three units" (delay: Delay) {
  var bear = Life.new(delay, 10)
  bear.spend(:wet, delay - 1)
  expect (bear.stage, bear.energy) == (:dormant, 10)
  bear.tick(:wet)
  expect (bear.stage, bear.energy) == (:waking, 7)
}

test "one tick that isn't wet starts the wait again" {
  var bear = Life.new(20, 10)
  bear.spend(:wet, 19)
  bear.tick(each(Moisture.thin, Moisture.dry))
  bear.spend(:wet, 19)
  expect bear.stage == :dormant
  bear.tick(:wet)
  expect bear.stage == :waking
}

test "an hour's drought costs a sleeper nothing" {
  var bear = Life.new(20, 10)
  bear.spend(:dry, 36_000)
  expect bear == Life.new(20, 10)
}

test "waking for a passing drop costs more than it earns, and a long wet spell pays" {
  expect energy_after_spell(delay: 5, spell: 30) == 7
  expect energy_after_spell(delay: 40, spell: 30) == 10
  expect energy_after_spell(delay: 5, spell: 120) == 20
  expect energy_after_spell(delay: 40, spell: 120) == 15
}

test "a bear that's never short of food breaks even 4.5 seconds after it wakes" (delay: Delay) {
  expect energy_after_spell(delay, spell: delay + 44) == 9
  expect energy_after_spell(delay, spell: delay + 45) == 10
}

// What a bear that starts with ten units has left, if there's always food.
fn energy_after_spell(delay: Delay, spell: Int) -> Int {
  var bear = Life.new(delay, 10)
  for _ in 0..spell {
    bear.tick(:wet)
    if bear.is_hungry() { bear.eat() }
  }

  bear.spend(:thin, 3)
  bear.spend(:dry, 20)
  expect bear.stage == :dormant
  bear.energy
}

test "a bear that's too weak to curl dies when its film dries" {
  var weak = active_bear(4), strong = active_bear(5)
  weak.tick(:thin)
  strong.tick(:thin)
  expect (weak.stage, strong.stage) == (:active, :curling)
  weak.spend(:dry, curling_time)
  strong.spend(:dry, curling_time)
  expect (weak.stage, strong.stage) == (:dried, :dormant)
}

test "a bear dies of age after seventy active seconds, and then fades" {
  var bear = active_bear(10)
  bear.spend(:wet, 699)
  expect bear.stage == :active
  bear.tick(:wet)
  expect bear.stage == :spent and not bear.has_faded()
  bear.spend(:wet, fading_time)
  expect bear.has_faded()
}

test "a bear that hatches into a passing splash curls up as a bear, and not as an egg again" {
  var young = Life.new(20, 10)
  young.spend(:wet, 19)
  expect young.is_egg()
  young.spend(:wet, 3)
  young.spend(:thin, 11)
  expect (young.stage, young.age) == (:dormant, 0) and not young.is_egg()
}

test "an egg's reserves come out of its parent's" {
  var parent = active_bear(full)
  egg = parent.lay(-3)
  expect (parent.energy, egg.energy, egg.delay) == (12, 10, 17)
}

test "a waking keeps what was eaten and paid until the next begins" {
  var bear = Life.new(20, 10)
  bear.spend(:wet, 19)
  expect not bear.has_woken()
  bear.spend(:wet, 18)
  bear.eat()
  expect bear.has_woken() and bear.waking == Waking { eaten: 1, paid: 3 }
  bear.spend(:thin, 30)
  bear.spend(:wet, 19)
  expect bear.waking == Waking { eaten: 1, paid: 5 } and bear.waking.gain() == -4
  bear.tick(:wet)
  expect bear.waking == Waking { eaten: 0, paid: 3 }
}
