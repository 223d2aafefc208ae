// What's noted of one crevice's water. All of its times are in ticks.
import ./life { Moisture }

// `last_spell` is the length of the last wet spell at the crevice's middle that has finished.
// `changes` has the times at which its watering changed, in order.
pub type Logbook {
  wet_for: Int = 0,
  pub readonly last_spell: Int? = none,
  pub readonly changes: List<Int> = [],
}

pub fn Logbook.new() -> Logbook { Logbook {} }

pub fn Logbook.tick(edit self, at_middle: Moisture) {
  if at_middle == :wet { @wet_for += 1 } else { @end_spell() }
}

pub fn Logbook.end_spell(edit self) {
  if @wet_for > 0 { @last_spell = replace(edit @wet_for, 0) }
}

pub fn Logbook.note_change(edit self, now: Int) {
  if @changes.last() != now { @changes.push(now) }
}

pub fn Logbook.counted_since(self) -> Int { @changes.last() else 0 }

test "a spell is noted once it has finished, and a thin film ends it" {
  var log = Logbook.new(), noted = List<Int?>()
  for moisture in [Moisture.thin, :wet, :wet, :thin, :wet, :dry, :dry] {
    log.tick(moisture)
    noted.push(log.last_spell)
  }

  expect noted == [none, none, none, 2, 2, 1, 1]
}
