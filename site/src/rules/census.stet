// Counts of the living bears, for the page to show.
import ./bear { Bear }
import ./land { Crevice, Land }
import ./life { Delay, ticks_per_second }

// Delays are counted in bands of one second: up to 1, over 1 and up to 2, and so on.
pub const band_count = life.longest_delay / ticks_per_second

pub data Tally {
  asleep: Int = 0,
  awake: Int = 0,
  total_delay: Int = 0,
  bands: List<Int> = List.filled(band_count, 0),
}

pub fn Tally.living(self) -> Int { @asleep + @awake }

// In seconds.
pub fn Tally.mean_delay(self) -> F64? {
  if @living() == 0 { return none }
  F64(@total_delay) / F64(@living() * ticks_per_second)
}

pub fn band_of(delay: Delay) -> Int { (delay - 1) / ticks_per_second }

fn Tally.add(edit self, bear: Bear) {
  if bear.life.stage == :dormant { @asleep += 1 } else { @awake += 1 }
  @total_delay += bear.life.delay
  @bands[band_of(bear.life.delay)] += 1
}

// Each bear is counted with the crevice that's nearest to it.
pub type Census { pub readonly whole: Tally, by_crevice: List<Tally> }

pub fn Census.new(bears: [Bear], ground: Land) -> Census {
  var whole = Tally {}, by_crevice = List.filled(Crevice.all.size, Tally {})
  for bear in bears {
    if bear.life.is_dead() { continue }
    whole.add(bear)
    by_crevice[Int(ground[bear.body.cell].crevice)].add(bear)
  }

  Census { whole, by_crevice }
}

pub fn Census.of(self, crevice: Crevice) -> Tally { @by_crevice[Int(crevice)] }
