// Counts of the living bears, for the page to show.
import ./bear { Bear }
import ./earnings { Earnings }
import ./land { Crevice, Land }
import ./life { Delay, ticks_per_second }

// Delays are counted in bands of one second: up to 1, over 1 and up to 2, and so on.
pub const band_count = life.longest_delay / ticks_per_second

pub data Tally {
  asleep: Int = 0,
  awake: Int = 0,
  total_delay: Int = 0,
  bands: List<Int> = List.filled(band_count, 0),
}

pub fn Tally.living(self) -> Int { @asleep + @awake }

// In seconds.
pub fn Tally.mean_delay(self) -> F64? {
  if @living() == 0 { return none }
  F64(@total_delay) / F64(@living() * ticks_per_second)
}

// The share of the living, from 0 to 1, whose delays are longer than this.
pub fn Tally.share_waiting_over(self, seconds: Int) -> F64 {
  F64(@bands[seconds..].sum()) / F64(max(@living(), 1))
}

fn band_of(delay: Delay) -> Int { (delay - 1) / ticks_per_second }

fn Tally.add(edit self, bear: Bear) {
  if bear.life.stage == :dormant { @asleep += 1 } else { @awake += 1 }
  @total_delay += bear.life.delay
  @bands[band_of(bear.life.delay)] += 1
}

// Each living bear is counted once. One that's waking or curling counts as awake.
spec fn Tally.is_of(self, bears: [Bear]) -> Bool {
  @asleep == bears.count(bear => bear.life.stage == :dormant)
    and @awake == bears.count(bear => bear.life.stage is :waking | :active | :curling)
    and @total_delay
      == bears.sum(bear => if bear.life.stage is :dried | :spent { 0 } else { bear.life.delay })
}

spec fn dwellers(bears: [Bear], ground: Land, crevice: Crevice) -> [Bear] {
  bears.filter(bear => ground[bear.body.cell].crevice == crevice)
}

// Each bear is counted with the crevice that's nearest to it. The eggs and the deaths are all
// that there have been.
pub type Census {
  pub readonly whole: Tally,
  by_crevice: List<Tally>,
  pub readonly eggs_laid: Int,
  pub readonly dried_out: Int,
  pub readonly earned: Earnings,
}

pub fn Census.new(
  bears: [Bear],
  ground: Land,
  eggs_laid: Int = 0,
  dried_out: Int = 0,
  take earned: Earnings = Earnings.new(),
) -> Census {
  claim result.whole.is_of(bears)
  claim every crevice: Crevice { result.of(crevice).is_of(dwellers(bears, ground, crevice)) }

  var whole = Tally {}, by_crevice = List.filled(Crevice.all.size, Tally {})
  for at, bear in bears {
    invariant by_crevice.size == Crevice.all.size
    invariant every crevice: Crevice {
      by_crevice[Int(crevice)].is_of(dwellers(bears[..at], ground, crevice))
    }

    prove every crevice: Crevice {
      identical(
        dwellers(bears[..at + 1], ground, crevice),
        dwellers(bears[..at], ground, crevice)
          + (if ground[bear.body.cell].crevice == crevice { [bear] } else { [] }),
      )
    }

    if bear.life.is_dead() { continue }
    whole.add(bear)
    by_crevice[Int(ground[bear.body.cell].crevice)].add(bear)
  }

  Census { whole, by_crevice, eggs_laid, dried_out, earned }
}

pub fn Census.of(self, crevice: Crevice) -> Tally { @by_crevice[Int(crevice)] }

const longest_history = 60

// Censuses at even times since the start. When there are too many, every other one is dropped, and
// they're taken half as often.
pub type History {
  pub readonly counts: List<Census> = [],
  pub readonly interval: Int = 5 * ticks_per_second,
} where interval >= 1

pub fn History.new() -> History { History {} }

pub fn History.record(edit self, tick: Int, count: Census) {
  if tick % @interval != 0 { return }
  @counts.push(count)
  if @counts.size <= longest_history { return }
  @counts = List.filled_by(@counts.size.ceil_div(2), k => @counts[k * 2])
  @interval *= 2
}
