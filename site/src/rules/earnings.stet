// What waking has earned in each crevice, for each kind of bear.
import ./bear { Bear }
import ./land { Crevice, Land }
import ./life { Delay, ticks_per_second }

pub type Temper = quick | middling | patient

// These are the longest delays of the first two kinds, in seconds.
pub const longest_quick = 3
pub const longest_middling = 6

fn temper_of(delay: Delay) -> Temper {
  if delay <= longest_quick * ticks_per_second { return :quick }
  if delay <= longest_middling * ticks_per_second { :middling } else { :patient }
}

// One line of a sheet. `gain` is that of all its wakings together.
pub data Line { wakings: Int = 0, gain: Int = 0, dried_out: Int = 0 }

const line_count = Crevice.all.size * Temper.all.size

pub type Earnings { lines: List<Line> } where lines.size == line_count

pub fn Earnings.new() -> Earnings { Earnings { lines: List.filled(line_count, Line {}) } }

fn line_for(crevice: Crevice, temper: Temper) -> Int {
  Int(crevice) * Temper.all.size + Int(temper)
}

pub fn Earnings.of(self, crevice: Crevice, temper: Temper) -> Line {
  @lines[line_for(crevice, temper)]
}

// Whether the latest tick has ended a waking that belongs on this line.
spec fn ends_on(bear: Bear, ground: Land, crevice: Crevice, temper: Temper) -> Bool {
  bear.life.has_just_ended_waking()
    and ground[bear.body.woke_in].crevice == crevice
    and match temper {
      :quick => bear.life.delay <= 30
      :middling => 30 < bear.life.delay <= 60
      :patient => 60 < bear.life.delay
    }
}

// Each line has grown by just the wakings that belong on it, once each.
pub spec fn Earnings.has_counted(self, was: Earnings, bears: [Bear], ground: Land) -> Bool {
  every crevice: Crevice {
    every temper: Temper {
      (now, before) = (@of(crevice, temper), was.of(crevice, temper))
      ended = bears.filter(bear => ends_on(bear, ground, crevice, temper))
      now.wakings == before.wakings + ended.size
        and now.gain == before.gain + ended.sum(bear => bear.life.waking.gain())
        and now.dried_out == before.dried_out + ended.count(bear => bear.life.stage == :dried)
    }
  }
}

// Counts the wakings that the latest tick has ended.
pub fn Earnings.count(edit self, bears: [Bear], ground: Land) {
  claim @has_counted(old self, bears, ground)

  for at, bear in bears {
    invariant @has_counted(old self, bears[..at], ground)

    if not bear.life.has_just_ended_waking() { continue }
    edit line = @lines[line_for(ground[bear.body.woke_in].crevice, temper_of(bear.life.delay))]
    line.wakings += 1
    line.gain += bear.life.waking.gain()
    if bear.life.stage == :dried { line.dried_out += 1 }
  }
}

pub spec fn Earnings.has_cleared(self, was: Earnings, cleared: Crevice) -> Bool {
  every crevice: Crevice {
    every temper: Temper {
      @of(crevice, temper) == (if crevice == cleared { Line {} } else { was.of(crevice, temper) })
    }
  }
}

pub fn Earnings.clear(edit self, crevice: Crevice) {
  claim @has_cleared(old self, crevice)

  for temper in Temper.all { @lines[line_for(crevice, temper)] = Line {} }
}
