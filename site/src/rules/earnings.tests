import shading { vec2 }
import ../helpers/waters { run_under }
import ./colony { Founder }
import ./cushion { Cushion }
import ./habit
import ./pour { Pour }

test temper_of {
  5   => :quick
  30  => :quick
  31  => :middling
  60  => :middling
  61  => :patient
  100 => :patient
}

// What a watcher notes of a bear as it's about to wake.
data Start { crevice: Crevice, energy: Int, eggs_laid: Int }

// The model knows nothing of what a bear ate or paid, and goes only by its energy and its eggs.
test "the lines agree with a watcher who follows every bear through every waking" {
  set_time_limit(2m)
  var moss = Cushion.new(each(1, 2)), watering = each(habit.changeable(), habit.faithful())
  var starts = Map<Int, Start>(), model = Map<(Crevice, Temper), Line>()
  var strayed = 0, laid = 0, died_of_age = 0
  for _ in 0..1500 {
    before = copy moss.colony
    run_under(edit moss, edit watering, ticks: 1)
    for now in moss.colony.bears {
      was = before.find(now.id) else continue
      if was.life.stage == :dormant and now.life.stage == :waking {
        crevice = land.nearest_crevice(land.center_of(was.body.cell))
        starts[now.id] = Start { crevice, energy: was.life.energy, eggs_laid: was.eggs_laid }
      }

      if now.life.stage is :dormant | :waking | :active { continue }
      start = starts.swap_remove(now.id) else continue
      temper: Temper = match now.life.delay {
        5..=30 => :quick
        31..=60 => :middling
        else => :patient
      }

      edit line = model.get_or_insert((start.crevice, temper), Line {})
      line.wakings += 1
      line.gain += now.life.energy - start.energy + 10 * (now.eggs_laid - start.eggs_laid)
      if now.life.stage == :dried { line.dried_out += 1 }
      if now.life.stage == :spent { died_of_age += 1 }
      if now.eggs_laid > start.eggs_laid { laid += 1 }
      if moss.ground[now.body.cell].crevice != start.crevice { strayed += 1 }
    }
  }

  expect strayed > 100 and laid > 100 and died_of_age > 100 and model.size == 18
  for (crevice, temper), line in model { expect moss.earned.of(crevice, temper) == line }
}

// Mists a lone founder for so many ticks, and returns the cushion as its waking ends.
fn after_one_waking(founder: Founder, ticks: Int, seed: Int) -> Cushion {
  var moss = Cushion.new(seed, [founder])
  while moss.colony.bears[0].life.stage is :dormant | :waking | :active {
    expect moss.earned == Earnings.new()
    if moss.ticks < ticks { moss.receive(Pour { kind: :mist, at: founder.at }) }
    moss.tick()
  }

  moss
}

fn Earnings.expect_only(self, crevice: Crevice, temper: Temper, line: Line) {
  expect @of(crevice, temper) == line and @lines.count(other => other != Line {}) == 1
}

test "a bear that strays and lays an egg is counted once, with the crevice where it woke" {
  at = vec2(4.5, -42.5)
  var moss = after_one_waking(Founder { at, delay: 20, energy: 12 }, 77, seed: 5)
  one = copy moss.colony.bears[0]
  expect (moss.ground[land.cell_at(at)].crevice, moss.ground[one.body.cell].crevice)
    == (:seam, :scratch)
  expect (one.life.stage, one.life.energy, one.eggs_laid) == (:curling, 11, 1)
  expect one.life.waking == life.Waking { eaten: 14, paid: 5 }
  for _ in 0..100 {
    moss.earned.expect_only(:seam, :quick, Line { wakings: 1, gain: 9 })
    moss.tick()
  }
}

test "a bear that holds 3 units, eats one bead and dries out has lost 2" {
  var moss = after_one_waking(Founder { at: Crevice.nick.middle, delay: 25, energy: 3 }, 1, seed: 1)
  expect moss.colony.bears[0].life.waking == life.Waking { eaten: 1, paid: 3 }
  for _ in 0..100 {
    moss.earned.expect_only(:nick, :quick, Line { wakings: 1, gain: -2, dried_out: 1 })
    moss.tick()
  }
}
