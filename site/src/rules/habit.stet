// Habits of watering, which repeat until they're changed.
import shading { direction, fract, vec2 }
import ./land
import ./life { ticks_per_second }
import ./pour { Kind, Pour }

// `beats` has what's poured in each tick of one round, and `played` is the next of them.
pub type Habit { beats: List<List<Pour>>, played: Size = 0 } where played < beats.size

pub fn Habit.next(edit self) -> List<Pour> {
  pours = @beats[@played]
  @played = (@played + 1) % @beats.size
  pours
}

pub fn Habit.rewind(edit self) { @played = 0 }

pub fn Habit.seconds(self) -> Int { @beats.size.ceil_div(ticks_per_second) }

const remembered_ticks = 60 * ticks_per_second

// What the viewer has poured by hand in the last minute. `current` is for the tick that's under
// way, and `has_noted` outlasts the minute.
pub type Diary { beats: List<List<Pour>> = [], current: List<Pour> = [], has_noted: Bool = false }

pub fn Diary.new() -> Diary { Diary {} }

pub fn Diary.note(edit self, poured: Pour) {
  @current.push(poured)
  @has_noted = true
}

pub fn Diary.tick(edit self) {
  @beats.push(replace(edit @current, []))
  if @beats.size > remembered_ticks { _ = @beats.remove(0) }
}

// A habit that repeats everything from the first pour until now, including the wait at the end.
pub fn Diary.habit(self) -> Habit? {
  // The tick that's under way is the habit's first, so it isn't part of the wait as well.
  beats = if @current.is_empty() { @beats } else { @beats + [@current] }
  first = try beats.find_where(pours => not pours.is_empty())
  Habit { beats: beats[first..] }
}

// Whether something was poured, and all of it too long ago to repeat.
pub fn Diary.has_forgotten_all(self) -> Bool { @has_noted and @habit() is none }

fn Habit.lasting(seconds: Int) -> Habit {
  require 1 <= seconds <= 600

  Habit { beats: List.filled(seconds * ticks_per_second, []) }
}

// No water at all.
pub fn drought() -> Habit { Habit.lasting(1) }

// Mists that last in the deep crevices and pass in the sunny ones, with now and then a rain.
pub fn changeable() -> Habit {
  var habit = Habit.lasting(114)
  habit.add(3 * ticks_per_second, Pour { kind: :drop, at: land.mouth_of_well })
  habit.add(5 * ticks_per_second, Pour { kind: :drop, at: land.Crevice.furrow.middle })
  for k in 0..5 { habit.add_front(:mist, 10 + 15 * k, F32(k) * 2.3) }
  habit.add_rain(86, 9)
  habit
}

// Spritzes that pass everywhere, so that only the rain is worth waking for.
pub fn teasing() -> Habit {
  var habit = Habit.lasting(110)
  for k in 0..6 { habit.add_front(:spritz, 11 * k, F32(k) * 2.3) }
  habit.add_rain(68, 16)
  habit
}

// Short rains, each of which pays most of the bears that wake for it.
pub fn faithful() -> Habit {
  var habit = Habit.lasting(26)
  habit.add_rain(0, 3)
  habit
}

fn Habit.add(edit self, tick: Int, poured: Pour) { @beats[tick].push(poured) }

// A bank of mist that crosses the whole cushion in five seconds.
fn Habit.add_front(edit self, kind: Kind, second: Int, angle: F32) {
  for step in 0..=25 {
    for lane in -2..=2 {
      at = vec2(F32(step) * 9.6 - 120, F32(lane) * 44).rotate(direction(angle))
      @add(second * ticks_per_second + step * 2, Pour { kind, at })
    }
  }
}

// Stepping by these two irrational fractions scatters the drops without leaving gaps.
fn Habit.add_rain(edit self, second: Int, seconds: Int) {
  count = 96 + seconds * 7
  for k in 0..count {
    place = vec2(fract(F32(k) * 0.7548777), fract(F32(k) * 0.5698403)) * 2 - vec2(1, 1)
    tick = second * ticks_per_second + k * seconds * ticks_per_second / count
    if place.length() < 1.05 {
      @add(tick, Pour { kind: :drop, at: place * land.radii * 1.06 })
    }
  }
}
