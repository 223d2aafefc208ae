// One crevice's shelter, and the two timers that water its ground.
import ./life { ticks_per_second }
import ./pour { Kind }

// These are all in seconds.
pub const shortest_spritz_wait = 5
pub const longest_spritz_wait = 60
pub const shortest_soak_wait = 20
pub const longest_soak_wait = 180
pub const longest_soak = 20

pub type SpritzWait = Int where shortest_spritz_wait <= it <= longest_spritz_wait
pub type SoakWait = Int where shortest_soak_wait <= it <= longest_soak_wait
pub type SoakLength = Int where 1 <= it <= longest_soak

// A timer is off if it has no wait.
pub data Settings {
  is_on: Bool = false,
  spritz_every: SpritzWait? = none,
  soak_every: SoakWait? = 30,
  soak_length: SoakLength = 5,
}

// `ticks` is how long the timers have run since they began their first wait.
pub type Shelter { pub readonly settings: Settings, pub readonly ticks: Size = 0 }
  claim @settings.is_on or @ticks == 0

pub fn Shelter.new(settings: Settings) -> Shelter { Shelter { settings } }

// A timer comes at each whole multiple of its wait, and never at the start.
pub spec fn Shelter.due(self) -> Kind? {
  if not @settings.is_on { return none }
  if @settings.soak_every is some(wait)
      and @ticks >= wait * 10
      and @ticks % (wait * 10) < @settings.soak_length * 10 {
    return :soak
  }

  if @settings.spritz_every is some(wait) and @ticks >= wait * 10 and @ticks % (wait * 10) == 0 {
    return :spritz
  }

  none
}

// Runs the timers for one tick, and returns the water that they top the film up with. A soak is
// deeper than a spritz, so it does for both.
pub fn Shelter.tick(edit self) -> Kind? {
  claim result == @due()

  if not @settings.is_on { return none }
  @ticks += 1
  if @soak_left() > 0 { return :soak }
  wait = try @settings.spritz_every
  if @ticks % (wait * ticks_per_second) == 0 { :spritz } else { none }
}

// The ticks until a timer that comes every so many seconds next begins.
pub fn Shelter.time_until(self, wait: Int) -> Int {
  wait * ticks_per_second - @ticks % (wait * ticks_per_second)
}

// The ticks until the soak that's under way has stopped, or 0 if none is.
pub fn Shelter.soak_left(self) -> Int {
  round = (@settings.soak_every else return 0) * ticks_per_second
  if @ticks < round { return 0 }
  max(@settings.soak_length * ticks_per_second - @ticks % round, 0)
}
