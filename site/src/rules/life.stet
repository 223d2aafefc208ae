// The life of one water bear, in whole ticks and whole units of energy. Other modules can only
// change a Life through these methods, so the claims here hold whatever they do.

pub const ticks_per_second = 10

pub const waking_cost = 3
pub const curling_cost = 2

// A bear that's full lays an egg, and gives it this much of its own energy.
pub const endowment = 10
pub const full = 22

// These are all in ticks. A bear only ages while it's active.
pub const shortest_delay = 5
pub const longest_delay = 100
pub const waking_time = 10
pub const curling_time = 10
pub const chewing_time = 7
pub const fading_time = 50
pub const lifespan = 700

// A young bear's delay is within this many ticks of its parent's.
pub const largest_mutation = 8

pub type Delay = Int where shortest_delay <= it <= longest_delay
pub type Mutation = Int where -largest_mutation <= it <= largest_mutation
pub type Energy = Int where 0 <= it <= full
pub type Age = Int where 0 <= it < lifespan

// A thin film is the warning that the water is about to go. It doesn't count as wet.
pub type Moisture = dry | thin | wet

// A dried bear was caught in the open when its film went, and a spent one died of old age.
pub type Stage = dormant | waking | active | curling | dried | spent

// A waking lasts until the bear begins to curl or dies. An egg is no part of it.
pub data Waking { eaten: Size = 0, paid: Size = 0 }

pub fn Waking.gain(self) -> Int { @eaten - @paid }

// While a bear is dormant, `ticks` is the length of the wet spell so far. While it's active, it's
// how long it has chewed its last mouthful, and otherwise it's the time since the stage began.
// `ticks_stretched` is for the picture. It's under `waking_time` if this stage cut a waking short.
// `waking` is the one that's under way, or else the last.
pub type Life {
  pub readonly delay: Delay,
  pub readonly energy: Energy,
  pub readonly stage: Stage = :dormant,
  pub readonly ticks: Size = 0,
  pub readonly age: Age = 0,
  pub readonly ticks_stretched: Int = waking_time,
  pub readonly waking: Waking = Waking {},
  has_hatched: Bool = true,
}
  // No bear goes to sleep without the means to wake again, or sleeps past its delay.
  claim if @stage is :dormant | :curling { @energy >= waking_cost }
  claim if @stage is :dormant { @ticks < @delay }
  claim @has_hatched or @stage == :dormant
  claim if @stage is :waking | :active { @waking.paid == waking_cost }

  // Each mouthful takes some of its life to chew, so there's a limit to what a waking can eat.
  claim @waking.eaten + (if @stage is :active { min(@ticks, 1) } else { 0 }) <= @age

pub fn Life.new(delay: Delay, energy: Energy, age: Age = 0) -> Life {
  require energy >= waking_cost

  Life { delay, energy, age, has_hatched: age > 0 }
}

// A bear that's out needs water.
pub fn Life.is_out(self) -> Bool { @stage is :waking | :active }

pub fn Life.is_dead(self) -> Bool { @stage is :dried | :spent }

pub fn Life.is_egg(self) -> Bool { not @has_hatched }

pub fn Life.has_woken(self) -> Bool { @waking.paid > 0 }

pub fn Life.has_just_ended_waking(self) -> Bool {
  @stage is :curling | :dried | :spent and @ticks == 0
}

pub fn Life.has_faded(self) -> Bool {
  // Bears that have faded are swept away, and that must never befall a living one.
  claim if result { @stage is :dried | :spent }

  @is_dead() and @ticks >= fading_time
}

pub fn Life.can_afford_to_curl(self) -> Bool { @energy >= curling_cost + waking_cost }

// Lives through one tick in this much water.
pub fn Life.tick(edit self, moisture: Moisture) {
  spec was = old self
  spec wakes = was.stage == :dormant and moisture == :wet and was.ticks + 1 == was.delay
  spec curls = was.is_out() and moisture == :thin and was.energy >= curling_cost + waking_cost

  // A sleeper counts the wet ticks in a row, and wakes just when they reach its delay.
  claim if was.stage == :dormant {
    @stage == (if wakes { :waking } else { :dormant })
  }

  claim if @stage == :dormant {
    @ticks == (if was.stage == :dormant and moisture == :wet { was.ticks + 1 } else { 0 })
  }

  // Waking and curling are paid for, and nothing else is, so dormancy is free.
  claim was.energy - @energy == (if wakes { waking_cost } else if curls { curling_cost } else { 0 })

  // Each waking has an account of its own, and is seen to end on just one tick.
  claim @waking.eaten == (if wakes { 0 } else { was.waking.eaten })
  claim @waking.paid == (if wakes { 0 } else { was.waking.paid }) + was.energy - @energy
  claim @has_just_ended_waking() == (was.is_out() and not @is_out())

  // Curling has to begin while there's still a film, and a bear that misses it dies.
  claim curls == (was.stage != :curling and @stage == :curling)
  claim if was.is_out() and moisture == :dry { @stage == :dried }
  claim if @stage == :dried { was.stage == :dried or (was.is_out() and moisture == :dry) }

  // Nothing kills a curling bear, none can skip curling or waking, and the dead stay dead.
  claim if was.stage == :curling { @stage is :curling | :dormant }
  claim if @stage == :dormant { was.stage is :curling | :dormant }
  claim if @is_out() and not wakes { was.is_out() }
  claim if was.is_dead() { @stage == was.stage }
  claim @delay == was.delay

  // An egg hatches when it first wakes, and is never an egg again.
  claim @is_egg() == (was.is_egg() and not wakes)

  // Waking and curling each take their whole time, and no longer.
  spec stays_out = was.is_out() and moisture != :dry and not curls
  claim if wakes or curls { @ticks == 0 }
  claim if was.stage == :waking and stays_out {
    (@stage, @ticks)
      == (if was.ticks + 1 < waking_time { (Stage.waking, was.ticks + 1) } else { (:active, 0) })
  }

  claim if was.stage == :curling {
    (@stage, @ticks)
      == (if was.ticks + 1 < curling_time { (Stage.curling, was.ticks + 1) } else { (:dormant, 0) })
  }

  // Only active ticks age a bear, and it dies of old age on the last of its lifespan.
  spec ages = was.stage == :active and stays_out
  spec expires = ages and was.age + 1 == lifespan
  claim @age == was.age + (if ages and not expires { 1 } else { 0 })
  claim (@stage == :spent) == (expires or was.stage == :spent)
  claim if ages and not expires { @stage == :active }
  claim never panics

  match @stage {
    :dormant => @wait_out_delay(moisture)
    :waking | :active => @stay_out(moisture)
    :curling => if @ticks < curling_time - 1 { @ticks += 1 } else { @begin(:dormant, 0) }
    :dried | :spent => if @ticks < fading_time { @ticks += 1 }
  }
}

fn Life.wait_out_delay(edit self, moisture: Moisture) {
  proved require @stage == :dormant

  if moisture != :wet {
    @ticks = 0
  } else if @ticks + 1 < @delay {
    @ticks += 1
  } else {
    @begin(:waking, waking_cost)
  }
}

fn Life.stay_out(edit self, moisture: Moisture) {
  proved require @is_out()

  if moisture == :dry { return @begin(:dried, 0) }
  if moisture == :thin and @can_afford_to_curl() { return @begin(:curling, curling_cost) }

  if @stage == :waking {
    if @ticks < waking_time - 1 { @ticks += 1 } else { @begin(:active, 0) }
  } else if @age < lifespan - 1 {
    @age += 1
    if @ticks < chewing_time { @ticks += 1 }
  } else {
    @begin(:spent, 0)
  }
}

fn Life.begin(edit self, stage: Stage, cost: Energy) {
  proved require @energy >= cost + (if stage is :dormant | :curling { waking_cost } else { 0 })
  proved require if stage == :waking { cost == waking_cost }
  proved require if stage == :active { cost == 0 and @is_out() }

  ticks_stretched = if @stage == :waking { @ticks + 1 } else { waking_time }
  so_far = if stage == :waking { Waking {} } else { @waking }
  self = Life {
    ..self,
    stage,
    ticks: 0,
    ticks_stretched,
    energy: @energy - cost,
    waking: Waking { ..so_far, paid: so_far.paid + cost },
    has_hatched: true,
  }
}

pub fn Life.is_hungry(self) -> Bool {
  @stage == :active and @ticks >= chewing_time and @energy < full
}

// Swallows one unit of food.
pub fn Life.eat(edit self) {
  proved require @is_hungry()
  claim self == Life { ..old self, energy: old @energy + 1, ticks: 0, waking: @waking }
  claim @waking == Waking { ..old @waking, eaten: old @waking.eaten + 1 }

  @energy += 1
  @waking.eaten += 1
  @ticks = 0
}

pub fn Life.can_lay(self) -> Bool { @stage == :active and @energy == full }

// Returns an egg, which is dormant, and so waits through its own delay as any sleeper does.
pub fn Life.lay(edit self, mutation: Mutation) -> Life {
  proved require @can_lay()
  claim result.energy == endowment and result.energy + @energy == old @energy
  claim (result.delay - @delay).abs() <= largest_mutation
  claim result.delay == min(max(@delay + mutation, shortest_delay), longest_delay)
  claim result.stage == :dormant and result.ticks == 0 and result.is_egg()
  claim self == Life { ..old self, energy: @energy }

  // Laying never leaves a parent too weak to curl.
  claim @can_afford_to_curl()

  @energy -= endowment
  Life.new((@delay + mutation).clamp(shortest_delay, longest_delay), endowment)
}

pub spec fn after_tick(before: Life, moisture: Moisture) -> Life {
  var bear = before
  bear.tick(moisture)
  bear
}

pub spec fn after_break(sleeper: Life) -> Life { Life { ..sleeper, ticks: 0 } }

pub spec fn after_meal(before: Life) -> Life {
  if not before.is_hungry() { return before }
  waking = Waking { ..before.waking, eaten: before.waking.eaten + 1 }
  Life { ..before, energy: before.energy + 1, ticks: 0, waking }
}

pub spec fn after_laying(before: Life) -> Life {
  if before.can_lay() { Life { ..before, energy: full - endowment } } else { before }
}

spec fn after_weather(start: Life, weather: [Moisture]) -> Life {
  latest = weather.last() else return start
  after_tick(after_weather(start, weather[..weather.size - 1]), latest)
}

spec fn ends_wet(weather: [Moisture], ticks: Int) -> Bool {
  ticks <= weather.size and every at in weather.size - ticks..weather.size { weather[at] == :wet }
}

// Whatever the weather has been, a bear that wakes has just been wet for the whole of its delay.
pub proof fn wakes_only_after_an_unbroken_spell(start: Life, weather: [Moisture]) {
  require start.ticks == 0

  spec now = after_weather(start, weather)
  claim now.delay == start.delay
  claim if now.stage == :dormant { ends_wet(weather, now.ticks) }
  claim if weather.size > 0 and now.stage != :dormant {
    after_weather(start, weather[..weather.size - 1]).stage != :dormant
      or ends_wet(weather, start.delay)
  }

  if weather.size > 0 {
    wakes_only_after_an_unbroken_spell(start, weather[..weather.size - 1])
  }
}
