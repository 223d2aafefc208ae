// The cushion as the viewer meets it: running in real time, and watered by hand and by habit.
import shading { Camera2d, Vec2, exp, vec2 }
import ./draw/damp { Damp }
import ./draw/pose { Pose }
import ./draw/splash { Splash }
import ./hand { Hand, Input, Tool }
import ./magnifier { Magnifier }
import ./rules/bear { Bear }
import ./rules/census { Census, History }
import ./rules/colony { Founder }
import ./rules/cushion { Cushion }
import ./rules/land { Crevice }
import ./rules/life { ticks_per_second }
import ./rules/logbook { Logbook }
import ./rules/pour { Pour }
import ./rules/shelter { Settings }
import ./rules/watering { Choice, Routine, Watering }

const ticks_between_counts = 5

// `progress` is how far time has gone from the last tick toward the next, from 0 to 1. `followed`
// is the bear that the magnifier keeps up with, as it was last seen. Each input has one of the
// `hands`, so a held U and the pointer can pour at once.
pub type World {
  pub readonly moss: Cushion,
  pub readonly dampness: Damp,
  pub readonly progress: F32 = 0,
  pub readonly splashes: List<Splash> = [],
  pub readonly count: Census,
  pub readonly history: History,
  pub readonly lens: Magnifier,
  pub readonly followed: Bear? = none,
  pub readonly watering: Watering,
  logbooks: List<Logbook> = List.filled(Crevice.all.size, Logbook.new()),
  hands: List<Hand> = List.filled(Input.all.size, Hand.new()),
}

pub fn World.new(seed: Int, founders: List<Founder>? = none) -> World {
  moss = Cushion.new(seed, founders)
  count = moss.census()
  var history = History.new()
  history.record(0, count)
  World {
    moss,
    count,
    history,
    dampness: Damp.new(),
    lens: Magnifier { at: land.mouth_of_well },
    watering: Watering.new(),
  }
}

// The watering and the shelters' settings are the viewer's own, so they outlast the cushion. The
// habit starts its round again, and since nothing has been chosen, no chart is marked.
pub fn World.start_again(edit self, seed: Int) {
  var fresh = World { ..World.new(seed), watering: @watering }
  fresh.watering.rewind()
  for crevice in Crevice.all { fresh.moss.set_shelter(crevice, @settings(crevice)) }
  self = fresh
}

// ## Time

pub fn World.advance(edit self, seconds: F32) {
  splash.age_all(edit @splashes, seconds)
  @progress += seconds * F32(ticks_per_second)
  while @progress >= 1 {
    @progress -= 1
    @tick()
  }

  @dampness.follow(@moss.water, seconds)
}

fn World.tick(edit self) {
  for poured in @watering.next() { @water_by_habit(poured) }
  for crevice in Crevice.all { @water_by_timers(crevice) }
  for input in Input.all { @tick_hand(input) }
  @watering.end_tick()
  @moss.tick()
  for crevice in Crevice.all {
    @logbooks[Int(crevice)].tick(@moss.water.moisture(land.cell_at(crevice.middle)))
  }

  if @followed is some(one) and @moss.colony.find(one.id) is some(latest) { @followed = latest }
  if @moss.ticks % ticks_between_counts == 0 {
    @count = @moss.census()
    @history.record(@moss.ticks, @count)
  }
}

fn World.water(edit self, poured: Pour) {
  @moss.receive(poured)
  @splashes.push(Splash.new(poured))
}

fn World.water_by_habit(edit self, poured: Pour) {
  @moss.receive_from_habit(poured)
  @splashes.push(Splash.new(poured, kept_off: @sheltered()))
}

fn World.water_by_timers(edit self, crevice: Crevice) {
  kind = @moss.run_timers(crevice) else return

  // A timer begins on one of its whole seconds, and a soak shows a fresh cloud on each.
  if @moss.shelter_of(crevice).ticks % ticks_per_second == 0 {
    @splashes.append(splash.over_ground(kind, crevice, @moss.ground))
  }
}

// ## The crevices

pub fn World.logbook(self, crevice: Crevice) -> read Logbook { @logbooks[Int(crevice)] }

pub fn World.settings(self, crevice: Crevice) -> Settings { @moss.shelter_of(crevice).settings }

pub fn World.sheltered(self) -> List<Crevice> {
  Crevice.all.filter(crevice => @moss.is_sheltered(crevice))
}

pub fn World.adjust(edit self, crevice: Crevice, settings: Settings) {
  before = @settings(crevice)
  if settings == before { return }
  @moss.set_shelter(crevice, settings)
  if before.is_on or settings.is_on { @count_afresh(crevice) }
}

pub fn World.blot(edit self, crevice: Crevice) {
  splash.blot(edit @splashes, crevice, @moss.water, @moss.ground)
  @moss.blot(crevice)
  @logbooks[Int(crevice)].end_spell()
}

pub fn World.choose_habit(edit self, routine: Routine) -> Choice {
  choice = @watering.choose(routine)
  if choice == :refused { return choice }
  for crevice in Crevice.all {
    if not @moss.is_sheltered(crevice) { @count_afresh(crevice) }
  }

  choice
}

// The census is taken at once, since the moss may be paused.
fn World.count_afresh(edit self, crevice: Crevice) {
  @moss.count_afresh(crevice)
  @logbooks[Int(crevice)].note_change(@moss.ticks)
  @count = @moss.census()
}

// ## The viewer's hand

// The key's hand stays in the middle of the glass, wherever that goes.
fn World.tick_hand(edit self, input: Input) {
  edit held = @hands[Int(input)]
  if input == :key { held.move(@lens.at, edit @lens) }
  if held.tick(@lens) is some(poured) { @water_by_hand(poured) }
}

fn World.water_by_hand(edit self, poured: Pour) {
  @water(poured)
  @watering.note(poured)
}

// Returns whether any water fell.
pub fn World.press(edit self, input: Input, tool: Tool, point: Vec2) -> Bool {
  poured = @hands[Int(input)].press(tool, point, edit @lens) else return false
  @water_by_hand(poured)
  true
}

pub fn World.is_pressed(self, input: Input) -> Bool { @hands[Int(input)].is_pressed() }

// Only the pointer is moved by the viewer.
pub fn World.move(edit self, point: Vec2) {
  edit pointer = @hands[Int(Input.pointer)]
  pointer.move(point, edit @lens)
  if pointer.is_carrying() { @followed = none }
}

// The press has lasted too long to be a click.
pub fn World.hold(edit self, input: Input) { @hands[Int(input)].hold() }

pub fn World.release(edit self, input: Input) { @hands[Int(input)].release() }

// ## The magnifier

// Follows the bear that's seen at a point of the glass, or else none.
pub fn World.pick_out_bear(edit self, point: Vec2) { @followed = @bear_seen_at(point) }

fn World.bear_seen_at(self, point: Vec2) -> Bear? {
  place = @lens.place_seen_at(point)
  nearest = try @moss.colony.nearest_living(place)
  if @lens.covers(point) and (nearest.body.at - place).length() < 1.2 { nearest } else { none }
}

pub fn World.toggle_following(edit self) {
  @followed = if @followed is none { @moss.colony.nearest_living(@lens.at) } else { none }
}

pub fn World.look_at(edit self, at: Vec2) {
  @followed = none
  @lens.move_to(at)
}

pub fn World.zoom(edit self, factor: F32) { @lens.zoom(factor) }

// Slides the magnifier toward the bear that it follows. This goes on during a pause.
pub fn World.keep_up(edit self, seconds: F32) {
  goal = (@followed else return).body.place_at(@progress)
  @lens.move_to(goal.mix(@lens.at, exp(seconds * -4)))
}

// ## For the picture

// The part of the world that a picture of this shape shows, which is all of the cushion.
pub fn camera_for(aspect: F32) -> Camera2d {
  size = vec2(aspect, 1) * max(232, 240 / aspect)
  Camera2d { top_left: size * -0.5, size }
}

// Seconds, for things that sway. It starts again each hour, before an F32 grows coarse.
pub fn World.clock(self) -> F32 {
  (F32(@moss.ticks % (3600 * ticks_per_second)) + @progress) / F32(ticks_per_second)
}

pub fn World.poses(self) -> List<Pose> {
  followed_id = @followed?.id else -1
  @moss.colony.bears.map(one => Pose.new(one, @progress, is_followed: one.id == followed_id))
}
