// The page's state, and every way in which the viewer can change it.
import shading { Vec2, vec2 }
import ../hand { Input, Tool }
import ../rules/colony { Founder }
import ../rules/habit { Habit }
import ../rules/land { Crevice }
import ../rules/shelter { Settings }
import ../world { World }

pub table Pace | times: F32 {
  paused       | 0
  normal       | 1
  fast         | 5
}

pub table Routine | label: Str   | note: Str {
  changeable      | "Changeable" | "Mists that pass in the sun and last in the shade, and now and then a rain."
  teasing         | "Teasing"    | "Spritz after spritz that isn't worth waking for, and at last a rain."
  faithful        | "Faithful"   | "Short rains that most bears do well to wake for."
  mine            | "Mine"       | "Your own watering, over and over."
  by_hand         | "None"       | "No water but what you give. Sleepers can wait forever."
}

// Who lives on the first cushion, if not the usual founders. It's a port so that a test can open
// the page with a colony that's about to die out.
pub port Opening {
  founders() -> List<Founder>?
}

pub data UsualOpening {}

pub UsualOpening is Opening {
  fn founders(self) -> List<Founder>? { none }
}

pub var state = World.new(1, Opening.founders())
pub var tool = Tool.drip
pub var pace = Pace.normal
pub var routine = Routine.changeable
pub var own_habit: Habit? = none
pub var open_sheet: Crevice? = none

// When a crevice's row was last chosen, by the viewer's clock.
pub var visited_at = Clock.monotonic()

pub fn advance(seconds: F32) {
  @state.advance(seconds * @pace.times)
  @state.keep_up(seconds)
}

pub fn toggle_following() { @state.toggle_following() }

pub fn choose_tool(chosen: Tool) { @tool = chosen }

pub fn toggle_pace(chosen: Pace) {
  @pace = if @pace == chosen { :normal } else { chosen }
}

// Water can't be seen to fall or to go while time stands still.
fn end_pause() {
  if @pace == :paused { @pace = :normal }
}

pub fn press(input: Input, point: Vec2) {
  if @state.press(input, @tool, point) { end_pause() }
}

pub fn move(point: Vec2) { @state.move(point) }

pub fn hold(input: Input) { @state.hold(input) }

pub fn release(input: Input) { @state.release(input) }

pub fn pick_out_bear(point: Vec2) { @state.pick_out_bear(point) }

pub fn zoom(factor: F64) { @state.zoom(F32(factor)) }

pub fn nudge_magnifier(x: F64, y: F64) { @state.look_at(@state.lens.at + vec2(F32(x), F32(y))) }

pub fn visit(crevice: Crevice) {
  @state.look_at(crevice.middle)
  @open_sheet = crevice
  @visited_at = Clock.monotonic()
}

pub fn close_sheet() { @open_sheet = none }

// Blots the crevice whose sheet is open, if there is one.
pub fn blot() {
  @state.blot(@open_sheet else return)
  end_pause()
}

pub fn adjust(crevice: Crevice, settings: Settings) { @state.adjust(crevice, settings) }

// A fresh cushion, under the same habit and shelters.
pub fn start_again() {
  @state.start_again(Random.below(1_000_000))
  @state.watering = habit_of(@routine) else habit.drought()
}

// Returns false if there's no watering of the viewer's to repeat.
pub fn choose_routine(chosen: Routine) -> Bool {
  if chosen == :mine and @state.take_diary() is some(latest) { @own_habit = latest }
  @state.choose_habit(habit_of(chosen) else return false)
  @routine = chosen
  true
}

fn habit_of(chosen: Routine) -> Habit? {
  match chosen {
    :changeable => habit.changeable()
    :teasing => habit.teasing()
    :faithful => habit.faithful()
    :mine => @own_habit
    :by_hand => habit.drought()
  }
}
