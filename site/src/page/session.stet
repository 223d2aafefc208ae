// The page's state, and every way in which the viewer can change it.
import shading { Vec2, vec2 }
import ../hand { Input, Tool }
import ../rules/colony { Founder }
import ../rules/land { Crevice }
import ../rules/shelter { Settings }
import ../rules/watering { Choice, Routine }
import ../world { World }

pub table Pace | times: F32 {
  paused       | 0
  normal       | 1
  fast         | 5
}

// Who lives on the first cushion, if not the usual founders. It's a port so that a test can open
// the page with a colony that's about to die out.
pub port Opening {
  founders() -> List<Founder>?
}

pub data UsualOpening {}

pub UsualOpening is Opening {
  fn founders(self) -> List<Founder>? { none }
}

pub var state = World.new(1, Opening.founders())
pub var tool = Tool.drip
pub var pace = Pace.normal
pub var open_sheet: Crevice? = none

// When a crevice's row was last chosen, by the viewer's clock.
pub var visited_at = Clock.monotonic()

pub fn advance(seconds: F32) {
  @state.advance(seconds * @pace.times)
  @state.keep_up(seconds)
}

pub fn toggle_following() { @state.toggle_following() }

pub fn choose_tool(chosen: Tool) { @tool = chosen }

pub fn toggle_pace(chosen: Pace) {
  @pace = if @pace == chosen { :normal } else { chosen }
}

// Water can't be seen to fall or to go while time stands still.
fn end_pause() {
  if @pace == :paused { @pace = :normal }
}

pub fn press(input: Input, point: Vec2) {
  if @state.press(input, @tool, point) { end_pause() }
}

pub fn move(point: Vec2) { @state.move(point) }

pub fn hold(input: Input) { @state.hold(input) }

pub fn release(input: Input) { @state.release(input) }

pub fn pick_out_bear(point: Vec2) { @state.pick_out_bear(point) }

pub fn zoom(factor: F64) { @state.zoom(F32(factor)) }

pub fn nudge_magnifier(x: F64, y: F64) { @state.look_at(@state.lens.at + vec2(F32(x), F32(y))) }

pub fn visit(crevice: Crevice) {
  @state.look_at(crevice.middle)
  @open_sheet = crevice
  @visited_at = Clock.monotonic()
}

pub fn close_sheet() { @open_sheet = none }

// Blots the crevice whose sheet is open, if there is one.
pub fn blot() {
  @state.blot(@open_sheet else return)
  end_pause()
}

pub fn adjust(crevice: Crevice, settings: Settings) { @state.adjust(crevice, settings) }

pub fn choose_habit(routine: Routine) -> Choice { @state.choose_habit(routine) }

pub fn start_again() { @state.start_again(Random.below(1_000_000)) }
