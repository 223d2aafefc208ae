// The page's state, and every way in which the viewer can change it.
import shading { Vec2, vec2 }
import ../hand { Tool }
import ../world { World }

pub table Pace | times: F32 {
  paused       | 0
  normal       | 1
  fast         | 5
}

pub var state = World.new(1)
pub var tool = Tool.drip
pub var pace = Pace.normal

pub fn advance(seconds: F32) { @state.advance(seconds * @pace.times) }

pub fn choose_tool(chosen: Tool) { @tool = chosen }

pub fn toggle_pace(chosen: Pace) {
  @pace = if @pace == chosen { :normal } else { chosen }
}

// Water can't be seen to fall while time stands still, so watering ends a pause.
pub fn press(point: Vec2) {
  has_poured = @state.press(@tool, point)
  if has_poured and @pace == :paused { @pace = :normal }
}

pub fn move(point: Vec2) { @state.move(point) }

pub fn release() { @state.release() }

pub fn use_tool_under_magnifier() {
  press(@state.lens.at)
  release()
}

pub fn zoom(factor: F64) { @state.lens.zoom(F32(factor)) }

pub fn nudge_magnifier(x: F64, y: F64) {
  @state.lens.move_to(@state.lens.at + vec2(F32(x), F32(y)))
}
