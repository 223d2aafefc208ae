// Helpers that water the moss, for the tests of the rules.
import ../rules/cushion { Cushion }
import ../rules/film { Film }
import ../rules/habit { Habit }
import ../rules/land

// Every cell is wet, even on the stone.
pub fn flooded() -> Film {
  var water = Film.new()
  for cell in 0..land.cell_count { water.fill(cell, 1000) }
  water
}

pub fn run_under(edit moss: Cushion, edit watering: Habit, ticks: Int) {
  for _ in 0..ticks {
    for poured in watering.next() { moss.receive(poured) }
    moss.tick()
  }
}
