// The choice of habit: which one waters the moss, and what Mine would repeat.
import ./habit { Diary, Habit }
import ./pour { Pour }

// The habits that there are to choose from. The page calls a drought None.
pub type Routine = changeable | teasing | faithful | mine | drought

// Only Mine can go wrong. It's `refused` if the viewer has no watering to repeat, and plays the
// `earlier_habit` if all of the new watering has been forgotten.
pub type Choice = as_asked | earlier_habit | refused

// `own` is the viewer's habit, which is kept while another is `playing`.
pub type Watering {
  pub readonly routine: Routine,
  pub readonly own: Habit? = none,
  playing: Habit,
  diary: Diary = Diary.new(),
}

pub fn Watering.new() -> Watering {
  Watering { routine: :changeable, playing: habit.changeable() }
}

// The chosen habit starts from the top of its round, even if it was playing already.
pub fn Watering.choose(edit self, chosen: Routine) -> Choice {
  // Mine is refused just when there's nothing to repeat, and the old habit then plays on.
  claim (result == :refused) == (chosen == :mine and @own is none)
  claim if result == :refused {
    @routine == old @routine and identical(@playing, old @playing)
  } else {
    @routine == chosen
  }

  // Choosing any other habit loses none of the viewer's watering.
  claim if chosen != :mine { identical(@own, old @own) and identical(@diary, old @diary) }

  choice = if chosen == :mine { @learn_from_diary() } else { Choice.as_asked }
  @playing = match chosen {
    :changeable => habit.changeable()
    :teasing => habit.teasing()
    :faithful => habit.faithful()
    :mine => @own else return :refused
    :drought => habit.drought()
  }

  @routine = chosen
  choice
}

// Makes the viewer's recent watering, if there is any, their own habit. The diary starts afresh.
fn Watering.learn_from_diary(edit self) -> Choice {
  written = replace(edit @diary, Diary.new())
  if written.habit() is some(latest) { @own = latest }
  if written.has_forgotten_all() { :earlier_habit } else { :as_asked }
}

pub fn Watering.rewind(edit self) { @playing.rewind() }

// What the habit pours in one more tick.
pub fn Watering.next(edit self) -> List<Pour> { @playing.next() }

// The diary is told of all that the viewer pours, and of the end of each tick.
pub fn Watering.note(edit self, poured: Pour) { @diary.note(poured) }

pub fn Watering.end_tick(edit self) { @diary.tick() }
